test "a time is in the periods just when it's in one that was added" (added: List<(u8, u8)>) {
  var periods = Periods()
  for (start, end) in added { periods.add(Period { start, end }) }
  for time in -1..257 {
    expect periods.has(time) == added.any(((start, end)) => start <= time < end)
  }
}

test "periods that share a start take the room of one" {
  var periods = Periods()
  for end in 0..1000 { periods.add(Period { start: no_start, end }) }
  expect periods.all == [Period { start: no_start, end: 999 }]
}
