import ./samples

fn periods_of(added: [(u8, u8)], now: u8) -> Periods {
  var periods = Periods(Moment.epoch() + 1us * now)
  for (start, length) in added { periods.add(Period { start, end: Int(start) + length % 8 }) }
  periods
}

test "the present is known, and a known time is in the periods just when it's in one that was added" (
  first: [(u8, u8); 16],
  second: List<(u8, u8)>,
  now: u8,
) {
  var periods = periods_of(second, now)
  periods.add_all(periods_of(first, now))
  expect periods.known.has(now) and periods.all.size <= max_periods + 1

  added = first[..] + second
  for time in Int(now)..min(periods.known.end, 270) {
    expect periods.has(time)
      == added.any(((start, length)) => start <= time < Int(start) + length % 8)
  }
}

test "periods that meet take the room of one, and all of the future is known" {
  var periods = Periods(samples.at(0))
  for start in 0..1000 { periods.add(Period { start, end: start + 1 }) }
  expect periods.all == [Period { start: 0, end: 1000 }] and periods.known.end == no_end
}

test "what's known ends at a period that there's no room for, but there's room for the present" {
  var periods = Periods(samples.at(0))
  for n in 1..1000 { periods.add(Period { start: 10 * n, end: 10 * n + 5 }) }
  periods.add(Period { start: no_start, end: 5 })
  expect periods.known == Period { start: 0, end: 90 } and periods.has(0)
}
