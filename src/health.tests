test "either reader's wait is a stall, which is noticed once and lasts until both have ended" {
  (first, second) = each((Reader.loader, Reader.auditor), (Reader.auditor, Reader.loader))
  began = Clock.monotonic()
  var board = Board()
  board.set_disk(:routes, first, :waiting(began))
  expect not board.notice_stall(:routes, began + 5s) and board.notice_stall(:routes, began + 6s)

  board.set_disk(:routes, second, :waiting(began + 6s))
  expect not board.notice_stall(:routes, began + 12s)

  board.set_disk(:routes, first, :idle)
  expect board.states().routes == :stalled and not board.notice_stall(:routes, began + 13s)

  board.set_disk(:routes, second, :idle)
  expect board.states().routes == :ok
}
