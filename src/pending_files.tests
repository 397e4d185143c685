test "a preview doesn't read the file out of turn, or wait forever"
    with LastParse = ParseCache {},
      ReadingTurn = semaphore.Semaphore(1),
      PlaceInLine = semaphore.Semaphore(1) {
  semaphore.with_permit(ReadingTurn, () => { expect load("next.json") fails :busy })
}
