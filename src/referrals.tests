import tasks

test "once every place is taken, a request is refused without waiting for the other core"
    with Referrals = mailbox.new(), ReferralPlace = semaphore.Semaphore(1) {
  (verb, refusal): (requests.Verb, Refusal) =
    each((:preview, :busy_with_previews), (:impact, :busy_with_impacts))
  request = Request { verb, id: "q", arguments: [] }
  began = Clock.monotonic()
  tasks.cancel_when(
    () => {
      expect (refer(request) catch e { "{e}" }) == "{refusal}"
    },
    () => {
      _ = refer(request) catch _ {}
    },
  )
  expect Clock.monotonic() - began < 100ms
}
