// Previews and impacts that wait for the pending file, alone and in floods.
import sim
import tasks
import server/scenarios
import /src/main { with_routes, with_server }
import ./client { ask, ask_briefly, await_reply, field, preview, reason_in, refusal_of }
import ./fixtures { assertion_file, example_routes, two_origin_roas }
import ./impacts { expect_proposal_impact, with_proposal }
import ./machine { Target, mend_disk }

with scenarios

test "a preview of a file on a hung disk is refused, and checks are answered meanwhile" {
  with_server(() => {
    scenarios.write_file("next.json", assertion_file)
    Target.proposal.hang_disk()
    expect ask("preview q 192.0.2.0/24 64510", "previewer") == ""
    expect ask("check q 192.0.2.0/24 64500").contains(`"verdict":"valid"`)

    reply = await_reply("previewer", 5s)
    expect field(reply, "error") == "bad_pending_file"
  })
}

test "an impact waits a second for its turn, and one whose file hangs is refused as a preview is" {
  with_proposal(() => {
    Target.proposal.hang_disk()
    expect ask("impact q", "first") == ""
    expect ask_briefly("impact q nonsense") == ""
    expect field(await_reply("client", 1s), "error") == "busy"
    expect field(await_reply("first", 5s), "error") == "bad_pending_file"

    mend_disk()
    expect_proposal_impact()
  })
}

const busy_with_previews = "too many previews are waiting, so try again"

// Sends the requests 0.2 seconds apart while the pending file hangs. The first gets its turn, and
// the others are each `busy` after a second, with these messages.
fn expect_line(requests: [Str; 3], second_message: Str, third_message: Str) {
  with_routes(two_origin_roas, example_routes, () => {
    scenarios.write_file("next.json", `{}`)
    Target.proposal.hang_disk()
    for at, request in requests { expect ask_briefly(request, "client-{at}") == "" }

    expect await_reply("client-1", 500ms) == ""
    expect reason_in(await_reply("client-1", 200ms)) == ("busy", second_message)
    expect reason_in(await_reply("client-2", 300ms)) == ("busy", third_message)

    expect await_reply("client-0", 3300ms) == ""
    expect reason_in(await_reply("client-0", 400ms))
      == ("bad_pending_file", "it took too long to read")
  })
}

test "an impact whose turn has come waits in the previews' line" {
  expect_line(
    ["preview a 192.0.2.0/24 1", "preview b 192.0.2.0/24 1", "impact c"],
    busy_with_previews,
    busy_with_previews,
  )
}

test "an impact that's reading the file holds up both lines" {
  expect_line(
    ["impact a", "impact b", "preview c 192.0.2.0/24 1"],
    "other impacts are being answered, so try again",
    busy_with_previews,
  )
}

// Sends this many copies of a request from one socket, without waiting for any reply.
fn flood(request: Str, count: Size) {
  scenarios.main_host().run_function(() => {
    :ok(socket) = Udp.connect("127.0.0.1", 8090) else panic("there's no socket")
    for sent in 0..count {
      expect Udp.write(socket, request) is :sent
      if sent % 50 == 0 { _ = tasks.sleep(1ms) }
    }
  })
}

test "a check is answered while many previews wait for their turn" {
  with_server(() => {
    scenarios.write_file("next.json", assertion_file)
    Target.proposal.hang_disk()
    flood("preview q 192.0.2.0/24 64510", 10_000)
    expect ask_briefly("check q 192.0.2.0/24 64500").contains(`"verdict":"valid"`)
  })
}

test "4,096 previews may wait together and be served, and only those after them are refused" {
  set_time_limit(120s)
  sim.set_max_delay(0ms)  // At 2 ms for each read, the last would wait over its second.
  with_server(() => {
    scenarios.write_file("next.json", assertion_file)
    Target.proposal.hang_disk()
    flood("preview q ::/0 1", 4095)
    expect ask_briefly("preview last 192.0.2.0/24 64510") == ""
    expect refusal_of("preview extra 192.0.2.0/24 64510", "latecomer") == "busy"

    mend_disk()
    reply = await_reply("client", 1s)
    expect field(reply, "id") == "last" and field(reply, "pending.verdict") == "valid"
  })
}

test "no flood of requests keeps a check or a status waiting, or previews once it's over" {
  set_time_limit(120s)
  with_server(() => {
    scenarios.write_file("next.json", assertion_file)
    Target.proposal.hang_disk(optional: true)
    request = each("preview q ::/0 1", "preview q", "check q ::/0 1", "status q", "hello")
    flood(request, each(500, 5_000, 20_000))
    expect ask_briefly("check q 192.0.2.0/24 64500").contains(`"verdict":"valid"`)
    expect ask_briefly("status q").contains(`"authorizations":2,`)

    mend_disk()
    scenarios.wait(2s)
    expect preview("192.0.2.0/24 64510") == ("invalid", "valid")
  })
}

test "no flood of impacts keeps a check waiting, even with previews, or crowds a preview out" {
  set_time_limit(120s)
  with_proposal(() => {
    Target.proposal.hang_disk()
    flood("impact q", each(500, 15_000))
    expect ask_briefly("preview last 192.0.2.0/24 64501") == ""

    flood("preview q ::/0 1", 5_000)
    expect ask("check q 192.0.2.0/24 64501", "checker").contains(`"verdict":"valid"`)

    mend_disk()
    expect field(await_reply("client", 1s), "pending.verdict") == "invalid"
    scenarios.wait(2s)
    expect_proposal_impact()
  })
}
