// Previews. waiting.tests has those that wait for their turn.
import tasks
import server/scenarios { reload_config }
import /src/main { with_server }
import ./client { ask, field, member, preview, refusal_of, verdict }
import ./fixtures { assertion_file, filter_file }

with scenarios

test "a preview changes no real verdict, and foretells the answer once the file is installed" {
  with_server(assertion_file, () => {
    before = ask("check q 192.0.2.0/24 64510")
    scenarios.write_file("next.json", filter_file)
    expect preview("192.0.2.0/24 64510") == ("valid", "unknown")
    foretold = member(ask("preview q 192.0.2.0/24 64510"), "pending")
    expect field(foretold, "deciding.filteredBy.id") == "NOC-2"

    scenarios.wait(5s)
    expect ask("check q 192.0.2.0/24 64510") == before

    reload_config([("local.json", filter_file)])
    scenarios.wait(100ms)
    expect ask("check q 192.0.2.0/24 64510").contains(`"current":` + foretold)
  })
}

test "a preview uses the pending file as it is now, or says why it can't" {
  with_server(() => {
    expect refusal_of("preview q 192.0.2.0/24 64510") == "no_pending_file"
    scenarios.write_file("next.json", assertion_file)
    expect preview("192.0.2.0/24 64510") == ("invalid", "valid")
    scenarios.write_file("next.json", assertion_file.replace("64510", "64511"))
    expect preview("192.0.2.0/24 64510") == ("invalid", "invalid")

    scenarios.write_file("next.json", assertion_file.replace(":24", ":23"))
    for _ in 0..2 {
      reply = ask("preview q 192.0.2.0/24 64510")
      expect field(reply, "error") == "bad_pending_file"
      expect field(reply, "message") == "the maxLength of 192.0.2.0/24 must be 24 to 32"
    }

    expect verdict("192.0.2.0/24 64500") == "valid"
    scenarios.remove_file("next.json")
    expect refusal_of("preview q 192.0.2.0/24 64510") == "no_pending_file"
  })
}

test "a pending file that can't be read fails the preview, though it was good before" {
  with_server(() => {
    scenarios.write_file("next.json", assertion_file)
    expect preview("192.0.2.0/24 64510") == ("invalid", "valid")
    scenarios.remove_file("next.json")
    scenarios.write_file("next.json/now-a-folder", "")
    expect refusal_of("preview q 192.0.2.0/24 64510") == "bad_pending_file"
  })
}

test "previews and checks that arrive together don't disturb each other" {
  with_server(() => {
    scenarios.write_file("next.json", assertion_file)
    verbs = ["preview", "check", "preview"]
    replies = simulate(
      only: [],
      () => tasks.map_index(3, i => ask("{verbs[i]} q 192.0.2.0/24 64510", "client-{i}")),
    )
    for reply in replies { expect field(reply, "current.verdict") == "invalid" }
    expect field(replies[0], "pending.verdict") == "valid" and replies[2] == replies[0]
    expect not replies[1].contains("pending")
  })
}

test "previews that race with both files being replaced see the old one or the new" {
  with_server(assertion_file, () => {
    scenarios.write_file("next.json", assertion_file)
    (replies, _) = simulate(
      only: [],
      () => tasks.all(
        () => tasks.map_index(3, i => ask("preview q 192.0.2.0/24 64510", "client-{i}")),
        () => reload_config([("local.json", filter_file), ("next.json", filter_file)]),
      ),
    )

    // With the assertion it's valid, and with the filter it's unknown. With neither it's invalid.
    for reply in replies {
      expect field(reply, "current.verdict") is "valid" | "unknown"
      expect field(reply, "pending.verdict") is "valid" | "unknown"
    }

    scenarios.wait(100ms)
    expect preview("192.0.2.0/24 64510") == ("unknown", "unknown")
  })
}
