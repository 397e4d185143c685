// Impacts of several pages, and how long their tokens stay good.
import server/scenarios { send_sigterm }
import /src/main { routed_arguments, with_routes }
import ./client {
  Page, ask, field, follow, impact, member, page_in, reason_in, refusal_of, verdict,
}
import ./fixtures { announced, example_routes, filter_file, two_origin_roas, wide_assertion }
import ./machine { move_clock_to }

with scenarios

fn with_many_changes(scenario: fn()) {
  neighbors = List.filled_by(256, n => `{"prefix":"10.0.` + "{255 - n}" + `.0/24","asn":64505}`)
  with_routes(two_origin_roas, announced.replace("]", ",{neighbors.join(",")}]"), () => {
    scenarios.write_file("next.json", wide_assertion)
    scenario()
  })
}

fn many_changes() -> List<Text> {
  List.filled_by(256, n => "10.0.{n}.0/24 AS64505 unknown invalid")
}

fn token_of(page: Page) -> Text { page.next else panic("more changes follow") }

// Loads an export that has these entries too.
fn also_authorize(entries: Str) {
  scenarios.write_file("roas.json", two_origin_roas.replace("]", ",{entries}]"))
  scenarios.wait(3s)
}

test "the pages have every change once, in order, under any id and however often they're asked for" {
  with_many_changes(() => {
    first = impact()
    expect first.counts == [263, 256, 0, 0] and follow(first) == many_changes()
    expect ask("impact q {token_of(first)}") == ask("impact q {token_of(first)}")
    expect follow(first, "i".repeat(64)) == many_changes()
  })
}

test "a token outlasts a reload that leaves the list the same, and no other" {
  with_many_changes(() => {
    token = token_of(impact())
    second = impact(token)
    harmless = `{"prefix":"203.0.113.0/24","asn":64504,"maxLength":24}`
    also_authorize(harmless)
    expect verdict("203.0.113.0/24 64504") == "valid" and impact(token) == second

    also_authorize(harmless + `,{"prefix":"10.0.0.0/24","asn":64505,"maxLength":24}`)
    expect refusal_of("impact q {token}") == "bad_token"
    first = impact()
    expect first.counts == [263, 255, 0, 0] and follow(first) == many_changes()[1..]
  })
}

test "a token outlasts an expiry that leaves the list the same, and no other" {
  with_many_changes(() => {
    entry = `{"prefix":"10.0.255.0/24","asn":64505,"maxLength":24,"expires":`
    also_authorize(entry + "4000000000\}," + entry + "4000000060\}")
    first = impact()

    move_clock_to(Moment.from_seconds(4_000_000_000))
    expect follow(first) == many_changes()[..255]

    move_clock_to(Moment.from_seconds(4_000_000_060))
    expect refusal_of("impact q {token_of(first)}") == "bad_token"
    expect follow(impact()) == many_changes()
  })
}

test "a token is refused if only a verdict on the last page differs, and is good if that's undone" {
  with_many_changes(() => {
    first = impact()
    assertion = `{"id":"b","prefix":"10.0.255.0/24","asn":64505,"maxLength":24,"expires":"2099-01-01T00:00:00Z"}`
    scenarios.write_file("next.json", wide_assertion.replace("]", ",{assertion}]"))
    expect refusal_of("impact q {token_of(first)}") == "bad_token"

    scenarios.write_file("next.json", wide_assertion.replace(`"a"`, `"renamed"`))
    expect follow(first) == many_changes()
  })
}

// A routing table of just so many /24s, from 10.0.0.0/24 on.
fn neighbors_file(count: Size) -> Text {
  routes = List.filled_by(count, n => `{"prefix":"10.0.` + "{n}" + `.0/24","asn":64505}`)
  `{"routes":[` + routes.join(",") + "]\}"
}

test "a token outlasts a restart, even as the first request" {
  with_routes(two_origin_roas, neighbors_file(20), () => {
    scenarios.write_file("next.json", wide_assertion)
    token = "13.7278c331fa2da98e35afd9f74b7d459c"
    expect impact() == Page { counts: [20, 20, 0, 0], changes: many_changes()[..13], next: token }

    send_sigterm()
    scenarios.start(routed_arguments.words().map(word => copy word))
    expect impact(token) == Page { counts: [20, 20, 0, 0], changes: many_changes()[13..20] }
  })
}

test "a word that isn't a token is told to start again" {
  with_routes(two_origin_roas, example_routes, () => {
    scenarios.write_file("next.json", `{}`)
    expect reason_in(ask("impact q x"))
      == ("bad_token", "the token isn't for the changes as they are now, so start again")
  })
}

test "editing only a comment spoils no token, and an impact shows no comment" {
  draft = wide_assertion.replace(`"id"`, `"comment":"draft","id"`)
  with_routes(two_origin_roas, neighbors_file(256), () => {
    scenarios.write_file("local.json", filter_file.replace(`"id"`, `"comment":"old","id"`))
    scenarios.write_file("next.json", draft)
    scenarios.wait(3s)
    first = ask("impact q")
    request = "impact q {field(first, "next")}"
    second = ask(request)
    expect member(first, "toInvalid") == "256" and follow(page_in(first)) == many_changes()
    for reply in [first, second, ask("status q")] {
      expect not reply.contains("comment") and not reply.contains("draft")
    }

    scenarios.write_file("next.json", draft.replace("draft", "approved"))
    expect ask(request) == second

    scenarios.write_file("local.json", filter_file.replace(`"id"`, `"comment":"new","id"`))
    scenarios.wait(3s)
    expect ask(request) == second and ask("impact q") == first
  })
}
