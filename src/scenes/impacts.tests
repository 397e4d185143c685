// Which changes an impact lists, and why one is refused. tokens.tests has its later pages.
import tasks
import server/scenarios { reload_config }
import /src/main { with_options, with_routes }
import ./client { Page, ask, field, impact, member, page_in, refusal_of, states, verdict }
import ./fixtures { announced, filter_file, two_origin_roas }
import ./machine { set_clock }

with scenarios

const proposal = `
  {"filters":[{"id":"f","prefix":"192.0.2.0/24","asn":64501,"expires":"2099-02-01T00:00:00Z"}],
   "assertions":[
  {"id":"a","prefix":"198.51.100.0/22","asn":64502,"maxLength":24,"expires":"2099-03-01T00:00:00Z"},
  {"id":"b","prefix":"2001:db8:7::/48","asn":64510,"maxLength":48,"expires":"2099-03-01T00:00:00Z"}]}
  `

pub fn with_proposal(scenario: fn()) {
  with_routes(two_origin_roas, announced, () => {
    scenarios.write_file("next.json", proposal)
    scenario()
  })
}

pub fn expect_proposal_impact() {
  expect impact() == Page {
    counts: [7, 2, 0, 2],
    changes: [
      "192.0.2.0/24 AS64501 valid invalid",
      "198.51.101.0/24 AS64503 unknown invalid",
      "198.51.100.0/24 AS64502 unknown valid",
      "2001:db8:7::/48 AS64510 invalid valid",
    ],
  }
}

test "an impact lists the changes worst first, and changes no real verdict" {
  with_proposal(() => {
    expect_proposal_impact()
    expect ask("impact q").starts_with(
      `{"id":"q","routes":7,"toInvalid":2,"toUnknown":0,"toValid":2,"changes":[`
        + `{"prefix":"192.0.2.0/24","asn":"AS64501","current":"valid","pending":"invalid"},`
    )

    status = ask("status q")
    expect member(status, "routes") == "7" and field(status, "routesState") == "ok"
    expect verdict("192.0.2.0/24 64501") == "valid"
  })
}

test "an installed file has no impact, and dropping it would undo its changes" {
  with_proposal(() => {
    expect_proposal_impact()
    scenarios.write_file("local.json", proposal)
    scenarios.wait(3s)
    expect ask("impact q")
      == `{"id":"q","routes":7,"toInvalid":0,"toUnknown":0,"toValid":0,"changes":[]}` + "\n"

    scenarios.write_file("next.json", `{}`)
    expect impact() == Page {
      counts: [7, 1, 2, 1],
      changes: [
        "2001:db8:7::/48 AS64510 valid invalid",
        "198.51.100.0/24 AS64502 valid unknown",
        "198.51.101.0/24 AS64503 invalid unknown",
        "192.0.2.0/24 AS64501 invalid valid",
      ],
    }
  })
}

test "a filter only changes routes whose authorizations it removes" {
  with_proposal(() => {
    scenarios.write_file("next.json", filter_file.replace("192.0.0.0/8", "2001:db8:7::/48"))
    expect impact() == Page { counts: [7, 0, 0, 0], changes: [] }

    scenarios.write_file("next.json", filter_file.replace("192.0.0.0/8", "::/0"))
    expect impact() == Page {
      counts: [7, 0, 2, 0],
      changes: ["2001:db8::/32 AS64500 valid unknown", "2001:db8:7::/48 AS64510 invalid unknown"],
    }
  })
}

test "an impact follows the pending filter's expiry, with no file touched" {
  with_proposal(() => {
    set_clock("2099-01-31T23:59:59.900Z")
    expect_proposal_impact()

    set_clock("2099-02-01T00:00:00Z")
    expect impact() == Page {
      counts: [7, 1, 0, 2],
      changes: [
        "198.51.101.0/24 AS64503 unknown invalid",
        "198.51.100.0/24 AS64502 unknown valid",
        "2001:db8:7::/48 AS64510 invalid valid",
      ],
    }

    set_clock("2099-01-31T23:59:59Z")
    expect_proposal_impact()
  })
}

test "an impact goes by the last good routes file" {
  with_proposal(() => {
    scenarios.write_file(
      "routes.json",
      announced.replace("]", `,{"prefix":"192.0.2.1/24","asn":1}]`),
    )
    scenarios.wait(3s)
    expect field(ask("status q"), "routesState") == "failed" and states() == ("ok", "ok")
    expect_proposal_impact()

    scenarios.write_file("routes.json", `{"routes":[{"prefix":"198.51.101.0/24","asn":64503}]}`)
    scenarios.wait(3s)
    expect field(ask("status q"), "routesState") == "ok"
    expect impact()
      == Page { counts: [1, 1, 0, 0], changes: ["198.51.101.0/24 AS64503 unknown invalid"] }
  })
}

test "impacts that race with each other and with a reload each see one whole version" {
  with_proposal(() => {
    before = impact()
    (replies, _) = simulate(
      only: [],
      () => tasks.all(
        () => tasks.map_index(3, i => ask("impact q{i}", "client-{i}")),
        () => reload_config([("local.json", proposal)]),
      ),
    )

    after = Page { counts: [7, 0, 0, 0], changes: [] }
    for i, reply in replies {
      expect field(reply, "id") == "q{i}" and [before, after].has(page_in(reply))
    }

    scenarios.wait(100ms)
    expect impact() == after
  })
}

test "an impact is refused for the first reason that applies" {
  with_proposal(() => {
    expect refusal_of("impact q a b") == "bad_arguments"
    expect refusal_of("impact q nonsense") == "bad_token"
    expect refusal_of(concat(["impact q ", [0xff]])) == "bad_token"

    scenarios.remove_file("next.json")
    expect refusal_of("impact q a b") == "bad_arguments"
    expect refusal_of("impact q nonsense") == "no_pending_file"

    scenarios.write_file("next.json", "\{")
    expect refusal_of("impact q") == "bad_pending_file"
    expect refusal_of("impact q nonsense") == "bad_pending_file"
  })
}

test "an impact needs --routes, and then --pending" {
  (options, refusal) = each(("", "no_routes_file"), ("--routes routes.json", "no_pending_file"))
  settings = "--listen 127.0.0.1:8090 --authorizations roas.json {options}"
  with_options(settings, () => {
    expect refusal_of("impact q a b") == "bad_arguments"
    expect refusal_of("impact q") == refusal and refusal_of("impact q nonsense") == refusal
    expect ask("status q").contains("routes") == (options != "")
  })
}
