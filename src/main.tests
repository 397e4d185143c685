// These tests run the real main on a simulated network, disk and clock.
import json
import sim
import tasks
import time
import server/scenarios { checkpoint, reload_config, send_sigterm }
import ./plain { Announcement, Grant, Listing, Local, Outcome, Prefix, Record, Terms }
import ./samples
import ./scenes/client {
  Page, answer, ask, ask_briefly, await_reply, counts, field, follow, impact, member, page_in,
  preview, refusal_of, states, verdict,
}
import ./scenes/fixtures {
  announced, assertion_file, dated_roas_with, filter_file, noc_41_file, noc_41_route,
  one_origin_roas, two_origin_roas, undated_entry, wide_assertion,
}
import ./scenes/machine { Target, mend_disk, move_clock_to, set_clock }
import ./worlds { Hour, ListingDraw, LocalDraw, Origin, Place, World }
import ./writing { Style }

with scenarios

pub const arguments =
  "--listen 127.0.0.1:8090 --authorizations roas.json --exceptions local.json --pending next.json"

pub const routed_arguments = arguments + " --routes routes.json"

const first_files: List<(Str, [u8])> = [
  ("roas.json", one_origin_roas),
  ("local.json", `{}`),
  ("routes.json", announced),
]

// The scenario starts the server itself.
pub fn before_start(files: [(Str, [u8])] = first_files, scenario: fn()) {
  scenarios.run(main, autostart: false, files: files, scenario)
}

// In this and those below, the scenario begins once the server is listening.
pub fn with_options(options: Str, files: [(Str, [u8])] = first_files, scenario: fn()) {
  scenarios.run(main, settings: options.words().list(), files: files, scenario)
}

pub fn with_files(published: Str, local: Str, scenario: fn()) {
  with_options(arguments, [("roas.json", published), ("local.json", local)], scenario)
}

pub fn with_server(local: Str = `{}`, scenario: fn()) {
  with_files(one_origin_roas, local, scenario)
}

pub fn with_routes(published: Str = one_origin_roas, table: Str = announced, scenario: fn()) {
  with_options(
    routed_arguments,
    [("roas.json", published), ("local.json", `{}`), ("routes.json", table)],
    scenario,
  )
}

test "the server doesn't start on an expiry that isn't a whole number of seconds in range" {
  before_start([("local.json", `{}`)], () => {
    expiry = each(`"2099-01-01T00:00:00Z"`, "4102444800000", "1.5", "-1", "null")
    scenarios.write_file(
      "roas.json",
      dated_roas_with([undated_entry]).replace("4102444800", expiry),
    )
    expect scenarios.start_command(arguments).wait_for_exit(1s) == 2
  })
}

test "the server doesn't start on an export with no entries" {
  files: [(Str, [u8])] = [("roas.json", `{"roas":[]}`), ("local.json", `{}`)]
  before_start(files, () => {
    expect scenarios.start_command(arguments).wait_for_exit(1s) == 2
  })
}

test "the server doesn't start on a routes file that's missing, damaged or has no routes" {
  before_start([("roas.json", one_origin_roas), ("local.json", `{}`)], () => {
    expect scenarios.run_command(routed_arguments).exit_code == 2
    scenarios.write_file("routes.json", each(`{"routes":[]}`, announced.replace(".0/", ".1/")))
    result = scenarios.run_command(routed_arguments)
    expect result.exit_code == 2 and result.stderr.contains("routes.json")
  })
}

test "a preview changes no real verdict, and foretells the answer once the file is installed" {
  with_server(assertion_file, () => {
    before = ask("check q 192.0.2.0/24 64510")
    scenarios.write_file("next.json", filter_file)
    expect preview("192.0.2.0/24 64510") == ("valid", "unknown")
    foretold = member(ask("preview q 192.0.2.0/24 64510"), "pending")
    expect field(foretold, "deciding.filteredBy.id") == "NOC-2"

    scenarios.wait(5s)
    expect ask("check q 192.0.2.0/24 64510") == before

    reload_config([("local.json", filter_file)])
    scenarios.wait(100ms)
    expect ask("check q 192.0.2.0/24 64510").contains(`"current":` + foretold)
  })
}

test "a preview uses the pending file as it is now, or says why it can't" {
  with_server(() => {
    expect refusal_of("preview q 192.0.2.0/24 64510") == "no_pending_file"
    scenarios.write_file("next.json", assertion_file)
    expect preview("192.0.2.0/24 64510") == ("invalid", "valid")
    scenarios.write_file("next.json", assertion_file.replace("64510", "64511"))
    expect preview("192.0.2.0/24 64510") == ("invalid", "invalid")

    scenarios.write_file("next.json", assertion_file.replace(":24", ":23"))
    for _ in 0..2 {
      reply = ask("preview q 192.0.2.0/24 64510")
      expect field(reply, "error") == "bad_pending_file"
      expect field(reply, "message") == "the maxLength of 192.0.2.0/24 must be 24 to 32"
    }

    expect verdict("192.0.2.0/24 64500") == "valid"
    scenarios.remove_file("next.json")
    expect refusal_of("preview q 192.0.2.0/24 64510") == "no_pending_file"
  })
}

test "previews and checks that arrive together don't disturb each other" {
  with_server(() => {
    scenarios.write_file("next.json", assertion_file)
    verbs = ["preview", "check", "preview"]
    replies = simulate(
      only: [],
      () => tasks.map_index(3, i => ask("{verbs[i]} q 192.0.2.0/24 64510", "client-{i}")),
    )
    for reply in replies { expect field(reply, "current.verdict") == "invalid" }
    expect field(replies[0], "pending.verdict") == "valid" and replies[2] == replies[0]
    expect not replies[1].contains("pending")
  })
}

test "previews that race with both files being replaced see the old one or the new" {
  with_server(assertion_file, () => {
    scenarios.write_file("next.json", assertion_file)
    (replies, _) = simulate(
      only: [],
      () => tasks.all(
        () => tasks.map_index(3, i => ask("preview q 192.0.2.0/24 64510", "client-{i}")),
        () => reload_config([("local.json", filter_file), ("next.json", filter_file)]),
      ),
    )

    // With the assertion it's valid, and with the filter it's unknown. With neither it's invalid.
    for reply in replies {
      expect field(reply, "current.verdict") is "valid" | "unknown"
      expect field(reply, "pending.verdict") is "valid" | "unknown"
    }

    scenarios.wait(100ms)
    expect preview("192.0.2.0/24 64510") == ("unknown", "unknown")
  })
}

test "a pending file that can't be read fails the preview, though it was good before" {
  with_server(() => {
    scenarios.write_file("next.json", assertion_file)
    expect preview("192.0.2.0/24 64510") == ("invalid", "valid")
    scenarios.remove_file("next.json")
    scenarios.write_file("next.json/now-a-folder", "")
    expect refusal_of("preview q 192.0.2.0/24 64510") == "bad_pending_file"
  })
}

test "a preview of a file on a hung disk is refused, and checks are answered meanwhile" {
  with_server(() => {
    scenarios.write_file("next.json", assertion_file)
    Target.proposal.hang_disk()
    expect ask("preview q 192.0.2.0/24 64510", "previewer") == ""
    expect ask("check q 192.0.2.0/24 64500").contains(`"verdict":"valid"`)

    reply = await_reply("previewer", 5s)
    expect field(reply, "error") == "bad_pending_file"
  })
}

// Sends this many copies of a request from one socket, without waiting for any reply.
fn flood(request: Str, count: Size) {
  scenarios.main_host().run_function(() => {
    :ok(socket) = Udp.connect("127.0.0.1", 8090) else panic("there's no socket")
    for sent in 0..count {
      expect Udp.write(socket, request) is :sent
      if sent % 50 == 0 { _ = tasks.sleep(1ms) }
    }
  })
}

test "a check is answered while many previews wait for their turn" {
  with_server(() => {
    scenarios.write_file("next.json", assertion_file)
    Target.proposal.hang_disk()
    flood("preview q 192.0.2.0/24 64510", 10_000)
    expect ask_briefly("check q 192.0.2.0/24 64500").contains(`"verdict":"valid"`)
  })
}

test "no flood of requests keeps a check or a status waiting, or previews once it's over" {
  set_time_limit(120s)
  with_server(() => {
    scenarios.write_file("next.json", assertion_file)
    Target.proposal.hang_disk(optional: true)
    request = each("preview q ::/0 1", "preview q", "check q ::/0 1", "status q", "hello")
    flood(request, each(500, 5_000, 20_000))
    expect ask_briefly("check q 192.0.2.0/24 64500").contains(`"verdict":"valid"`)
    expect ask_briefly("status q").contains(`"authorizations":2,`)

    mend_disk()
    scenarios.wait(2s)
    expect preview("192.0.2.0/24 64510") == ("invalid", "valid")
  })
}

test "4,096 previews may wait together and be served, and only those after them are refused" {
  set_time_limit(120s)
  sim.set_max_delay(0ms)  // At 2 ms for each read, the last would wait over its second.
  with_server(() => {
    scenarios.write_file("next.json", assertion_file)
    Target.proposal.hang_disk()
    flood("preview q ::/0 1", 4095)
    expect ask_briefly("preview last 192.0.2.0/24 64510") == ""
    expect refusal_of("preview extra 192.0.2.0/24 64510", "latecomer") == "busy"

    mend_disk()
    reply = await_reply("client", 1s)
    expect field(reply, "id") == "last" and field(reply, "pending.verdict") == "valid"
  })
}

test "files that no option names aren't used" {
  files: [(Str, [u8])] = [
    ("roas.json", one_origin_roas),
    ("local.json", assertion_file),
    ("next.json", assertion_file),
  ]
  settings = "--listen 127.0.0.1:8090 --authorizations roas.json"
  with_options(settings, files, () => {
    expect verdict("192.0.2.0/24 64510") == "invalid"
    expect refusal_of("preview q 192.0.2.0/24 64510") == "no_pending_file"

    reload_config([("local.json", "oops")])
    scenarios.wait(12s)
    expect states() == ("ok", "ok")
  })
}

test "a bad option exits with 2, and a port that's taken with 1" {
  with_server(() => {
    expect scenarios.run_command("--listen 127.0.0.1:8091").exit_code == 2
    expect scenarios.run_command(arguments + " --allow 10.0.0.1/8").exit_code == 2
    expect scenarios.run_command(arguments).exit_code == 1
  })
}

test "the server doesn't start with a file that's missing or damaged" {
  before_start([], () => {
    expect scenarios.run_command(arguments).exit_code == 2
    scenarios.write_file("roas.json", one_origin_roas.replace(":24", ":23"))
    result = scenarios.run_command(arguments)
    expect result.exit_code == 2
    expect result.stderr.contains("the maxLength of 192.0.2.0/24 must be 24 to 32")

    scenarios.write_file("roas.json", one_origin_roas)
    expect scenarios.run_command(arguments).exit_code == 2
    scenarios.write_file("local.json", assertion_file.replace("expires", "until"))
    expect scenarios.run_command(arguments).exit_code == 2
  })
}

test "a sender outside the allowed networks gets no reply" {
  (allowed, is_answered) = each(("0.0.0.0/0", true), ("203.0.113.0/24", false))
  settings = "--listen 0.0.0.0:8090 --authorizations roas.json --allow {allowed}"
  with_options(settings, [("roas.json", one_origin_roas)], () => {
    expect verdict("192.0.2.0/24 64500") == "valid"
    expect scenarios.main_host().address() == "10.0.0.1"
    got_reply = scenarios.host("stranger").run_function(() => {
      :ok(socket) = Udp.connect("10.0.0.1", 8090) else panic("there's no socket")
      expect Udp.write(socket, "status q") is :sent
      var bytes = List<u8>()
      tasks.limit_waits(1s, () => Udp.receive(socket, edit bytes, 1232) is :ok(_, _))
    })

    expect got_reply == is_answered
  })
}

test "SIGTERM stops the server cleanly" {
  with_server(() => {
    since = checkpoint()
    send_sigterm()
    expect since.exit_codes() == [0]
  })
}

type Step =
  | publish(List<ListingDraw>)
  | propose(LocalDraw)
  | install_pending
  | cut_short_authorizations(List<ListingDraw>)
  | cut_short_pending(LocalDraw)
  | move_to(Hour)
  | announce(List<(Place, Origin)>)

// The server doesn't start on an empty export.
type FirstListings = List<ListingDraw> where it.size > 0

type Steps = List<Step> where it.size <= 8

// What a server ought to be going by. `proposed` is none if the pending file is damaged.
data Model {
  published: List<Listing>,
  local: Local,
  proposed: Local?,
  table: List<Announcement>,
  hour: Hour,
}

test "each reply agrees with a plain model, as the files and the time change" (
  world: World,
  listings: FirstListings,
  is_crowded: Bool,
  first: LocalDraw,
  steps: Steps,
  route: (Place, Origin),
  style: Style,
) {
  // A crowd has more evidence than fits in a reply.
  published = world.listings(if is_crowded { listings + worlds.crowd(:middle) } else { listings })
  table = world.announcements(worlds.all_routes())
  var model = Model { published, local: Local {}, proposed: world.local(first), table, hour: 0 }
  var bookmark: Bookmark? = none
  var pending_text = style.exceptions_file(world.local(first))
  with_routes(style.authorizations_file(published), style.routes_file(table), () => {
    scenarios.write_file("next.json", pending_text)
    for step in [Step.move_to(0)] + steps + [Step.install_pending] {
      match step {
        :publish(draws) => {
          if not draws.is_empty() { model.published = world.listings(draws) }
          reload_config([("roas.json", style.authorizations_file(world.listings(draws)))])
        }
        :propose(draw) => {
          model.proposed = world.local(draw)
          pending_text = style.exceptions_file(world.local(draw))
          scenarios.write_file("next.json", pending_text)
        }
        :install_pending => {
          if model.proposed is some(proposed) { model.local = proposed }
          reload_config([("local.json", pending_text)])
        }
        :cut_short_authorizations(draws) => {
          reload_config([
            ("roas.json", style.authorizations_file(world.listings(draws)).trim_suffix("\}")),
          ])
        }
        :cut_short_pending(draw) => {
          model.proposed = none
          pending_text = style.exceptions_file(world.local(draw)).trim_suffix("\}")
          scenarios.write_file("next.json", pending_text)
        }
        :move_to(hour) => {
          model.hour = hour
          scenarios.move_clock(worlds.at(hour) - Clock.now())
        }
        :announce(draws) => {
          if not draws.is_empty() { model.table = world.announcements(draws) }
          reload_config([("routes.json", style.routes_file(world.announcements(draws)))])
        }
      }

      scenarios.wait(100ms)
      model.expect_replies(world.prefix(route.0), route.1.number)
      model.expect_impact(edit bookmark)
    }
  })
}

// The clock has run on since the hour began, but records only expire on the hour.
fn Model.expect_replies(self, prefix: Prefix, origin: u32) {
  expired = @published.count(each => each.expires is some(moment) and moment <= worlds.at(@hour))
  expect counts() == ("{@published.size}", "{expired}")

  current = plain.judge(prefix, origin, @published, @local, worlds.at(@hour))
  check = json.parse(ask("check c {prefix.written()} {origin}"))
  expect_route(check.root(), "c", prefix, origin)
  _ = expect_answer(check.at("current"), current)
  expect check.root().get("pending") is none

  preview_text = ask("preview p {prefix.written()} {origin}")
  proposed = @proposed else {
    expect field(preview_text, "error") == "bad_pending_file"
    return
  }

  expect preview_text.size <= 1232
  foretold = plain.judge(prefix, origin, @published, proposed, worlds.at(@hour))
  reply = json.parse(preview_text)
  expect_route(reply.root(), "p", prefix, origin)
  kept = (expect_answer(reply.at("current"), current), expect_answer(reply.at("pending"), foretold))
  room = max(kept.0, kept.1)
  expect kept == (min(room, current.others.size), min(room, foretold.others.size))
}

// The first page of an impact, and all of the changes that there were when it was given.
data Bookmark { page: Page, changes: List<Text> }

// The token from the last impact has to be good just if the changes are the same.
fn Model.expect_impact(self, edit bookmark: Bookmark?) {
  proposed = @proposed else {
    expect refusal_of("impact q") == "bad_pending_file"
    return
  }

  shifts = plain.impact(@table, @published, @local, proposed, worlds.at(@hour))
  changes = shifts.map(shift => {
    Announcement { prefix, origin } = shift.route
    "{samples.block(prefix.written())} AS{origin} {shift.current} {shift.pending}"
  })

  counts = [plain.table_of(@table).size]
    + ["invalid", "unknown", "valid"].map(verdict => shifts.count(it => it.pending == verdict))
  if bookmark is some(earlier) and earlier.page.next is some(token) {
    if earlier.changes == changes {
      expect follow(Page { ..earlier.page, counts }) == changes
    } else {
      expect refusal_of("impact q {token}") == "bad_token"
    }
  }

  page = impact()
  expect page.counts == counts and follow(page) == changes
  bookmark = Bookmark { page, changes }
}

fn expect_route(reply: json.Node, id: Str, prefix: Prefix, origin: u32) {
  expect reply.at("id").text() == id
  expect Prefix.of(samples.block(reply.at("prefix").text())) == prefix
  expect reply.at("asn").text() == "AS{origin}"
}

// Returns how many of the other records the answer kept.
fn expect_answer(answer: json.Node, expected: Outcome) -> Int {
  expect answer.at("verdict").text() == expected.verdict
  expect answer.get("deciding").map(record_in) == expected.deciding

  others = answer.at("others").items().map(record_in)
  expect others == expected.others.first_items(others.size)
  expect others.size + answer.at("omitted").int() == expected.others.size
  others.size
}

fn record_in(node: json.Node) -> Record {
  Record {
    grant: Grant {
      prefix: Prefix.of(samples.block(node.at("prefix").text())),
      origin: u32(node.at("asn").text().trim_prefix("AS").to_int() else panic("it's a number")),
      max_length: node.at("maxLength").int(),
    },
    finding: node.at("finding").text(),
    asserted_by: node.get("assertedBy").map(terms_in),
    filtered_by: node.get("filteredBy").map(terms_in),
  }
}

fn terms_in(node: json.Node) -> Terms {
  expires = time.parse(node.at("expires").text()) else panic("it's a time")
  comment = node.get("comment").map(member => member.text(min: 1)) else ""
  Terms { id: node.at("id").text(), expires, comment }
}

const proposal = `
  {"filters":[{"id":"f","prefix":"192.0.2.0/24","asn":64501,"expires":"2099-02-01T00:00:00Z"}],
   "assertions":[
  {"id":"a","prefix":"198.51.100.0/22","asn":64502,"maxLength":24,"expires":"2099-03-01T00:00:00Z"},
  {"id":"b","prefix":"2001:db8:7::/48","asn":64510,"maxLength":48,"expires":"2099-03-01T00:00:00Z"}]}
  `

fn with_proposal(scenario: fn()) {
  with_routes(two_origin_roas, announced, () => {
    scenarios.write_file("next.json", proposal)
    scenario()
  })
}

fn expect_proposal_impact() {
  expect impact() == Page {
    counts: [7, 2, 0, 2],
    changes: [
      "192.0.2.0/24 AS64501 valid invalid",
      "198.51.101.0/24 AS64503 unknown invalid",
      "198.51.100.0/24 AS64502 unknown valid",
      "2001:db8:7::/48 AS64510 invalid valid",
    ],
  }
}

test "an impact lists the changes worst first, and changes no real verdict" {
  with_proposal(() => {
    expect_proposal_impact()
    expect ask("impact q").starts_with(
      `{"id":"q","routes":7,"toInvalid":2,"toUnknown":0,"toValid":2,"changes":[`
        + `{"prefix":"192.0.2.0/24","asn":"AS64501","current":"valid","pending":"invalid"},`
    )

    status = ask("status q")
    expect member(status, "routes") == "7" and field(status, "routesState") == "ok"
    expect verdict("192.0.2.0/24 64501") == "valid"
  })
}

test "an installed file has no impact, and dropping it would undo its changes" {
  with_proposal(() => {
    expect_proposal_impact()
    scenarios.write_file("local.json", proposal)
    scenarios.wait(3s)
    expect ask("impact q")
      == `{"id":"q","routes":7,"toInvalid":0,"toUnknown":0,"toValid":0,"changes":[]}` + "\n"

    scenarios.write_file("next.json", `{}`)
    expect impact() == Page {
      counts: [7, 1, 2, 1],
      changes: [
        "2001:db8:7::/48 AS64510 valid invalid",
        "198.51.100.0/24 AS64502 valid unknown",
        "198.51.101.0/24 AS64503 invalid unknown",
        "192.0.2.0/24 AS64501 invalid valid",
      ],
    }
  })
}

test "a filter only changes routes whose authorizations it removes" {
  with_proposal(() => {
    scenarios.write_file("next.json", filter_file.replace("192.0.0.0/8", "2001:db8:7::/48"))
    expect impact() == Page { counts: [7, 0, 0, 0], changes: [] }

    scenarios.write_file("next.json", filter_file.replace("192.0.0.0/8", "::/0"))
    expect impact() == Page {
      counts: [7, 0, 2, 0],
      changes: ["2001:db8::/32 AS64500 valid unknown", "2001:db8:7::/48 AS64510 invalid unknown"],
    }
  })
}

test "an impact follows the pending filter's expiry, with no file touched" {
  with_proposal(() => {
    set_clock("2099-01-31T23:59:59.900Z")
    expect_proposal_impact()

    set_clock("2099-02-01T00:00:00Z")
    expect impact() == Page {
      counts: [7, 1, 0, 2],
      changes: [
        "198.51.101.0/24 AS64503 unknown invalid",
        "198.51.100.0/24 AS64502 unknown valid",
        "2001:db8:7::/48 AS64510 invalid valid",
      ],
    }

    set_clock("2099-01-31T23:59:59Z")
    expect_proposal_impact()
  })
}

test "an impact is refused for the first reason that applies" {
  with_proposal(() => {
    expect refusal_of("impact q a b") == "bad_arguments"
    expect refusal_of("impact q nonsense") == "bad_token"
    expect refusal_of(concat(["impact q ", [0xff]])) == "bad_token"

    scenarios.remove_file("next.json")
    expect refusal_of("impact q a b") == "bad_arguments"
    expect refusal_of("impact q nonsense") == "no_pending_file"

    scenarios.write_file("next.json", "\{")
    expect refusal_of("impact q") == "bad_pending_file"
    expect refusal_of("impact q nonsense") == "bad_pending_file"
  })
}

test "an impact needs --routes, and then --pending" {
  (options, refusal) = each(("", "no_routes_file"), ("--routes routes.json", "no_pending_file"))
  settings = "--listen 127.0.0.1:8090 --authorizations roas.json {options}"
  with_options(settings, () => {
    expect refusal_of("impact q a b") == "bad_arguments"
    expect refusal_of("impact q") == refusal and refusal_of("impact q nonsense") == refusal
    expect ask("status q").contains("routes") == (options != "")
  })
}

test "an impact goes by the last good routes file" {
  with_proposal(() => {
    scenarios.write_file(
      "routes.json",
      announced.replace("]", `,{"prefix":"192.0.2.1/24","asn":1}]`),
    )
    scenarios.wait(3s)
    expect field(ask("status q"), "routesState") == "failed" and states() == ("ok", "ok")
    expect_proposal_impact()

    scenarios.write_file("routes.json", `{"routes":[{"prefix":"198.51.101.0/24","asn":64503}]}`)
    scenarios.wait(3s)
    expect field(ask("status q"), "routesState") == "ok"
    expect impact()
      == Page { counts: [1, 1, 0, 0], changes: ["198.51.101.0/24 AS64503 unknown invalid"] }
  })
}

fn with_many_changes(scenario: fn()) {
  neighbors = List.filled_by(256, n => `{"prefix":"10.0.` + "{255 - n}" + `.0/24","asn":64505}`)
  with_routes(two_origin_roas, announced.replace("]", ",{neighbors.join(",")}]"), () => {
    scenarios.write_file("next.json", wide_assertion)
    scenario()
  })
}

fn many_changes() -> List<Text> {
  List.filled_by(256, n => "10.0.{n}.0/24 AS64505 unknown invalid")
}

fn token_of(page: Page) -> Text { page.next else panic("more changes follow") }

// Loads an export that has these entries too.
fn also_authorize(entries: Str) {
  scenarios.write_file("roas.json", two_origin_roas.replace("]", ",{entries}]"))
  scenarios.wait(3s)
}

test "the pages have every change once, in order, under any id and however often they're asked for" {
  with_many_changes(() => {
    first = impact()
    expect first.counts == [263, 256, 0, 0] and follow(first) == many_changes()
    expect ask("impact q {token_of(first)}") == ask("impact q {token_of(first)}")
    expect follow(first, "i".repeat(64)) == many_changes()
  })
}

test "a token outlasts a reload that leaves the list the same, and no other" {
  with_many_changes(() => {
    token = token_of(impact())
    second = impact(token)
    harmless = `{"prefix":"203.0.113.0/24","asn":64504,"maxLength":24}`
    also_authorize(harmless)
    expect verdict("203.0.113.0/24 64504") == "valid" and impact(token) == second

    also_authorize(harmless + `,{"prefix":"10.0.0.0/24","asn":64505,"maxLength":24}`)
    expect refusal_of("impact q {token}") == "bad_token"
    first = impact()
    expect first.counts == [263, 255, 0, 0] and follow(first) == many_changes()[1..]
  })
}

test "a token outlasts an expiry that leaves the list the same, and no other" {
  with_many_changes(() => {
    entry = `{"prefix":"10.0.255.0/24","asn":64505,"maxLength":24,"expires":`
    also_authorize(entry + "4000000000\}," + entry + "4000000060\}")
    first = impact()

    move_clock_to(Moment.from_seconds(4_000_000_000))
    expect follow(first) == many_changes()[..255]

    move_clock_to(Moment.from_seconds(4_000_000_060))
    expect refusal_of("impact q {token_of(first)}") == "bad_token"
    expect follow(impact()) == many_changes()
  })
}

test "a token is refused if only a verdict on the last page differs, and is good if that's undone" {
  with_many_changes(() => {
    first = impact()
    assertion = `{"id":"b","prefix":"10.0.255.0/24","asn":64505,"maxLength":24,"expires":"2099-01-01T00:00:00Z"}`
    scenarios.write_file("next.json", wide_assertion.replace("]", ",{assertion}]"))
    expect refusal_of("impact q {token_of(first)}") == "bad_token"

    scenarios.write_file("next.json", wide_assertion.replace(`"a"`, `"renamed"`))
    expect follow(first) == many_changes()
  })
}

test "editing only a comment spoils no token, and an impact shows no comment" {
  neighbors = List.filled_by(256, n => `{"prefix":"10.0.` + "{n}" + `.0/24","asn":64505}`)
  draft = wide_assertion.replace(`"id"`, `"comment":"draft","id"`)
  with_routes(two_origin_roas, `{"routes":[` + neighbors.join(",") + "]\}", () => {
    scenarios.write_file("local.json", filter_file.replace(`"id"`, `"comment":"old","id"`))
    scenarios.write_file("next.json", draft)
    scenarios.wait(3s)
    first = ask("impact q")
    request = "impact q {field(first, "next")}"
    second = ask(request)
    expect member(first, "toInvalid") == "256" and follow(page_in(first)) == many_changes()
    for reply in [first, second, ask("status q")] {
      expect not reply.contains("comment") and not reply.contains("draft")
    }

    scenarios.write_file("next.json", draft.replace("draft", "approved"))
    expect ask(request) == second

    scenarios.write_file("local.json", filter_file.replace(`"id"`, `"comment":"new","id"`))
    scenarios.wait(3s)
    expect ask(request) == second and ask("impact q") == first
  })
}

test "impacts that race with each other and with a reload each see one whole version" {
  with_proposal(() => {
    before = impact()
    (replies, _) = simulate(
      only: [],
      () => tasks.all(
        () => tasks.map_index(3, i => ask("impact q{i}", "client-{i}")),
        () => reload_config([("local.json", proposal)]),
      ),
    )

    after = Page { counts: [7, 0, 0, 0], changes: [] }
    for i, reply in replies {
      expect field(reply, "id") == "q{i}" and [before, after].has(page_in(reply))
    }

    scenarios.wait(100ms)
    expect impact() == after
  })
}

test "an impact waits a second for its turn, and one whose file hangs is refused as a preview is" {
  with_proposal(() => {
    Target.proposal.hang_disk()
    expect ask("impact q", "first") == ""
    expect ask_briefly("impact q nonsense") == ""
    expect field(await_reply("client", 1s), "error") == "busy"
    expect field(await_reply("first", 5s), "error") == "bad_pending_file"

    mend_disk()
    expect_proposal_impact()
  })
}

test "no flood of impacts keeps a check waiting, even with previews, or crowds a preview out" {
  set_time_limit(120s)
  with_proposal(() => {
    Target.proposal.hang_disk()
    flood("impact q", each(500, 15_000))
    expect ask_briefly("preview last 192.0.2.0/24 64501") == ""

    flood("preview q ::/0 1", 5_000)
    expect ask("check q 192.0.2.0/24 64501", "checker").contains(`"verdict":"valid"`)

    mend_disk()
    expect field(await_reply("client", 1s), "pending.verdict") == "invalid"
    scenarios.wait(2s)
    expect_proposal_impact()
  })
}

// The route that NOC-42 asserts.
const noc_42_route = "2001:db8:7::/48 AS64510"

const noc_42_comment = "until the customer's ROA is published"

// `more` has any other members, each after a comma.
fn noc_42_file(more: Str) -> Text {
  `{"assertions":[{"id":"NOC-42","prefix":"2001:db8:7::/48","asn":64510,"maxLength":48,`
    + `"expires":"2099-01-01T00:00:00Z"`
    + more
    + "\}]\}"
}

fn comment_member(comment: Str) -> Text { `,"comment":` + json.quote(comment) }

fn noc_42_answer(more: Str) -> Text {
  `{"verdict":"valid","deciding":{"prefix":"2001:db8:7::/48","asn":"AS64510","maxLength":48,`
    + `"finding":"matches","assertedBy":{"id":"NOC-42","expires":"2099-01-01T00:00:00.000Z"`
    + more
    + `}},"others":[{"prefix":"2001:db8::/32","asn":"AS64500","maxLength":48,`
    + `"finding":"other_origin"}],"omitted":0}`
}

test "an assertion's comment follows its id and expiry, and an export's is ignored" {
  published = two_origin_roas.replace(":48\}", each(":48\}", `:48,"comment":"signed"}`))
  with_files(published, noc_42_file(comment_member(noc_42_comment)), () => {
    expect answer(noc_42_route)
      == noc_42_answer(`,"comment":"until the customer's ROA is published"`)
  })
}

test "a comment that's missing, null or empty isn't shown" {
  with_files(two_origin_roas, noc_42_file(each("", `,"comment":null`, `,"comment":""`)), () => {
    expect answer(noc_42_route) == noc_42_answer("")
  })
}

// Returns the JSON of the `filteredBy` of each record in the route's evidence that has one.
fn filters_named(route: Str) -> List<Text> {
  current = json.parse(answer(route))
  records = [current.at("deciding")] + current.at("others").items().list()
  records.filter_map(record => record.get("filteredBy")?.json())
}

test "a filter's comment is shown, whether or not its record decides" {
  local = `
    {"filters":[
    {"id":"NOC-41","prefix":"192.0.2.0/24","asn":64501,"expires":"2099-01-01T00:00:00Z",
     "comment":"contract ended"},
    {"id":"NOC-43","prefix":"2001:db8::/32","expires":"2099-01-01T00:00:00Z",
     "comment":"signed by mistake"}]}
    `
  with_files(two_origin_roas, local, () => {
    expect verdict(noc_41_route) == "invalid"
      and field(answer(noc_41_route), "deciding.asn") == "AS64500"
    expect filters_named(noc_41_route)
      == [`{"id":"NOC-41","expires":"2099-01-01T00:00:00.000Z","comment":"contract ended"}`]

    expect verdict("2001:db8::/32 AS64500") == "unknown"
    expect member(member(answer("2001:db8::/32 AS64500"), "deciding"), "filteredBy")
      == `{"id":"NOC-43","expires":"2099-01-01T00:00:00.000Z","comment":"signed by mistake"}`
  })
}

test "a comment is the named filter's own, though another has its id" {
  renewed = comment_member("renewed")
  (written, shown) = each((renewed, renewed), ("", ""), (`,"comment":null`, ""))
  local = `
    {"filters":[
    {"id":"NOC-41","prefix":"192.0.2.0/24","expires":"2098-01-01T00:00:00Z","comment":"first try"},
    {"id":"NOC-41","prefix":"192.0.2.0/24","expires":"2099-01-01T00:00:00Z"}]}
    `
  with_files(two_origin_roas, local.replace("\}]", written + "\}]"), () => {
    expect verdict("192.0.2.0/24 64500") == "unknown"
    named = `{"id":"NOC-41","expires":"2099-01-01T00:00:00.000Z"` + shown + "\}"
    expect filters_named("192.0.2.0/24 64500") == [named, named]
  })
}

test "each half of a preview has its own file's comment, and an edit to one alone is picked up" {
  installed = comment_member(noc_42_comment)
  with_files(two_origin_roas, noc_42_file(installed), () => {
    (march, april) = (comment_member("ROA due in March"), comment_member("ROA due in April"))
    for proposed in [march, april] {
      scenarios.write_file("next.json", noc_42_file(proposed))
      reply = ask("preview q {noc_42_route}")
      expect member(reply, "current") == noc_42_answer(installed)
      expect member(reply, "pending") == noc_42_answer(proposed)
    }

    scenarios.write_file("local.json", noc_42_file(april))
    scenarios.wait(3s)
    expect answer(noc_42_route) == noc_42_answer(april)
  })
}

test "quotes, line breaks and accents in a comment come through, on one line" {
  with_files(two_origin_roas, noc_42_file(`,"comment":"Zoë said \"wait\"\nsee noc\\42"`), () => {
    reply = ask("check q {noc_42_route}")
    expect reply.find('\n') == reply.size - 1
    expect field(reply, "current.deciding.assertedBy.comment") == "Zoë said \"wait\"\nsee noc\\42"
  })
}

test "a comment that's too long for a datagram spoils neither its file nor the reply" {
  comment = each("x", "é", "\n").repeat(5000)
  with_files(two_origin_roas, noc_42_file(comment_member(comment)), () => {
    scenarios.write_file("next.json", noc_42_file(comment_member(comment)))
    (checked, previewed) = (ask("check q {noc_42_route}"), ask("preview q {noc_42_route}"))
    for (reply, side) in [(checked, "current"), (previewed, "current"), (previewed, "pending")] {
      expect reply.size <= 1232 and field(reply, "{side}.verdict") == "valid"
      expect member(member(reply, side), "omitted") == "0"
      shown = field(reply, "{side}.deciding.assertedBy.comment")
      expect shown.strip_suffix("…") is some(start)
        and start.size > 100
        and comment.starts_with(start)
    }
  })
}

fn xs(count: Size) -> Text { "x".repeat(count) }

// Returns the id and the comment of the filter in an answer's only other record.
fn other_filter(reply: Str, side: Str, omitted: Int = 0) -> (Text, Text) {
  shown = json.parse(member(reply, side))
  others = shown.at("others").items().list()
  expect others.size == 1 and shown.at("omitted").int() == omitted
  filter = others[0].get("filteredBy") else return ("", "")
  (filter.at("id").text(), filter.at("comment").text())
}

test "the filter that made a route invalid is named, however long its comment is" {
  (size, shown) = each((877, xs(877)), (878, xs(874) + "…"), (5000, xs(874) + "…"))
  with_files(two_origin_roas, noc_41_file(comment_member(xs(size))), () => {
    reply = ask("check q {noc_41_route}")
    expect field(reply, "current.verdict") == "invalid" and reply.size == 1232
    expect other_filter(reply, "current") == ("NOC-41", shown)
  })
}

test "a preview names that filter too, in one half or in both" {
  file = noc_41_file(comment_member(xs(1000)))
  with_files(two_origin_roas, `{}`, () => {
    scenarios.write_file("next.json", file)
    expect preview(noc_41_route) == ("valid", "invalid")
    expect other_filter(ask("preview q {noc_41_route}"), "current") == ("", "")
    expect other_filter(ask("preview q {noc_41_route}"), "pending") == ("NOC-41", xs(651) + "…")

    scenarios.write_file("local.json", file)
    scenarios.wait(3s)
    for side in ["current", "pending"] {
      expect other_filter(ask("preview q {noc_41_route}"), side) == ("NOC-41", xs(283) + "…")
    }
  })
}

test "a deciding record's comment is cut to leave room for the first of the others" {
  with_files(two_origin_roas, noc_42_file(comment_member(xs(1000))), () => {
    expect answer(noc_42_route) == noc_42_answer(comment_member(xs(869) + "…"))
  })
}

test "no comment is cut for the sake of a later record" {
  published = two_origin_roas.replace("]", `,{"prefix":"192.0.2.0/24","asn":64502,"maxLength":24}]`)
  noc_44 = `{"id":"NOC-44","prefix":"192.0.2.0/24","asn":64502,"expires":"2099-01-01T00:00:00Z"`
    + comment_member(xs(1000))
  local = noc_41_file(comment_member("contract ended")).replace("]", ",{noc_44}\}]")
  with_files(published, local, () => {
    expect verdict(noc_41_route) == "invalid"
    expect other_filter(ask("check q {noc_41_route}"), "current", omitted: 1)
      == ("NOC-41", "contract ended")
  })
}
