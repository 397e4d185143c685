// These tests run the real main on a simulated network, disk and clock.
import json
import sim
import tasks
import time
import server/scenarios { checkpoint, reload_config, send_sigterm }
import ./plain { Announcement, Grant, Listing, Local, Outcome, Prefix, Record, Terms }
import ./samples
import ./scenes/client {
  Page, answer, ask, ask_briefly, await_reply, counts, field, follow, impact, member, preview,
  refusal_of, states, verdict,
}
import ./scenes/fixtures {
  announced, assertion_file, dated_roas_with, noc_41_file, noc_41_route, one_origin_roas,
  two_origin_roas, undated_entry,
}
import ./scenes/impacts { expect_proposal_impact, with_proposal }
import ./scenes/machine { Target, mend_disk }
import ./worlds { Hour, ListingDraw, LocalDraw, Origin, Place, World }
import ./writing { Style }

with scenarios

pub const arguments =
  "--listen 127.0.0.1:8090 --authorizations roas.json --exceptions local.json --pending next.json"

pub const routed_arguments = arguments + " --routes routes.json"

const first_files: List<(Str, [u8])> = [
  ("roas.json", one_origin_roas),
  ("local.json", `{}`),
  ("routes.json", announced),
]

// The scenario starts the server itself.
pub fn before_start(files: [(Str, [u8])] = first_files, scenario: fn()) {
  scenarios.run(main, autostart: false, files: files, scenario)
}

// In this and those below, the scenario begins once the server is listening.
pub fn with_options(options: Str, files: [(Str, [u8])] = first_files, scenario: fn()) {
  scenarios.run(main, settings: options.words().list(), files: files, scenario)
}

pub fn with_files(published: Str, local: Str, scenario: fn()) {
  with_options(arguments, [("roas.json", published), ("local.json", local)], scenario)
}

pub fn with_server(local: Str = `{}`, scenario: fn()) {
  with_files(one_origin_roas, local, scenario)
}

pub fn with_routes(published: Str = one_origin_roas, table: Str = announced, scenario: fn()) {
  with_options(
    routed_arguments,
    [("roas.json", published), ("local.json", `{}`), ("routes.json", table)],
    scenario,
  )
}

test "the server doesn't start on an expiry that isn't a whole number of seconds in range" {
  before_start([("local.json", `{}`)], () => {
    expiry = each(`"2099-01-01T00:00:00Z"`, "4102444800000", "1.5", "-1", "null")
    scenarios.write_file(
      "roas.json",
      dated_roas_with([undated_entry]).replace("4102444800", expiry),
    )
    expect scenarios.start_command(arguments).wait_for_exit(1s) == 2
  })
}

test "the server doesn't start on an export with no entries" {
  files: [(Str, [u8])] = [("roas.json", `{"roas":[]}`), ("local.json", `{}`)]
  before_start(files, () => {
    expect scenarios.start_command(arguments).wait_for_exit(1s) == 2
  })
}

test "the server doesn't start on a routes file that's missing, damaged or has no routes" {
  before_start([("roas.json", one_origin_roas), ("local.json", `{}`)], () => {
    expect scenarios.run_command(routed_arguments).exit_code == 2
    scenarios.write_file("routes.json", each(`{"routes":[]}`, announced.replace(".0/", ".1/")))
    result = scenarios.run_command(routed_arguments)
    expect result.exit_code == 2 and result.stderr.contains("routes.json")
  })
}

test "a preview of a file on a hung disk is refused, and checks are answered meanwhile" {
  with_server(() => {
    scenarios.write_file("next.json", assertion_file)
    Target.proposal.hang_disk()
    expect ask("preview q 192.0.2.0/24 64510", "previewer") == ""
    expect ask("check q 192.0.2.0/24 64500").contains(`"verdict":"valid"`)

    reply = await_reply("previewer", 5s)
    expect field(reply, "error") == "bad_pending_file"
  })
}

// Sends this many copies of a request from one socket, without waiting for any reply.
fn flood(request: Str, count: Size) {
  scenarios.main_host().run_function(() => {
    :ok(socket) = Udp.connect("127.0.0.1", 8090) else panic("there's no socket")
    for sent in 0..count {
      expect Udp.write(socket, request) is :sent
      if sent % 50 == 0 { _ = tasks.sleep(1ms) }
    }
  })
}

test "a check is answered while many previews wait for their turn" {
  with_server(() => {
    scenarios.write_file("next.json", assertion_file)
    Target.proposal.hang_disk()
    flood("preview q 192.0.2.0/24 64510", 10_000)
    expect ask_briefly("check q 192.0.2.0/24 64500").contains(`"verdict":"valid"`)
  })
}

test "no flood of requests keeps a check or a status waiting, or previews once it's over" {
  set_time_limit(120s)
  with_server(() => {
    scenarios.write_file("next.json", assertion_file)
    Target.proposal.hang_disk(optional: true)
    request = each("preview q ::/0 1", "preview q", "check q ::/0 1", "status q", "hello")
    flood(request, each(500, 5_000, 20_000))
    expect ask_briefly("check q 192.0.2.0/24 64500").contains(`"verdict":"valid"`)
    expect ask_briefly("status q").contains(`"authorizations":2,`)

    mend_disk()
    scenarios.wait(2s)
    expect preview("192.0.2.0/24 64510") == ("invalid", "valid")
  })
}

test "4,096 previews may wait together and be served, and only those after them are refused" {
  set_time_limit(120s)
  sim.set_max_delay(0ms)  // At 2 ms for each read, the last would wait over its second.
  with_server(() => {
    scenarios.write_file("next.json", assertion_file)
    Target.proposal.hang_disk()
    flood("preview q ::/0 1", 4095)
    expect ask_briefly("preview last 192.0.2.0/24 64510") == ""
    expect refusal_of("preview extra 192.0.2.0/24 64510", "latecomer") == "busy"

    mend_disk()
    reply = await_reply("client", 1s)
    expect field(reply, "id") == "last" and field(reply, "pending.verdict") == "valid"
  })
}

test "files that no option names aren't used" {
  files: [(Str, [u8])] = [
    ("roas.json", one_origin_roas),
    ("local.json", assertion_file),
    ("next.json", assertion_file),
  ]
  settings = "--listen 127.0.0.1:8090 --authorizations roas.json"
  with_options(settings, files, () => {
    expect verdict("192.0.2.0/24 64510") == "invalid"
    expect refusal_of("preview q 192.0.2.0/24 64510") == "no_pending_file"

    reload_config([("local.json", "oops")])
    scenarios.wait(12s)
    expect states() == ("ok", "ok")
  })
}

test "a bad option exits with 2, and a port that's taken with 1" {
  with_server(() => {
    expect scenarios.run_command("--listen 127.0.0.1:8091").exit_code == 2
    expect scenarios.run_command(arguments + " --allow 10.0.0.1/8").exit_code == 2
    expect scenarios.run_command(arguments).exit_code == 1
  })
}

test "the server doesn't start with a file that's missing or damaged" {
  before_start([], () => {
    expect scenarios.run_command(arguments).exit_code == 2
    scenarios.write_file("roas.json", one_origin_roas.replace(":24", ":23"))
    result = scenarios.run_command(arguments)
    expect result.exit_code == 2
    expect result.stderr.contains("the maxLength of 192.0.2.0/24 must be 24 to 32")

    scenarios.write_file("roas.json", one_origin_roas)
    expect scenarios.run_command(arguments).exit_code == 2
    scenarios.write_file("local.json", assertion_file.replace("expires", "until"))
    expect scenarios.run_command(arguments).exit_code == 2
  })
}

test "a sender outside the allowed networks gets no reply" {
  (allowed, is_answered) = each(("0.0.0.0/0", true), ("203.0.113.0/24", false))
  settings = "--listen 0.0.0.0:8090 --authorizations roas.json --allow {allowed}"
  with_options(settings, [("roas.json", one_origin_roas)], () => {
    expect verdict("192.0.2.0/24 64500") == "valid"
    expect scenarios.main_host().address() == "10.0.0.1"
    got_reply = scenarios.host("stranger").run_function(() => {
      :ok(socket) = Udp.connect("10.0.0.1", 8090) else panic("there's no socket")
      expect Udp.write(socket, "status q") is :sent
      var bytes = List<u8>()
      tasks.limit_waits(1s, () => Udp.receive(socket, edit bytes, 1232) is :ok(_, _))
    })

    expect got_reply == is_answered
  })
}

test "SIGTERM stops the server cleanly" {
  with_server(() => {
    since = checkpoint()
    send_sigterm()
    expect since.exit_codes() == [0]
  })
}

type Step =
  | publish(List<ListingDraw>)
  | propose(LocalDraw)
  | install_pending
  | cut_short_authorizations(List<ListingDraw>)
  | cut_short_pending(LocalDraw)
  | move_to(Hour)
  | announce(List<(Place, Origin)>)

// The server doesn't start on an empty export.
type FirstListings = List<ListingDraw> where it.size > 0

type Steps = List<Step> where it.size <= 8

// What a server ought to be going by. `proposed` is none if the pending file is damaged.
data Model {
  published: List<Listing>,
  local: Local,
  proposed: Local?,
  table: List<Announcement>,
  hour: Hour,
}

test "each reply agrees with a plain model, as the files and the time change" (
  world: World,
  listings: FirstListings,
  is_crowded: Bool,
  first: LocalDraw,
  steps: Steps,
  route: (Place, Origin),
  style: Style,
) {
  // A crowd has more evidence than fits in a reply.
  published = world.listings(if is_crowded { listings + worlds.crowd(:middle) } else { listings })
  table = world.announcements(worlds.all_routes())
  var model = Model { published, local: Local {}, proposed: world.local(first), table, hour: 0 }
  var bookmark: Bookmark? = none
  var pending_text = style.exceptions_file(world.local(first))
  with_routes(style.authorizations_file(published), style.routes_file(table), () => {
    scenarios.write_file("next.json", pending_text)
    for step in [Step.move_to(0)] + steps + [Step.install_pending] {
      match step {
        :publish(draws) => {
          if not draws.is_empty() { model.published = world.listings(draws) }
          reload_config([("roas.json", style.authorizations_file(world.listings(draws)))])
        }
        :propose(draw) => {
          model.proposed = world.local(draw)
          pending_text = style.exceptions_file(world.local(draw))
          scenarios.write_file("next.json", pending_text)
        }
        :install_pending => {
          if model.proposed is some(proposed) { model.local = proposed }
          reload_config([("local.json", pending_text)])
        }
        :cut_short_authorizations(draws) => {
          reload_config([
            ("roas.json", style.authorizations_file(world.listings(draws)).trim_suffix("\}")),
          ])
        }
        :cut_short_pending(draw) => {
          model.proposed = none
          pending_text = style.exceptions_file(world.local(draw)).trim_suffix("\}")
          scenarios.write_file("next.json", pending_text)
        }
        :move_to(hour) => {
          model.hour = hour
          scenarios.move_clock(worlds.at(hour) - Clock.now())
        }
        :announce(draws) => {
          if not draws.is_empty() { model.table = world.announcements(draws) }
          reload_config([("routes.json", style.routes_file(world.announcements(draws)))])
        }
      }

      scenarios.wait(100ms)
      model.expect_replies(world.prefix(route.0), route.1.number)
      model.expect_impact(edit bookmark)
    }
  })
}

// The clock has run on since the hour began, but records only expire on the hour.
fn Model.expect_replies(self, prefix: Prefix, origin: u32) {
  expired = @published.count(each => each.expires is some(moment) and moment <= worlds.at(@hour))
  expect counts() == ("{@published.size}", "{expired}")

  current = plain.judge(prefix, origin, @published, @local, worlds.at(@hour))
  check = json.parse(ask("check c {prefix.written()} {origin}"))
  expect_route(check.root(), "c", prefix, origin)
  _ = expect_answer(check.at("current"), current)
  expect check.root().get("pending") is none

  preview_text = ask("preview p {prefix.written()} {origin}")
  proposed = @proposed else {
    expect field(preview_text, "error") == "bad_pending_file"
    return
  }

  expect preview_text.size <= 1232
  foretold = plain.judge(prefix, origin, @published, proposed, worlds.at(@hour))
  reply = json.parse(preview_text)
  expect_route(reply.root(), "p", prefix, origin)
  kept = (expect_answer(reply.at("current"), current), expect_answer(reply.at("pending"), foretold))
  room = max(kept.0, kept.1)
  expect kept == (min(room, current.others.size), min(room, foretold.others.size))
}

// The first page of an impact, and all of the changes that there were when it was given.
data Bookmark { page: Page, changes: List<Text> }

// The token from the last impact has to be good just if the changes are the same.
fn Model.expect_impact(self, edit bookmark: Bookmark?) {
  proposed = @proposed else {
    expect refusal_of("impact q") == "bad_pending_file"
    return
  }

  shifts = plain.impact(@table, @published, @local, proposed, worlds.at(@hour))
  changes = shifts.map(shift => {
    Announcement { prefix, origin } = shift.route
    "{samples.block(prefix.written())} AS{origin} {shift.current} {shift.pending}"
  })

  counts = [plain.table_of(@table).size]
    + ["invalid", "unknown", "valid"].map(verdict => shifts.count(it => it.pending == verdict))
  if bookmark is some(earlier) and earlier.page.next is some(token) {
    if earlier.changes == changes {
      expect follow(Page { ..earlier.page, counts }) == changes
    } else {
      expect refusal_of("impact q {token}") == "bad_token"
    }
  }

  page = impact()
  expect page.counts == counts and follow(page) == changes
  bookmark = Bookmark { page, changes }
}

fn expect_route(reply: json.Node, id: Str, prefix: Prefix, origin: u32) {
  expect reply.at("id").text() == id
  expect Prefix.of(samples.block(reply.at("prefix").text())) == prefix
  expect reply.at("asn").text() == "AS{origin}"
}

// Returns how many of the other records the answer kept.
fn expect_answer(answer: json.Node, expected: Outcome) -> Int {
  expect answer.at("verdict").text() == expected.verdict
  expect answer.get("deciding").map(record_in) == expected.deciding

  others = answer.at("others").items().map(record_in)
  expect others == expected.others.first_items(others.size)
  expect others.size + answer.at("omitted").int() == expected.others.size
  others.size
}

fn record_in(node: json.Node) -> Record {
  Record {
    grant: Grant {
      prefix: Prefix.of(samples.block(node.at("prefix").text())),
      origin: u32(node.at("asn").text().trim_prefix("AS").to_int() else panic("it's a number")),
      max_length: node.at("maxLength").int(),
    },
    finding: node.at("finding").text(),
    asserted_by: node.get("assertedBy").map(terms_in),
    filtered_by: node.get("filteredBy").map(terms_in),
  }
}

fn terms_in(node: json.Node) -> Terms {
  expires = time.parse(node.at("expires").text()) else panic("it's a time")
  comment = node.get("comment").map(member => member.text(min: 1)) else ""
  Terms { id: node.at("id").text(), expires, comment }
}

test "an impact waits a second for its turn, and one whose file hangs is refused as a preview is" {
  with_proposal(() => {
    Target.proposal.hang_disk()
    expect ask("impact q", "first") == ""
    expect ask_briefly("impact q nonsense") == ""
    expect field(await_reply("client", 1s), "error") == "busy"
    expect field(await_reply("first", 5s), "error") == "bad_pending_file"

    mend_disk()
    expect_proposal_impact()
  })
}

test "no flood of impacts keeps a check waiting, even with previews, or crowds a preview out" {
  set_time_limit(120s)
  with_proposal(() => {
    Target.proposal.hang_disk()
    flood("impact q", each(500, 15_000))
    expect ask_briefly("preview last 192.0.2.0/24 64501") == ""

    flood("preview q ::/0 1", 5_000)
    expect ask("check q 192.0.2.0/24 64501", "checker").contains(`"verdict":"valid"`)

    mend_disk()
    expect field(await_reply("client", 1s), "pending.verdict") == "invalid"
    scenarios.wait(2s)
    expect_proposal_impact()
  })
}

// The route that NOC-42 asserts.
const noc_42_route = "2001:db8:7::/48 AS64510"

const noc_42_comment = "until the customer's ROA is published"

// `more` has any other members, each after a comma.
fn noc_42_file(more: Str) -> Text {
  `{"assertions":[{"id":"NOC-42","prefix":"2001:db8:7::/48","asn":64510,"maxLength":48,`
    + `"expires":"2099-01-01T00:00:00Z"`
    + more
    + "\}]\}"
}

fn comment_member(comment: Str) -> Text { `,"comment":` + json.quote(comment) }

fn noc_42_answer(more: Str) -> Text {
  `{"verdict":"valid","deciding":{"prefix":"2001:db8:7::/48","asn":"AS64510","maxLength":48,`
    + `"finding":"matches","assertedBy":{"id":"NOC-42","expires":"2099-01-01T00:00:00.000Z"`
    + more
    + `}},"others":[{"prefix":"2001:db8::/32","asn":"AS64500","maxLength":48,`
    + `"finding":"other_origin"}],"omitted":0}`
}

test "an assertion's comment follows its id and expiry, and an export's is ignored" {
  published = two_origin_roas.replace(":48\}", each(":48\}", `:48,"comment":"signed"}`))
  with_files(published, noc_42_file(comment_member(noc_42_comment)), () => {
    expect answer(noc_42_route)
      == noc_42_answer(`,"comment":"until the customer's ROA is published"`)
  })
}

test "a comment that's missing, null or empty isn't shown" {
  with_files(two_origin_roas, noc_42_file(each("", `,"comment":null`, `,"comment":""`)), () => {
    expect answer(noc_42_route) == noc_42_answer("")
  })
}

// Returns the JSON of the `filteredBy` of each record in the route's evidence that has one.
fn filters_named(route: Str) -> List<Text> {
  current = json.parse(answer(route))
  records = [current.at("deciding")] + current.at("others").items().list()
  records.filter_map(record => record.get("filteredBy")?.json())
}

test "a filter's comment is shown, whether or not its record decides" {
  local = `
    {"filters":[
    {"id":"NOC-41","prefix":"192.0.2.0/24","asn":64501,"expires":"2099-01-01T00:00:00Z",
     "comment":"contract ended"},
    {"id":"NOC-43","prefix":"2001:db8::/32","expires":"2099-01-01T00:00:00Z",
     "comment":"signed by mistake"}]}
    `
  with_files(two_origin_roas, local, () => {
    expect verdict(noc_41_route) == "invalid"
      and field(answer(noc_41_route), "deciding.asn") == "AS64500"
    expect filters_named(noc_41_route)
      == [`{"id":"NOC-41","expires":"2099-01-01T00:00:00.000Z","comment":"contract ended"}`]

    expect verdict("2001:db8::/32 AS64500") == "unknown"
    expect member(member(answer("2001:db8::/32 AS64500"), "deciding"), "filteredBy")
      == `{"id":"NOC-43","expires":"2099-01-01T00:00:00.000Z","comment":"signed by mistake"}`
  })
}

test "a comment is the named filter's own, though another has its id" {
  renewed = comment_member("renewed")
  (written, shown) = each((renewed, renewed), ("", ""), (`,"comment":null`, ""))
  local = `
    {"filters":[
    {"id":"NOC-41","prefix":"192.0.2.0/24","expires":"2098-01-01T00:00:00Z","comment":"first try"},
    {"id":"NOC-41","prefix":"192.0.2.0/24","expires":"2099-01-01T00:00:00Z"}]}
    `
  with_files(two_origin_roas, local.replace("\}]", written + "\}]"), () => {
    expect verdict("192.0.2.0/24 64500") == "unknown"
    named = `{"id":"NOC-41","expires":"2099-01-01T00:00:00.000Z"` + shown + "\}"
    expect filters_named("192.0.2.0/24 64500") == [named, named]
  })
}

test "each half of a preview has its own file's comment, and an edit to one alone is picked up" {
  installed = comment_member(noc_42_comment)
  with_files(two_origin_roas, noc_42_file(installed), () => {
    (march, april) = (comment_member("ROA due in March"), comment_member("ROA due in April"))
    for proposed in [march, april] {
      scenarios.write_file("next.json", noc_42_file(proposed))
      reply = ask("preview q {noc_42_route}")
      expect member(reply, "current") == noc_42_answer(installed)
      expect member(reply, "pending") == noc_42_answer(proposed)
    }

    scenarios.write_file("local.json", noc_42_file(april))
    scenarios.wait(3s)
    expect answer(noc_42_route) == noc_42_answer(april)
  })
}

test "quotes, line breaks and accents in a comment come through, on one line" {
  with_files(two_origin_roas, noc_42_file(`,"comment":"Zoë said \"wait\"\nsee noc\\42"`), () => {
    reply = ask("check q {noc_42_route}")
    expect reply.find('\n') == reply.size - 1
    expect field(reply, "current.deciding.assertedBy.comment") == "Zoë said \"wait\"\nsee noc\\42"
  })
}

test "a comment that's too long for a datagram spoils neither its file nor the reply" {
  comment = each("x", "é", "\n").repeat(5000)
  with_files(two_origin_roas, noc_42_file(comment_member(comment)), () => {
    scenarios.write_file("next.json", noc_42_file(comment_member(comment)))
    (checked, previewed) = (ask("check q {noc_42_route}"), ask("preview q {noc_42_route}"))
    for (reply, side) in [(checked, "current"), (previewed, "current"), (previewed, "pending")] {
      expect reply.size <= 1232 and field(reply, "{side}.verdict") == "valid"
      expect member(member(reply, side), "omitted") == "0"
      shown = field(reply, "{side}.deciding.assertedBy.comment")
      expect shown.strip_suffix("…") is some(start)
        and start.size > 100
        and comment.starts_with(start)
    }
  })
}

fn xs(count: Size) -> Text { "x".repeat(count) }

// Returns the id and the comment of the filter in an answer's only other record.
fn other_filter(reply: Str, side: Str, omitted: Int = 0) -> (Text, Text) {
  shown = json.parse(member(reply, side))
  others = shown.at("others").items().list()
  expect others.size == 1 and shown.at("omitted").int() == omitted
  filter = others[0].get("filteredBy") else return ("", "")
  (filter.at("id").text(), filter.at("comment").text())
}

test "the filter that made a route invalid is named, however long its comment is" {
  (size, shown) = each((877, xs(877)), (878, xs(874) + "…"), (5000, xs(874) + "…"))
  with_files(two_origin_roas, noc_41_file(comment_member(xs(size))), () => {
    reply = ask("check q {noc_41_route}")
    expect field(reply, "current.verdict") == "invalid" and reply.size == 1232
    expect other_filter(reply, "current") == ("NOC-41", shown)
  })
}

test "a preview names that filter too, in one half or in both" {
  file = noc_41_file(comment_member(xs(1000)))
  with_files(two_origin_roas, `{}`, () => {
    scenarios.write_file("next.json", file)
    expect preview(noc_41_route) == ("valid", "invalid")
    expect other_filter(ask("preview q {noc_41_route}"), "current") == ("", "")
    expect other_filter(ask("preview q {noc_41_route}"), "pending") == ("NOC-41", xs(651) + "…")

    scenarios.write_file("local.json", file)
    scenarios.wait(3s)
    for side in ["current", "pending"] {
      expect other_filter(ask("preview q {noc_41_route}"), side) == ("NOC-41", xs(283) + "…")
    }
  })
}

test "a deciding record's comment is cut to leave room for the first of the others" {
  with_files(two_origin_roas, noc_42_file(comment_member(xs(1000))), () => {
    expect answer(noc_42_route) == noc_42_answer(comment_member(xs(869) + "…"))
  })
}

test "no comment is cut for the sake of a later record" {
  published = two_origin_roas.replace("]", `,{"prefix":"192.0.2.0/24","asn":64502,"maxLength":24}]`)
  noc_44 = `{"id":"NOC-44","prefix":"192.0.2.0/24","asn":64502,"expires":"2099-01-01T00:00:00Z"`
    + comment_member(xs(1000))
  local = noc_41_file(comment_member("contract ended")).replace("]", ",{noc_44}\}]")
  with_files(published, local, () => {
    expect verdict(noc_41_route) == "invalid"
    expect other_filter(ask("check q {noc_41_route}"), "current", omitted: 1)
      == ("NOC-41", "contract ended")
  })
}
