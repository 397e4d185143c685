// These tests run the real main on a simulated network, disk and clock.
import json
import tasks
import time
import server/scenarios { checkpoint, reload_config, send_sigterm }
import ./plain { Announcement, Grant, Listing, Local, Outcome, Prefix, Record, Terms }
import ./samples
import ./scenes/client { Page, ask, counts, field, follow, impact, refusal_of, states, verdict }
import ./scenes/fixtures {
  announced, assertion_file, dated_roas_with, one_origin_roas, undated_entry,
}
import ./worlds { Hour, ListingDraw, LocalDraw, Origin, Place, World }
import ./writing { Style }

with scenarios

pub const arguments =
  "--listen 127.0.0.1:8090 --authorizations roas.json --exceptions local.json --pending next.json"

pub const routed_arguments = arguments + " --routes routes.json"

const first_files: List<(Str, [u8])> = [
  ("roas.json", one_origin_roas),
  ("local.json", `{}`),
  ("routes.json", announced),
]

// The scenario starts the server itself.
pub fn before_start(files: [(Str, [u8])] = first_files, scenario: fn()) {
  scenarios.run(main, autostart: false, files: files, scenario)
}

// In this and those below, the scenario begins once the server is listening.
pub fn with_options(options: Str, files: [(Str, [u8])] = first_files, scenario: fn()) {
  scenarios.run(main, settings: options.words().list(), files: files, scenario)
}

pub fn with_files(published: Str, local: Str, scenario: fn()) {
  with_options(arguments, [("roas.json", published), ("local.json", local)], scenario)
}

pub fn with_server(local: Str = `{}`, scenario: fn()) {
  with_files(one_origin_roas, local, scenario)
}

pub fn with_routes(published: Str = one_origin_roas, table: Str = announced, scenario: fn()) {
  with_options(
    routed_arguments,
    [("roas.json", published), ("local.json", `{}`), ("routes.json", table)],
    scenario,
  )
}

test "the server doesn't start on an expiry that isn't a whole number of seconds in range" {
  before_start([("local.json", `{}`)], () => {
    expiry = each(`"2099-01-01T00:00:00Z"`, "4102444800000", "1.5", "-1", "null")
    scenarios.write_file(
      "roas.json",
      dated_roas_with([undated_entry]).replace("4102444800", expiry),
    )
    expect scenarios.start_command(arguments).wait_for_exit(1s) == 2
  })
}

test "the server doesn't start on an export with no entries" {
  files: [(Str, [u8])] = [("roas.json", `{"roas":[]}`), ("local.json", `{}`)]
  before_start(files, () => {
    expect scenarios.start_command(arguments).wait_for_exit(1s) == 2
  })
}

test "the server doesn't start on a routes file that's missing, damaged or has no routes" {
  before_start([("roas.json", one_origin_roas), ("local.json", `{}`)], () => {
    expect scenarios.run_command(routed_arguments).exit_code == 2
    scenarios.write_file("routes.json", each(`{"routes":[]}`, announced.replace(".0/", ".1/")))
    result = scenarios.run_command(routed_arguments)
    expect result.exit_code == 2 and result.stderr.contains("routes.json")
  })
}

test "files that no option names aren't used" {
  files: [(Str, [u8])] = [
    ("roas.json", one_origin_roas),
    ("local.json", assertion_file),
    ("next.json", assertion_file),
  ]
  settings = "--listen 127.0.0.1:8090 --authorizations roas.json"
  with_options(settings, files, () => {
    expect verdict("192.0.2.0/24 64510") == "invalid"
    expect refusal_of("preview q 192.0.2.0/24 64510") == "no_pending_file"

    reload_config([("local.json", "oops")])
    scenarios.wait(12s)
    expect states() == ("ok", "ok")
  })
}

test "a bad option exits with 2, and a port that's taken with 1" {
  with_server(() => {
    expect scenarios.run_command("--listen 127.0.0.1:8091").exit_code == 2
    expect scenarios.run_command(arguments + " --allow 10.0.0.1/8").exit_code == 2
    expect scenarios.run_command(arguments).exit_code == 1
  })
}

test "the server doesn't start with a file that's missing or damaged" {
  before_start([], () => {
    expect scenarios.run_command(arguments).exit_code == 2
    scenarios.write_file("roas.json", one_origin_roas.replace(":24", ":23"))
    result = scenarios.run_command(arguments)
    expect result.exit_code == 2
    expect result.stderr.contains("the maxLength of 192.0.2.0/24 must be 24 to 32")

    scenarios.write_file("roas.json", one_origin_roas)
    expect scenarios.run_command(arguments).exit_code == 2
    scenarios.write_file("local.json", assertion_file.replace("expires", "until"))
    expect scenarios.run_command(arguments).exit_code == 2
  })
}

test "a sender outside the allowed networks gets no reply" {
  (allowed, is_answered) = each(("0.0.0.0/0", true), ("203.0.113.0/24", false))
  settings = "--listen 0.0.0.0:8090 --authorizations roas.json --allow {allowed}"
  with_options(settings, [("roas.json", one_origin_roas)], () => {
    expect verdict("192.0.2.0/24 64500") == "valid"
    expect scenarios.main_host().address() == "10.0.0.1"
    got_reply = scenarios.host("stranger").run_function(() => {
      :ok(socket) = Udp.connect("10.0.0.1", 8090) else panic("there's no socket")
      expect Udp.write(socket, "status q") is :sent
      var bytes = List<u8>()
      tasks.limit_waits(1s, () => Udp.receive(socket, edit bytes, 1232) is :ok(_, _))
    })

    expect got_reply == is_answered
  })
}

test "SIGTERM stops the server cleanly" {
  with_server(() => {
    since = checkpoint()
    send_sigterm()
    expect since.exit_codes() == [0]
  })
}

type Step =
  | publish(List<ListingDraw>)
  | propose(LocalDraw)
  | install_pending
  | cut_short_authorizations(List<ListingDraw>)
  | cut_short_pending(LocalDraw)
  | move_to(Hour)
  | announce(List<(Place, Origin)>)

// The server doesn't start on an empty export.
type FirstListings = List<ListingDraw> where it.size > 0

type Steps = List<Step> where it.size <= 8

// What a server ought to be going by. `proposed` is none if the pending file is damaged.
data Model {
  published: List<Listing>,
  local: Local,
  proposed: Local?,
  table: List<Announcement>,
  hour: Hour,
}

test "each reply agrees with a plain model, as the files and the time change" (
  world: World,
  listings: FirstListings,
  is_crowded: Bool,
  first: LocalDraw,
  steps: Steps,
  route: (Place, Origin),
  style: Style,
) {
  // A crowd has more evidence than fits in a reply.
  published = world.listings(if is_crowded { listings + worlds.crowd(:middle) } else { listings })
  table = world.announcements(worlds.all_routes())
  var model = Model { published, local: Local {}, proposed: world.local(first), table, hour: 0 }
  var bookmark: Bookmark? = none
  var pending_text = style.exceptions_file(world.local(first))
  with_routes(style.authorizations_file(published), style.routes_file(table), () => {
    scenarios.write_file("next.json", pending_text)
    for step in [Step.move_to(0)] + steps + [Step.install_pending] {
      match step {
        :publish(draws) => {
          if not draws.is_empty() { model.published = world.listings(draws) }
          reload_config([("roas.json", style.authorizations_file(world.listings(draws)))])
        }
        :propose(draw) => {
          model.proposed = world.local(draw)
          pending_text = style.exceptions_file(world.local(draw))
          scenarios.write_file("next.json", pending_text)
        }
        :install_pending => {
          if model.proposed is some(proposed) { model.local = proposed }
          reload_config([("local.json", pending_text)])
        }
        :cut_short_authorizations(draws) => {
          reload_config([
            ("roas.json", style.authorizations_file(world.listings(draws)).trim_suffix("\}")),
          ])
        }
        :cut_short_pending(draw) => {
          model.proposed = none
          pending_text = style.exceptions_file(world.local(draw)).trim_suffix("\}")
          scenarios.write_file("next.json", pending_text)
        }
        :move_to(hour) => {
          model.hour = hour
          scenarios.move_clock(worlds.at(hour) - Clock.now())
        }
        :announce(draws) => {
          if not draws.is_empty() { model.table = world.announcements(draws) }
          reload_config([("routes.json", style.routes_file(world.announcements(draws)))])
        }
      }

      scenarios.wait(100ms)
      model.expect_replies(world.prefix(route.0), route.1.number)
      model.expect_impact(edit bookmark)
    }
  })
}

// The clock has run on since the hour began, but records only expire on the hour.
fn Model.expect_replies(self, prefix: Prefix, origin: u32) {
  expired = @published.count(each => each.expires is some(moment) and moment <= worlds.at(@hour))
  expect counts() == ("{@published.size}", "{expired}")

  current = plain.judge(prefix, origin, @published, @local, worlds.at(@hour))
  check = json.parse(ask("check c {prefix.written()} {origin}"))
  expect_route(check.root(), "c", prefix, origin)
  _ = expect_answer(check.at("current"), current)
  expect check.root().get("pending") is none

  preview_text = ask("preview p {prefix.written()} {origin}")
  proposed = @proposed else {
    expect field(preview_text, "error") == "bad_pending_file"
    return
  }

  expect preview_text.size <= 1232
  foretold = plain.judge(prefix, origin, @published, proposed, worlds.at(@hour))
  reply = json.parse(preview_text)
  expect_route(reply.root(), "p", prefix, origin)
  kept = (expect_answer(reply.at("current"), current), expect_answer(reply.at("pending"), foretold))
  room = max(kept.0, kept.1)
  expect kept == (min(room, current.others.size), min(room, foretold.others.size))
}

// The first page of an impact, and all of the changes that there were when it was given.
data Bookmark { page: Page, changes: List<Text> }

// The token from the last impact has to be good just if the changes are the same.
fn Model.expect_impact(self, edit bookmark: Bookmark?) {
  proposed = @proposed else {
    expect refusal_of("impact q") == "bad_pending_file"
    return
  }

  shifts = plain.impact(@table, @published, @local, proposed, worlds.at(@hour))
  changes = shifts.map(shift => {
    Announcement { prefix, origin } = shift.route
    "{samples.block(prefix.written())} AS{origin} {shift.current} {shift.pending}"
  })

  counts = [plain.table_of(@table).size]
    + ["invalid", "unknown", "valid"].map(verdict => shifts.count(it => it.pending == verdict))
  if bookmark is some(earlier) and earlier.page.next is some(token) {
    if earlier.changes == changes {
      expect follow(Page { ..earlier.page, counts }) == changes
    } else {
      expect refusal_of("impact q {token}") == "bad_token"
    }
  }

  page = impact()
  expect page.counts == counts and follow(page) == changes
  bookmark = Bookmark { page, changes }
}

fn expect_route(reply: json.Node, id: Str, prefix: Prefix, origin: u32) {
  expect reply.at("id").text() == id
  expect Prefix.of(samples.block(reply.at("prefix").text())) == prefix
  expect reply.at("asn").text() == "AS{origin}"
}

// Returns how many of the other records the answer kept.
fn expect_answer(answer: json.Node, expected: Outcome) -> Int {
  expect answer.at("verdict").text() == expected.verdict
  expect answer.get("deciding").map(record_in) == expected.deciding

  others = answer.at("others").items().map(record_in)
  expect others == expected.others.first_items(others.size)
  expect others.size + answer.at("omitted").int() == expected.others.size
  others.size
}

fn record_in(node: json.Node) -> Record {
  Record {
    grant: Grant {
      prefix: Prefix.of(samples.block(node.at("prefix").text())),
      origin: u32(node.at("asn").text().trim_prefix("AS").to_int() else panic("it's a number")),
      max_length: node.at("maxLength").int(),
    },
    finding: node.at("finding").text(),
    asserted_by: node.get("assertedBy").map(terms_in),
    filtered_by: node.get("filteredBy").map(terms_in),
  }
}

fn terms_in(node: json.Node) -> Terms {
  expires = time.parse(node.at("expires").text()) else panic("it's a time")
  comment = node.get("comment").map(member => member.text(min: 1)) else ""
  Terms { id: node.at("id").text(), expires, comment }
}
