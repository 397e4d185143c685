// Compares each reply with the plain model's, over generated runs of files and times.
import json
import time
import server/scenarios { reload_config }
import /src/main { with_routes }
import /src/plain { Announcement, Grant, Listing, Local, Outcome, Prefix, Record, Terms }
import /src/samples
import /src/worlds { Hour, ListingDraw, LocalDraw, Origin, Place, World }
import /src/writing { Style }
import ./client { Page, ask, counts, field, follow, impact, refusal_of }

with scenarios

type Step =
  | publish(List<ListingDraw>)
  | propose(LocalDraw)
  | install_pending
  | cut_short_authorizations(List<ListingDraw>)
  | cut_short_pending(LocalDraw)
  | move_to(Hour)
  | announce(List<(Place, Origin)>)

// The server doesn't start on an empty export.
type FirstListings = List<ListingDraw> where it.size > 0

type Steps = List<Step> where it.size <= 8

// What a server ought to be going by. `proposed` is none if the pending file is damaged.
data Model {
  published: List<Listing>,
  local: Local,
  proposed: Local?,
  table: List<Announcement>,
  hour: Hour,
}

test "each reply agrees with a plain model, as the files and the time change" (
  world: World,
  listings: FirstListings,
  is_crowded: Bool,
  first: LocalDraw,
  steps: Steps,
  route: (Place, Origin),
  style: Style,
) {
  // A crowd has more evidence than fits in a reply.
  published = world.listings(if is_crowded { listings + worlds.crowd(:middle) } else { listings })
  table = world.announcements(worlds.all_routes())
  var model = Model { published, local: Local {}, proposed: world.local(first), table, hour: 0 }
  var bookmark: Bookmark? = none
  var pending_text = style.exceptions_file(world.local(first))
  with_routes(style.authorizations_file(published), style.routes_file(table), () => {
    scenarios.write_file("next.json", pending_text)
    for step in [Step.move_to(0)] + steps + [Step.install_pending] {
      match step {
        :publish(draws) => {
          if not draws.is_empty() { model.published = world.listings(draws) }
          reload_config([("roas.json", style.authorizations_file(world.listings(draws)))])
        }
        :propose(draw) => {
          model.proposed = world.local(draw)
          pending_text = style.exceptions_file(world.local(draw))
          scenarios.write_file("next.json", pending_text)
        }
        :install_pending => {
          if model.proposed is some(proposed) { model.local = proposed }
          reload_config([("local.json", pending_text)])
        }
        :cut_short_authorizations(draws) => {
          reload_config([
            ("roas.json", style.authorizations_file(world.listings(draws)).trim_suffix("\}")),
          ])
        }
        :cut_short_pending(draw) => {
          model.proposed = none
          pending_text = style.exceptions_file(world.local(draw)).trim_suffix("\}")
          scenarios.write_file("next.json", pending_text)
        }
        :move_to(hour) => {
          model.hour = hour
          scenarios.move_clock(worlds.at(hour) - Clock.now())
        }
        :announce(draws) => {
          if not draws.is_empty() { model.table = world.announcements(draws) }
          reload_config([("routes.json", style.routes_file(world.announcements(draws)))])
        }
      }

      scenarios.wait(100ms)
      model.expect_replies(world.prefix(route.0), route.1.number)
      model.expect_impact(edit bookmark)
    }
  })
}

// The clock has run on since the hour began, but records only expire on the hour.
fn Model.expect_replies(self, prefix: Prefix, origin: u32) {
  expired = @published.count(each => each.expires is some(moment) and moment <= worlds.at(@hour))
  expect counts() == ("{@published.size}", "{expired}")

  current = plain.judge(prefix, origin, @published, @local, worlds.at(@hour))
  check = json.parse(ask("check c {prefix.written()} {origin}"))
  expect_route(check.root(), "c", prefix, origin)
  _ = expect_answer(check.at("current"), current)
  expect check.root().get("pending") is none

  preview_text = ask("preview p {prefix.written()} {origin}")
  proposed = @proposed else {
    expect field(preview_text, "error") == "bad_pending_file"
    return
  }

  expect preview_text.size <= 1232
  foretold = plain.judge(prefix, origin, @published, proposed, worlds.at(@hour))
  reply = json.parse(preview_text)
  expect_route(reply.root(), "p", prefix, origin)
  kept = (expect_answer(reply.at("current"), current), expect_answer(reply.at("pending"), foretold))
  room = max(kept.0, kept.1)
  expect kept == (min(room, current.others.size), min(room, foretold.others.size))
}

fn expect_route(reply: json.Node, id: Str, prefix: Prefix, origin: u32) {
  expect reply.at("id").text() == id
  expect Prefix.of(samples.block(reply.at("prefix").text())) == prefix
  expect reply.at("asn").text() == "AS{origin}"
}

// Returns how many of the other records the answer kept.
fn expect_answer(answer: json.Node, expected: Outcome) -> Int {
  expect answer.at("verdict").text() == expected.verdict
  expect answer.get("deciding").map(record_in) == expected.deciding

  others = answer.at("others").items().map(record_in)
  expect others == expected.others.first_items(others.size)
  expect others.size + answer.at("omitted").int() == expected.others.size
  others.size
}

fn record_in(node: json.Node) -> Record {
  Record {
    grant: Grant {
      prefix: Prefix.of(samples.block(node.at("prefix").text())),
      origin: u32(node.at("asn").text().trim_prefix("AS").to_int() else panic("it's a number")),
      max_length: node.at("maxLength").int(),
    },
    finding: node.at("finding").text(),
    asserted_by: node.get("assertedBy").map(terms_in),
    filtered_by: node.get("filteredBy").map(terms_in),
  }
}

fn terms_in(node: json.Node) -> Terms {
  expires = time.parse(node.at("expires").text()) else panic("it's a time")
  comment = node.get("comment").map(member => member.text(min: 1)) else ""
  Terms { id: node.at("id").text(), expires, comment }
}

// The first page of an impact, and all of the changes that there were when it was given.
data Bookmark { page: Page, changes: List<Text> }

// The token from the last impact has to be good just if the changes are the same.
fn Model.expect_impact(self, edit bookmark: Bookmark?) {
  proposed = @proposed else {
    expect refusal_of("impact q") == "bad_pending_file"
    return
  }

  shifts = plain.impact(@table, @published, @local, proposed, worlds.at(@hour))
  changes = shifts.map(shift => {
    Announcement { prefix, origin } = shift.route
    "{samples.block(prefix.written())} AS{origin} {shift.current} {shift.pending}"
  })

  counts = [plain.table_of(@table).size]
    + ["invalid", "unknown", "valid"].map(verdict => shifts.count(it => it.pending == verdict))
  if bookmark is some(earlier) and earlier.page.next is some(token) {
    if earlier.changes == changes {
      expect follow(Page { ..earlier.page, counts }) == changes
    } else {
      expect refusal_of("impact q {token}") == "bad_token"
    }
  }

  page = impact()
  expect page.counts == counts and follow(page) == changes
  bookmark = Bookmark { page, changes }
}
