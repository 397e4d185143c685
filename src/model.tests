// Compares whole judgments, and the verdicts of whole tables, with the plain model.
import ./exceptions { Assertion, Exception, Exceptions, Filter }
import ./exports { Published }
import ./impacts { Change, Impact }
import ./index { Index }
import ./outlooks { Sweep }
import ./plain { Announcement, Grant, Listing, Local, Outcome, Prefix, Record, Shift, Terms }
import ./routes { Asn, Authorization, Route }
import ./samples
import ./tables { Table }
import ./verdicts { Evidence, Judgment }
import ./worlds { Hour, ListingDraw, LocalDraw, Origin, Place, Rung, World }

fn authorization(grant: Grant) -> Authorization {
  samples.authorization(grant.prefix.written(), grant.origin, grant.max_length)
}

fn entry(listing: Listing) -> Published {
  Published { authorization: authorization(listing.grant), expires: listing.expires }
}

fn route_of(route: Announcement) -> Route { samples.route(route.prefix.written(), route.origin) }

fn exception(terms: Terms) -> Exception {
  comment = if terms.comment.is_empty() { none } else { Frozen.of(terms.comment) }
  Exception { id: terms.id, expires: terms.expires, comment }
}

fn exceptions_of(local: Local) -> Exceptions {
  Exceptions(
    local.removals.map(removal => Filter {
      exception: exception(removal.terms),
      block: samples.block(removal.prefix.written()),
      origin: removal.origin.map(number => Asn { number }),
    }),
    local.additions.map(addition => Assertion {
      exception: exception(addition.terms),
      authorization: authorization(addition.grant),
    }),
  )
}

fn record_of(evidence: Evidence) -> Record {
  Record {
    grant: Grant.of(evidence.authorization),
    finding: evidence.finding.name,
    asserted_by: if evidence.standing is :asserted(by) { Terms.of(by) } else { none },
    filtered_by: if evidence.standing is :filtered(by) { Terms.of(by) } else { none },
  }
}

fn outcome_of(judgment: Judgment) -> Outcome {
  Outcome {
    verdict: judgment.verdict.name,
    deciding: judgment.deciding.map(record_of),
    others: judgment.others.map(record_of),
  }
}

fn compare_every_route(world: World, listings: [ListingDraw], draw: LocalDraw, hour: Hour) {
  published = world.listings(listings)
  local = world.local(draw)
  index = Index.of(published.map(entry))
  installed = exceptions_of(local)
  now = worlds.at(hour)
  for place in worlds.all_places() {
    prefix = world.prefix(place)
    for origin in Origin.all {
      route = samples.route(prefix.written(), origin.number)
      expect outcome_of(verdicts.judge(route, index, installed, now))
        == plain.judge(prefix, origin.number, published, local, now)
    }
  }
}

test "the verdict, the deciding record and the rest, in order, agree with a plain model" (
  world: World,
  listings: List<ListingDraw>,
  local: LocalDraw,
  hour: Hour,
) {
  compare_every_route(world, listings, local, hour)
}

// Generated lists are short, and a sort may treat a long one differently.
test "they also agree when every block has an authorization for every origin" (
  world: World,
  local: LocalDraw,
  reach: Rung,
) {
  compare_every_route(world, worlds.crowd(reach), local, 0)
}

// Records only expire on the hour.
fn telling_moments() -> List<Moment> {
  hours: List<Hour> = [0, 1, 2, 3]
  hours.flat_map(hour => [worlds.at(hour) - 1us, worlds.at(hour)])
}

// A table with gaps makes a sweep pass over blocks, and a full one makes it stop at each.
data TableDraw { routes: List<(Place, Origin)>, is_full: Bool }

fn TableDraw.announcements(self, world: World) -> List<Announcement> {
  world.announcements(if @is_full { @routes + worlds.all_routes() } else { @routes })
}

test "a sweep gives each route the plain model's verdict at every moment" (
  world: World,
  listings: List<ListingDraw>,
  draw: LocalDraw,
  table: TableDraw,
) {
  (published, local) = (world.listings(listings), world.local(draw))
  (index, installed) = (Index.of(published.map(entry)), exceptions_of(local))
  var sweep = Sweep(index, installed, worlds.at(0) - 1us)
  for route in plain.table_of(table.announcements(world)) {
    outlook = sweep.outlook(route_of(route))
    for now in telling_moments() {
      expect outlook.verdict_at(now.micros()).name
        == plain.judge(route.prefix, route.origin, published, local, now).verdict
    }
  }
}

fn shift_of(change: Change) -> Shift {
  Change { route, current, pending } = change
  Shift { route: Announcement.of(route), current: current.name, pending: pending.name }
}

test "an impact lists what the plain model does, and holds for just as long as that's the same" (
  world: World,
  listings: List<ListingDraw>,
  draws: (LocalDraw, LocalDraw, LocalDraw),
  table: TableDraw,
) {
  // A pending file usually keeps some of the installed exceptions.
  (kept, dropped, added) = draws
  (local, proposed) = (world.local(kept.plus(dropped)), world.local(kept.plus(added)))
  (announced, published) = (table.announcements(world), world.listings(listings))
  moments = telling_moments()
  expected = moments.map(now => plain.impact(announced, published, local, proposed, now))

  routing_table = Table.of(announced.map(route_of))
  index = Index.of(published.map(entry))
  for first, now in moments {
    impact = Impact.of(routing_table, index, exceptions_of(local), exceptions_of(proposed), now)
    expect impact.changes.map(shift_of) == expected[first]
    expect [impact.to_invalid, impact.to_unknown, impact.to_valid]
      == ["invalid", "unknown", "valid"].map(to => expected[first].count(it => it.pending == to))

    for last, then in moments {
      expect impact.holds_at(then)
        == (first <= last and expected[first..last + 1].all(list => list == expected[first]))
    }
  }
}

test "an impact is right for as long as it holds, when filters and entries expire by turns" {
  (block, far) = ("10.0.0.0/8", samples.at(10_000))
  turns = List.filled_by(50, n => u32(n + 1))
  index = Index.of(turns.map(n => samples.published(block, n, 8, samples.at(10 * n + 5))))
  filters = turns.map(n => samples.filter(block, n, samples.at(10 * n)))

  // The route is covered in the first half of each turn, and the proposal removes the last turn.
  table = Table.of([samples.route(block, 99)])
  (local, proposed) = (Exceptions(filters), Exceptions(filters + [samples.filter(block, 50, far)]))
  now = samples.at(u32(5 * each(0..104)))
  impact = Impact.of(table, index, local, proposed, now)
  expect impact.holds_at(now)
  for second in 0..520 {
    if impact.holds_at(samples.at(u32(second))) {
      expect impact.to_unknown == Int(500 <= second < 505)
    }
  }
}
