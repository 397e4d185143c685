// Lists the routes whose verdicts would change if one set of exceptions replaced another.
import ./exceptions { Exceptions }
import ./exports { Published }
import ./index { Index }
import ./outlooks { Outlook, Sweep }
import ./periods { Period, no_end }
import ./routes { Route }
import ./tables { Table }
import ./verdicts { Verdict, verdict_of }

pub data Change { route: Route, current: Verdict, pending: Verdict }

pub type Impact {
  pub readonly route_count: Size,
  pub readonly changes: List<Change>,  // worst first, and then in the table's order
  pub readonly to_invalid: Size,
  pub readonly to_unknown: Size,
  pub readonly to_valid: Size,
  steady: Period,
}
  claim @to_invalid == @changes.count(change => change.pending is :invalid)
  claim @to_unknown == @changes.count(change => change.pending is :unknown)
  claim @to_valid == @changes.count(change => change.pending is :valid)
  claim every later in 0..@changes.size {
    every earlier in 0..later { is_listed_before(@changes[earlier], @changes[later]) }
  }

spec fn is_listed_before(a: Change, b: Change) -> Bool {
  if a.pending == b.pending { return tables.precedes(a.route, b.route) }
  a.pending is :invalid or b.pending is :valid
}

// Whether the list has each route of the table whose verdicts differ, with those verdicts, and no
// other route.
pub spec fn has_the_changes(
  changes: [Change],
  announced: [Route],
  published: Index<Published>,
  local: Exceptions,
  proposed: Exceptions,
  now: Moment,
) -> Bool {
  (every change in changes {
    announced.has(change.route)
      and change.current == verdict_of(change.route, published, local, now)
      and change.pending == verdict_of(change.route, published, proposed, now)
      and change.current != change.pending
  })
    and every route in announced {
      if verdict_of(route, published, local, now) != verdict_of(route, published, proposed, now) {
        any change in changes { change.route == route }
      }
    }
}

// Whether the impact is right for these files, at every moment that it says it holds.
pub spec fn is_impact(
  impact: Impact,
  table: Table,
  published: Index<Published>,
  local: Exceptions,
  proposed: Exceptions,
) -> Bool {
  impact.route_count == table.routes.size and every moment: Moment {
    if impact.holds_at(moment) {
      has_the_changes(impact.changes, table.routes, published, local, proposed, moment)
    }
  }
}

table worst_first(pending: Verdict) -> Int {
  :invalid => 0
  :unknown => 1
  :valid   => 2
}

pub fn Impact.of(
  table: Table,
  published: Index<Published>,
  local: Exceptions,
  proposed: Exceptions,
  now: Moment,
) -> Impact {
  claim is_impact(result, table, published, local, proposed) and result.holds_at(now)

  // No route is listed twice.
  claim every later in 0..result.changes.size {
    every earlier in 0..later { result.changes[earlier].route != result.changes[later].route }
  }

  var current = Sweep(published, local, now), pending = Sweep(published, proposed, now)
  var changes = List<Change>(), steady = Period { start: now.micros(), end: no_end }
  for at, route in table.routes {
    invariant steady.start == now.micros() and steady.has(steady.start)
    invariant current.is_of(published, local, now) and pending.is_of(published, proposed, now)
    invariant current.latest == table.routes[..at].last()?.block
      and pending.latest == current.latest
    invariant every later in 0..changes.size {
      every earlier in 0..later {
        tables.precedes(changes[earlier].route, changes[later].route)
      }
    }

    invariant every moment: Moment {
      if steady.has(moment.micros()) {
        has_the_changes(changes, table.routes[..at], published, local, proposed, moment)
      }
    }

    prospect = Prospect { route, current: current.outlook(route), pending: pending.outlook(route) }
    if prospect.change_at(steady.start) is some(change) { changes.push(change) }
    steady.end = min(steady.end, prospect.steady_until(steady.start))
  }

  changes.sort_by_int(change => worst_first(change.pending))
  Impact {
    route_count: table.routes.size,
    to_invalid: changes.count(change => change.pending is :invalid),
    to_unknown: changes.count(change => change.pending is :unknown),
    to_valid: changes.count(change => change.pending is :valid),
    changes,
    steady,
  }
}

// True from the moment that it was worked out for, until an expiry makes the list differ, or
// sooner if the outlooks don't reach that far.
pub fn Impact.holds_at(self, now: Moment) -> Bool { @steady.has(now.micros()) }

// One route's outlook under each set of exceptions.
data Prospect { route: Route, current: Outlook, pending: Outlook }

fn Prospect.change_at(self, time: Int) -> Change? {
  (current, pending) = (@current.verdict_at(time), @pending.verdict_at(time))
  if current == pending { none } else { Change { route: @route, current, pending } }
}

// Returns the first time after `start` at which this route's part of the list differs or isn't
// known.
fn Prospect.steady_until(self, start: Int) -> Int {
  claim result <= min(@current.known_until(), @pending.known_until())
  claim if start < min(@current.known_until(), @pending.known_until()) { start < result }
  claim every time: Int {
    if start <= time < result { @change_at(time) == @change_at(start) }
  }

  change = @change_at(start)
  var end = min(@current.known_until(), @pending.known_until())
  edges = @current.edges() + @pending.edges()
  for at, edge in edges {
    invariant every done in edges[..at] {
      if start < done < end { @change_at(done) == change }
    }

    if start < edge < end and @change_at(edge) != change { end = edge }
  }

  prove every time: Int {
    if start <= time < end { @change_at(time) == change }
  } by {
    same_between_edges(self, edges, start, time)
  }

  end
}

// If no edge up to `time` makes a difference, then no time between them does.
proof fn same_between_edges(prospect: Prospect, edges: [Int], start: Int, time: Int) {
  require start <= time
  require outlooks.has_edges(edges, prospect.current), outlooks.has_edges(edges, prospect.pending)
  require every edge in edges {
    if start < edge <= time { prospect.change_at(edge) == prospect.change_at(start) }
  }

  claim prospect.change_at(time) == prospect.change_at(start)
  decreases time - start

  if start < time { same_between_edges(prospect, edges, start, time - 1) }
}
