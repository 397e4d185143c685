// Lists the routes whose verdicts would change if one set of exceptions replaced another.
import ./exceptions { Exceptions }
import ./exports { Published }
import ./index { Index }
import ./outlooks { Outlook, Sweep }
import ./periods { Period, no_end }
import ./routes { Route }
import ./tables { Table }
import ./verdicts { Verdict }

pub data Change { route: Route, current: Verdict, pending: Verdict }

pub type Impact {
  pub readonly route_count: Size,
  pub readonly changes: List<Change>,  // worst first, and then in the table's order
  pub readonly to_invalid: Size,
  pub readonly to_unknown: Size,
  pub readonly to_valid: Size,
  steady: Period,
}

table worst_first(pending: Verdict) -> Int {
  :invalid => 0
  :unknown => 1
  :valid   => 2
}

pub fn Impact.of(
  table: Table,
  published: Index<Published>,
  local: Exceptions,
  proposed: Exceptions,
  now: Moment,
) -> Impact {
  var current = Sweep(published, local, now), pending = Sweep(published, proposed, now)
  var changes = List<Change>(), steady = Period { start: now.micros(), end: no_end }
  for route in table.routes {
    prospect = Prospect { route, current: current.outlook(route), pending: pending.outlook(route) }
    if prospect.change_at(steady.start) is some(change) { changes.push(change) }
    steady.end = min(steady.end, prospect.steady_until(steady.start))
  }

  changes.sort_by_int(change => worst_first(change.pending))
  Impact {
    route_count: table.routes.size,
    to_invalid: changes.count(change => change.pending is :invalid),
    to_unknown: changes.count(change => change.pending is :unknown),
    to_valid: changes.count(change => change.pending is :valid),
    changes,
    steady,
  }
}

// True from the moment that it was worked out for, until an expiry makes the list differ, or
// sooner if the outlooks don't reach that far.
pub fn Impact.holds_at(self, now: Moment) -> Bool { @steady.has(now.micros()) }

// One route's outlook under each set of exceptions.
data Prospect { route: Route, current: Outlook, pending: Outlook }

fn Prospect.change_at(self, time: Int) -> Change? {
  (current, pending) = (@current.verdict_at(time), @pending.verdict_at(time))
  if current == pending { none } else { Change { route: @route, current, pending } }
}

// Returns the first time after `start` at which this route's part of the list differs or isn't
// known.
fn Prospect.steady_until(self, start: Int) -> Int {
  change = @change_at(start)
  var end = min(@current.known_until(), @pending.known_until())
  for edge in @current.edges() + @pending.edges() {
    if start < edge < end and @change_at(edge) != change { end = edge }
  }

  end
}
