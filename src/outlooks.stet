// Works out each route's verdict from now on, in one pass over a whole routing table.
//
// `verdicts.judge` goes through every record that covers its route, which for a million routes
// under a thousand wide filters would take minutes. Here each record is looked at once.
import ./exceptions { Exceptions, Filter }
import ./exports { Published }
import ./index { Index }
import ./periods { Period, Periods, no_end, no_start }
import ./routes { Asn, Authorization, Block, Route, block_rank }
import ./verdicts { Verdict }

// When some authorization in force covers a route, and when one matches it.
pub data Outlook { covered: Periods, matched: Periods }

pub fn Outlook.verdict_at(self, time: Int) -> Verdict {
  if @matched.has(time) { :valid } else if @covered.has(time) { :invalid } else { :unknown }
}

// `verdict_at` is right from the present until then, which is nearly always for good.
pub fn Outlook.known_until(self) -> Int { min(@covered.known.end, @matched.known.end) }

// The only times at which the verdict can change.
pub fn Outlook.edges(self) -> List<Int> {
  (@covered.all + @matched.all).flat_map(period => [period.start, period.end])
}

// The records of exactly one block, summed up.
type Level {
  block: Block,
  filter_ends: Map<Asn?, Int>,  // when the last filter for each origin, or for all, expires
  grants: Grants,
}

// When each of a block's authorizations is in force, and when any of them is.
type Grants { by_origin: Map<Asn, Map<Authorization, Periods>>, covered: Periods }

fn Grants.add(edit self, authorization: Authorization, period: Period, now: Moment) {
  edit own = @by_origin.get_or_insert(authorization.origin, Map())
  own.get_or_insert(authorization, Periods(now)).add(period)
  @covered.add(period)
}

// `outer` has the levels of the wider blocks that contain this one.
fn Level.of(
  block: Block,
  outer: [Level],
  published: Index<Published>,
  local: Exceptions,
  now: Moment,
) -> Level {
  filter_ends = last_ends(local.filters.at(block))
  var grants = Grants { by_origin: Map(), covered: Periods(now) }
  for entry in published.at(block) {
    origin = entry.authorization.origin
    var start = filtered_until(filter_ends, origin)
    for level in outer {
      start = max(start, filtered_until(level.filter_ends, origin))
    }

    grants.add(entry.authorization, Period { start, end: entry.expires?.micros() else no_end }, now)
  }

  for assertion in local.assertions.at(block) {
    end = assertion.exception.expires.micros()
    grants.add(assertion.authorization, Period { start: no_start, end }, now)
  }

  Level { block, filter_ends, grants }
}

fn last_ends(filters: [Filter]) -> Map<Asn?, Int> {
  var ends = Map<Asn?, Int>()
  for filter in filters {
    edit end = ends.get_or_insert(filter.origin, no_start)
    end = max(end, filter.exception.expires.micros())
  }

  ends
}

fn filtered_until(filter_ends: Map<Asn?, Int>, origin: Asn) -> Int {
  max(filter_ends.get(none) else no_start, filter_ends.get(origin) else no_start)
}

// Moves through the records' blocks in step with the routes, which have to come in order.
pub type Sweep {
  published: read Index<Published>,
  local: read Exceptions,
  now: Moment,
  blocks: List<Block>,
  passed: Size = 0,
  path: List<Level> = [],  // the levels that contain the latest route, widest first
}

pub fn Sweep.new(published: Index<Published>, local: Exceptions, now: Moment) -> Sweep {
  var blocks = published.blocks() + local.filters.blocks() + local.assertions.blocks()
  blocks.sort_by(block_rank)
  blocks.dedup()
  Sweep { published, local, now, blocks }
}

pub fn Sweep.outlook(edit self, route: Route) -> Outlook {
  @move_to(route.block)
  outlook_under(@path, route, @now)
}

fn Sweep.move_to(edit self, target: Block) {
  @path.retain(level => level.block.contains_net(target))
  while @blocks.get(@passed) is some(block) and block_rank(block) <= block_rank(target) {
    // If it doesn't contain this route, it ends before it, and contains no later one either.
    if block.contains_net(target) { @path.push(Level.of(block, @path, @published, @local, @now)) }
    @passed += 1
  }
}

fn outlook_under(path: [Level], route: Route, now: Moment) -> Outlook {
  var covered = Periods(now), matched = Periods(now)
  for level in path {
    covered.add_all(level.grants.covered)
    own = level.grants.by_origin.get(route.origin) else continue
    for authorization, in_force in own {
      if authorization.finding(route) is :matches { matched.add_all(in_force) }
    }
  }

  Outlook { covered, matched }
}
