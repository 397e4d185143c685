// Works out each route's verdict from now on, in one pass over a whole routing table.
//
// `verdicts.judge` goes through every record that covers its route, which for a million routes
// under a thousand wide filters would take minutes. Here each record is looked at once.
part proofs/outlooks

import ./exceptions { Exceptions, Filter }
import ./exports { Published }
import ./grants { Grant, Grants }
import ./index { Index }
import ./periods { Period, Periods, no_end, no_start }
import ./routes { Asn, Authorization, Block, Route, block_rank }
import ./verdicts { Verdict }

// When some authorization in force covers a route, and when one matches it.
pub data Outlook { covered: Periods, matched: Periods }

pub fn Outlook.verdict_at(self, time: Int) -> Verdict {
  if @matched.has(time) { :valid } else if @covered.has(time) { :invalid } else { :unknown }
}

// `verdict_at` is right from the present until then, which is nearly always for good.
pub fn Outlook.known_until(self) -> Int { min(@covered.known.end, @matched.known.end) }

// Whether the verdict can only change at one of these times.
pub spec fn has_edges(edges: [Int], outlook: Outlook) -> Bool {
  every period in outlook.covered.all + outlook.matched.all {
    edges.has(period.start) and edges.has(period.end)
  }
}

pub fn Outlook.edges(self) -> List<Int> {
  claim has_edges(result, self)

  (@covered.all + @matched.all).flat_map(period => [period.start, period.end])
}

// Whether the outlook starts now, and has the verdict that the rules give at each moment it knows.
pub spec fn foretells(
  outlook: Outlook,
  route: Route,
  published: Index<Published>,
  local: Exceptions,
  now: Moment,
) -> Bool {
  now.micros() < outlook.known_until() and every moment: Moment {
    if now.micros() <= moment.micros() < outlook.known_until() {
      outlook.verdict_at(moment.micros()) == verdicts.verdict_of(route, published, local, moment)
    }
  }
}

// The records of exactly one block, summed up.
type Level {
  block: Block,
  filter_ends: Map<Asn?, Int>,  // when the last filter for each origin, or for all, expires
  grants: Grants,
}

fn Level.of(
  block: Block,
  outer: [Level],
  published: Index<Published>,
  local: Exceptions,
  now: Moment,
) -> Level {
  proved require surrounds(outer, block, local)
  claim result.block == block and sums_up(result, published, local, now)

  filter_ends = last_ends(block, local)
  all = published_grants(block, filter_ends, outer, published, local)
    + asserted_grants(block, local)
  Level { block, filter_ends, grants: Grants.of(all, now) }
}

// An entry is in force from when its last filter expires until it does itself.
fn published_grants(
  block: Block,
  filter_ends: Map<Asn?, Int>,
  outer: [Level],
  published: Index<Published>,
  local: Exceptions,
) -> List<Grant> {
  proved require surrounds(outer, block, local) and has_filters(filter_ends, block, local)
  claim every authorization: Authorization {
    every moment: Moment {
      grants.is_granted(authorization, result, moment.micros())
        == (authorization.block == block
          and verdicts.is_published(authorization, published.records, moment)
          and not verdicts.is_filtered(authorization, local.filters.records, moment))
    }
  }

  entries = published.at(block)
  listed = entries.map(entry => {
    start = unfiltered_from(entry.authorization, filter_ends, outer, local)
    end = entry.expires?.micros() else no_end
    Grant { authorization: entry.authorization, period: Period { start, end } }
  })

  prove every at, entry in entries { listed[at].authorization == entry.authorization }
  listed
}

fn asserted_grants(block: Block, local: Exceptions) -> List<Grant> {
  claim every authorization: Authorization {
    every moment: Moment {
      grants.is_granted(authorization, result, moment.micros())
        == (authorization.block == block
          and verdicts.is_asserted(authorization, local.assertions.records, moment))
    }
  }

  local.assertions.at(block).map(assertion => {
    end = assertion.exception.expires.micros()
    Grant { authorization: assertion.authorization, period: Period { start: no_start, end } }
  })
}

fn last_ends(block: Block, local: Exceptions) -> Map<Asn?, Int> {
  claim has_filters(result, block, local)

  var ends = Map<Asn?, Int>()
  filters = local.filters.at(block)
  for at, filter in filters {
    invariant every origin: Asn {
      every moment: Moment {
        (moment.micros() < filtered_until(ends, origin))
          == any done in filters[..at] { is_live_for(done, origin, moment) }
      }
    }

    edit end = ends.get_or_insert(filter.origin, no_start)
    end = max(end, filter.exception.expires.micros())
  }

  ends
}

fn filtered_until(filter_ends: Map<Asn?, Int>, origin: Asn) -> Int {
  max(filter_ends.get(none) else no_start, filter_ends.get(origin) else no_start)
}

// Returns when the last filter that removes it expires, of its block's own and those around it.
fn unfiltered_from(
  authorization: Authorization,
  own: Map<Asn?, Int>,
  outer: [Level],
  local: Exceptions,
) -> Int {
  proved require surrounds(outer, authorization.block, local)
    and has_filters(own, authorization.block, local)
  claim every moment: Moment {
    (moment.micros() < result) == verdicts.is_filtered(authorization, local.filters.records, moment)
  }

  origin = authorization.origin
  var start = filtered_until(own, origin)
  for at, level in outer {
    invariant every time: Int {
      (time < start)
        == (time < filtered_until(own, origin)
          or any done in outer[..at] { time < filtered_until(done.filter_ends, origin) })
    }

    start = max(start, filtered_until(level.filter_ends, origin))
  }

  start
}

// Moves through the records' blocks in step with the routes, which have to come in order.
pub type Sweep {
  pub readonly published: read Index<Published>,
  pub readonly local: read Exceptions,
  pub readonly now: Moment,
  pub readonly latest: Block? = none,
  blocks: List<Block>,
  passed: Size = 0,
  path: List<Level> = [],  // the levels that contain `latest`, widest first
}
  claim lists_blocks(@blocks, @published, @local)
  claim every level in @path { sums_up(level, @published, @local, @now) }
  claim match @latest {
    some(latest) => leads_to(@path, latest, @blocks, @passed)
    none => @passed == 0 and @path.is_empty()
  }

pub spec fn Sweep.is_of(self, published: Index<Published>, local: Exceptions, now: Moment) -> Bool {
  identical(@published, published) and identical(@local, local) and @now == now
}

pub fn Sweep.new(published: Index<Published>, local: Exceptions, now: Moment) -> Sweep {
  claim result.is_of(published, local, now) and result.latest is none

  blocks = in_order(published.blocks() + local.filters.blocks() + local.assertions.blocks())
  Sweep { published, local, now, blocks }
}

fn in_order(take blocks: List<Block>) -> List<Block> {
  claim is_in_order(result)
  claim every block in old blocks { result.has(block) }

  blocks.sort_by(block_rank)
  blocks.dedup()
  blocks
}

pub fn Sweep.outlook(edit self, route: Route) -> Outlook {
  proved require @latest is not some(latest) or block_rank(latest) <= block_rank(route.block)
  claim foretells(result, route, @published, @local, @now)
  claim @latest == route.block and @is_of(old @published, old @local, old @now)

  @move_to(route.block)
  proof path_decides(@path, route, @blocks, @published, @local, @now)
  outlook_under(@path, route, @now)
}

fn Sweep.move_to(edit self, target: Block) {
  proved require @latest is not some(latest) or block_rank(latest) <= block_rank(target)
  claim @latest == target and @is_of(old @published, old @local, old @now)
  claim every block in @blocks {
    if block.contains_net(target) {
      any level in @path { level.block == block }
    }
  }

  prove every block in @blocks[..@passed] {
    if block.contains_net(target) { @latest is some(latest) and block.contains_net(latest) }
  } by {
    if @latest is some(latest) { routes.insides_are_together(block, latest, target) }
  }

  @path.retain(level => level.block.contains_net(target))
  @latest = target
  while @blocks.get(@passed) is some(block) and block_rank(block) <= block_rank(target) {
    invariant leads_to(@path, target, @blocks, @passed)
    invariant every level in @path { sums_up(level, @published, @local, @now) }

    // If it doesn't contain this route, it ends before it, and contains no later one either.
    if block.contains_net(target) {
      proof path_surrounds(@path, target, @blocks, @passed, @published, @local, @now)
      @path.push(Level.of(block, @path, @published, @local, @now))
    }

    @passed += 1
  }

  prove every block in @blocks[@passed..] { not block.contains_net(target) } by {
    routes.outer_comes_first(block, target)
  }
}

fn outlook_under(path: [Level], route: Route, now: Moment) -> Outlook {
  proved require every level in path { level.grants.covered.known.start == now.micros() }
  claim result.covered.known.start == now.micros() and result.matched.known.start == now.micros()
  claim every time: Int {
    if result.covered.known.has(time) {
      result.covered.has(time) == any level in path { grants.grants_any(level.grants.all, time) }
    }
  }

  claim every time: Int {
    if result.matched.known.has(time) {
      result.matched.has(time)
        == any level in path { grants.grants_route(level.grants.all, route, time) }
    }
  }

  var covered = Periods(now), matched = Periods(now)
  for level in path {
    covered.add_all(level.grants.covered)
    level.grants.add_matches(route, edit matched)
  }

  Outlook { covered, matched }
}
