// What each step of a sweep has to keep true, and why that gives the rules' verdicts.
part of outlooks

spec fn sums_up(level: Level, published: Index<Published>, local: Exceptions, now: Moment) -> Bool {
  opaque
  level.grants.covered.known.start == now.micros()
    and has_filters(level.filter_ends, level.block, local)
    and has_grants(level.grants.all, level.block, published, local)
}

spec fn has_filters(filter_ends: Map<Asn?, Int>, block: Block, local: Exceptions) -> Bool {
  opaque
  every origin: Asn {
    every moment: Moment {
      (moment.micros() < filtered_until(filter_ends, origin))
        == any filter in local.filters.records {
          filter.block == block and is_live_for(filter, origin, moment)
        }
    }
  }
}

// Whether it's an unexpired filter of this origin or of all, whatever its block.
spec fn is_live_for(filter: Filter, origin: Asn, moment: Moment) -> Bool {
  (filter.origin is none or filter.origin == origin) and moment < filter.exception.expires
}

spec fn has_grants(
  all: [Grant],
  block: Block,
  published: Index<Published>,
  local: Exceptions,
) -> Bool {
  every authorization: Authorization {
    every moment: Moment {
      grants.is_granted(authorization, all, moment.micros())
        == (authorization.block == block
          and verdicts.is_in_force(authorization, published, local, moment))
    }
  }
}

// Whether `outer` has only blocks that contain this one, and every other whose filters bear on it.
spec fn surrounds(outer: [Level], block: Block, local: Exceptions) -> Bool {
  (every level in outer {
    level.block.contains_net(block) and has_filters(level.filter_ends, level.block, local)
  })
    and every filter in local.filters.records {
      if filter.block.contains_net(block) and filter.block != block {
        any level in outer { level.block == filter.block }
      }
    }
}

// Whether the list is in order, and has every record's block.
spec fn lists_blocks(blocks: [Block], published: Index<Published>, local: Exceptions) -> Bool {
  is_in_order(blocks)
    and (every entry in published.records { blocks.has(entry.authorization.block) })
    and (every filter in local.filters.records { blocks.has(filter.block) })
    and every assertion in local.assertions.records { blocks.has(assertion.authorization.block) }
}

// Whether the path has just those of the first `passed` blocks that contain the target.
spec fn leads_to(path: [Level], target: Block, blocks: [Block], passed: Size) -> Bool {
  passed <= blocks.size
    and (every level in path {
      level.block.contains_net(target) and blocks[..passed].has(level.block)
    })
    and every block in blocks[..passed] {
      block_rank(block) <= block_rank(target)
        and if block.contains_net(target) {
          any level in path { level.block == block }
        } else {
          true
        }
    }
}

spec fn is_in_order(blocks: [Block]) -> Bool {
  every later in 0..blocks.size {
    every earlier in 0..later { block_rank(blocks[earlier]) <= block_rank(blocks[later]) }
  }
}

proof fn path_surrounds(
  path: [Level],
  target: Block,
  blocks: [Block],
  passed: Size,
  published: Index<Published>,
  local: Exceptions,
  now: Moment,
) {
  require lists_blocks(blocks, published, local), leads_to(path, target, blocks, passed)
  require passed < blocks.size, blocks[passed].contains_net(target)
  require every level in path { sums_up(level, published, local, now) }
  claim surrounds(path, blocks[passed], local)

  block = blocks[passed]
  prove every level in path { level.block.contains_net(block) } by {
    routes.insides_are_together(level.block, block, target)
  }

  prove every filter in local.filters.records {
    if filter.block.contains_net(block) and filter.block != block {
      filter.block.contains_net(target) and blocks[..passed].has(filter.block)
    }
  } by {
    routes.containment_is_transitive(filter.block, block, target)
    routes.outer_comes_first(filter.block, block)
  }
}

// A route's verdict comes from the blocks that contain it, and from no others.
proof fn path_decides(
  path: [Level],
  route: Route,
  blocks: [Block],
  published: Index<Published>,
  local: Exceptions,
  now: Moment,
) {
  require lists_blocks(blocks, published, local)
  require every level in path {
    sums_up(level, published, local, now) and level.block.contains_net(route.block)
  }

  require every block in blocks {
    if block.contains_net(route.block) {
      any level in path { level.block == block }
    }
  }

  claim every moment: Moment {
    verdicts.is_covered(route, published, local, moment)
      == any level in path { grants.grants_any(level.grants.all, moment.micros()) }
  }

  claim every moment: Moment {
    verdicts.is_matched(route, published, local, moment) == any level in path {
      grants.grants_route(level.grants.all, route, moment.micros())
    }
  }

  prove every level in path { has_grants(level.grants.all, level.block, published, local) }
  prove every level in path {
    every grant in level.grants.all {
      every moment: Moment {
        if grant.period.has(moment.micros()) {
          grants.is_granted(grant.authorization, level.grants.all, moment.micros())
            and verdicts.is_in_force(grant.authorization, published, local, moment)
            and verdicts.covers(grant.authorization, route)
        }
      }
    }
  }

  prove every authorization: Authorization {
    every moment: Moment {
      if verdicts.is_in_force(authorization, published, local, moment)
          and verdicts.covers(authorization, route) {
        blocks.has(authorization.block) and any level in path {
          grants.is_granted(authorization, level.grants.all, moment.micros())
        }
      }
    }
  }
}
