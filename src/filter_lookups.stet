// Finds the filter that removes an authorization, without trying those of other origins, or more
// than one for each block.
import addr
import ./exceptions { Filter }
import ./index { enclosing }
import ./routes { Asn, Authorization, Block }

// Of the filters with the same block and origin, `last_to_expire` has the position of the first
// that lasts longest. Once that has expired, so have the rest.
pub type FilterLookup {
  pub readonly filters: List<Filter>,
  last_to_expire: Map<(addr.Net, Asn?), Size>,
  prefix_lengths: Map<Asn?, List<Int>>,  // of each origin's filters
}
  claim stands_for(@last_to_expire, @prefix_lengths, @filters, @filters.size)

// Whether each of the first `count` filters leads to one like it that lasts at least as long.
spec fn stands_for(
  last_to_expire: Map<(addr.Net, Asn?), Size>,
  prefix_lengths: Map<Asn?, List<Int>>,
  filters: [Filter],
  count: Int,
) -> Bool {
  (every key, at in last_to_expire {
    at < filters.size and filters[at].block == key.0 and filters[at].origin == key.1
  })
    and every filter in filters[..count] {
      prefix_lengths.get(filter.origin) is some(lengths)
        and lengths.has(filter.block.prefix_length)
        and last_to_expire.get((filter.block, filter.origin)) is some(at)
        and filter.exception.expires <= filters[at].exception.expires
    }
}

pub fn FilterLookup.of(take filters: List<Filter>) -> FilterLookup {
  claim result.filters == old filters

  var last_to_expire = Map<(addr.Net, Asn?), Size>(), prefix_lengths = Map<Asn?, List<Int>>()
  for at, filter in filters {
    invariant stands_for(last_to_expire, prefix_lengths, filters, at)

    edit rival = last_to_expire.get_or_insert((filter.block, filter.origin), at)
    if filters[rival].exception.expires < filter.exception.expires { rival = at }
    prefix_lengths.get_or_insert(filter.origin, []).push_unique(filter.block.prefix_length)
  }

  FilterLookup { filters, last_to_expire, prefix_lengths }
}

// Returns the position of one unexpired filter of just this origin for each block that contains
// `block`, so there are at most 129.
fn FilterLookup.covering(self, block: Block, origin: Asn?, now: Moment) -> List<Size> {
  claim every at in result {
    at < @filters.size and is_live_around(@filters[at], block, origin, now)
  }

  claim every filter in @filters {
    if is_live_around(filter, block, origin, now) {
      any at in result { @filters[at].block == filter.block }
    }
  }

  lengths = @prefix_lengths.get(origin) else return []
  lengths.filter_map(length => {
    if not (0 <= length <= block.prefix_length) { return none }
    at = try @last_to_expire.get((enclosing(block, length), origin))
    if @filters[at].exception.is_live(now) { at } else { none }
  })
}

// Whether it's an unexpired filter of just this origin, whose block contains this one.
spec fn is_live_around(filter: Filter, block: Block, origin: Asn?, now: Moment) -> Bool {
  filter.origin == origin and filter.block.contains_net(block) and now < filter.exception.expires
}

// Finds the filters of the authorizations that cover one block, at one moment. Those for all
// origins are looked up only once, as there may be a crowd of authorizations.
pub type FilterSearch {
  pub readonly lookup: read FilterLookup,
  pub readonly block: Block,
  pub readonly now: Moment,
  for_all_origins: List<Size>,
}
  claim every at in @for_all_origins {
    at < @lookup.filters.size and @now < @lookup.filters[at].exception.expires
  }
  claim every filter in @lookup.filters {
    if is_live_around(filter, @block, none, @now) {
      any at in @for_all_origins {
        @lookup.filters[at].block == filter.block and @lookup.filters[at].origin is none
      }
    }
  }

pub fn FilterLookup.search_around(self, block: Block, now: Moment) -> FilterSearch {
  claim result.lookup.filters == @filters and result.block == block and result.now == now

  FilterSearch { lookup: self, block, now, for_all_origins: @covering(block, none, now) }
}

// Of the unexpired filters that remove the authorization, returns the one that expires last. Of
// those that tie, it's the most specific, and then the first in its file.
pub fn FilterSearch.filter_of(self, authorization: Authorization) -> read Filter? {
  proved require authorization.block.contains_net(@block)
  claim match result {
    some(filter) => @lookup.filters.has(filter)
      and @now < filter.exception.expires
      and filter.removes(authorization)
    none => every filter in @lookup.filters {
      not (@now < filter.exception.expires and filter.removes(authorization))
    }
  }

  // A filter that removes the authorization contains its block, and so contains the search's too.
  prove every filter in @lookup.filters {
    if filter.removes(authorization) { filter.block.contains_net(@block) }
  } by {
    routes.containment_is_transitive(filter.block, authorization.block, @block)
  }

  candidates = @for_all_origins + @lookup.covering(authorization.block, authorization.origin, @now)
  @lookup.foremost_removing(authorization, candidates)
}

// Chooses as `filter_of` does, among the filters at these positions.
fn FilterLookup.foremost_removing(
  self,
  authorization: Authorization,
  positions: [Size],
) -> read Filter? {
  proved require every at in positions { at < @filters.size }
  claim (result is not none) == any at in positions { @filters[at].removes(authorization) }
  claim if result is some(filter) {
    filter.removes(authorization) and any at in positions { @filters[at] == filter }
  }

  removing = positions.filter(at => @filters[at].removes(authorization))
  @filters[
    try removing.max_by(
      at => (@filters[at].exception.expires, @filters[at].block.prefix_length, -at)
    )
  ]
}
