// Finds the filter that removes an authorization, without trying those of other origins, or more
// than one for each block.
import addr
import ./exceptions { Filter }
import ./index { enclosing }
import ./routes { Asn, Authorization, Block }

// Of the filters with the same block and origin, `longest` has the position of the first that lasts
// longest. Once that has expired, so have the rest.
pub type Shortlist {
  pub readonly filters: List<Filter>,
  longest: Map<(addr.Net, Asn?), Size>,
  prefix_lengths: Map<Asn?, List<Int>>,  // of each origin's filters
}
  claim stands_for(@longest, @prefix_lengths, @filters, @filters.size)

// Whether each of the first `count` filters leads to one like it that lasts at least as long.
spec fn stands_for(
  longest: Map<(addr.Net, Asn?), Size>,
  prefix_lengths: Map<Asn?, List<Int>>,
  filters: [Filter],
  count: Int,
) -> Bool {
  (every key, at in longest {
    at < filters.size and filters[at].block == key.0 and filters[at].origin == key.1
  })
    and every filter in filters[..count] {
      prefix_lengths.get(filter.origin) is some(lengths)
        and lengths.has(filter.block.prefix_length)
        and longest.get((filter.block, filter.origin)) is some(at)
        and filter.exception.expires <= filters[at].exception.expires
    }
}

pub fn Shortlist.of(take filters: List<Filter>) -> Shortlist {
  claim result.filters == old filters

  var longest = Map<(addr.Net, Asn?), Size>(), prefix_lengths = Map<Asn?, List<Int>>()
  for at, filter in filters {
    invariant stands_for(longest, prefix_lengths, filters, at)

    edit rival = longest.get_or_insert((filter.block, filter.origin), at)
    if filters[rival].exception.expires < filter.exception.expires { rival = at }
    prefix_lengths.get_or_insert(filter.origin, []).push_unique(filter.block.prefix_length)
  }

  Shortlist { filters, longest, prefix_lengths }
}

// Returns the position of one unexpired filter of just this origin for each block that contains
// `block`, so there are at most 129.
pub fn Shortlist.covering(self, block: Block, origin: Asn?, now: Moment) -> List<Size> {
  claim every at in result {
    at < @filters.size and applies(@filters[at], block, origin, now)
  }

  claim every filter in @filters {
    if applies(filter, block, origin, now) {
      any at in result { @filters[at].block == filter.block }
    }
  }

  lengths = @prefix_lengths.get(origin) else return []
  lengths.filter_map(length => {
    if not (0 <= length <= block.prefix_length) { return none }
    at = try @longest.get((enclosing(block, length), origin))
    if @filters[at].exception.is_live(now) { at } else { none }
  })
}

pub spec fn applies(filter: Filter, block: Block, origin: Asn?, now: Moment) -> Bool {
  filter.origin == origin and filter.block.contains_net(block) and now < filter.exception.expires
}

// Of the filters at these positions that remove the authorization, returns the one that lasts
// longest. Of those that tie, it's the most specific, and then the first.
pub fn Shortlist.longest_removing(
  self,
  authorization: Authorization,
  positions: [Size],
) -> read Filter? {
  proved require every at in positions { at < @filters.size }
  claim (result is not none) == any at in positions { @filters[at].removes(authorization) }
  claim if result is some(filter) {
    filter.removes(authorization) and any at in positions { @filters[at] == filter }
  }

  removing = positions.filter(at => @filters[at].removes(authorization))
  @filters[
    try removing.max_by(
      at => (@filters[at].exception.expires, @filters[at].block.prefix_length, -at)
    )
  ]
}
