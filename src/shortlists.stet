// Finds the filter that removes an authorization, without trying each filter that covers the route.
import ./exceptions { Filter }
import ./routes { Asn, Authorization }

// `by_origin` has positions in `filters`. Of those with the same block and origin, it has only the
// one that lasts longest. So if they all cover one route, it has at most 129 for any origin.
pub type Shortlist { pub readonly filters: List<Filter>, by_origin: Map<Asn?, List<Size>> }
  claim stands_for(@by_origin, @filters, @filters.size)

// Whether each of the first `count` filters has one with its block and origin in the shortlist.
spec fn stands_for(by_origin: Map<Asn?, List<Size>>, filters: [Filter], count: Int) -> Bool {
  (every origin, group in by_origin {
    every at in group { at < filters.size and filters[at].origin == origin }
  })
    and every filter in filters[..count] {
      by_origin.get(filter.origin) is some(group)
        and any at in group { filters[at].block == filter.block }
    }
}

pub fn Shortlist.of(take filters: List<Filter>) -> Shortlist {
  claim result.filters == old filters

  var by_origin = Map<Asn?, List<Size>>()
  for at, filter in filters {
    invariant stands_for(by_origin, filters, at)

    edit group = by_origin.get_or_insert(filter.origin, [])
    match group.find_where(rival => filters[rival].block == filter.block) {
      some(place) => if filters[group[place]].exception.expires < filter.exception.expires {
        group[place] = at
      }
      none => group.push(at)
    }
  }

  Shortlist { filters, by_origin }
}

// The authorization comes back when this filter expires. If several tie, it's the first.
pub fn Shortlist.longest_removing(self, authorization: Authorization) -> read Filter? {
  claim (result is not none) == any filter in @filters { filter.removes(authorization) }
  claim if result is some(filter) { @filters.has(filter) and filter.removes(authorization) }

  removing = (@positions(none) + @positions(authorization.origin)).filter(
    at => @filters[at].removes(authorization)
  )
  @filters[try removing.max_by(at => (@filters[at].exception.expires, -at))]
}

fn Shortlist.positions(self, origin: Asn?) -> [Size] { @by_origin.get(origin) else [] }
