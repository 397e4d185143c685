// Sums up when the authorizations of one block are in force, so that a crowd of them costs a route
// no more than a few do.
import ./periods { Period, Periods }
import ./routes { Asn, Authorization, Route }

pub data Grant { authorization: Authorization, period: Period }

pub spec fn is_granted(authorization: Authorization, all: [Grant], time: Int) -> Bool {
  any grant in all {
    grant.authorization == authorization and grant.period.has(time)
  }
}

pub spec fn grants_any(all: [Grant], time: Int) -> Bool {
  any grant in all { grant.period.has(time) }
}

pub spec fn grants_route(all: [Grant], route: Route, time: Int) -> Bool {
  any grant in all {
    grant.authorization.finding(route) is :matches and grant.period.has(time)
  }
}

pub type Grants {
  pub readonly all: ProofOnly<List<Grant>>,
  pub readonly covered: Periods,  // when any of them is in force
  by_origin: Map<Asn, Map<Authorization, Periods>>,
}
  claim every time: Int {
    if @covered.known.has(time) { @covered.has(time) == grants_any(@all, time) }
  }
  claim every grant in @all {
    @by_origin.get(grant.authorization.origin) is some(own) and own.has(grant.authorization)
  }
  claim every origin, own in @by_origin {
    every authorization, in_force in own {
      authorization.origin == origin
        and in_force.known.start == @covered.known.start
        and every time: Int {
          if in_force.known.has(time) {
            in_force.has(time) == is_granted(authorization, @all, time)
          }
        }
    }
  }

pub fn Grants.of(all: [Grant], now: Moment) -> Grants {
  claim result.all == all and result.covered.known.start == now.micros()

  var grants = Grants { all: proof_only([]), covered: Periods(now), by_origin: Map() }
  for grant in all { grants.add(grant, now) }

  grants
}

fn Grants.add(edit self, grant: Grant, now: Moment) {
  proved require @covered.known.start == now.micros()
  claim @all == old @all + [grant] and @covered.known.start == now.micros()

  edit own = @by_origin.get_or_insert(grant.authorization.origin, Map())
  own.get_or_insert(grant.authorization, Periods(now)).add(grant.period)
  @covered.add(grant.period)
  @all = proof_only(@all + [grant])
}

// Adds the periods in which one of them matches a route that they cover.
pub fn Grants.add_matches(self, route: Route, edit matched: Periods) {
  proved require matched.known.start == @covered.known.start
  claim matched.known.start == old matched.known.start
    and matched.known.end <= old matched.known.end
  claim every time: Int {
    if matched.known.has(time) {
      matched.has(time) == ((old matched).has(time) or grants_route(@all, route, time))
    }
  }

  own = @by_origin.get(route.origin) else return
  for authorization, in_force in own {
    invariant matched.known.start == old matched.known.start
      and matched.known.end <= old matched.known.end
    invariant every time: Int {
      if matched.known.has(time) {
        matched.has(time)
          == ((old matched).has(time) or any grant in @all {
            grant.authorization.finding(route) is :matches
              and grant.period.has(time)
              and not _rest.has(grant.authorization)
          })
      }
    }

    if authorization.finding(route) is :matches { matched.add_all(in_force) }
  }
}
