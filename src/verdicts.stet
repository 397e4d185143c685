// Decides a route's verdict, and gathers the evidence for it.
import ./exceptions { Assertion, Exception, Exceptions, Filter }
import ./exports { Published }
import ./index { Index }
import ./routes { Authorization, Finding, Route }

pub type Verdict = valid | invalid | unknown

// A filtered authorization is shown as evidence, but doesn't count toward the verdict.
pub type Standing = published | asserted(Exception) | filtered(Exception)

// An authorization that covers the route.
pub data Evidence { authorization: Authorization, finding: Finding, standing: Standing }

// `deciding` is a match for a valid route, and a covering record for an invalid one. An unknown
// route has one only if filters removed all that covered it. `others` has the rest of the evidence,
// with the closest to a match first.
pub data Judgment { verdict: Verdict, deciding: Evidence?, others: List<Evidence> }

// The rules' terms, for claims. They use none of this program's code, so that a slip there can't
// change them too.
pub spec fn covers(authorization: Authorization, route: Route) -> Bool {
  authorization.block.contains_net(route.block)
}

pub spec fn matches(authorization: Authorization, route: Route) -> Bool {
  covers(authorization, route)
    and authorization.origin == route.origin
    and route.origin.number != 0
    and route.block.prefix_length <= authorization.max_length
}

spec fn is_unexpired(entry: Published, now: Moment) -> Bool {
  match entry.expires {
    some(moment) => now < moment
    none => true
  }
}

pub spec fn is_published(authorization: Authorization, entries: [Published], now: Moment) -> Bool {
  any entry in entries {
    is_unexpired(entry, now) and entry.authorization == authorization
  }
}

pub spec fn is_filtered(authorization: Authorization, filters: [Filter], now: Moment) -> Bool {
  any filter in filters {
    now < filter.exception.expires
      and filter.block.contains_net(authorization.block)
      and (filter.origin is none or filter.origin == authorization.origin)
  }
}

pub spec fn is_asserted(
  authorization: Authorization,
  assertions: [Assertion],
  now: Moment,
) -> Bool {
  any assertion in assertions {
    now < assertion.exception.expires and assertion.authorization == authorization
  }
}

pub spec fn is_in_force(
  authorization: Authorization,
  published: Index<Published>,
  local: Exceptions,
  now: Moment,
) -> Bool {
  is_asserted(authorization, local.assertions.records, now)
    or (is_published(authorization, published.records, now)
      and not is_filtered(authorization, local.filters.records, now))
}

pub spec fn is_matched(
  route: Route,
  published: Index<Published>,
  local: Exceptions,
  now: Moment,
) -> Bool {
  any authorization: Authorization {
    is_in_force(authorization, published, local, now) and matches(authorization, route)
  }
}

pub spec fn is_covered(
  route: Route,
  published: Index<Published>,
  local: Exceptions,
  now: Moment,
) -> Bool {
  any authorization: Authorization {
    is_in_force(authorization, published, local, now) and covers(authorization, route)
  }
}

// The one verdict that the rules allow.
pub spec fn verdict_of(
  route: Route,
  published: Index<Published>,
  local: Exceptions,
  now: Moment,
) -> Verdict {
  opaque
  if is_matched(route, published, local, now) { return :valid }
  if is_covered(route, published, local, now) { :invalid } else { :unknown }
}

// Editing only a comment changes no verdict.
pub proof fn same_exceptions_agree(
  published: Index<Published>,
  a: Exceptions,
  b: Exceptions,
  now: Moment,
) {
  require exceptions.includes(a, b), exceptions.includes(b, a)
  claim every route: Route {
    verdict_of(route, published, a, now) == verdict_of(route, published, b, now)
  }

  prove every authorization: Authorization {
    is_in_force(authorization, published, a, now) == is_in_force(authorization, published, b, now)
  }
}

spec fn counts(record: Evidence) -> Bool { record.standing is not :filtered(_) }

spec fn is_accurate(record: Evidence, route: Route) -> Bool {
  covers(record.authorization, route)
    and (record.finding is :matches) == matches(record.authorization, route)
}

// Whether the exception that it names, comment and all, is that of one unexpired entry that asserts
// or removes this very authorization.
spec fn names_its_cause(record: Evidence, local: Exceptions, now: Moment) -> Bool {
  match record.standing {
    :published => true
    :asserted(named) => any assertion in local.assertions.records {
      assertion.exception == named
        and now < named.expires
        and assertion.authorization == record.authorization
    }
    :filtered(named) => any filter in local.filters.records {
      filter.exception == named
        and now < named.expires
        and filter.block.contains_net(record.authorization.block)
        and (filter.origin is none or filter.origin == record.authorization.origin)
    }
  }
}

// Whether a judgment keeps the rules, for these records at this moment.
pub spec fn keeps_the_rules(
  judgment: Judgment,
  route: Route,
  published: Index<Published>,
  local: Exceptions,
  now: Moment,
) -> Bool {
  // One match makes a route valid, however many others disagree, and a covered route isn't unknown.
  misses_nothing = every authorization: Authorization {
    if is_in_force(authorization, published, local, now) {
      (judgment.verdict is :valid or not matches(authorization, route))
        and (judgment.verdict is not :unknown or not covers(authorization, route))
    }
  }

  // Nobody is called valid or invalid without a record in force to show for it.
  is_borne_out = if judgment.verdict is not :unknown {
    judgment.deciding is some(record)
      and is_in_force(record.authorization, published, local, now)
      and covers(record.authorization, route)
      and matches(record.authorization, route) == (judgment.verdict is :valid)
  } else {
    true
  }

  // The deciding record never says something other than the verdict does.
  is_shown_truly = match judgment.deciding {
    some(record) => is_accurate(record, route)
      and if judgment.verdict is :unknown {
        not counts(record)
          and is_published(record.authorization, published.records, now)
          and is_filtered(record.authorization, local.filters.records, now)
      } else {
        counts(record)
      }
    none => every entry in published.records {
      not (is_unexpired(entry, now) and covers(entry.authorization, route))
    }
  }

  // Nothing that has expired is evidence, whether it's filtered or not.
  shows_nothing_stale = every record in judgment.others {
    is_published(record.authorization, published.records, now)
      or is_asserted(record.authorization, local.assertions.records, now)
  }

  names_true_causes = (judgment.deciding is not some(record) or names_its_cause(record, local, now))
    and every other in judgment.others { names_its_cause(other, local, now) }

  misses_nothing and is_borne_out and is_shown_truly and shows_nothing_stale and names_true_causes
}

pub fn judge(
  route: Route,
  published: Index<Published>,
  local: Exceptions,
  now: Moment,
) -> Judgment {
  claim keeps_the_rules(result, route, published, local, now)
  claim result.verdict == verdict_of(route, published, local, now)

  weigh(published_evidence(route, published, local, now) + asserted_evidence(route, local, now))
}

fn published_evidence(
  route: Route,
  published: Index<Published>,
  local: Exceptions,
  now: Moment,
) -> List<Evidence> {
  claim every record in result {
    is_published(record.authorization, published.records, now)
      and is_accurate(record, route)
      and counts(record) != is_filtered(record.authorization, local.filters.records, now)
  }

  claim every record in result { names_its_cause(record, local, now) }
  claim every entry in published.records {
    if is_unexpired(entry, now) and covers(entry.authorization, route) {
      any record in result { record.authorization == entry.authorization }
    }
  }

  search = local.filter_lookup.search_around(route.block, now)
  live = published.covering(route.block).filter(entry => entry.is_live(now))
  evidence = live.map(entry => {
    authorization = entry.authorization
    Evidence {
      authorization,
      finding: authorization.finding(route),
      standing: match search.filter_of(authorization) {
        some(filter) => :filtered(filter.exception)
        none => :published
      },
    }
  })

  prove every at, entry in live { evidence[at].authorization == entry.authorization }
  evidence
}

fn asserted_evidence(route: Route, local: Exceptions, now: Moment) -> List<Evidence> {
  claim every record in result {
    is_asserted(record.authorization, local.assertions.records, now)
      and is_accurate(record, route)
      and counts(record)
      and names_its_cause(record, local, now)
  }

  claim every assertion in local.assertions.records {
    if now < assertion.exception.expires and covers(assertion.authorization, route) {
      any record in result { record.authorization == assertion.authorization }
    }
  }

  live =
    local.assertions.covering(route.block).filter(assertion => assertion.exception.is_live(now))
  live.map(assertion => {
    Assertion { exception, authorization } = assertion
    Evidence {
      authorization,
      finding: authorization.finding(route),
      standing: :asserted(exception),
    }
  })
}

// Of the records that count, the closest to a match decides. If several tie, the first does. If
// none counts, the closest of the filtered ones explains why the route is unknown.
fn weigh(take evidence: List<Evidence>) -> Judgment {
  claim every record in old evidence {
    if counts(record) {
      result.verdict is not :unknown
        and (record.finding is not :matches or result.verdict is :valid)
    }
  }

  claim match result.deciding {
    some(record) => (old evidence).has(record)
      and counts(record) == (result.verdict is not :unknown)
      and (counts(record) and record.finding is :matches) == (result.verdict is :valid)
    none => (old evidence).is_empty() and result.verdict is :unknown
  }

  claim every record in result.others { (old evidence).has(record) }

  if evidence.is_empty() {
    return Judgment { verdict: :unknown, deciding: none, others: [] }
  }

  evidence.sort_by(record => Int(record.finding))
  at = evidence.find_where(record => record.standing is not :filtered(_)) else 0
  deciding = evidence.remove(at)
  Judgment { verdict: verdict_by(deciding.standing, deciding.finding), deciding, others: evidence }
}

table verdict_by(standing: Standing, finding: Finding) -> Verdict {
  :filtered(_) | _        => :unknown
  _            | :matches => :valid
  _            | _        => :invalid
}
