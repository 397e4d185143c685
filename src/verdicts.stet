// Decides a route's verdict, and gathers the evidence for it.
import ./exceptions { Assertion, Exception, Exceptions, Filter }
import ./index { Index }
import ./routes { Authorization, Finding, Route }

pub type Verdict = valid | invalid | unknown

// A filtered authorization is shown as evidence, but doesn't count toward the verdict.
pub type Standing = published | asserted(Exception) | filtered(Exception)

// An authorization that covers the route.
pub data Evidence { authorization: Authorization, finding: Finding, standing: Standing }

// `deciding` is a match for a valid route, and a covering record for an invalid one. An unknown
// route has one only if filters removed all that covered it. `others` has the rest of the evidence,
// with the closest to a match first.
pub data Judgment { verdict: Verdict, deciding: Evidence?, others: List<Evidence> }

pub fn judge(
  route: Route,
  published: Index<Authorization>,
  local: Exceptions,
  now: Moment,
) -> Judgment {
  weigh(published_evidence(route, published, local, now) + asserted_evidence(route, local, now))
}

fn published_evidence(
  route: Route,
  published: Index<Authorization>,
  local: Exceptions,
  now: Moment,
) -> List<Evidence> {
  filters = local.filters.covering(route.block).filter(filter => filter.exception.is_live(now))
  published.covering(route.block).map(authorization => {
    Evidence {
      authorization,
      finding: authorization.finding(route),
      standing: standing_under(filters, authorization),
    }
  })
}

// Names the filter that lasts longest, since the authorization comes back when that one expires.
fn standing_under(filters: [Filter], authorization: Authorization) -> Standing {
  removing = filters.filter(filter => filter.removes(authorization))
  longest = removing.max_by(filter => filter.exception.expires) else return :published
  :filtered(longest.exception)
}

fn asserted_evidence(route: Route, local: Exceptions, now: Moment) -> List<Evidence> {
  live =
    local.assertions.covering(route.block).filter(assertion => assertion.exception.is_live(now))
  live.map(assertion => {
    Assertion { exception, authorization } = assertion
    Evidence {
      authorization,
      finding: authorization.finding(route),
      standing: :asserted(exception),
    }
  })
}

// Of the records that count, the closest to a match decides. If several tie, the first does. If
// none counts, the closest of the filtered ones explains why the route is unknown.
fn weigh(take evidence: List<Evidence>) -> Judgment {
  if evidence.is_empty() {
    return Judgment { verdict: :unknown, deciding: none, others: [] }
  }

  evidence.sort_by(record => Int(record.finding))
  at = evidence.find_where(record => record.standing is not :filtered(_)) else 0
  deciding = evidence.remove(at)
  Judgment { verdict: verdict_by(deciding.standing, deciding.finding), deciding, others: evidence }
}

table verdict_by(standing: Standing, finding: Finding) -> Verdict {
  :filtered(_) | _        => :unknown
  _            | :matches => :valid
  _            | _        => :invalid
}
