// Decides a route's verdict, and gathers the evidence for it.
import ./index { Index }
import ./routes { Authorization, Finding, Route }

pub type Verdict = valid | invalid | unknown

// An authorization that covers the route.
pub data Evidence { authorization: Authorization, finding: Finding }

// `others` has the rest of the evidence, with the most telling first.
pub data Judgment { verdict: Verdict, deciding: Evidence?, others: List<Evidence> }

pub fn judge(route: Route, published: Index<Authorization>) -> Judgment {
  weigh(published.covering(route.block).map(authorization => {
    Evidence { authorization, finding: authorization.finding(route) }
  }))
}

// The record that comes closest to matching decides. If several tie, the first of them does.
fn weigh(take evidence: List<Evidence>) -> Judgment {
  evidence.sort_by(record => Int(record.finding))
  if evidence.is_empty() {
    return Judgment { verdict: :unknown, deciding: none, others: [] }
  }

  deciding = evidence.remove(0)
  verdict: Verdict = if deciding.finding is :matches { :valid } else { :invalid }
  Judgment { verdict, deciding, others: evidence }
}
