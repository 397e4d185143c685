// Decides a route's verdict.
import ./routes { Authorization, Route }

pub type Verdict = valid | invalid | unknown

pub fn judge(route: Route, published: [Authorization]) -> Verdict {
  covering = published.filter(authorization => authorization.covers(route))
  if covering.is_empty() { return :unknown }
  if covering.any(authorization => authorization.finding(route) is :matches) {
    :valid
  } else {
    :invalid
  }
}
