// Decides a route's verdict.
import ./index { Index }
import ./routes { Authorization, Route }

pub type Verdict = valid | invalid | unknown

pub fn judge(route: Route, published: Index<Authorization>) -> Verdict {
  covering = published.covering(route.block)
  if covering.is_empty() { return :unknown }
  if covering.any(authorization => authorization.finding(route) is :matches) {
    :valid
  } else {
    :invalid
  }
}
