// The routing table: the routes that are announced, in the order that an impact lists them.
import ./routes { Route }

pub type Table { pub readonly routes: List<Route> }

// A route that's repeated counts once.
pub fn Table.of(take announced: List<Route>) -> Table {
  announced.sort_by(route => route.rank())
  announced.dedup()
  Table { routes: announced }
}
