// The routing table: the routes that are announced, in the order that an impact lists them.
import ./routes { Route }

// IPv4 comes before IPv6, then the lower address, the shorter prefix and the lower origin.
pub spec fn precedes(a: Route, b: Route) -> Bool {
  if a.block == b.block { return a.origin.number < b.origin.number }
  if a.block.first == b.block.first { return a.block.prefix_length < b.block.prefix_length }
  match a.block.first {
    :v4(bits) => b.block.first is not :v4(others) or bits < others
    :v6(high, low) => b.block.first is :v6(higher, lower) and (high, low) < (higher, lower)
  }
}

pub type Table { pub readonly routes: List<Route> }
  claim every later in 0..@routes.size {
    every earlier in 0..later { precedes(@routes[earlier], @routes[later]) }
  }

pub spec fn has_just(table: Table, announced: [Route]) -> Bool {
  every route: Route { table.routes.has(route) == announced.has(route) }
}

// A route that's repeated counts once.
pub fn Table.of(take announced: List<Route>) -> Table {
  claim has_just(result, old announced)

  announced.sort_by(route => route.rank())
  announced.dedup()
  Table { routes: announced }
}
