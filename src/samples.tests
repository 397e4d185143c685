// Short ways for tests to write values.
import ./routes { Asn, Authorization, Block, Route }

pub fn block(text: Str) -> Block {
  routes.parse_block(text) else panic("a test's block is well formed")
}

pub fn route(prefix: Str, origin: u32) -> Route {
  Route { block: block(prefix), origin: Asn { number: origin } }
}

pub fn authorization(prefix: Str, origin: u32, max_length: Int) -> Authorization {
  Authorization { block: block(prefix), origin: Asn { number: origin }, max_length }
}
