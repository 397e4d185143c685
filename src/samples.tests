// Short ways for tests to write values.
import ./exceptions { Assertion, Exception, Filter }
import ./exports { Published }
import ./routes { Asn, Authorization, Block, Route }

pub fn block(text: Str) -> Block {
  routes.parse_block(text) else panic("a test's block is well formed")
}

pub fn route(prefix: Str, origin: u32) -> Route {
  Route { block: block(prefix), origin: Asn { number: origin } }
}

pub fn authorization(prefix: Str, origin: u32, max_length: Int) -> Authorization {
  Authorization { block: block(prefix), origin: Asn { number: origin }, max_length }
}

pub fn published(prefix: Str, origin: u32, max_length: Int, expires: Moment? = none) -> Published {
  Published { authorization: authorization(prefix, origin, max_length), expires }
}

pub fn at(seconds: u32) -> Moment { Moment.from_seconds(seconds) }

pub fn filter(prefix: Str, origin: u32?, expires: Moment) -> Filter {
  Filter {
    exception: Exception { id: "filter", expires },
    block: block(prefix),
    origin: origin.map(number => Asn { number }),
  }
}

pub fn assertion(prefix: Str, origin: u32, max_length: Int, expires: Moment) -> Assertion {
  Assertion {
    exception: Exception { id: "assertion", expires },
    authorization: authorization(prefix, origin, max_length),
  }
}
