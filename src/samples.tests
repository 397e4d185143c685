// Short ways for tests to write values.
import ./exceptions { Assertion, Exception, Exceptions, Filter }
import ./exports { Published }
import ./impacts { Impact }
import ./index { Index }
import ./pages { Paged }
import ./routes { Asn, Authorization, Block, Route }
import ./tables { Table }

pub fn block(text: Str) -> Block {
  routes.parse_block(text) else panic("a test's block is well formed")
}

pub fn route(prefix: Str, origin: u32) -> Route {
  Route { block: block(prefix), origin: Asn { number: origin } }
}

pub fn authorization(prefix: Str, origin: u32, max_length: Int) -> Authorization {
  Authorization { block: block(prefix), origin: Asn { number: origin }, max_length }
}

pub fn published(prefix: Str, origin: u32, max_length: Int, expires: Moment? = none) -> Published {
  Published { authorization: authorization(prefix, origin, max_length), expires }
}

pub fn at(seconds: u32) -> Moment { Moment.from_seconds(seconds) }

pub fn filter(prefix: Str, origin: u32?, expires: Moment) -> Filter {
  Filter {
    exception: Exception { id: "filter", expires },
    block: block(prefix),
    origin: origin.map(number => Asn { number }),
  }
}

pub fn assertion(prefix: Str, origin: u32, max_length: Int, expires: Moment) -> Assertion {
  Assertion {
    exception: Exception { id: "assertion", expires },
    authorization: authorization(prefix, origin, max_length),
  }
}

// An impact in which the routes of so many origins for this block go from unknown to invalid.
pub fn paged(count: Size, prefix: Str = "10.0.0.0/8", first_origin: u32 = 0) -> Paged {
  table = Table.of(List.filled_by(count, i => route(prefix, u32(first_origin + i))))
  proposed = Exceptions([], [assertion(prefix, 0, block(prefix).prefix_length, at(1))])
  Paged.of(Impact.of(table, Index.of<Published>([]), Exceptions(), proposed, at(0)))
}
