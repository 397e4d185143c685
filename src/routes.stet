// Announced routes, and how one authorization bears on one route (RFC 6811).
import addr

// An IPv4 or IPv6 address block, with no bit set past its prefix.
pub type Block = addr.Net where addr.Net.new(it.first, it.prefix_length) == it

// Whether the text is the block's first address, a slash and its prefix length.
pub spec fn names_block(text: [u8], block: Block) -> Bool {
  text.has('/')
    and addr.parsed_cidr(text) is some((first, length))
    and first == block.first
    and length == block.prefix_length
}

// A bare address is refused. Read as a /32, a route whose length was forgotten would look invalid.
pub fn parse_block(text: Str) -> Block? {
  claim if result is some(block) { names_block(text, block) }
  claim every block: Block {
    if names_block(text, block) { result == block }
  }

  if not text.has('/') { return none }
  Block.of(try addr.parse_net(text))
}

pub proof fn containment_is_transitive(outer: Block, middle: Block, inner: Block) {
  claim if outer.contains_net(middle) and middle.contains_net(inner) { outer.contains_net(inner) }
}

// Puts IPv4 before IPv6, then the lower address first, and then the shorter prefix. So a block
// comes just before those inside it.
pub fn block_rank(block: Block) -> (Bool, u64, u64, Int) {
  match block.first {
    :v4(bits) => (false, 0, u64(bits), block.prefix_length)
    :v6(high, low) => (true, high, low, block.prefix_length)
  }
}

pub proof fn outer_comes_first(outer: Block, inner: Block) {
  claim if outer.contains_net(inner) { block_rank(outer) <= block_rank(inner) }
}

// The blocks inside one block come together, with no other among them.
pub proof fn insides_are_together(outer: Block, between: Block, inner: Block) {
  claim if outer.contains_net(inner)
      and block_rank(outer) <= block_rank(between) <= block_rank(inner) {
    outer.contains_net(between)
  }

  (is_v6, high, low, length) = block_rank(outer)
  (_, middle_high, middle_low, middle_length) = block_rank(between)
  (_, inner_high, inner_low, _) = block_rank(inner)
  bits = if is_v6 { length } else { 96 + length }
  middle_bits = if is_v6 { middle_length } else { 96 + middle_length }
  prefix_is_shared(high, low, middle_high, middle_low, inner_high, inner_low, bits)
  wider_starts_no_later(high, low, middle_high, middle_low, bits, middle_bits)
}

// Each pair is an address's two halves.
proof fn prefix_is_shared(a: u64, b: u64, c: u64, d: u64, e: u64, f: u64, bits: Int) {
  claim if 0 <= bits <= 128
      and ip_within(a, b, e, f, bits)
      and (a, b) <= (c, d)
      and (c, d) <= (e, f) {
    ip_within(a, b, c, d, bits)
  }
}

proof fn wider_starts_no_later(a: u64, b: u64, c: u64, d: u64, bits: Int, fewer: Int) {
  claim if 0 <= fewer <= bits <= 128 and ip_within(a, b, c, d, bits) and ip_begins(c, d, fewer) {
    (c, d) <= (a, b)
  }
}

// A record that applies to the routes inside one block.
pub trait HasBlock { indexed_block(self) -> Block uses nothing }

// The number of an autonomous system, which is read as 64500 or AS64500.
pub data Asn { number: u32 }

pub spec fn names_asn(text: [u8], asn: Asn) -> Bool {
  digits = if text.starts_with("AS") or text.starts_with("as") { text[2..] } else { text }
  digits.parse_digits(10) is some(number) and number == asn.number
}

pub Asn is Shown {
  fn text(self) -> Text { "AS{@number}" }
}

pub Asn is FromText {
  is_number = true
  misfit = "must be an AS number from 0 to 4294967295"

  fn read(text: Str) -> Asn? {
    claim if result is some(asn) { names_asn(text, asn) }
    claim every asn: Asn {
      if names_asn(text, asn) { result == asn }
    }

    digits = text.strip_prefix("AS") else text.strip_prefix("as") else text
    Asn { number: try u32.of(try digits.parse_digits(10)) }
  }
}

pub data Route { block: Block, origin: Asn }

pub fn Route.rank(self) -> ((Bool, u64, u64, Int), u32) { (block_rank(@block), @origin.number) }

// Lets `origin` announce `block`, and any part of it whose prefix is at most `max_length` bits.
pub data Authorization { block: Block, origin: Asn, max_length: Int }

// What an authorization says of a route that it covers, from the closest fit to the furthest.
pub type Finding = matches | too_long | other_origin

pub fn Authorization.finding(self, route: Route) -> Finding {
  // An authorization for AS0 says that nobody may announce the block.
  if @origin != route.origin or @origin.number == 0 { return :other_origin }
  if route.block.prefix_length > @max_length { :too_long } else { :matches }
}
