// What a validator exports: the published authorizations, each of which may expire.
import ./index { Index }
import ./routes { Authorization, Block, HasBlock }

// One entry of an export. Without `expires`, it never does.
pub data Published { authorization: Authorization, expires: Moment? }

pub Published is HasBlock {
  fn indexed_block(self) -> Block { @authorization.block }
}

pub fn Published.is_live(self, now: Moment) -> Bool { @expires is not some(moment) or now < moment }

spec fn expired_in(entries: [Published], now: Moment) -> Int {
  entries.count(entry => entry.expires is some(moment) and moment <= now)
}

// The expiries are kept in order, so that counting those that have passed takes a binary search.
// Otherwise a flood of `status` requests would each go through every entry.
pub type Export { pub readonly index: Index<Published>, expiries: List<Moment> }
  claim @expiries.is_sorted()
  claim every now: Moment {
    @expiries.count(moment => moment <= now) == expired_in(@index.records, now)
  }

pub fn Export.of(entries: [Published]) -> Export {
  claim result.index.records == entries

  var expiries = entries.filter_map(entry => entry.expires)
  expiries.sort_by_int(moment => moment.micros())
  Export { index: Index.of(entries), expiries }
}

pub fn Export.count_expired(self, now: Moment) -> Int {
  claim result == expired_in(@index.records, now)

  @expiries.partition_point(moment => moment <= now)
}
