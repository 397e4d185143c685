// Local exceptions. They work as SLURM's do (RFC 8416), but each has a name and expires.
import ./filter_lookups { FilterLookup }
import ./ids { Id }
import ./index { Index }
import ./routes { Asn, Authorization, Block, HasBlock }

// Replies show these in UTC, and RFC 3339 has no year after 9999.
pub type Expiry = Moment where it.micros() < 253_402_300_800_000_000

// A comment may be any length, and a query copies a filter for each authorization that it removes.
// So the copies share one text.
pub data Exception { id: Id, expires: Expiry, comment: Frozen<Text>? = none }

pub fn Exception.is_live(self, now: Moment) -> Bool { now < @expires }

// Adds a local authorization, which no filter can remove.
pub data Assertion { exception: Exception, authorization: Authorization }

pub Assertion is HasBlock {
  fn indexed_block(self) -> Block { @authorization.block }
}

// Removes the published authorizations for `block` and its parts, or just those of one origin.
pub data Filter { exception: Exception, block: Block, origin: Asn? }

pub Filter is HasBlock {
  fn indexed_block(self) -> Block { @block }
}

pub fn Filter.removes(self, authorization: Authorization) -> Bool {
  (@origin is none or @origin == authorization.origin) and @block.contains_net(authorization.block)
}

// Expired ones stay here and are passed over by each query, so expiry needs no timer or reload.
// An impact goes through the filters by block, and a check looks them up by origin.
pub type Exceptions {
  pub readonly filters: Index<Filter>,
  pub readonly assertions: Index<Assertion>,
  pub readonly filter_lookup: FilterLookup,
}
  claim @filter_lookup.filters == @filters.records

pub fn Exceptions.new(take filters: List<Filter> = [], assertions: [Assertion] = []) -> Exceptions {
  claim result.filters.records == old filters and result.assertions.records == assertions

  Exceptions {
    filters: Index.of(filters),
    assertions: Index.of(assertions),
    filter_lookup: FilterLookup.of(filters),
  }
}

// Whether `all` has each of the exceptions of `part`, though perhaps with another id or comment.
// No verdict depends on those, so the proof that two files agree needs no more than this.
pub spec fn includes(all: Exceptions, part: Exceptions) -> Bool {
  (every filter in part.filters.records {
    any other in all.filters.records {
      other.exception.expires == filter.exception.expires
        and other.block == filter.block
        and other.origin == filter.origin
    }
  })
    and every assertion in part.assertions.records {
      any other in all.assertions.records {
        other.exception.expires == assertion.exception.expires
          and other.authorization == assertion.authorization
      }
    }
}

// True if they differ only in their comments, which is the one edit that a kept impact is meant to
// outlast. It's stricter than `includes`, as it compares ids and the order of each block's records.
// That's safe, since a false only means that the impact is worked out again.
pub fn Exceptions.is_like(self, other: Exceptions) -> Bool {
  claim if result { includes(self, other) and includes(other, self) }

  @filters.is_like(other.filters, Filter.is_like)
    and @assertions.is_like(other.assertions, Assertion.is_like)
}

fn Exception.is_like(self, other: Exception) -> Bool {
  @id == other.id and @expires == other.expires
}

fn Filter.is_like(self, other: Filter) -> Bool {
  @exception.is_like(other.exception) and @block == other.block and @origin == other.origin
}

fn Assertion.is_like(self, other: Assertion) -> Bool {
  @exception.is_like(other.exception) and @authorization == other.authorization
}
