// Parses the operator's files. One bad entry spoils its whole file, since leaving an authorization
// out could turn a valid route invalid.
import io
import json { Json }
import ./exceptions { Assertion, Exception, Exceptions, Expiry, Filter }
import ./exports { Published }
import ./ids { Id }
import ./routes { Asn, Authorization, Block, Route }

pub data BadFile { reason: LogLine }

// The JSON that RPKI validators export. Each adds members of its own, which are skipped.
data AuthorizationsFile is Json { roas: List<AuthorizationEntry> }
data AuthorizationEntry { prefix: Text, asn: Asn, max_length: Int, expires: UnixSeconds? }

AuthorizationEntry is Json {
  casing = :camel
  null_is_none = false
}

// From the start of 1970 to the end of 9999, in UTC.
type UnixSeconds = Int where 0 <= it <= 253_402_300_799

spec fn is_authorization(prefix: Str, asn: Asn, max_length: Int, loaded: Authorization) -> Bool {
  routes.names_block(prefix, loaded.block)
    and loaded.origin == asn
    and loaded.max_length == max_length
    and loaded.block.prefix_length <= max_length
    and max_length <= (if loaded.block.first is :v4(_) { 32 } else { 128 })
}

spec fn is_published(entry: AuthorizationEntry, loaded: Published) -> Bool {
  is_authorization(entry.prefix, entry.asn, entry.max_length, loaded.authorization)
    and match entry.expires {
      some(seconds) => loaded.expires is some(moment) and moment.micros() == seconds * 1_000_000
      none => loaded.expires is none
    }
}

// Whether the file is well formed, isn't empty, and has just these authorizations, in this order.
pub spec fn lists_authorizations(contents: [u8], loaded: [Published]) -> Bool {
  any file: AuthorizationsFile {
    is_utf8(json.unmarked(contents))
      and json.means(json.unmarked(contents), file)
      and file.roas.size == loaded.size
      and loaded.size > 0
      and every at, entry in file.roas { is_published(entry, loaded[at]) }
  }
}

pub fn parse_authorizations(contents: [u8]) -> List<Published> fails BadFile {
  claim if succeeds { lists_authorizations(contents, result) }
  claim every loaded: List<Published> {
    if lists_authorizations(contents, loaded) { succeeds }
  }

  file = json.decode<AuthorizationsFile>(contents) catch e { fail BadFile { reason: "{e}" } }

  // The RPKI is never empty, so the validator has slipped, and every hijack would become unknown.
  if file.roas.is_empty() { fail BadFile { reason: "it has no authorizations" } }
  file.roas.map(checked_published)
}

fn checked_published(entry: AuthorizationEntry) -> Published fails BadFile {
  claim if succeeds { is_published(entry, result) }

  Published {
    authorization: checked_authorization(entry.prefix, entry.asn, entry.max_length),
    expires: entry.expires.map(seconds => Moment.from_seconds(seconds)),
  }
}

// Other members are skipped, as in the export.
data RoutesFile is Json { routes: List<RouteEntry> }
data RouteEntry { prefix: Text, asn: Asn }

spec fn is_route(entry: RouteEntry, loaded: Route) -> Bool {
  routes.names_block(entry.prefix, loaded.block) and loaded.origin == entry.asn
}

// Whether the file is well formed, isn't empty, and has just these routes, in this order.
pub spec fn lists_routes(contents: [u8], loaded: [Route]) -> Bool {
  any file: RoutesFile {
    is_utf8(json.unmarked(contents))
      and json.means(json.unmarked(contents), file)
      and file.routes.size == loaded.size
      and loaded.size > 0
      and every at, entry in file.routes { is_route(entry, loaded[at]) }
  }
}

pub fn parse_routes(contents: [u8]) -> List<Route> fails BadFile {
  claim if succeeds { lists_routes(contents, result) }
  claim every loaded: List<Route> {
    if lists_routes(contents, loaded) { succeeds }
  }

  file = json.decode<RoutesFile>(contents) catch e { fail BadFile { reason: "{e}" } }

  // With no routes, every pending file would look harmless.
  if file.routes.is_empty() { fail BadFile { reason: "it has no routes" } }
  file.routes.map(checked_route)
}

fn checked_route(entry: RouteEntry) -> Route fails BadFile {
  claim if succeeds { is_route(entry, result) }

  Route { block: checked_block(entry.prefix), origin: entry.asn }
}

// People write this file, so unknown members are refused: a filter with a misspelled `asn` would
// otherwise remove the authorizations of every origin.
data ExceptionsFile is Json {
  filters: List<FilterEntry> = [],
  assertions: List<AssertionEntry> = [],
}

// The comment may be null, as `Text??` allows, but the `asn` may only be missing.
data FilterEntry { id: Id, prefix: Text, asn: Asn?, expires: Expiry, comment: Text?? }

data AssertionEntry {
  id: Id,
  prefix: Text,
  asn: Asn,
  max_length: Int,
  expires: Expiry,
  comment: Text?,
}

FilterEntry is Json { null_is_none = false }
AssertionEntry is Json { casing = :camel }

// A comment that's missing, null or empty is none, and any other is kept as it's written.
spec fn is_comment(written: Text?, loaded: Frozen<Text>?) -> Bool {
  match loaded {
    some(comment) => written == comment.value and not comment.is_empty()
    none => written is not some(text) or text.is_empty()
  }
}

spec fn is_filter(entry: FilterEntry, loaded: Filter) -> Bool {
  loaded.exception.id == entry.id
    and loaded.exception.expires == entry.expires
    and is_comment(entry.comment else none, loaded.exception.comment)
    and routes.names_block(entry.prefix, loaded.block)
    and loaded.origin == entry.asn
}

spec fn is_assertion(entry: AssertionEntry, loaded: Assertion) -> Bool {
  loaded.exception.id == entry.id
    and loaded.exception.expires == entry.expires
    and is_comment(entry.comment, loaded.exception.comment)
    and is_authorization(entry.prefix, entry.asn, entry.max_length, loaded.authorization)
}

// Whether the file is well formed and has just these exceptions, in this order.
pub spec fn lists_exceptions(contents: [u8], loaded: Exceptions) -> Bool {
  any file: ExceptionsFile {
    is_utf8(json.unmarked(contents))
      and json.means_strictly(json.unmarked(contents), file)
      and file.filters.size == loaded.filters.records.size
      and file.assertions.size == loaded.assertions.records.size
      and (every at, entry in file.filters { is_filter(entry, loaded.filters.records[at]) })
      and every at, entry in file.assertions { is_assertion(entry, loaded.assertions.records[at]) }
  }
}

// Whether `loaded` is what these bytes give, whether they're installed or pending.
pub spec fn loads_as(contents: [u8], loaded: Exceptions) -> Bool {
  opaque
  lists_exceptions(contents, loaded)
    and parse_exceptions(contents) returns parsed
    and identical(parsed, loaded)
}

// Whether a read of `path` gave bytes that load as these exceptions.
pub spec fn was_read_from(path: Path, loaded: Exceptions) -> Bool {
  any io.read(from, _) returned contents { from == path and loads_as(contents, loaded) }
}

pub fn parse_exceptions(contents: [u8]) -> Exceptions fails BadFile {
  claim if succeeds { lists_exceptions(contents, result) }
  claim every loaded: Exceptions {
    if lists_exceptions(contents, loaded) { succeeds }
  }

  file = json.decode_strict<ExceptionsFile>(contents) catch e { fail BadFile { reason: "{e}" } }
  Exceptions(file.filters.map(checked_filter), file.assertions.map(checked_assertion))
}

fn checked_filter(entry: FilterEntry) -> Filter fails BadFile {
  claim if succeeds { is_filter(entry, result) }

  Filter {
    exception: exception_of(entry.id, entry.expires, entry.comment else none),
    block: checked_block(entry.prefix),
    origin: entry.asn,
  }
}

fn checked_assertion(entry: AssertionEntry) -> Assertion fails BadFile {
  claim if succeeds { is_assertion(entry, result) }

  Assertion {
    exception: exception_of(entry.id, entry.expires, entry.comment),
    authorization: checked_authorization(entry.prefix, entry.asn, entry.max_length),
  }
}

fn exception_of(id: Id, expires: Expiry, comment: Text?) -> Exception {
  if comment is not some(text) or text.is_empty() { return Exception { id, expires } }
  Exception { id, expires, comment: Frozen.of(text) }
}

fn checked_block(prefix: Str) -> Block fails BadFile {
  routes.parse_block(prefix)
    else fail BadFile { reason: "the prefix {prefix} isn't an address block" }
}

fn checked_authorization(prefix: Str, origin: Asn, max_length: Int) -> Authorization fails BadFile {
  block = checked_block(prefix)
  address_bits = if block.first is :v4(_) { 32 } else { 128 }
  if not (block.prefix_length <= max_length <= address_bits) {
    fail BadFile {
      reason: "the maxLength of {prefix} must be {block.prefix_length} to {address_bits}",
    }
  }

  Authorization { block, origin, max_length }
}
