import ./plain { Addition, Announcement, Grant, Listing, Local, Prefix, Removal, Terms }
import ./samples
import ./writing { AnyId, AnyPrefix, Style }

const export = `
  {"metadata":{"generated":1},"roas":[
  {"asn":"AS64500","prefix":"192.0.2.0/24","maxLength":32,"ta":"ripe"},
  {"asn":64501,"prefix":"2001:db8::/32","maxLength":128,"ta":"arin","expires":1}]}
  `

test "validators' exports are read, however they write an AS number" {
  expect parse_authorizations(export) == [
    samples.published("192.0.2.0/24", 64500, 32),
    samples.published("2001:db8::/32", 64501, 128, samples.at(1)),
  ]
}

test "an export that's cut short anywhere is refused" {
  for size in 0..export.size {
    expect parse_authorizations(export.bytes[..size]) fails BadFile { .. }
  }
}

test "one bad authorization spoils the file" {
  entry = each(
    `{"asn":1,"prefix":"10.0.0.0/8","maxLength":7}`,
    `{"asn":1,"prefix":"10.0.0.0/8","maxLength":33}`,
    `{"asn":1,"prefix":"::/0","maxLength":129}`,
    `{"asn":1,"prefix":"10.0.0.1/8","maxLength":8}`,
    `{"asn":1,"prefix":"10.0.0.0/8"}`,
    `{"asn":-1,"prefix":"10.0.0.0/8","maxLength":8}`,
    `{"asn":4294967296,"prefix":"10.0.0.0/8","maxLength":8}`,
    `{"asn":1,"asn":2,"prefix":"10.0.0.0/8","maxLength":8}`,
  )
  expect parse_authorizations(export.replace("]", ",{entry}]")) fails BadFile { .. }
}

fn export_expiring(expiry: Str) -> Text { export.replace(`"expires":1`, `"expires":` + expiry) }

test "an expiry that isn't a whole number of seconds from 1970 to 9999 spoils an export" {
  expiry = each("-1", "253402300800", "1.5", "1.7e9", "null", "true", `"1"`, "[1]", `1,"expires":2`)
  expect parse_authorizations(export_expiring(expiry)) fails BadFile { .. }
}

test "a whole number of seconds may be written with a point" {
  loaded = parse_authorizations(export_expiring("1700000000.0"))
  expect loaded[1].expires == samples.at(1_700_000_000)
}

const local = `
  {"filters":[{"id":"filter","prefix":"10.0.0.0/8","asn":"AS1","expires":"1970-01-01T00:01:00Z"}],
   "assertions":[{"id":"assertion","prefix":"10.0.0.0/16","asn":2,"maxLength":24,
     "expires":"1970-01-01T01:02:00+01:00","comment":"until the customer's ROA is mended"}]}
  `

test "filters and assertions are read, and either list may be left out" {
  parsed = parse_exceptions(local)
  block = samples.block("10.0.0.0/24")
  expect parsed.filters.covering(block) == [samples.filter("10.0.0.0/8", 1, samples.at(60))]

  var assertion = samples.assertion("10.0.0.0/16", 2, 24, samples.at(120))
  assertion.exception.comment = Frozen.of("until the customer's ROA is mended")
  expect parsed.assertions.covering(block) == [assertion]
  expect parse_exceptions(`{}`).filters.size == 0
}

fn filter_comment(written: Str) -> Text? {
  parsed = parse_exceptions(local.replace(`"asn":"AS1"`, `"asn":"AS1","comment":` + written))
  parsed.filters.at(samples.block("10.0.0.0/8"))[0].exception.comment?.value
}

test "a filter's comment is only text, even if it looks like a member, and may be null or empty" {
  expect filter_comment(`"not \"asn\":7"`) == `not "asn":7`
  expect filter_comment(`" "`) == " "
  expect filter_comment(each("null", `""`)) is none
  expect filter_comment(each("7", "[null]", `null,"comment":"twice"`)) fails BadFile { .. }
}

test "one slip spoils an exceptions file" {
  slips = [
    (`"asn":"AS1"`, `"ans":"AS1"`),
    (`"asn":"AS1"`, `"asn":null`),
    (`,"expires":"1970-01-01T00:01:00Z"`, ""),
    ("00:01:00Z", "00:01:00"),
    (`"id":"filter"`, `"id":""`),
    (`"id":"filter"`, `"id":"two words"`),
    (`"filter"`, json.quote("f".repeat(65))),
    ("10.0.0.0/8", "10.0.0.0"),
    (`"maxLength":24`, `"maxLength":15`),
    ("assertions", "filters"),
  ]
  for (right, wrong) in slips {
    expect parse_exceptions(local.replace(right, wrong)) fails BadFile { .. }
  }
}

test "an expiry spoils a filter or an assertion just when it's after the year 9999 in UTC" {
  (expiry, is_good) = each(
    ("9999-12-31T23:59:59.999999Z", true),
    ("9999-12-31T23:59:59.999999999Z", true),
    ("9999-12-31T18:59:59-05:00", true),
    ("+010000-01-01T00:59:59+01:00", true),
    ("9999-12-31T19:00:00-05:00", false),
    ("9999-12-31T23:59:59-00:01", false),
    ("9999-12-31T23:59:60Z", false),
    ("+010000-01-01T00:00:00Z", false),
  )
  file = local.replace(each("1970-01-01T00:01:00Z", "1970-01-01T01:02:00+01:00"), expiry)
  if is_good {
    expect parse_exceptions(file).assertions.size == 1
  } else {
    expect parse_exceptions(file) fails BadFile { .. }
  }
}

test "an exceptions file that's cut short anywhere is refused" {
  for size in 0..local.size {
    expect parse_exceptions(local.bytes[..size]) fails BadFile { .. }
  }
}

// From a day into the year 0 to a day before the year 10000, in microseconds.
type Micros = Int where -62_167_132_800_000_000 <= it <= 253_402_214_400_000_000

type Seconds = Int where 0 <= it <= 253_402_300_799

data AnyGrant { place: AnyPrefix, origin: u32, extra_bits: u8 }
data AnyTerms { id: AnyId, expires: Micros, comment: Text }

fn AnyGrant.grant(self) -> Grant {
  prefix = @place.prefix()
  max_length = min(prefix.bits.size + @extra_bits, prefix.address_size())
  Grant { prefix, origin: @origin, max_length }
}

fn AnyTerms.terms(self) -> Terms {
  expires = Moment.checked_from_micros(@expires) else panic("it's in range")
  Terms { id: writing.id_of(@id), expires, comment: @comment }
}

fn with_repeats<T: Copy + Owned>(entries: [T]) -> List<T> { entries + entries.first_items(2) }

test "the authorizations that are loaded are exactly those that were written" (
  draws: List<(AnyGrant, Seconds?)>,
  style: Style,
) {
  written = with_repeats(draws).map(((draw, expires)) => {
    Listing { grant: draw.grant(), expires: expires.map(seconds => Moment.from_seconds(seconds)) }
  })

  file = style.authorizations_file(written)
  if written.is_empty() {
    expect parse_authorizations(file) fails BadFile { .. }
  } else {
    expect parse_authorizations(file).map(listing_of) == written
  }
}

fn listing_of(entry: Published) -> Listing {
  Listing { grant: Grant.of(entry.authorization), expires: entry.expires }
}

test "the exceptions that are loaded are exactly those that were written" (
  filters: List<(AnyTerms, AnyPrefix, u32?)>,
  assertions: List<(AnyTerms, AnyGrant)>,
  style: Style,
) {
  removals = with_repeats(filters).map(((terms, place, origin)) => {
    Removal { terms: terms.terms(), prefix: place.prefix(), origin }
  })

  additions = with_repeats(assertions)
    .map(((terms, grant)) => { Addition { terms: terms.terms(), grant: grant.grant() } })

  loaded = parse_exceptions(style.exceptions_file(Local { removals, additions }))
  expect loaded.filters.size == removals.size and loaded.assertions.size == additions.size

  // An index doesn't list its records, so ask it for those of each block that was written.
  for prefix in removals.map(each => each.prefix) + additions.map(each => each.grant.prefix) {
    block = samples.block(prefix.written())
    expect loaded.filters.covering(block).filter(each => each.block == block).map(removal_of)
      == removals.filter(each => each.prefix == prefix)
    expect loaded.assertions.covering(block)
        .filter(each => each.authorization.block == block)
        .map(addition_of)
      == additions.filter(each => each.grant.prefix == prefix)
  }
}

fn removal_of(filter: Filter) -> Removal {
  Removal {
    terms: Terms.of(filter.exception),
    prefix: Prefix.of(filter.block),
    origin: filter.origin?.number,
  }
}

fn addition_of(assertion: Assertion) -> Addition {
  Addition { terms: Terms.of(assertion.exception), grant: Grant.of(assertion.authorization) }
}

test "a maxLength that's just out of range spoils either file, wherever its entry is" (
  before: List<AnyGrant>,
  bad: AnyGrant,
  after: List<AnyGrant>,
  is_too_short: Bool,
  style: Style,
) {
  var grants = (before + [bad] + after).map(draw => draw.grant())
  edit spoiled = grants[before.size]
  spoiled.max_length = if is_too_short {
    spoiled.prefix.bits.size - 1
  } else {
    spoiled.prefix.address_size() + 1
  }

  listings = grants.map(grant => Listing { grant, expires: none })
  expect parse_authorizations(style.authorizations_file(listings)) fails BadFile { .. }

  terms = Terms { id: "x", expires: samples.at(0) }
  additions = grants.map(grant => Addition { terms, grant })
  expect parse_exceptions(style.exceptions_file(Local { additions })) fails BadFile { .. }
}

const announced = `{"routes":[{"prefix":"192.0.2.0/24","asn":64500}]}`

test "a routes file that's cut short anywhere is refused" {
  expect parse_routes(announced) == [samples.route("192.0.2.0/24", 64500)]
  for size in 0..announced.size {
    expect parse_routes(announced.bytes[..size]) fails BadFile { .. }
  }
}

test "one bad route spoils the file" {
  entry = each(
    `{"prefix":"192.0.2.1/24","asn":1}`,
    `{"prefix":"192.0.2.0","asn":1}`,
    `{"prefix":"192.0.2.0/24"}`,
    `{"asn":1}`,
    `{"prefix":"192.0.2.0/24","asn":null}`,
    `{"prefix":"192.0.2.0/24","asn":4294967296}`,
    `{"prefix":"192.0.2.0/24","asn":[1,2]}`,
  )
  expect parse_routes(announced.replace("]", ",{entry}]")) fails BadFile { .. }
}

test "a routes file needs routes" {
  expect parse_routes(each(`{"routes":[]}`, `{"routes":null}`, `{}`, export)) fails BadFile { .. }
}

test "the routes that are loaded are exactly those that were written" (
  first: (AnyPrefix, u32),
  rest: List<(AnyPrefix, u32)>,
  style: Style,
) {
  written =
    ([first] + rest).map(((place, origin)) => Announcement { prefix: place.prefix(), origin })
  expect parse_routes(style.routes_file(written)).map(Announcement.of) == written
}
