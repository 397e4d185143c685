import ./samples

const export = `
  {"metadata":{"generated":1},"roas":[
  {"asn":"AS64500","prefix":"192.0.2.0/24","maxLength":32,"ta":"ripe"},
  {"asn":64501,"prefix":"2001:db8::/32","maxLength":128,"ta":"arin","expires":1}]}
  `

test "validators' exports are read, however they write an AS number" {
  expect parse_authorizations(export) == [
    samples.authorization("192.0.2.0/24", 64500, 32),
    samples.authorization("2001:db8::/32", 64501, 128),
  ]
}

test "an export that's cut short anywhere is refused" {
  for size in 0..export.size {
    expect parse_authorizations(export.bytes[..size]) fails BadFile { .. }
  }
}

test "one bad authorization spoils the file" {
  entry = each(
    `{"asn":1,"prefix":"10.0.0.0/8","maxLength":7}`,
    `{"asn":1,"prefix":"10.0.0.0/8","maxLength":33}`,
    `{"asn":1,"prefix":"::/0","maxLength":129}`,
    `{"asn":1,"prefix":"10.0.0.1/8","maxLength":8}`,
    `{"asn":1,"prefix":"10.0.0.0/8"}`,
    `{"asn":-1,"prefix":"10.0.0.0/8","maxLength":8}`,
    `{"asn":4294967296,"prefix":"10.0.0.0/8","maxLength":8}`,
    `{"asn":1,"asn":2,"prefix":"10.0.0.0/8","maxLength":8}`,
  )
  expect parse_authorizations(export.replace("]", ",{entry}]")) fails BadFile { .. }
}

const local = `
  {"filters":[{"id":"filter","prefix":"10.0.0.0/8","asn":"AS1","expires":"1970-01-01T00:01:00Z"}],
   "assertions":[{"id":"assertion","prefix":"10.0.0.0/16","asn":2,"maxLength":24,
     "expires":"1970-01-01T01:02:00+01:00","comment":"until the customer's ROA is mended"}]}
  `

test "filters and assertions are read, and either list may be left out" {
  parsed = parse_exceptions(local)
  block = samples.block("10.0.0.0/24")
  expect parsed.filters.covering(block) == [samples.filter("10.0.0.0/8", 1, samples.at(60))]
  expect parsed.assertions.covering(block)
    == [samples.assertion("10.0.0.0/16", 2, 24, samples.at(120))]
  expect parse_exceptions(`{}`).filters.size == 0
}

test "one slip spoils an exceptions file" {
  slips = [
    (`"asn":"AS1"`, `"ans":"AS1"`),
    (`"asn":"AS1"`, `"asn":null`),
    (`,"expires":"1970-01-01T00:01:00Z"`, ""),
    ("00:01:00Z", "00:01:00"),
    (`"id":"filter"`, `"id":""`),
    (`"id":"filter"`, `"id":"two words"`),
    (`"filter"`, json.quote("f".repeat(65))),
    ("10.0.0.0/8", "10.0.0.0"),
    (`"maxLength":24`, `"maxLength":15`),
    ("assertions", "filters"),
  ]
  for (right, wrong) in slips {
    expect parse_exceptions(local.replace(right, wrong)) fails BadFile { .. }
  }
}
