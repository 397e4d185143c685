// The contents of the files that several kinds of scene give the server.

// Only AS64500 may announce 192.0.2.0/24, and only AS64501 2001:db8::/32.
pub const one_origin_roas = `
  {"roas":[
  {"prefix":"192.0.2.0/24","asn":"AS64500","maxLength":24},
  {"prefix":"2001:db8::/32","asn":64501,"maxLength":48}]}
  `

// The export in example/. AS64500 and AS64501 may both announce 192.0.2.0/24, and only AS64500
// 2001:db8::/32.
pub const two_origin_roas = `
  {"roas":[
  {"prefix":"192.0.2.0/24","asn":64500,"maxLength":24},
  {"prefix":"192.0.2.0/24","asn":64501,"maxLength":24},
  {"prefix":"2001:db8::/32","asn":64500,"maxLength":48}]}
  `

// The first and third expired in 2023, and the second lasts until 2100.
pub const dated_roas = `
  {"roas":[
  {"prefix":"192.0.2.0/24","asn":64500,"maxLength":24,"expires":1700000000},
  {"prefix":"198.51.100.0/22","asn":64501,"maxLength":22,"expires":4102444800},
  {"prefix":"198.51.100.0/24","asn":64502,"maxLength":24,"expires":1700000000}]}
  `

pub const undated_entry = `{"prefix":"2001:db8::/32","asn":64500,"maxLength":48}`

pub fn dated_roas_with(entries: [Text]) -> Text { dated_roas.replace("]", ",{entries.join(",")}]") }

// Lets AS64510 announce 192.0.2.0/24.
pub const assertion_file = `
  {"assertions":[{"id":"NOC-1","prefix":"192.0.2.0/24","asn":64510,"maxLength":24,
    "expires":"2100-01-01T00:00:00Z"}]}
  `

pub fn assertion_until(expiry: Str) -> Text {
  assertion_file
    .replace("192.0.2.0/24", "203.0.113.0/24")
    .replace("64510", "64503")
    .replace("2100-01-01T00:00:00Z", expiry)
}

// Turns every route inside 10.0.0.0/16 that has no authorization from unknown to invalid.
pub const wide_assertion = `
  {"assertions":[{"id":"a","prefix":"10.0.0.0/16","asn":64506,"maxLength":16,
    "expires":"2099-01-01T00:00:00Z"}]}
  `

// Removes the authorization for 192.0.2.0/24.
pub const filter_file =
  `{"filters":[{"id":"NOC-2","prefix":"192.0.0.0/8","expires":"2100-01-01T00:00:00Z"}]}`

// The filter of example/pending.json. `more` has any other members, each after a comma.
pub fn noc_41_file(more: Str = "") -> Text {
  `{"filters":[{"id":"NOC-41","prefix":"192.0.2.0/24","asn":64501,"expires":"2099-01-01T00:00:00Z"`
    + more
    + "\}]\}"
}

// The route whose authorization NOC-41 filters.
pub const noc_41_route = "192.0.2.0/24 AS64501"

// A routing table of seven routes. Its last entry is the second again.
pub const announced = `
  {"routes":[
  {"prefix":"192.0.2.0/24","asn":64500},
  {"prefix":"192.0.2.0/24","asn":64501},
  {"prefix":"198.51.100.0/24","asn":64502},
  {"prefix":"198.51.101.0/24","asn":64503},
  {"prefix":"2001:db8:7::/48","asn":64510},
  {"prefix":"2001:db8::/32","asn":64500},
  {"prefix":"203.0.113.0/24","asn":64504},
  {"prefix":"192.0.2.0/24","asn":"AS64501"}]}
  `

// The routing table in example/.
pub const example_routes = `
  {"routes":[
  {"prefix":"192.0.2.0/24","asn":64500},
  {"prefix":"192.0.2.0/24","asn":64501},
  {"prefix":"2001:db8:7::/48","asn":64510}]}
  `
