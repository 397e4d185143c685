import ./samples

const export = `
  {"metadata":{"generated":1},"roas":[
  {"asn":"AS64500","prefix":"192.0.2.0/24","maxLength":32,"ta":"ripe"},
  {"asn":64501,"prefix":"2001:db8::/32","maxLength":128,"ta":"arin","expires":1}]}
  `

test "validators' exports are read, however they write an AS number" {
  expect parse_authorizations(export) == [
    samples.authorization("192.0.2.0/24", 64500, 32),
    samples.authorization("2001:db8::/32", 64501, 128),
  ]
}

test "an export that's cut short anywhere is refused" {
  for size in 0..export.size {
    expect parse_authorizations(export.bytes[..size]) fails BadFile { .. }
  }
}

test "one bad authorization spoils the file" {
  entry = each(
    `{"asn":1,"prefix":"10.0.0.0/8","maxLength":7}`,
    `{"asn":1,"prefix":"10.0.0.0/8","maxLength":33}`,
    `{"asn":1,"prefix":"::/0","maxLength":129}`,
    `{"asn":1,"prefix":"10.0.0.1/8","maxLength":8}`,
    `{"asn":1,"prefix":"10.0.0.0/8"}`,
    `{"asn":-1,"prefix":"10.0.0.0/8","maxLength":8}`,
    `{"asn":4294967296,"prefix":"10.0.0.0/8","maxLength":8}`,
    `{"asn":1,"asn":2,"prefix":"10.0.0.0/8","maxLength":8}`,
  )
  expect parse_authorizations(export.replace("]", ",{entry}]")) fails BadFile { .. }
}
