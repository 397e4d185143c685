import ./samples

test "every prefix length is searched, from the route's own down to /0" {
  host = samples.block(each("203.0.113.255/32", "2001:db8:aaaa:5555:ffff:1:8000:ffff/128"))
  nested = List.filled_by(host.prefix_length + 1, length => {
    samples.published("{enclosing(host, length)}", 1, length)
  })

  index = Index.of(nested)
  for length, record in nested {
    expect index.covering(record.authorization.block) == nested[..length + 1].reversed()
  }
}

test "records that share a block are all found, and their neighbors aren't" {
  first = samples.published("10.0.0.0/9", 1, 9)
  neighbor = samples.published("10.128.0.0/9", 2, 9)
  second = samples.published("10.0.0.0/9", 3, 9)
  expect Index.of([first, neighbor, second]).covering(samples.block("10.127.0.0/16"))
    == [first, second]
}
