import ./ids { Id }
import ./samples

test "each token has the form of an id, and leads back to its position" {
  paged = samples.paged(300)
  for position in 1..300 {
    token = paged.token(position)
    expect Id.of(token) is not none and paged.position(token) == position
  }

  expect Id.of(paged.token(Size.max_items())) is not none
}

test "a token with any one character changed, added or removed is refused" {
  paged = samples.paged(300)
  token = paged.token(120)
  for at in 0..token.size {
    expect paged.position(token[..at] + token[at + 1..]) is none
    for other in ["0", "1", "a", "A", ".", "+"] {
      expect paged.position(token[..at] + other + token[at..]) is none
      changed = token[..at] + other + token[at + 1..]
      expect changed == token or paged.position(changed) is none
    }
  }
}

test "whatever isn't a token is refused" (word: List<u8>) {
  expect samples.paged(3).position(concat([each("", "1.", "-1.", "9".repeat(30)), word])) is none
}

test "a token is refused by a list that differs only at its end" {
  expect samples.paged(each(299, 301)).position(samples.paged(300).token(12)) is none
}

test "every part of a change, and their order, goes into the digest" {
  plain = Change { route: samples.route("0.0.0.0/32", 1), current: :unknown, pending: :invalid }
  routes = [
    samples.route("0.0.0.0/32", 2),
    samples.route("0.0.0.0/31", 1),
    samples.route("0.0.0.1/32", 1),
    samples.route("::/32", 1),
    samples.route("1::/32", 1),
  ]
  changes = [plain, Change { ..plain, current: :valid }, Change { ..plain, pending: :valid }]
    + routes.map(route => Change { ..plain, route })
  digests = changes.flat_map(first => changes.map(second => digest_of([first, second])))
  expect Set.of(digests).size == digests.size
}
