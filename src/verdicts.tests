import ./samples

fn verdict_of(prefix: Str, origin: u32, published: [Published]) -> Verdict {
  judge(samples.route(prefix, origin), Index.of(published), Exceptions(), samples.at(0)).verdict
}

test "a route needs the authorized origin, and a prefix that isn't too long" {
  published = [samples.published("10.0.0.0/16", 1, 20)]
  expect verdict_of("10.0.0.0/16", 1, published) == :valid
  expect verdict_of("10.0.240.0/20", 1, published) == :valid
  expect verdict_of("10.0.240.0/21", 1, published) == :invalid
  expect verdict_of("10.0.0.0/16", 2, published) == :invalid
}

test "a wider route, or one next door, isn't covered" {
  published = [samples.published("10.0.0.0/16", 1, 20)]
  expect verdict_of(each("10.0.0.0/15", "10.1.0.0/16", "9.255.255.255/32"), 1, published)
    == :unknown
}

test "one match outweighs any number of closer authorizations that disagree" {
  var published = List.filled_by(200, i => samples.published("10.0.0.0/24", u32(i + 2), 24))
  expect verdict_of("10.0.0.0/24", 1, published) == :invalid
  published.insert(each(0, 100, 200), samples.published("10.0.0.0/8", 1, 24))
  expect verdict_of("10.0.0.0/24", 1, published) == :valid
}

test "the origin and the length have to fit the same authorization" {
  published = [samples.published("10.0.0.0/8", 1, 8), samples.published("10.0.0.0/8", 2, 24)]
  expect verdict_of("10.0.0.0/24", 1, published) == :invalid
}

test "an authorization for AS0 matches nobody" {
  published = [samples.published("10.0.0.0/8", 0, 32)]
  expect verdict_of("10.0.0.0/8", each(0, 1), published) == :invalid
}

test "IPv4 and IPv6 never cover each other" {
  expect verdict_of("10.0.0.0/8", 1, [samples.published("::/0", 1, 128)]) == :unknown
  all_ipv4 = [samples.published("0.0.0.0/0", 1, 32)]
  expect verdict_of(each("::/0", "::ffff:10.0.0.0/104"), 1, all_ipv4) == :unknown
}

test "the deciding record is the closest to a match, and then the most specific" {
  wide = samples.published("10.0.0.0/8", 1, 8)
  narrow = samples.published("10.0.0.0/12", 1, 12)
  stranger = samples.published("10.0.0.0/16", 2, 16)
  judgment = judge(
    samples.route("10.0.0.0/16", 1),
    Index.of([wide, stranger, narrow]),
    Exceptions(),
    samples.at(0),
  )
  expect judgment.deciding?.authorization == narrow.authorization
  expect judgment.others.map(record => record.authorization)
    == [wide.authorization, stranger.authorization]
  expect judgment.others.map(record => record.finding) == [:too_long, :other_origin]
}

// Judges 10.1.0.0/16 from AS1.
fn judge_with(published: [Published], local: Exceptions, now: Moment = samples.at(0)) -> Judgment {
  judge(samples.route("10.1.0.0/16", 1), Index.of(published), local, now)
}

const expiry = samples.at(100)

test "an authorization counts until the moment that it expires, and then isn't there" {
  lasting = samples.published("10.0.0.0/8", 2, 8)
  published = [samples.published("10.1.0.0/16", 1, 16, expiry), lasting]
  expect judge_with(published, Exceptions(), expiry - 1us).verdict == :valid
  expect judge_with(published, Exceptions(), expiry) == judge_with([lasting], Exceptions())
}

test "one match outweighs any number of its own copies that have expired" {
  var published = List.filled(200, samples.published("10.1.0.0/16", 1, 16, expiry))
  published.insert(each(0, 100, 200), samples.published("10.1.0.0/16", 1, 16, expiry + 1s))
  judgment = judge_with(published, Exceptions(), expiry)
  expect judgment.verdict == :valid and judgment.others.is_empty()
}

test "an assertion makes a route valid until the moment that it expires" {
  published = [samples.published("10.0.0.0/8", 2, 8)]
  local = Exceptions(assertions: [samples.assertion("10.1.0.0/16", 1, 16, expiry)])
  expect judge_with(published, local, expiry - 1us).verdict == :valid
  expect judge_with(published, local, expiry) == judge_with(published, Exceptions())
}

test "a filter that removes the only cover makes a route unknown until it expires, and is named" {
  published = [samples.published("10.0.0.0/8", 2, 8)]
  filter = samples.filter("10.0.0.0/8", none, expiry)
  filtered = judge_with(published, Exceptions([filter]), expiry - 1us)
  expect filtered.verdict == :unknown
  expect filtered.deciding?.standing == :filtered(filter.exception)
  expect judge_with(published, Exceptions([filter]), expiry).verdict == :invalid
}

test "a filter leaves wider authorizations and other origins alone" {
  filters = [samples.filter("10.1.0.0/16", none, expiry), samples.filter("0.0.0.0/0", 2, expiry)]
  expect judge_with([samples.published("10.0.0.0/8", 1, 16)], Exceptions(filters)).verdict == :valid
}

test "a filter doesn't remove an assertion" {
  local = Exceptions(
    [samples.filter("0.0.0.0/0", none, expiry)],
    [samples.assertion("10.1.0.0/16", 1, 16, expiry)],
  )
  expect judge_with([], local).verdict == :valid
}

test "a filtered match leads the other evidence, with the filter that lasts longest" {
  published = [u32(2), 3, 1].map(origin => samples.published("10.0.0.0/8", origin, 16))
  filters = [u32(5), 9, 7].map(seconds => samples.filter("10.0.0.0/8", 1, samples.at(seconds)))
  judgment = judge_with(published, Exceptions(filters))
  expect judgment.verdict == :invalid
  expect judgment.deciding?.authorization == published[0].authorization
  expect judgment.others[0].standing == :filtered(filters[1].exception)
}

test "a route that's valid anyway isn't credited to an assertion" {
  local = Exceptions(assertions: [samples.assertion("10.1.0.0/16", 1, 16, expiry)])
  expect judge_with([samples.published("10.0.0.0/8", 1, 16)], local).deciding?.standing
    == :published
}
