import ./samples

test "exceptions are alike if only a comment differs, and not if anything else does" {
  filter = samples.filter("10.0.0.0/8", 1, samples.at(1))
  assertion = samples.assertion("10.0.0.0/8", 1, 8, samples.at(1))
  first = Exceptions([filter], [assertion])

  commented = Exceptions(
    [Filter { ..filter, exception: Exception { ..filter.exception, comment: Frozen.of("why") } }],
    [
      Assertion {
        ..assertion,
        exception: Exception { ..assertion.exception, comment: Frozen.of("so") },
      },
    ],
  )
  expect first.is_like(commented) and commented.is_like(first)

  other = each(
    Exceptions([], [assertion]),
    Exceptions([filter, samples.filter("10.0.0.0/8", 2, samples.at(1))], [assertion]),
    Exceptions([samples.filter("10.0.0.0/9", 1, samples.at(1))], [assertion]),
    Exceptions([samples.filter("10.0.0.0/8", none, samples.at(1))], [assertion]),
    Exceptions([samples.filter("10.0.0.0/8", 1, samples.at(2))], [assertion]),
    Exceptions([filter], [samples.assertion("10.0.0.0/8", 1, 9, samples.at(1))]),
    Exceptions([filter], [samples.assertion("10.0.0.0/8", 1, 8, samples.at(2))]),
  )
  expect not first.is_like(other) and not other.is_like(first)
}
