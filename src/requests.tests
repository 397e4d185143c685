test "a request needs a known verb and a plain id" {
  expect parse(each("", "check", "CHECK q", `check "q"`, "check {"q".repeat(65)}")) is none
}

test "whatever follows the id, it's either a route or refused" (rest: List<u8>) {
  start = each("check q ", "check q 10.0.0.0/", "preview q ::/0 AS")
  request = parse(concat([start, rest])) else panic("it has a verb and an id")
  _ = request.route() catch refusal { expect refusal is :bad_arguments | :bad_prefix | :bad_asn }
}
