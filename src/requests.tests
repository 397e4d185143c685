import ./plain { Prefix }
import ./writing { AnyId, AnyPrefix, Style }

test "a request needs a known verb and a plain id" {
  expect parse(each("", "check", "CHECK q", `check "q"`, "check {"q".repeat(65)}")) is none
}

test "whatever follows the id, it's either a route or refused" (rest: List<u8>) {
  start = each("check q ", "check q 10.0.0.0/", "preview q ::/0 AS")
  request = parse(concat([start, rest])) else panic("it has a verb and an id")
  _ = request.route() catch refusal { expect refusal is :bad_arguments | :bad_prefix | :bad_asn }
}

table Gap | characters: Str {
  space   | " "
  tab     | "\t"
  several | "  \t "
  newline | "\r\n"
}

test "what's asked is exactly what was written" (
  verb: Verb,
  picks: AnyId,
  place: AnyPrefix,
  origin: u32,
  style: Style,
  gap: Gap,
  is_padded: Bool,
) {
  (id, prefix) = (writing.id_of(picks), place.prefix())
  words = [verb.name, id, style.prefix(prefix), style.origin(origin)].join(gap.characters)
  padding = if is_padded { gap.characters } else { "" }
  request = parse(padding + words + padding) else panic("it has a verb and an id")
  expect request.verb == verb and request.id == id

  route = request.route()
  expect Prefix.of(route.block) == prefix and route.origin.number == origin
}

test "a prefix with any one bit set past its length is refused, and never rounded" (
  place: AnyPrefix,
) {
  prefix = place.prefix()
  for stray in prefix.bits.size..prefix.address_size() {
    (address, _) =
      Prefix { ..prefix, bits: prefix.bits.pad_end(stray, '0') + "1" }.written().cut('/')
    request = parse("check q {address}/{prefix.bits.size} 1") else panic("it has a verb and an id")
    expect request.route() fails :bad_prefix
  }
}

test "an AS number over 32 bits is refused, and never wrapped" (excess: u32, style: Style) {
  origin = style.origin(0).trim_suffix("0") + "{(1 << 32) + Int(excess)}"
  request = parse("check q ::/0 {origin}") else panic("it has a verb and an id")
  expect request.route() fails :bad_asn
}
