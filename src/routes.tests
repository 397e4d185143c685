test "a block is printed in its standard form" {
  expect parse_block("192.0.2.0/24").map(block => "{block}") == "192.0.2.0/24"
  expect parse_block("2001:0DB8:0::/32").map(block => "{block}") == "2001:db8::/32"
}

test "a block needs a length in range, and no bits past it" {
  text = each("", "/", "192.0.2.0", "192.0.2.1/24", "192.0.2.0/33", "::/129", "::1/127", "10/8")
  expect parse_block(text) is none
}

test "an AS number has 32 bits, and may begin with AS" {
  expect Asn.read(each("64500", "AS64500", "as64500")) == Asn { number: 64500 }
  expect Asn.read("4294967295") == Asn { number: 4_294_967_295 }
}

test "anything else isn't an AS number" {
  expect Asn.read(each("", "AS", "-1", "+1", "1.10", "4294967296", "99999999999999999999")) is none
}
