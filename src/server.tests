fn is_allowed(sender: Str, networks: Str) -> Bool {
  config = Config { allowed: addr.parse_nets(networks) }
  config.allows(addr.parse(sender) else panic("a test's address is well formed"))
}

test "by default, only this machine is answered" {
  expect is_allowed(each("127.0.0.1", "127.8.0.1", "::1"), "")
  expect not is_allowed(each("10.0.0.1", "2001:db8::1", "2002:7f00:1::", "64:ff9b::7f00:1"), "")
}

test "each allowed network is answered, and its neighbors aren't" {
  networks = "10.0.0.0/8 2001:db8::/32"
  expect is_allowed(each("10.255.255.255", "2001:db8::1"), networks)
  expect not is_allowed(each("11.0.0.0", "2001:db9::"), networks)
}
