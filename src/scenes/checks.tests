// Checks, malformed requests, and datagrams that aren't requests at all.
import server/scenarios
import /src/main { with_files, with_server }
import ./client { ask, field, refusal_of, verdict }
import ./fixtures { two_origin_roas }

with scenarios

test "a route is valid, invalid or unknown" {
  with_server(() => {
    expect verdict("192.0.2.0/24 AS64500") == "valid"
    expect verdict("192.0.2.0/25 AS64500") == "invalid"
    expect verdict("198.51.100.0/24 AS64500") == "unknown"
    expect verdict("2001:db8:1::/48 64501") == "valid"
    expect verdict("2001:db8:1::/48 64500") == "invalid"
    expect verdict("2001:db9::/32 64501") == "unknown"
  })
}

test "a reply repeats the id and the route" {
  with_server(() => {
    reply = ask("check  tool-7.a\t2001:0DB8::/32 64501\r\n")
    expect field(reply, "id") == "tool-7.a"
    expect field(reply, "prefix") == "2001:db8::/32"
    expect field(reply, "asn") == "AS64501"
  })
}

test "a verdict comes with the record that decided it" {
  with_server(() => {
    expect ask("check q 192.0.2.128/25 64500")
      == `{"id":"q","prefix":"192.0.2.128/25","asn":"AS64500","current":{"verdict":"invalid","deciding":`
        + `{"prefix":"192.0.2.0/24","asn":"AS64500","maxLength":24,"finding":"too_long"},`
        + `"others":[],"omitted":0}}`
        + "\n"
  })
}

test "a malformed query gets an error, and no verdict" {
  with_server(() => {
    expect ask("check q 192.0.2.0/24 4294967296")
      == `{"id":"q","error":"bad_asn","message":"expected an AS number from 0 to 4294967295"}`
        + "\n"
    expect refusal_of("check q 192.0.2.1/24 1") == "bad_prefix"
    expect refusal_of(concat(["check q ", [0xff], " 1"])) == "bad_prefix"
    expect refusal_of("check q 192.0.2.0/24") == "bad_arguments"
    expect refusal_of("check q 192.0.2.0/24 1 2") == "bad_arguments"
  })
}

test "each refusal's message says what's wrong" {
  usage = "check and preview take ID PREFIX ASN, and status takes ID"
  with_files(two_origin_roas, `{}`, () => {
    for (request, message) in [
      ("check q", usage),
      ("preview q 192.0.2.0/24", usage),
      ("status q x", usage),
      ("impact q a b", "impact takes ID, or ID TOKEN"),
      ("check q 192.0.2.1/24 1", "expected ADDRESS/LENGTH, with no bits set past the length"),
      ("preview q 192.0.2.0/24 1", "there is no pending file"),
      ("impact q", "the server was started without --routes"),
    ] {
      expect field(ask(request), "message") == message
    }
  })
}

test "what isn't a request gets no reply, and that includes the server's own replies" {
  with_server(() => {
    expect ask("hello there") == ""
    expect ask([0, 1, 0xff]) == ""
    expect ask("check q 192.0.2.0/24 1".pad_end(1233)) == ""
    expect ask(ask("check q 192.0.2.0/24 1")) == ""
    expect ask(ask("check q")) == ""
    expect verdict("192.0.2.0/24 64500") == "valid"
  })
}
