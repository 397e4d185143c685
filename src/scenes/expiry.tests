// Authorizations and exceptions that expire, and how late they may.
import server/scenarios { reload_config }
import /src/main { arguments, with_files, with_server }
import ./client { answer, ask, counts, field, member, preview, refusal_of, states, verdict }
import ./fixtures { assertion_file, assertion_until, dated_roas, dated_roas_with, undated_entry }
import ./machine { move_clock_to, set_clock }

with scenarios

pub fn with_dated_server(published: Str = dated_roas_with([undated_entry]), scenario: fn()) {
  with_files(published, `{}`, () => {
    set_clock("2027-01-01T00:00:00Z")
    scenario()
  })
}

const bare_unknown = `{"verdict":"unknown","others":[],"omitted":0}`

const other_origin =
  `{"prefix":"198.51.100.0/22","asn":"AS64501","maxLength":22,"finding":"other_origin"}`

pub fn expect_dated_answers() {
  expect answer("192.0.2.0/24 64500") == bare_unknown
  expect answer("192.0.2.0/24 64999") == bare_unknown
  expect answer("198.51.100.0/24 64502")
    == `{"verdict":"invalid","deciding":` + other_origin + `,"others":[],"omitted":0}`
  expect answer("2001:db8:7::/48 64500")
    == `{"verdict":"valid","deciding":`
      + `{"prefix":"2001:db8::/32","asn":"AS64500","maxLength":48,"finding":"matches"},`
      + `"others":[],"omitted":0}`
}

test "an expired authorization neither decides nor is evidence, but status counts it" {
  with_dated_server(() => {
    expect_dated_answers()
    expect counts() == ("4", "2")
  })
}

test "an expired authorization is in neither half of a preview, filtered or not" {
  proposed = `
    {"filters":[{"id":"f","prefix":"192.0.2.0/24","expires":"2099-01-01T00:00:00Z"}],
     "assertions":[{"id":"a","prefix":"198.51.100.0/24","asn":64502,"maxLength":24,
       "expires":"2099-01-01T00:00:00Z"}]}
    `
  with_dated_server(() => {
    scenarios.write_file("next.json", proposed)
    filtered = ask("preview q 192.0.2.0/24 64500")
    expect member(filtered, "current") == bare_unknown
    expect member(filtered, "pending") == bare_unknown

    asserted = ask("preview q 198.51.100.0/24 64502")
    expect field(asserted, "current.verdict") == "invalid"
    expect field(asserted, "pending.verdict") == "valid"
    expect field(asserted, "pending.deciding.assertedBy.id") == "a"
    expect member(member(asserted, "pending"), "others") == "[{other_origin}]"
    expect member(member(asserted, "pending"), "omitted") == "0"
  })
}

test "each entry expires on its own while the server runs, though another repeats it" {
  first = 2_000_000_000
  entries = each([first, first + 3], [first + 3, first]).map(seconds => {
    `{"prefix":"203.0.113.0/24","asn":64503,"maxLength":24,"expires":` + "{seconds}\}"
  })

  record = `{"prefix":"203.0.113.0/24","asn":"AS64503","maxLength":24,"finding":"matches"}`
  valid = `{"verdict":"valid","deciding":` + record
  with_dated_server(dated_roas_with([undated_entry] + entries), () => {
    scenarios.wait(3s)
    loaded = field(ask("status q"), "authorizationsLoaded")
    for (offset, expired, expected) in [
      (-100ms, "2", valid + `,"others":[` + record + `],"omitted":0}`),
      (0s, "3", valid + `,"others":[],"omitted":0}`),
      (3s, "4", bare_unknown),
    ] {
      move_clock_to(Moment.from_seconds(first) + offset)
      expect answer("203.0.113.0/24 64503") == expected
      expect counts() == ("6", expired)
      expect field(ask("status q"), "authorizationsLoaded") == loaded
    }
  })
}

test "an export may last until the end of 9999, or have expired altogether" {
  (expiry, expired, expected) = each(("253402300799", "2", "valid"), ("0", "3", "unknown"))
  with_dated_server(dated_roas.replace("4102444800", expiry), () => {
    expect verdict("198.51.100.0/22 64501") == expected
    expect counts() == ("3", expired)
  })
}

test "an exception expires while the server runs, with no reload" {
  with_server(assertion_file, () => {
    set_clock("2099-12-31T23:59:58Z")
    reply = ask("check q 192.0.2.0/24 64510")
    expect field(reply, "current.verdict") == "valid"
    expect field(reply, "current.deciding.assertedBy.id") == "NOC-1"
    expect field(reply, "current.deciding.assertedBy.expires") == "2100-01-01T00:00:00.000Z"

    scenarios.wait(2s)
    expect verdict("192.0.2.0/24 64510") == "invalid"
  })
}

test "pending exceptions expire too" {
  with_server(() => {
    scenarios.write_file("next.json", assertion_file)
    expect preview("192.0.2.0/24 64510") == ("invalid", "valid")
    set_clock("2100-01-01T00:00:00Z")
    expect preview("192.0.2.0/24 64510") == ("invalid", "invalid")
  })
}

test "an expiry after the year 9999 in UTC spoils a pending file, and one just before is shown" {
  with_dated_server(() => {
    scenarios.write_file("next.json", assertion_until("9999-12-31T23:59:59-05:00"))
    expect refusal_of("preview q 203.0.113.0/24 64503") == "bad_pending_file"
    scenarios.wait(3s)
    expect states() == ("ok", "ok")

    scenarios.write_file("next.json", assertion_until("9999-12-31T23:59:59Z"))
    reply = ask("preview q 203.0.113.0/24 64503")
    expect field(reply, "pending.verdict") == "valid"
    expect field(reply, "pending.deciding.assertedBy.expires") == "9999-12-31T23:59:59.000Z"
  })
}

test "an expiry after the year 9999 in UTC spoils the installed exceptions" {
  with_dated_server(() => {
    reload_config([("local.json", assertion_until("9999-12-31T23:59:59-05:00"))])
    scenarios.wait(3s)
    expect states() == ("ok", "failed")
    expect verdict("203.0.113.0/24 64503") == "unknown"
    expect scenarios.run_command(arguments).exit_code == 2
  })
}

test "the longest request is answered when its exceptions expire at the very end of 9999" {
  id = "i".repeat(64)
  prefix = "ffff:ffff:ffff:ffff:ffff:ffff:ffff:ffff/128"
  file = assertion_file
    .replace("NOC-1", id)
    .replace("192.0.2.0/24", prefix)
    .replace(`64510,"maxLength":24`, `4294967294,"maxLength":128`)
    .replace("2100-01-01T00:00:00Z", "9999-12-31T00:00:59.999999-23:59")
  with_server(file, () => {
    scenarios.write_file("next.json", file)
    reply = ask("preview {id} {prefix} 4294967295")
    expect reply.size <= 1232
    for answer in ["current", "pending"] {
      expect field(reply, "{answer}.verdict") == "invalid"
      expect field(reply, "{answer}.deciding.assertedBy.expires") == "9999-12-31T23:59:59.999999Z"
    }
  })
}
