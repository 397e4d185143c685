// The exceptions' comments in the evidence, and how they're cut to fit.
import json
import server/scenarios
import /src/main { with_files }
import ./client { answer, ask, field, member, preview, verdict }
import ./fixtures { noc_41_file, noc_41_route, two_origin_roas }

with scenarios

// The route that NOC-42 asserts.
const noc_42_route = "2001:db8:7::/48 AS64510"

const noc_42_comment = "until the customer's ROA is published"

// `more` has any other members, each after a comma.
fn noc_42_file(more: Str) -> Text {
  `{"assertions":[{"id":"NOC-42","prefix":"2001:db8:7::/48","asn":64510,"maxLength":48,`
    + `"expires":"2099-01-01T00:00:00Z"`
    + more
    + "\}]\}"
}

fn comment_member(comment: Str) -> Text { `,"comment":` + json.quote(comment) }

fn noc_42_answer(more: Str) -> Text {
  `{"verdict":"valid","deciding":{"prefix":"2001:db8:7::/48","asn":"AS64510","maxLength":48,`
    + `"finding":"matches","assertedBy":{"id":"NOC-42","expires":"2099-01-01T00:00:00.000Z"`
    + more
    + `}},"others":[{"prefix":"2001:db8::/32","asn":"AS64500","maxLength":48,`
    + `"finding":"other_origin"}],"omitted":0}`
}

test "an assertion's comment follows its id and expiry, and an export's is ignored" {
  published = two_origin_roas.replace(":48\}", each(":48\}", `:48,"comment":"signed"}`))
  with_files(published, noc_42_file(comment_member(noc_42_comment)), () => {
    expect answer(noc_42_route)
      == noc_42_answer(`,"comment":"until the customer's ROA is published"`)
  })
}

test "a comment that's missing, null or empty isn't shown" {
  with_files(two_origin_roas, noc_42_file(each("", `,"comment":null`, `,"comment":""`)), () => {
    expect answer(noc_42_route) == noc_42_answer("")
  })
}

test "each half of a preview has its own file's comment, and an edit to one alone is picked up" {
  installed = comment_member(noc_42_comment)
  with_files(two_origin_roas, noc_42_file(installed), () => {
    (march, april) = (comment_member("ROA due in March"), comment_member("ROA due in April"))
    for proposed in [march, april] {
      scenarios.write_file("next.json", noc_42_file(proposed))
      reply = ask("preview q {noc_42_route}")
      expect member(reply, "current") == noc_42_answer(installed)
      expect member(reply, "pending") == noc_42_answer(proposed)
    }

    scenarios.write_file("local.json", noc_42_file(april))
    scenarios.wait(3s)
    expect answer(noc_42_route) == noc_42_answer(april)
  })
}

test "quotes, line breaks and accents in a comment come through, on one line" {
  with_files(two_origin_roas, noc_42_file(`,"comment":"Zoë said \"wait\"\nsee noc\\42"`), () => {
    reply = ask("check q {noc_42_route}")
    expect reply.find('\n') == reply.size - 1
    expect field(reply, "current.deciding.assertedBy.comment") == "Zoë said \"wait\"\nsee noc\\42"
  })
}

// Returns the JSON of the `filteredBy` of each record in the route's evidence that has one.
fn filters_named(route: Str) -> List<Text> {
  current = json.parse(answer(route))
  records = [current.at("deciding")] + current.at("others").items().list()
  records.filter_map(record => record.get("filteredBy")?.json())
}

test "a filter's comment is shown, whether or not its record decides" {
  local = `
    {"filters":[
    {"id":"NOC-41","prefix":"192.0.2.0/24","asn":64501,"expires":"2099-01-01T00:00:00Z",
     "comment":"contract ended"},
    {"id":"NOC-43","prefix":"2001:db8::/32","expires":"2099-01-01T00:00:00Z",
     "comment":"signed by mistake"}]}
    `
  with_files(two_origin_roas, local, () => {
    expect verdict(noc_41_route) == "invalid"
      and field(answer(noc_41_route), "deciding.asn") == "AS64500"
    expect filters_named(noc_41_route)
      == [`{"id":"NOC-41","expires":"2099-01-01T00:00:00.000Z","comment":"contract ended"}`]

    expect verdict("2001:db8::/32 AS64500") == "unknown"
    expect member(member(answer("2001:db8::/32 AS64500"), "deciding"), "filteredBy")
      == `{"id":"NOC-43","expires":"2099-01-01T00:00:00.000Z","comment":"signed by mistake"}`
  })
}

test "a comment is the named filter's own, though another has its id" {
  renewed = comment_member("renewed")
  (written, shown) = each((renewed, renewed), ("", ""), (`,"comment":null`, ""))
  local = `
    {"filters":[
    {"id":"NOC-41","prefix":"192.0.2.0/24","expires":"2098-01-01T00:00:00Z","comment":"first try"},
    {"id":"NOC-41","prefix":"192.0.2.0/24","expires":"2099-01-01T00:00:00Z"}]}
    `
  with_files(two_origin_roas, local.replace("\}]", written + "\}]"), () => {
    expect verdict("192.0.2.0/24 64500") == "unknown"
    named = `{"id":"NOC-41","expires":"2099-01-01T00:00:00.000Z"` + shown + "\}"
    expect filters_named("192.0.2.0/24 64500") == [named, named]
  })
}

test "a comment that's too long for a datagram spoils neither its file nor the reply" {
  comment = each("x", "é", "\n").repeat(5000)
  with_files(two_origin_roas, noc_42_file(comment_member(comment)), () => {
    scenarios.write_file("next.json", noc_42_file(comment_member(comment)))
    (checked, previewed) = (ask("check q {noc_42_route}"), ask("preview q {noc_42_route}"))
    for (reply, side) in [(checked, "current"), (previewed, "current"), (previewed, "pending")] {
      expect reply.size <= 1232 and field(reply, "{side}.verdict") == "valid"
      expect member(member(reply, side), "omitted") == "0"
      shown = field(reply, "{side}.deciding.assertedBy.comment")
      expect shown.strip_suffix("…") is some(start)
        and start.size > 100
        and comment.starts_with(start)
    }
  })
}

fn xs(count: Size) -> Text { "x".repeat(count) }

test "a deciding record's comment is cut to leave room for the first of the others" {
  with_files(two_origin_roas, noc_42_file(comment_member(xs(1000))), () => {
    expect answer(noc_42_route) == noc_42_answer(comment_member(xs(869) + "…"))
  })
}

// Returns the id and the comment of the filter in an answer's only other record.
fn other_filter(reply: Str, side: Str, omitted: Int = 0) -> (Text, Text) {
  shown = json.parse(member(reply, side))
  others = shown.at("others").items().list()
  expect others.size == 1 and shown.at("omitted").int() == omitted
  filter = others[0].get("filteredBy") else return ("", "")
  (filter.at("id").text(), filter.at("comment").text())
}

test "the filter that made a route invalid is named, however long its comment is" {
  (size, shown) = each((877, xs(877)), (878, xs(874) + "…"), (5000, xs(874) + "…"))
  with_files(two_origin_roas, noc_41_file(comment_member(xs(size))), () => {
    reply = ask("check q {noc_41_route}")
    expect field(reply, "current.verdict") == "invalid" and reply.size == 1232
    expect other_filter(reply, "current") == ("NOC-41", shown)
  })
}

test "a preview names that filter too, in one half or in both" {
  file = noc_41_file(comment_member(xs(1000)))
  with_files(two_origin_roas, `{}`, () => {
    scenarios.write_file("next.json", file)
    expect preview(noc_41_route) == ("valid", "invalid")
    expect other_filter(ask("preview q {noc_41_route}"), "current") == ("", "")
    expect other_filter(ask("preview q {noc_41_route}"), "pending") == ("NOC-41", xs(651) + "…")

    scenarios.write_file("local.json", file)
    scenarios.wait(3s)
    for side in ["current", "pending"] {
      expect other_filter(ask("preview q {noc_41_route}"), side) == ("NOC-41", xs(283) + "…")
    }
  })
}

test "no comment is cut for the sake of a later record" {
  published = two_origin_roas.replace("]", `,{"prefix":"192.0.2.0/24","asn":64502,"maxLength":24}]`)
  noc_44 = `{"id":"NOC-44","prefix":"192.0.2.0/24","asn":64502,"expires":"2099-01-01T00:00:00Z"`
    + comment_member(xs(1000))
  local = noc_41_file(comment_member("contract ended")).replace("]", ",{noc_44}\}]")
  with_files(published, local, () => {
    expect verdict(noc_41_route) == "invalid"
    expect other_filter(ask("check q {noc_41_route}"), "current", omitted: 1)
      == ("NOC-41", "contract ended")
  })
}
