import ./samples

fn evidence(origin: u32, finding: Finding) -> Evidence {
  Evidence {
    authorization: samples.authorization("10.0.0.0/8", origin, 8),
    finding,
    standing: :published,
  }
}

test "a reply has as many other records as fit, and counts the rest" {
  count = each(0, 1, 12, 13, 14, 15, 1000)
  id: Id = "q".repeat(each(1..=ids.max_size))
  others = List.filled_by(count, i => evidence(u32(1000 + i), :other_origin))
  judgment = Judgment { verdict: :valid, deciding: evidence(1, :matches), others }
  text = check(id, samples.route("10.0.0.0/8", 1), judgment)
  expect text.size <= 1232

  reply = json.parse(text)
  expect reply.at("verdict").text() == "valid"
  expect reply.at("deciding").at("asn").text() == "AS1"

  kept = reply.at("others").items().list()
  for at, record in kept { expect record.at("asn").text() == "AS{1000 + at}" }
  expect kept.size + reply.at("omitted").int() == count
  if kept.size < count { expect text.size + ",".size + kept[0].json().size > 1232 }
}
