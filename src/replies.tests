import addr
import time
import ./samples
import ./writing

const longest_prefix = "ffff:ffff:ffff:ffff:ffff:ffff:ffff:ffff/128"
const longest_id: Id = "i".repeat(ids.max_size)
const longest_moment = Moment.checked_from_micros(-(1 << 59)) else panic("it's in range")

fn evidence(origin: u32, finding: Finding) -> Evidence {
  Evidence {
    authorization: samples.authorization("10.0.0.0/8", origin, 8),
    finding,
    standing: :published,
  }
}

test "a reply has as many other records as fit, and counts the rest" {
  count = each(0, 1, 12, 13, 14, 15, 1000)
  id: Id = "q".repeat(each(1..=ids.max_size))
  others = List.filled_by(count, i => evidence(u32(1000 + i), :other_origin))
  judgment = Judgment { verdict: :valid, deciding: evidence(1, :matches), others }
  text = verdict(id, samples.route("10.0.0.0/8", 1), judgment)
  expect text.size <= 1232

  document = json.parse(text)
  reply = document.at("current")
  expect reply.at("verdict").text() == "valid"
  expect reply.at("deciding").at("asn").text() == "AS1"

  kept = reply.at("others").items().list()
  for at, record in kept { expect record.at("asn").text() == "AS{1000 + at}" }
  expect kept.size + reply.at("omitted").int() == count
  if kept.size < count { expect text.size + ",".size + kept[0].json().size > 1232 }
}

test "the longest possible preview still has both verdicts and both deciding records" {
  (id, prefix) = (longest_id, longest_prefix)
  origin = u32.max_value()

  // These are the ends of an Expiry's range.
  (expires, shown) = each(
    (Moment.from_seconds(253_402_300_800) - 1us, "9999-12-31T23:59:59.999999Z"),
    (longest_moment, "-016298-09-08T13:14:56.576512Z"),
  )
  exception = Exception { id, expires }
  asserted = Evidence {
    authorization: samples.authorization(prefix, origin - 1, 128),
    finding: :other_origin,
    standing: :asserted(exception),
  }

  filtered = Evidence { ..asserted, standing: :filtered(exception) }
  text = verdict(
    id,
    samples.route(prefix, origin),
    Judgment { verdict: :invalid, deciding: asserted, others: List.filled(1000, asserted) },
    Judgment { verdict: :unknown, deciding: filtered, others: List.filled(1000, filtered) },
  )

  // That leaves room for both counts of omitted records to have all of an Int's digits.
  expect text.size + 2 * 19 <= 1232

  reply = json.parse(text)
  expect reply.at("current").at("verdict").text() == "invalid"
  expect reply.at("current").at("deciding").at("assertedBy").at("id").text() == id
  expect reply.at("current").at("deciding").at("assertedBy").at("expires").text() == shown
  expect reply.at("pending").at("verdict").text() == "unknown"
  expect reply.at("pending").at("deciding").at("filteredBy").at("id").text() == id
  expect reply.at("pending").at("omitted").int() == 1000
}

fn commented(comment: Str) -> Evidence {
  exception = Exception {
    id: "x",
    expires: samples.at(1),
    comment: if comment.is_empty() { none } else { Frozen.of(copy comment) },
  }

  Evidence { ..evidence(1, :matches), standing: :asserted(exception) }
}

fn decided_by(comment: Str, others: [Evidence] = []) -> Judgment {
  Judgment { verdict: :valid, deciding: commented(comment), others }
}

fn comment_in(answer: Answer?) -> Text { answer?.deciding?.asserted_by?.comment else "" }

fn VerdictReply.with_comments(self, current: Text, pending: Text) -> VerdictReply {
  var reply = self
  reply.current.deciding = record_of(commented(current), current.size)
  if edit reply.pending is some(answer) {
    answer.deciding = record_of(commented(pending), pending.size)
  }

  reply
}

test "a deciding comment is whole if it fits to the byte, and otherwise keeps all that does" {
  route = samples.route("10.0.0.0/8", 1)
  room = 1232 - verdict("q", route, decided_by("c")).size + 1
  for size in 1..1300 {
    text = verdict("q", route, decided_by("c".repeat(size)))
    expect text.size == min(1232, 1232 - room + size)
    expect comment_in(json.decode<VerdictReply>(text).current)
      == if size <= room { "c".repeat(size) } else { "c".repeat(room - 3) + "…" }
  }
}

// A comment that may be long, and of characters that take from one to six bytes in a reply.
data AnyComment { piece: Text, tail: Tail, repeats: u8 }

table Tail | text: Str {
  bare     | ""
  plain    | "plain words "
  wide     | "é€😀"
  escaped  | "\"\n\0"
}

fn AnyComment.text(self) -> Text { (@piece + @tail.text).repeat(@repeats) }

test "any comments leave the verdicts and the deciding records, and are only cut if they must be" (
  first: AnyComment,
  second: AnyComment?,
) {
  (current, pending) = (first.text(), second?.text() else "")
  others = [evidence(2, :other_origin)]
  text = verdict(
    "q",
    samples.route("10.0.0.0/8", 1),
    decided_by(current, others),
    second.map(_ => decided_by(pending, others)),
  )
  expect text.size <= 1232 and text.lines().size == 1

  reply = json.decode<VerdictReply>(text)
  whole = reply.with_comments(current, pending)
  expect reply == whole or line(whole).size > 1232
  expect reply == reply.with_comments(comment_in(reply.current), comment_in(reply.pending))
  expect reply.current.verdict == :valid
    and reply.current.others.size == 1
    and reply.current.omitted == 0

  for (shown, written) in [
    (comment_in(reply.current), current),
    (comment_in(reply.pending), pending),
  ] {
    if shown == written { continue }
    expect shown.strip_suffix("…") is some(start) and written.starts_with(start)

    // Neither crowds the other out, and little room is left: at most that for the last four bytes
    // of each, which take the mark's place together.
    expect text.size > 1232 - 2 * (4 * 6 - 3) and shown.size > 50
  }
}

test "a short comment stays whole beside a long one" {
  (short, long) = (decided_by("short"), decided_by("long ".repeat(1000)))
  route = samples.route("10.0.0.0/8", 1)
  expect comment_in(json.decode<VerdictReply>(verdict("q", route, short, long)).current) == "short"
  expect comment_in(json.decode<VerdictReply>(verdict("q", route, long, short)).pending) == "short"
}

test "a later record is shown with its whole comment, or omitted with those after it" {
  for size in 1..1300 {
    others = [commented("first"), commented("c".repeat(size)), commented("last")]
    text = verdict("q", samples.route("10.0.0.0/8", 1), decided_by("why", others))
    answer = json.decode<VerdictReply>(text).current
    expect text.size <= 1232 and comment_in(answer) == "why"
    expect answer.others.size >= 1 and answer.others.size + answer.omitted == 3
    expect answer.others.filter_map(record => record.asserted_by?.comment)
      == ["first", "c".repeat(size), "last"].first_items(answer.others.size)
  }
}

// A slow model of trimming, which tries each way to write a reply from the best down.
fn plain_reply(whole: VerdictReply) -> Text {
  count = max(whole.current.others.size, whole.pending?.others.size else 0)
  for room in reverse 0..count + 1 {
    if whole.plain_text(room, none) is some(text) { return text }
    if room > 1 { continue }
    for limit in reverse 0..1232 {
      if whole.plain_text(room, limit) is some(text) { return text }
    }
  }

  panic("the deciding records fit")
}

// Returns none if it doesn't fit.
fn VerdictReply.plain_text(self, room: Size, limit: Size?) -> Text? {
  current = @current.plain_trim(room, limit)
  pending = @pending.map(answer => answer.plain_trim(room, limit))
  text = json.encode(VerdictReply { id: @id, prefix: @prefix, asn: @asn, current, pending }) + "\n"
  if text.size <= 1232 { text } else { none }
}

fn Answer.plain_trim(self, room: Size, limit: Size?) -> Answer {
  Answer {
    verdict: @verdict,
    deciding: @deciding.map(record => record.plain_cut(limit)),
    others: @others.first_items(room).map(record => record.plain_cut(limit)),
    omitted: max(@others.size - room, 0),
  }
}

fn Record.plain_cut(self, limit: Size?) -> Record {
  size = limit else return self
  citation = @filtered_by else return self
  if citation.comment is not some(text) or text.size <= size { return self }
  comment = text.first_bytes(max(size - 3, 0)) + "…"
  Record { ..self, filtered_by: Citation { ..citation, comment } }
}

// Each list has the comments of an answer's records, from the deciding one on.
fn expect_plain_reply(id: Id, prefix: Str, current: [Text], pending: [Text]?) {
  route = samples.route(prefix, u32.max_value())
  (first, second) =
    (filtered_with(current, id, route), pending.map(it => filtered_with(it, id, route)))
  whole = VerdictReply {
    id,
    prefix: route.block,
    asn: route.origin,
    current: trimmed(first, Size.max_items(), Size.max_items()),
    pending: second.map(judgment => trimmed(judgment, Size.max_items(), Size.max_items())),
  }

  expect verdict(id, route, first, second) == plain_reply(whole)
}

fn filtered_with(comments: [Text], id: Id, route: Route) -> Judgment {
  records = comments.map(text => Evidence {
    authorization: routes.Authorization {
      block: route.block,
      origin: route.origin,
      max_length: 128,
    },
    finding: :matches,
    standing: :filtered(Exception {
      id,
      expires: samples.at(1),
      comment: if text.is_empty() { none } else { Frozen.of(text) },
    }),
  })

  Judgment { verdict: :unknown, deciding: records.first(), others: records[min(1, records.size)..] }
}

type FewComments = List<AnyComment> where it.size <= 4

test "whatever the comments, the first others are shown, with as much of each as fits" (
  id: writing.AnyId,
  is_long: Bool,
  current: FewComments,
  pending: FewComments?,
) {
  texts = pending.map(comments => comments.map(AnyComment.text))
  prefix = if is_long { longest_prefix } else { "::/0" }
  expect_plain_reply(writing.id_of(id), prefix, current.map(AnyComment.text), texts)
}

// A comment of a byte or two takes less room than the mark, and one of escapes takes more.
test "they're also shown when they only just fit, and otherwise the deciding records are alone" {
  comment = each("x", "xy", "\0\0\0", "long ".repeat(100))
  last = each("", "x", "\0", "longer")
  for size in 25..55 {
    expect_plain_reply("i".repeat(size), longest_prefix, [comment, comment], [comment, last])
  }
}

// No reply that has only its deciding records, with comments cut short, is longer than this.
// Each other field has the longest value of its type, even where the server never sends one, such
// as a negative count.
fn longest_bare_reply() -> VerdictReply {
  prefix = samples.block(longest_prefix)
  asn = Asn { number: u32.max_value() }
  citation = Citation { id: longest_id, expires: longest_moment, comment: cut_mark }
  deciding = Record {
    prefix,
    asn,
    max_length: Int.min_value(),
    finding: Finding.all.max_by(finding => finding.name.size) else panic("there are findings"),
    asserted_by: citation,
    filtered_by: citation,
  }

  answer = Answer {
    verdict: Verdict.all.max_by(each => each.name.size) else panic("there are verdicts"),
    deciding,
    others: [],
    omitted: Int.min_value(),
  }

  VerdictReply { id: longest_id, prefix, asn, current: answer, pending: answer }
}

test "the deciding records and a status fit, with the longest value in every field" {
  expect line(longest_bare_reply()).size <= 1232

  longest_state = State.all.max_by(state => state.name.size) else panic("there are states")
  longest_status = StatusReply {
    id: longest_id,
    authorizations: Int.min_value(),
    authorizations_expired: Int.min_value(),
    authorizations_loaded: longest_moment,
    authorizations_state: longest_state,
    filters: Int.min_value(),
    assertions: Int.min_value(),
    exceptions_loaded: longest_moment,
    exceptions_state: longest_state,
    routes: Int.min_value(),
    routes_loaded: longest_moment,
    routes_state: longest_state,
  }

  expect line(longest_status).size <= 1232
}

test "no block or moment is written at more length than those that are taken as the longest" (
  address: addr.Addr,
  length: u8,
  moment: Moment,
) {
  expect json.encode(moment).size <= json.encode(longest_moment).size
  if addr.Net.new(address, length) is some(block) {
    expect json.encode(block).size <= json.encode(longest_bare_reply().prefix).size
  }
}

// An exception is only shown until it expires, so never one from before 1970.
test "any expiry that can be shown is RFC 3339" (expires: Expiry) {
  if expires < Moment.from_seconds(0) { return }
  shown = json.parse(json.encode(expires)).root().text()
  expect shown[4] == '-' and time.parse(shown) == expires
}

test "any comment can be cut down to the mark" (comment: Text) {
  expect comment.is_empty() or shortened(comment, 0) == cut_mark
}

test "no character of an id takes more than a byte in a reply" {
  for byte in 0..256 {
    if Id.of("{Char(u8(byte))}") is some(id) { expect json.encode(id).size == `"i"`.size }
  }
}

test "a refusal fits, whatever it quotes" {
  expect refusal(longest_id, :bad_pending_file("\0".repeat(5000))).size <= 1232
}

test "each refusal has the error that README.md gives it" {
  reasons: List<Refusal> = [
    :bad_arguments,
    :bad_prefix,
    :bad_asn,
    :no_pending_file,
    :bad_pending_file("why"),
    :slow_pending_file,
    :canceled_parse,
    :busy_with_previews,
    :several_tokens,
    :no_routes_file,
    :busy_with_impacts,
    :bad_token,
  ]
  expect reasons.map(reason => json.parse(refusal("q", reason)).at("error").text()) == [
    "bad_arguments", "bad_prefix", "bad_asn", "no_pending_file", "bad_pending_file",
    "bad_pending_file", "bad_pending_file", "busy", "bad_arguments", "no_routes_file", "busy",
    "bad_token",
  ]
}

test "the pages have each change once, in order, and each has as many as fit" {
  count = each(0..30)
  (prefix, first_origin) = each(("::/0", u32(0)), (longest_prefix, u32.max_value() - 30))
  paged = samples.paged(count, prefix, first_origin)
  for id_size in 1..=ids.max_size {
    var origins = List<Text>(), start: Size = 0
    loop {
      text = page("q".repeat(id_size), paged, start)
      reply = json.decode_strict<ImpactReply>(text)
      expect text.size <= 1232 and (reply.changes.size > 0 or count == 0)
      expect (reply.routes, reply.to_invalid, reply.to_unknown, reply.to_valid)
        == (count, count, 0, 0)
      origins.append(reply.changes.map(change => "{change.asn}"))

      // No fuller page would fit, not even the last, which needs no token.
      for end in origins.size + 1..count + 1 {
        changes = paged.impact.changes[start..end].map(change_record)
        next = if end < count { paged.token(end) } else { none }
        expect line(ImpactReply { ..reply, changes, next }).size > 1232
      }

      start = paged.position(reply.next else break) else panic("it's this list's token")
    }

    expect origins == List.filled_by(count, i => "AS{first_origin + i}")
  }
}

test "a page has room for a change, with the longest value in every field" {
  longest_verdict = Verdict.all.max_by(each => each.name.size) else panic("there are verdicts")
  change = ChangeRecord {
    prefix: samples.block(longest_prefix),
    asn: Asn { number: u32.max_value() },
    current: longest_verdict,
    pending: longest_verdict,
  }

  longest_page = ImpactReply {
    id: longest_id,
    routes: Int.min_value(),
    to_invalid: Int.min_value(),
    to_unknown: Int.min_value(),
    to_valid: Int.min_value(),
    changes: [change],
    next: longest_id,
  }

  expect line(longest_page).size <= 1232
}
