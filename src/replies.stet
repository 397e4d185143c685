// Writes replies, each of which is one line of JSON that fits in a datagram.
import json { Json }
import ./exceptions { Exception, Expiry }
import ./health { State, States }
import ./ids { Id }
import ./impacts { Change }
import ./installed { Snapshot }
import ./pages { Paged }
import ./requests { Refusal }
import ./routes { Asn, Block, Finding, Route }
import ./verdicts { Evidence, Judgment, Verdict }

// The most that any IPv6 path carries without fragments, which firewalls often drop.
pub const max_reply_size = 1232

// A message may quote the pending file, and JSON's escapes can make each byte into six.
const max_message_size = 160

// Ends a comment that there was only room for the start of.
const cut_mark = "…"

// An exception as it's sent.
data Citation { id: Id, expires: Expiry, comment: Text? }

data Record {
  prefix: Block,
  asn: Asn,
  max_length: Int,
  finding: Finding,
  asserted_by: Citation?,
  filtered_by: Citation?,
}

Record is Json { casing = :camel }

// A judgment as it's sent. `omitted` counts the records that there was no room for.
data Answer is Json { verdict: Verdict, deciding: Record?, others: List<Record>, omitted: Int }

data VerdictReply is Json { id: Id, prefix: Block, asn: Asn, current: Answer, pending: Answer? }
data RefusalReply is Json { id: Id, error: Text, message: Text }

data StatusReply {
  id: Id,
  authorizations: Int,
  authorizations_expired: Int,
  authorizations_loaded: Moment,
  authorizations_state: State,
  filters: Int,
  assertions: Int,
  exceptions_loaded: Moment,
  exceptions_state: State,
  routes: Int?,
  routes_loaded: Moment?,
  routes_state: State?,
}

StatusReply is Json { casing = :camel }

data ChangeRecord { prefix: Block, asn: Asn, current: Verdict, pending: Verdict }

data ImpactReply {
  id: Id,
  routes: Int,
  to_invalid: Int,
  to_unknown: Int,
  to_valid: Int,
  changes: List<ChangeRecord>,
  next: Text?,
}

ImpactReply is Json { casing = :camel }

// Whether an answer has the judgment's verdict and deciding record, drops others only from the end,
// and counts those that it drops. It may drop them all.
spec fn is_faithful(answer: Answer, judgment: Judgment) -> Bool {
  answer.verdict == judgment.verdict
    and answer.omitted >= 0
    and answer.others.size + answer.omitted == judgment.others.size
    and (every at, record in answer.others { describes(record, judgment.others[at]) })
    and match judgment.deciding {
      some(evidence) => answer.deciding is some(record) and describes(record, evidence)
      none => answer.deciding is none
    }
}

spec fn describes(record: Record, evidence: Evidence) -> Bool {
  record.prefix == evidence.authorization.block
    and record.asn == evidence.authorization.origin
    and record.max_length == evidence.authorization.max_length
    and record.finding == evidence.finding
    and match evidence.standing {
      :published => record.asserted_by is none and record.filtered_by is none
      :asserted(exception) => cites(record.asserted_by, exception) and record.filtered_by is none
      :filtered(exception) => record.asserted_by is none and cites(record.filtered_by, exception)
    }
}

spec fn cites(citation: Citation?, exception: Exception) -> Bool {
  citation is some(shown)
    and shown.id == exception.id
    and shown.expires == exception.expires
    and match exception.comment {
      some(whole) =>
        shown.comment is some(text) and (text == whole.value or is_cut(text, whole.value))
      none => shown.comment is none
    }
}

spec fn is_cut(text: Str, whole: Str) -> Bool {
  any kept in 0..whole.size { text == whole.first_bytes(kept) + "…" }
}

// Whether the text is JSON that names this id and route, and is faithful to each judgment.
pub spec fn reports(
  text: [u8],
  id: Id,
  route: Route,
  current: Judgment,
  pending: Judgment?,
) -> Bool {
  opaque
  any reply: VerdictReply {
    json.means(text, reply)
      and reply.id == id
      and reply.prefix == route.block
      and reply.asn == route.origin
      and is_faithful(reply.current, current)
      and match pending {
        some(judgment) => reply.pending is some(answer) and is_faithful(answer, judgment)
        none => reply.pending is none
      }
  }
}

// Only a preview has a `pending` judgment. The two get room for equally many other records.
pub fn verdict(id: Id, route: Route, current: Judgment, pending: Judgment? = none) -> Text {
  claim result.size <= 1232
  claim reports(result, id, route, current, pending)

  // A comment that's longer than a datagram can't fit, so it's never worth encoding all of it.
  count = max(current.others.size, pending?.others.size else 0)
  fullest_that_fits(
    count,
    room => verdict_with_room(id, route, current, pending, room, max_reply_size),
  )
    // The first of the others may name the filter that made the route invalid, so it's worth
    // cutting comments for. Later ones aren't.
    else with_comments_cut(limit => verdict_with_room(id, route, current, pending, 1, limit))
    else with_comments_cut(limit => verdict_with_room(id, route, current, pending, 0, limit))
    else panic("ids are short enough to leave room for a deciding record, as replies.tests shows")
}

// Each answer has up to `room` other records, and each comment is cut to `limit` bytes.
fn verdict_with_room(
  id: Id,
  route: Route,
  current: Judgment,
  pending: Judgment?,
  room: Size,
  limit: Size,
) -> Text {
  claim reports(result, id, route, current, pending)

  line(VerdictReply {
    id,
    prefix: route.block,
    asn: route.origin,
    current: trimmed(current, room, limit),
    pending: pending.map(judgment => trimmed(judgment, room, limit)),
  })
}

// `write` makes the reply whose comments are cut to so many bytes. This finds the most that fit, by
// halving, or returns none if no number does.
fn with_comments_cut(write: fn(Size) -> Text) -> Text? {
  // Up to the mark's own size, a lower limit can make a reply longer, so each of those is tried.
  var fitting: Size = cut_mark.size, too_many: Size = max_reply_size
  var reply = write(fitting)
  while reply.size > max_reply_size {
    too_many = fitting
    fitting = try Size.of(fitting - 1)
    reply = write(fitting)
  }

  while fitting + 1 < too_many {
    middle = (fitting + too_many) / 2
    fuller = write(middle)
    if fuller.size > max_reply_size {
      too_many = middle
    } else {
      fitting = middle
      reply = fuller
    }
  }

  reply
}

pub spec fn is_status(text: [u8], id: Id) -> Bool {
  any reply: StatusReply { json.means(text, reply) and reply.id == id }
}

pub fn status(id: Id, snapshot: Snapshot, states: States, now: Moment) -> Text {
  claim is_status(result, id)

  line(StatusReply {
    id,
    authorizations: snapshot.published.contents.index.size,
    authorizations_expired: snapshot.published.contents.count_expired(now),
    authorizations_loaded: snapshot.published.at,
    authorizations_state: states.authorizations,
    filters: snapshot.local.contents.filters.size,
    assertions: snapshot.local.contents.assertions.size,
    exceptions_loaded: snapshot.local.at,
    exceptions_state: states.exceptions,
    routes: snapshot.table.map(loaded => loaded.contents.routes.size),
    routes_loaded: snapshot.table?.at,
    routes_state: snapshot.table.map(_ => states.routes),
  })
}

// Whether the text is JSON that has this id, the whole impact's counts and the changes from `start`
// on, of which there's at least one unless none is left. If it stops short, `next` resumes there.
pub spec fn is_page(text: [u8], id: Id, paged: Paged, start: Size) -> Bool {
  opaque
  impact = paged.impact
  any reply: ImpactReply {
    end = start + reply.changes.size
    json.means(text, reply)
      and reply.id == id
      and reply.routes == impact.route_count
      and reply.to_invalid == impact.to_invalid
      and reply.to_unknown == impact.to_unknown
      and reply.to_valid == impact.to_valid
      and end <= impact.changes.size
      and (every at, record in reply.changes { shows(record, impact.changes[start + at]) })
      and if end < impact.changes.size {
        start < end and reply.next == paged.token(end)
      } else {
        reply.next is none
      }
  }
}

spec fn shows(record: ChangeRecord, change: Change) -> Bool {
  record.prefix == change.route.block
    and record.asn == change.route.origin
    and record.current == change.current
    and record.pending == change.pending
}

// Writes the page whose first change is at `start`.
pub fn page(id: Id, paged: Paged, start: Size) -> Text {
  proved require start <= paged.impact.changes.size
  claim result.size <= 1232
  claim is_page(result, id, paged, start)

  // A change is longer than `next`, so if a page doesn't fit, nor does a last one that's fuller.
  remaining = paged.impact.changes.size - start
  fullest_that_fits(remaining, room => page_with_room(id, paged, start, room))
    else panic("ids are short enough to leave room for a change, as replies.tests shows")
}

// The page has up to `room` changes.
fn page_with_room(id: Id, paged: Paged, start: Size, room: Size) -> Text {
  proved require start <= paged.impact.changes.size and room >= 1
  claim is_page(result, id, paged, start)

  impact = paged.impact
  end = min(start + room, impact.changes.size)
  line(ImpactReply {
    id,
    routes: impact.route_count,
    to_invalid: impact.to_invalid,
    to_unknown: impact.to_unknown,
    to_valid: impact.to_valid,
    changes: impact.changes[start..end].map(change_record),
    next: if end < impact.changes.size { paged.token(end) } else { none },
  })
}

fn change_record(change: Change) -> ChangeRecord {
  Change { route, current, pending } = change
  ChangeRecord { prefix: route.block, asn: route.origin, current, pending }
}

pub spec fn refuses(text: [u8], id: Id) -> Bool {
  any reply: RefusalReply { json.means(text, reply) and reply.id == id }
}

pub fn refusal(id: Id, reason: Refusal) -> Text {
  claim result.size <= 1232 and refuses(result, id)

  (error, message): (Str, Str) = match reason {
    :bad_arguments => ("bad_arguments", "check and preview take ID PREFIX ASN, and status takes ID")
    :bad_prefix => ("bad_prefix", "expected ADDRESS/LENGTH, with no bits set past the length")
    :bad_asn => ("bad_asn", "expected an AS number from 0 to 4294967295")
    :no_pending_file => ("no_pending_file", "there is no pending file")
    :bad_pending_file(why) => ("bad_pending_file", why.first_bytes(max_message_size))
    :slow_pending_file | :canceled_parse => ("bad_pending_file", "it took too long to read")
    :busy_with_previews => ("busy", "too many previews are waiting, so try again")
    :several_tokens => ("bad_arguments", "impact takes ID, or ID TOKEN")
    :no_routes_file => ("no_routes_file", "the server was started without --routes")
    :busy_with_impacts => ("busy", "other impacts are being answered, so try again")
    :bad_token => ("bad_token", "the token isn't for the changes as they are now, so start again")
  }

  error_line(id, error, message)
}

fn error_line(id: Id, error: Str, message: Str) -> Text {
  proved require error.size <= 16 and message.size <= max_message_size
  claim result.size <= 1232
  claim refuses(result, id)

  prove json.quoted(id).size <= 66 by { limit_quoted_size(id) }
  proof limit_quoted_size(error)
  proof limit_quoted_size(message)
  line(RefusalReply { id, error, message })
}

fn line<T: Json>(reply: T) -> Text { json.encode(reply) + "\n" }

proof fn limit_quoted_size(text: [u8]) {
  claim json.quoted(text).size <= 6 * text.size + 2
  claim if every c in text { c >= ' ' and c != '"' and c != '\\' } {
    json.quoted(text).size == text.size + 2
  }
}

// `write` makes the reply that has room for so many of the `count` records in a list. Returns none
// if it doesn't fit with room for one.
fn fullest_that_fits(count: Size, write: fn(Size) -> Text) -> Text? {
  var reply = write(1)
  if reply.size > max_reply_size { return none }

  // Counting up stops after a dozen records, even if there are a million.
  for room in 2..count + 1 {
    fuller = write(room)
    if fuller.size > max_reply_size { break }
    reply = fuller
  }

  reply
}

fn trimmed(judgment: Judgment, room: Size, limit: Size) -> Answer {
  claim is_faithful(result, judgment)

  others = judgment.others.first_items(room)
  Answer {
    verdict: judgment.verdict,
    deciding: judgment.deciding.map(evidence => record_of(evidence, limit)),
    others: others.map(evidence => record_of(evidence, limit)),
    omitted: judgment.others.size - others.size,
  }
}

fn record_of(evidence: Evidence, limit: Size) -> Record {
  Record {
    prefix: evidence.authorization.block,
    asn: evidence.authorization.origin,
    max_length: evidence.authorization.max_length,
    finding: evidence.finding,
    asserted_by: if evidence.standing is :asserted(exception) {
      cite(exception, limit)
    } else {
      none
    },
    filtered_by: if evidence.standing is :filtered(exception) {
      cite(exception, limit)
    } else {
      none
    },
  }
}

fn cite(exception: Exception, limit: Size) -> Citation {
  Citation {
    id: exception.id,
    expires: exception.expires,
    comment: exception.comment.map(comment => shortened(comment.value, limit)),
  }
}

// The mark counts toward the limit, and is all that's left if the limit is 0.
fn shortened(comment: Str, limit: Size) -> Text {
  if comment.size <= limit { return comment }
  comment.first_bytes(max(limit - cut_mark.size, 0)) + cut_mark
}
