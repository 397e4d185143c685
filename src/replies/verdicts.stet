// The reply to a check or a preview, whose evidence is trimmed to fit.
part of replies

// Ends a comment that there was only room for the start of.
const cut_mark = "…"

// An exception as it's sent.
data Citation { id: Id, expires: Expiry, comment: Text? }

data Record {
  prefix: Block,
  asn: Asn,
  max_length: Int,
  finding: Finding,
  asserted_by: Citation?,
  filtered_by: Citation?,
}

Record is Json { casing = :camel }

// A judgment as it's sent. `omitted` counts the records that there was no room for.
data Answer is Json { verdict: Verdict, deciding: Record?, others: List<Record>, omitted: Int }

data VerdictReply is Json { id: Id, prefix: Block, asn: Asn, current: Answer, pending: Answer? }

// Whether an answer has the judgment's verdict and deciding record, drops others only from the end,
// and counts those that it drops. It may drop them all.
spec fn is_faithful(answer: Answer, judgment: Judgment) -> Bool {
  answer.verdict == judgment.verdict
    and answer.omitted >= 0
    and answer.others.size + answer.omitted == judgment.others.size
    and (every at, record in answer.others { describes(record, judgment.others[at]) })
    and match judgment.deciding {
      some(evidence) => answer.deciding is some(record) and describes(record, evidence)
      none => answer.deciding is none
    }
}

spec fn describes(record: Record, evidence: Evidence) -> Bool {
  record.prefix == evidence.authorization.block
    and record.asn == evidence.authorization.origin
    and record.max_length == evidence.authorization.max_length
    and record.finding == evidence.finding
    and match evidence.standing {
      :published => record.asserted_by is none and record.filtered_by is none
      :asserted(exception) => cites(record.asserted_by, exception) and record.filtered_by is none
      :filtered(exception) => record.asserted_by is none and cites(record.filtered_by, exception)
    }
}

spec fn cites(citation: Citation?, exception: Exception) -> Bool {
  citation is some(shown)
    and shown.id == exception.id
    and shown.expires == exception.expires
    and match exception.comment {
      some(whole) =>
        shown.comment is some(text) and (text == whole.value or is_cut(text, whole.value))
      none => shown.comment is none
    }
}

spec fn is_cut(text: Str, whole: Str) -> Bool {
  any kept in 0..whole.size { text == whole.first_bytes(kept) + "…" }
}

// Whether the text is JSON that names this id and route, and is faithful to each judgment.
pub spec fn reports(
  text: [u8],
  id: Id,
  route: Route,
  current: Judgment,
  pending: Judgment?,
) -> Bool {
  opaque
  any reply: VerdictReply {
    json.means(text, reply)
      and reply.id == id
      and reply.prefix == route.block
      and reply.asn == route.origin
      and is_faithful(reply.current, current)
      and match pending {
        some(judgment) => reply.pending is some(answer) and is_faithful(answer, judgment)
        none => reply.pending is none
      }
  }
}

// Only a preview has a `pending` judgment. The two get room for equally many other records.
pub fn verdict(id: Id, route: Route, current: Judgment, pending: Judgment? = none) -> Text {
  claim result.size <= 1232
  claim reports(result, id, route, current, pending)

  count = max(current.others.size, pending?.others.size else 0)

  // Comments are tried whole first, though one that's longer than a datagram can't fit, and isn't
  // worth encoding in full. The first of the others may name the filter that made the route
  // invalid, so it's worth cutting comments for. Later ones aren't.
  fullest_that_fits(
    count,
    room => verdict_with_room(id, route, current, pending, room, max_reply_size),
  )
    else with_comments_cut(limit => verdict_with_room(id, route, current, pending, 1, limit))
    else with_comments_cut(limit => verdict_with_room(id, route, current, pending, 0, limit))
    else panic("ids are short enough to leave room for a deciding record, as replies.tests shows")
}

// Each answer has up to `room` other records, and each comment is cut to `limit` bytes.
fn verdict_with_room(
  id: Id,
  route: Route,
  current: Judgment,
  pending: Judgment?,
  room: Size,
  limit: Size,
) -> Text {
  claim reports(result, id, route, current, pending)

  line(VerdictReply {
    id,
    prefix: route.block,
    asn: route.origin,
    current: trimmed(current, room, limit),
    pending: pending.map(judgment => trimmed(judgment, room, limit)),
  })
}

// `write` makes the reply whose comments are cut to so many bytes. This finds the most that fit, by
// halving, or returns none if no number does.
fn with_comments_cut(write: fn(Size) -> Text) -> Text? {
  // Up to the mark's own size, a lower limit can make a reply longer, so each of those is tried.
  var fitting: Size = cut_mark.size, too_many: Size = max_reply_size
  var reply = write(fitting)
  while reply.size > max_reply_size {
    too_many = fitting
    fitting = try Size.of(fitting - 1)
    reply = write(fitting)
  }

  while fitting + 1 < too_many {
    middle = (fitting + too_many) / 2
    fuller = write(middle)
    if fuller.size > max_reply_size {
      too_many = middle
    } else {
      fitting = middle
      reply = fuller
    }
  }

  reply
}

fn trimmed(judgment: Judgment, room: Size, limit: Size) -> Answer {
  claim is_faithful(result, judgment)

  others = judgment.others.first_items(room)
  Answer {
    verdict: judgment.verdict,
    deciding: judgment.deciding.map(evidence => record_of(evidence, limit)),
    others: others.map(evidence => record_of(evidence, limit)),
    omitted: judgment.others.size - others.size,
  }
}

fn record_of(evidence: Evidence, limit: Size) -> Record {
  Record {
    prefix: evidence.authorization.block,
    asn: evidence.authorization.origin,
    max_length: evidence.authorization.max_length,
    finding: evidence.finding,
    asserted_by: if evidence.standing is :asserted(exception) {
      cite(exception, limit)
    } else {
      none
    },
    filtered_by: if evidence.standing is :filtered(exception) {
      cite(exception, limit)
    } else {
      none
    },
  }
}

fn cite(exception: Exception, limit: Size) -> Citation {
  Citation {
    id: exception.id,
    expires: exception.expires,
    comment: exception.comment.map(comment => shortened(comment.value, limit)),
  }
}

// The mark counts toward the limit, and is all that's left if the limit is 0.
fn shortened(comment: Str, limit: Size) -> Text {
  if comment.size <= limit { return comment }
  comment.first_bytes(max(limit - cut_mark.size, 0)) + cut_mark
}
