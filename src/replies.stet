// Writes replies, each of which is one line of JSON that fits in a datagram.
import format
import json { Json }
import ./exceptions { Exception }
import ./ids { Id }
import ./installed { Snapshot }
import ./requests { Refusal }
import ./routes { Asn, Block, Finding, Route }
import ./verdicts { Evidence, Judgment, Verdict }

// The most that any IPv6 path carries without fragments, which firewalls often drop.
pub const max_reply_size = 1232

data Record {
  prefix: Block,
  asn: Asn,
  max_length: Int,
  finding: Finding,
  asserted_by: Exception?,
  filtered_by: Exception?,
}

Record is Json { casing = :camel }

// A judgment as it's sent. `omitted` counts the records that there was no room for.
data Answer is Json { verdict: Verdict, deciding: Record?, others: List<Record>, omitted: Int }

data CheckReply is Json { id: Id, prefix: Block, asn: Asn, answer: format.Flat<Answer> }
data RefusalReply is Json { id: Id, error: Text, message: Text }

data StatusReply {
  id: Id,
  authorizations: Int,
  authorizations_loaded: Moment,
  filters: Int,
  assertions: Int,
  exceptions_loaded: Moment,
}

StatusReply is Json { casing = :camel }

pub fn check(id: Id, route: Route, judgment: Judgment) -> Text {
  fullest_that_fits(judgment.others.size, room => {
    line(CheckReply {
      id,
      prefix: route.block,
      asn: route.origin,
      answer: format.Flat(trimmed(judgment, room)),
    })
  })
}

pub fn status(id: Id, snapshot: Snapshot) -> Text {
  line(StatusReply {
    id,
    authorizations: snapshot.published.contents.size,
    authorizations_loaded: snapshot.published.at,
    filters: snapshot.local.contents.filters.size,
    assertions: snapshot.local.contents.assertions.size,
    exceptions_loaded: snapshot.local.at,
  })
}

pub fn refusal(id: Id, reason: Refusal) -> Text {
  line(RefusalReply { id, error: reason.name, message: reason.message })
}

fn line<T: Json>(reply: T) -> Text { json.encode(reply) + "\n" }

// `write` makes the reply that has room for so many other records, of which there are `count`.
fn fullest_that_fits(count: Size, write: fn(Size) -> Text) -> Text {
  var reply = write(0)
  if reply.size > max_reply_size {
    panic("ids are short enough to leave room for a deciding record")
  }

  // Counting up stops after a dozen records, even if there are a million.
  for room in 1..count + 1 {
    fuller = write(room)
    if fuller.size > max_reply_size { break }
    reply = fuller
  }

  reply
}

fn trimmed(judgment: Judgment, room: Size) -> Answer {
  kept = judgment.others.first_items(room)
  Answer {
    verdict: judgment.verdict,
    deciding: judgment.deciding.map(record_of),
    others: kept.map(record_of),
    omitted: judgment.others.size - kept.size,
  }
}

fn record_of(evidence: Evidence) -> Record {
  Record {
    prefix: evidence.authorization.block,
    asn: evidence.authorization.origin,
    max_length: evidence.authorization.max_length,
    finding: evidence.finding,
    asserted_by: if evidence.standing is :asserted(exception) { exception } else { none },
    filtered_by: if evidence.standing is :filtered(exception) { exception } else { none },
  }
}
