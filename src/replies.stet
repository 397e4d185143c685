// Writes replies, each of which is one line of JSON that fits in a datagram. Each kind of reply has
// a part of its own, and this file has what they share.
part replies/verdicts, replies/statuses, replies/pages, replies/refusals

import json { Json }
import ./exceptions { Exception, Expiry }
import ./health { State, States }
import ./ids { Id }
import ./impacts { Change }
import ./installed { Snapshot }
import ./pages { Paged }
import ./requests { Refusal }
import ./routes { Asn, Block, Finding, Route }
import ./verdicts { Evidence, Judgment, Verdict }

// The most that any IPv6 path carries without fragments, which firewalls often drop.
pub const max_reply_size = 1232

fn line<T: Json>(reply: T) -> Text { json.encode(reply) + "\n" }

// `write` makes the reply that has room for so many of the `count` records in a list. Returns none
// if it doesn't fit with room for one.
fn fullest_that_fits(count: Size, write: fn(Size) -> Text) -> Text? {
  var reply = write(1)
  if reply.size > max_reply_size { return none }

  // Counting up stops after a dozen records, even if there are a million.
  for room in 2..count + 1 {
    fuller = write(room)
    if fuller.size > max_reply_size { break }
    reply = fuller
  }

  reply
}
