// Writes replies, each of which is one line of JSON.
import json { Json }
import ./requests { Id, Refusal }
import ./routes { Asn, Block, Route }
import ./verdicts { Verdict }

data CheckReply is Json { id: Id, prefix: Block, asn: Asn, verdict: Verdict }
data RefusalReply is Json { id: Id, error: Text, message: Text }

fn line<T: Json>(reply: T) -> Text { json.encode(reply) + "\n" }

pub fn check(id: Id, route: Route, verdict: Verdict) -> Text {
  line(CheckReply { id, prefix: route.block, asn: route.origin, verdict })
}

pub fn refusal(id: Id, reason: Refusal) -> Text {
  line(RefusalReply { id, error: reason.name, message: reason.message })
}
