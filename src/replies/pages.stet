// The reply to an impact, which is one page of its changes.
part of replies

data ChangeRecord { prefix: Block, asn: Asn, current: Verdict, pending: Verdict }

data ImpactReply {
  id: Id,
  routes: Int,
  to_invalid: Int,
  to_unknown: Int,
  to_valid: Int,
  changes: List<ChangeRecord>,
  next: Text?,
}

ImpactReply is Json { casing = :camel }

// Whether the text is JSON that has this id, the whole impact's counts and the changes from `start`
// on, of which there's at least one unless none is left. If it stops short, `next` resumes there.
pub spec fn is_page(text: [u8], id: Id, paged: Paged, start: Size) -> Bool {
  opaque
  impact = paged.impact
  any reply: ImpactReply {
    end = start + reply.changes.size
    json.means(text, reply)
      and reply.id == id
      and reply.routes == impact.route_count
      and reply.to_invalid == impact.to_invalid
      and reply.to_unknown == impact.to_unknown
      and reply.to_valid == impact.to_valid
      and end <= impact.changes.size
      and (every at, record in reply.changes { shows(record, impact.changes[start + at]) })
      and if end < impact.changes.size {
        start < end and reply.next == paged.token(end)
      } else {
        reply.next is none
      }
  }
}

spec fn shows(record: ChangeRecord, change: Change) -> Bool {
  record.prefix == change.route.block
    and record.asn == change.route.origin
    and record.current == change.current
    and record.pending == change.pending
}

// Writes the page whose first change is at `start`.
pub fn page(id: Id, paged: Paged, start: Size) -> Text {
  proved require start <= paged.impact.changes.size
  claim result.size <= 1232
  claim is_page(result, id, paged, start)

  // A change is longer than `next`, so if a page doesn't fit, nor does a last one that's fuller.
  remaining = paged.impact.changes.size - start
  fullest_that_fits(remaining, room => page_with_room(id, paged, start, room))
    else panic("ids are short enough to leave room for a change, as replies.tests shows")
}

// The page has up to `room` changes.
fn page_with_room(id: Id, paged: Paged, start: Size, room: Size) -> Text {
  proved require start <= paged.impact.changes.size and room >= 1
  claim is_page(result, id, paged, start)

  impact = paged.impact
  end = min(start + room, impact.changes.size)
  line(ImpactReply {
    id,
    routes: impact.route_count,
    to_invalid: impact.to_invalid,
    to_unknown: impact.to_unknown,
    to_valid: impact.to_valid,
    changes: impact.changes[start..end].map(change_record),
    next: if end < impact.changes.size { paged.token(end) } else { none },
  })
}

fn change_record(change: Change) -> ChangeRecord {
  Change { route, current, pending } = change
  ChangeRecord { prefix: route.block, asn: route.origin, current, pending }
}
