// Who gets a reply and what it has to say, from the words of the request and the files that were
// read. The server claims this of each datagram that it sends.
import addr
import net
import server/mailbox
import ./exceptions { Exceptions }
import ./formats
import ./installed { Installed, Snapshot }
import ./kept_impacts { KeptImpact }
import ./pending_files
import ./referrals
import ./replies
import ./requests { Request }
import ./routes { Route }
import ./verdicts { Judgment }

// Whether the sender is in 127.0.0.0/8, at ::1, or in a network that's allowed.
pub spec fn is_welcome(sender: net.Peer, allowed: [addr.Net]) -> Bool {
  endpoint = sender.endpoint() else return false
  (endpoint.address is :v4(bits) and 0x7f00_0000 <= bits <= 0x7fff_ffff)
    or endpoint.address == :v6(0, 1)
    or any network in allowed { network.contains(endpoint.address) }
}

pub spec fn is_reply_to(reply: [u8], request: Request, pending_file: Path?) -> Bool {
  is_answer_to(reply, request, pending_file)
    or (may_be_refused(request) and replies.refuses(reply, request.id) and reply.size <= 1232)
}

// The core that takes requests is given no pending file, and without one no text is an answer to a
// preview or an impact. So these two say that it answers only checks and statuses by itself, though
// it may refuse a request that it couldn't refer.
pub spec fn is_direct_answer(reply: [u8], request: Request) -> Bool {
  is_answer_to(reply, request, pending_file: none)
}

pub spec fn is_direct_reply(reply: [u8], request: Request) -> Bool {
  is_reply_to(reply, request, pending_file: none)
}

// Whether the other core gave this reply to this very request. Each of its replies meets
// `is_reply_to`.
pub spec fn is_referred_reply(reply: [u8], request: Request) -> Bool {
  request.verb is :preview | :impact
    and any mailbox.call<Request, Text>(_, referred, _) returned text {
      referred == request and text == reply
    }
}

// A well-formed check is never refused, and a preview is only for the sake of the pending file.
// An impact is only if its changes can't be had, or its token isn't one of theirs. Either is if the
// other core can't take it.
pub spec fn may_be_refused(request: Request) -> Bool {
  is_malformed = every route: Route { not requests.names_route(request.arguments, route) }
  match request.verb {
    :check => is_malformed
    :preview => is_malformed or pending_files.load failed _ or referrals.refer failed _
    :impact => request.arguments.size > 1
      or kept_impacts.obtain failed _
      or referrals.refer failed _
      or has_bad_token(request)
    :status => not request.arguments.is_empty()
  }
}

spec fn has_bad_token(request: Request) -> Bool {
  request.arguments.size == 1 and any kept_impacts.obtain(_) returned kept {
    every start: Size {
      start >= kept.paged.impact.changes.size or kept.paged.token(start) != request.arguments[0]
    }
  }
}

pub spec fn is_answer_to(reply: [u8], request: Request, pending_file: Path?) -> Bool {
  if request.verb is :status {
    replies.is_status(reply, request.id)
  } else if request.verb is :impact {
    reply.size <= 1232 and has_changes(reply, request, pending_file)
  } else {
    reply.size <= 1232 and any route: Route {
      requests.names_route(request.arguments, route)
        and has_verdicts(reply, request, route, pending_file)
    }
  }
}

// The page starts at the first change, or where the request's token is for.
spec fn has_changes(reply: [u8], request: Request, pending_file: Path?) -> Bool {
  any kept: KeptImpact {
    kept.is_current(pending_file) and match request.arguments[..] {
      [] => replies.is_page(reply, request.id, kept.paged, 0)
      [token] => any start: Size {
        kept.paged.token(start) == token and replies.is_page(reply, request.id, kept.paged, start)
      }
      else => false
    }
  }
}

// Both verdicts come from one snapshot of what's installed and one reading of the clock.
spec fn has_verdicts(reply: [u8], request: Request, route: Route, pending_file: Path?) -> Bool {
  any Installed.snapshot() returned snapshot {
    any Clock.now() returned now {
      any current: Judgment {
        is_judged(current, route, snapshot, snapshot.local.contents.value, now)
          and if request.verb is :check {
            replies.reports(reply, request.id, route, current, none)
          } else {
            any foretold: Judgment {
              is_foretold(foretold, route, snapshot, pending_file, now)
                and replies.reports(reply, request.id, route, current, foretold)
            }
          }
      }
    }
  }
}

// An installed exceptions file meets `was_read_from` too, so this is what a check would then give.
spec fn is_foretold(
  judgment: Judgment,
  route: Route,
  snapshot: Snapshot,
  pending_file: Path?,
  now: Moment,
) -> Bool {
  pending_file is some(path) and any proposed: Exceptions {
    formats.was_read_from(path, proposed) and is_judged(judgment, route, snapshot, proposed, now)
  }
}

// The rules fix the verdict. Naming `judge` as well fixes the evidence, so that a check and a
// preview can't differ in that either.
spec fn is_judged(
  judgment: Judgment,
  route: Route,
  snapshot: Snapshot,
  local: Exceptions,
  now: Moment,
) -> Bool {
  published = snapshot.published.contents.index
  verdicts.keeps_the_rules(judgment, route, published, local, now)
    and verdicts.judge(route, published, local, now) returns _
    and verdicts.judge(route, published, local, now) == judgment
}
