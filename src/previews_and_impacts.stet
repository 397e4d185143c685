// Answers previews and impacts, on a core that answers no checks. referrals.stet brings them here.
import server/mailbox
import ./caches
import ./installed { Installed }
import ./kept_impacts { ImpactLine, LastImpact }
import ./lines { Line }
import ./pending_files { LastParse, PreviewLine }
import ./promises { is_answer_to, is_reply_to, may_be_refused }
import ./referrals { Referrals }
import ./replies
import ./requests { Refusal, Request }

// Runs until it's canceled.
pub fn serve(pending_file: Path?) {
  // Not even a preview or an impact changes what real verdicts come from.
  claim never uses Installed except [Installed.snapshot]

  with PreviewLine = Line(),
      LastParse = caches.empty(),
      ImpactLine = Line(),
      LastImpact = caches.empty() {
    mailbox.serve_each(Referrals, request => {
      claim is_reply_to(result, request, pending_file)

      answer(request, pending_file) catch refusal { replies.refusal(request.id, refusal) }
    })
  }
}

fn answer(request: Request, pending_file: Path?) -> Text fails Refusal {
  claim if succeeds { is_answer_to(result, request, pending_file) } else { may_be_refused(request) }

  // A preview may wait for the file, and must see whatever expires or is reloaded meanwhile.
  claim before pending_files.load(_) {
    if request.verb is :preview { Clock.now never called and Installed.snapshot never called }
  }

  match request.verb {
    :preview => {
      route = request.route()
      proposed = pending_files.load(pending_file)

      // With one snapshot and one moment, the verdicts differ only by what the file changes.
      snapshot = Installed.snapshot()
      now = Clock.now()
      replies.verdict(
        request.id,
        route,
        snapshot.judge(route, now),
        snapshot.preview(route, proposed.value, now),
      )
    }
    :impact => {
      if request.arguments.size > 1 { fail :several_tokens }
      kept = kept_impacts.obtain(pending_file)
      start = match request.arguments.first() {
        some(token) => kept.paged.position(token) else fail :bad_token
        none => 0
      }

      replies.page(request.id, kept.paged, start)
    }
    :check | :status => panic("only previews and impacts are referred")
  }
}
