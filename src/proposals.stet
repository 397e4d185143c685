// Answers previews and impacts, on a core that answers no checks.
//
// `cores.compute` wouldn't be enough. Its caller's core still frees what the work leaves behind,
// and the last version of the file, which for a million filters takes a tenth of a second.
import semaphore
import server/mailbox
import ./installed { Installed }
import ./pending { LastParse, ParseCache, PlaceInLine, ReadingTurn }
import ./promises { is_answer_to, is_reply_to, may_be_refused }
import ./replies
import ./requests { Refusal, Request }
import ./surveys { LastSurvey, SurveyCache, SurveyLine, SurveyTurn }

// There's room for both lines to be full, and for thousands more on their way to being refused.
pub const max_referred = pending.max_in_line + surveys.max_in_line + 4096

pub locked port Referrals = mailbox.Mailbox<Request, Text>

// Each one holds a worker until it's answered, and the other core may fall behind.
pub shared port ReferralPlace = semaphore.Semaphore

// Returns the reply that `serve` gives on its own core.
pub fn refer(request: Request) -> Text fails Refusal {
  proved require request.verb is :preview | :impact

  semaphore.with_permit(ReferralPlace, 0s, () => {
    mailbox.call(Referrals, request, is_read_only: true)
  }) catch _ {
    fail if request.verb is :impact { :busy_with_impacts } else { :busy }
  }
}

// Runs until it's canceled.
pub fn serve(pending_file: Path?) {
  // Not even a preview or an impact changes what real verdicts come from.
  claim never uses Installed except [Installed.snapshot]

  with LastParse = ParseCache {},
      ReadingTurn = semaphore.Semaphore(1),
      PlaceInLine = semaphore.Semaphore(pending.max_in_line),
      LastSurvey = SurveyCache {},
      SurveyTurn = semaphore.Semaphore(1),
      SurveyLine = semaphore.Semaphore(surveys.max_in_line) {
    mailbox.serve_each(Referrals, request => {
      claim is_reply_to(result, request, pending_file)

      answer(request, pending_file) catch refusal { replies.refusal(request.id, refusal) }
    })
  }
}

fn answer(request: Request, pending_file: Path?) -> Text fails Refusal {
  claim if succeeds { is_answer_to(result, request, pending_file) } else { may_be_refused(request) }

  // A preview may wait for the file, and must see whatever expires or is reloaded meanwhile.
  claim before pending.load(_) {
    if request.verb is :preview { Clock.now never called and Installed.snapshot never called }
  }

  match request.verb {
    :preview => {
      route = request.route()
      proposed = pending.load(pending_file)

      // With one snapshot and one moment, the verdicts differ only by what the file changes.
      snapshot = Installed.snapshot()
      now = Clock.now()
      replies.verdict(
        request.id,
        route,
        snapshot.judge(route, now),
        snapshot.preview(route, proposed.value, now),
      )
    }
    :impact => {
      if request.arguments.size > 1 { fail :several_tokens }
      survey = surveys.obtain(pending_file)
      start = match request.arguments.first() {
        some(token) => survey.paged.position(token) else fail :bad_token
        none => 0
      }

      replies.page(request.id, survey.paged, start)
    }
    :check | :status => panic("only previews and impacts are referred")
  }
}
