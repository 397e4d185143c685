// Hands previews and impacts from the core that takes requests to the one that answers them.
//
// `cores.compute` wouldn't be enough. Its caller's core still frees what the work leaves behind,
// and the last version of the file, which for a million filters takes a tenth of a second.
import semaphore
import server/mailbox
import ./lines
import ./requests { Refusal, Request }

// There's room for both lines to be full, and for thousands more on their way to being refused.
pub const max_referred = 2 * lines.max_length + 4096

pub locked port Referrals = mailbox.Mailbox<Request, Text>

// Each one holds a worker until it's answered, and the other core may fall behind.
pub shared port ReferralPlace = semaphore.Semaphore

// Returns the reply that `previews_and_impacts.serve` gives on its own core.
pub fn refer(request: Request) -> Text fails Refusal {
  proved require request.verb is :preview | :impact

  semaphore.with_permit(ReferralPlace, 0s, () => {
    mailbox.call(Referrals, request, is_read_only: true)
  }) catch _ {
    fail if request.verb is :impact { :busy_with_impacts } else { :busy_with_previews }
  }
}
