// Works out the impact of the pending file on the routing table, as the files and the time are now.
import cores
import semaphore
import tasks
import ./installed { Installed }
import ./pages { Paged }
import ./pending
import ./requests { Refusal }

// The most impacts that may be having their turn or waiting for it.
pub const max_in_line = 4096

const max_wait = 1s

// Impacts take turns, so a flood of them takes one core, and one place among the previews.
pub shared port SurveyTurn = semaphore.Semaphore

// Each one that waits holds a worker, so an endless line would leave none for checks.
pub shared port SurveyLine = semaphore.Semaphore

pub fn survey(pending_file: Path?) -> Frozen<Paged> fails Refusal {
  if Installed.snapshot().table is none { fail :no_routes_file }

  semaphore.with_permit(SurveyLine, 0s, () => {
    semaphore.with_permit(SurveyTurn, max_wait, () => survey_in_turn(pending_file))
  }) catch tasks.CancelReason(_) {
    fail :busy_with_impacts
  }
}

fn survey_in_turn(pending_file: Path?) -> Frozen<Paged> fails Refusal {
  // It may wait for the file, and must see whatever expires or is reloaded meanwhile.
  claim before pending.load(_) { Clock.now never called and Installed.snapshot never called }

  proposed = pending.load(pending_file)
  snapshot = Installed.snapshot()
  now = Clock.now()

  // This takes a second or so, and on another core it keeps no check waiting.
  cores.compute(() => Frozen.of(Paged.of(snapshot.impact(proposed.value, now))))
    else fail :busy_with_impacts
}
