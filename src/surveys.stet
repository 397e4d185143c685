// Works out the impact of the pending file on the routing table, as the files and the time are now.
import cores
import semaphore
import tasks
import ./exceptions { Exceptions }
import ./installed { Installed, Snapshot }
import ./pages { Paged }
import ./pending
import ./requests { Refusal }

// The most impacts that may be having their turn or waiting for it.
pub const max_in_line = 4096

const max_wait = 1s

// Impacts take turns, so a flood of them takes one core, and one place among the previews.
pub shared port SurveyTurn = semaphore.Semaphore

// Each one that waits holds a worker, so an endless line would leave none for checks.
pub shared port SurveyLine = semaphore.Semaphore

// An impact, and which files it's of. Holding the snapshot itself would keep an old export in
// memory.
pub type Survey { pub readonly paged: Paged, version: Int, proposed: Frozen<Exceptions> }

fn Survey.of(snapshot: Snapshot, proposed: Frozen<Exceptions>, now: Moment) -> Survey {
  paged = Paged.of(snapshot.impact(proposed.value, now))
  Survey { paged, version: snapshot.version, proposed }
}

fn Survey.holds_for(self, snapshot: Snapshot, proposed: Exceptions, now: Moment) -> Bool {
  @version == snapshot.version and @paged.impact.holds_at(now) and @proposed.is_same_as(proposed)
}

// Saves going through the whole table again for each page.
pub shared port LastSurvey = SurveyCache { get, put }

pub data SurveyCache { latest: Frozen<Survey>? = none }

pub fn SurveyCache.get(self) -> Frozen<Survey>? { @latest }

pub fn SurveyCache.put(edit self, take survey: Frozen<Survey>) { @latest = survey }

pub fn obtain(pending_file: Path?) -> Frozen<Survey> fails Refusal {
  if Installed.snapshot().table is none { fail :no_routes_file }

  semaphore.with_permit(SurveyLine, 0s, () => {
    semaphore.with_permit(SurveyTurn, max_wait, () => recall_or_make(pending_file))
  }) catch tasks.CancelReason(_) {
    fail :busy_with_impacts
  }
}

fn recall_or_make(pending_file: Path?) -> Frozen<Survey> fails Refusal {
  // It may wait for the file, and must see whatever expires or is reloaded meanwhile.
  claim before pending.load(_) { Clock.now never called and Installed.snapshot never called }

  proposed = pending.load(pending_file)
  snapshot = Installed.snapshot()
  now = Clock.now()
  if LastSurvey.get() is some(latest) and latest.holds_for(snapshot, proposed.value, now) {
    return latest
  }

  // This takes a second or so, and on another core it keeps no check waiting.
  survey =
    cores.compute(() => Frozen.of(Survey.of(snapshot, proposed, now))) else fail :busy_with_impacts
  LastSurvey.put(survey)
  survey
}
