// Whether each installed file is ok, failed or stalled, for `status` and the log. The tasks that
// read the files say how they're doing here, and nothing here makes them do anything.
import tasks

const check_interval = 1s

// A longer wait for a file's disk is a stall.
const max_wait = 5s

pub table Source | option: Literal {
  authorizations | "--authorizations"
  exceptions     | "--exceptions"
  routes         | "--routes"
}

pub type State = ok | failed | stalled

pub data States { authorizations: State, exceptions: State, routes: State }

pub locked port Health = Board { states, set_failed, set_disk, notice_stall }

// The tasks that read each file.
pub type Reader = loader | auditor

// What one of them is doing about its disk.
pub type DiskUse = idle | waiting(since: MonotonicTime) | stalled

data Progress { has_failed: Bool = false, disk: [DiskUse; 2] = [:idle; 2] }

fn Progress.is_stalled(self) -> Bool { @disk.any(usage => usage is :stalled) }

fn Progress.state(self) -> State {
  if @is_stalled() { return :stalled }
  if @has_failed { :failed } else { :ok }
}

pub type Board { files: [Progress; 3] = [Progress {}; 3] }

pub fn Board.new() -> Board { Board {} }

pub fn Board.states(self) -> States {
  States {
    authorizations: @files[Int(Source.authorizations)].state(),
    exceptions: @files[Int(Source.exceptions)].state(),
    routes: @files[Int(Source.routes)].state(),
  }
}

pub fn Board.set_failed(edit self, source: Source, has_failed: Bool) {
  @files[Int(source)].has_failed = has_failed
}

pub fn Board.set_disk(edit self, source: Source, reader: Reader, disk: DiskUse) {
  @files[Int(source)].disk[Int(reader)] = disk
}

// Returns true once for each stall, even if both readers are caught in it.
pub fn Board.notice_stall(edit self, source: Source, now: MonotonicTime) -> Bool {
  edit file = @files[Int(source)]
  was_stalled = file.is_stalled()
  for edit usage in file.disk {
    if usage is :waiting(since) and now - since > max_wait { usage = :stalled }
  }

  file.is_stalled() and not was_stalled
}

// The reader counts as waiting for the file's disk while `work` runs, so that a long run is a
// stall.
pub fn on_disk<T: Owned, E>(source: Source, reader: Reader, work: fn() -> T fails E) -> T fails E {
  begin_wait(source, reader)
  ending_with(() => end_wait(source, reader), work)
}

// Inside `on_disk`, runs work that may take long without being a stall. A new wait begins after it.
pub fn off_disk<T: Owned, E>(source: Source, reader: Reader, work: fn() -> T fails E) -> T fails E {
  end_wait(source, reader)
  ending_with(() => begin_wait(source, reader), work)
}

fn begin_wait(source: Source, reader: Reader) {
  Health.set_disk(source, reader, :waiting(Clock.monotonic()))
}

fn end_wait(source: Source, reader: Reader) { Health.set_disk(source, reader, :idle) }

// Calls `finish` after `work`, even if that fails.
fn ending_with<T: Owned, E>(finish: fn(), work: fn() -> T fails E) -> T fails E {
  outcome = work() catch e {
    finish()
    fail e
  }

  finish()
  outcome
}

// Notices and logs each stall, until it's canceled. The task that's waiting for the disk can't.
pub fn report_stalls(paths: [(Source, Path)]) {
  while tasks.sleep(check_interval) is :woke {
    for (source, path) in paths {
      if Health.notice_stall(source, Clock.monotonic()) {
        Log.line("{source.option}: {path.display()}: stalled, waiting for its disk")
      }
    }
  }
}
