// A line in which requests take turns, one at a time. Previews have one, and impacts another.
import semaphore { Request, Response, Semaphore }
import tasks
import ./requests { Refusal }

// The most requests that may be having their turn or waiting for it. An endless line would leave no
// room for the other one.
pub const max_length = 4096

const max_wait = 1s

pub port type Line { places: Semaphore, turn: Semaphore }

pub fn Line.new() -> Line { Line { places: Semaphore(max_length), turn: Semaphore(1) } }

internal fn Line.handle_place(edit self, request: Request) -> Response { @places.handle(request) }

internal fn Line.handle_turn(edit self, request: Request) -> Response { @turn.handle(request) }

// Runs `work` when its turn comes. Fails with `busy` if the line is full or the wait is too long.
pub fn take_turn<T: Owned>(line: port Line, busy: Refusal, work: fn() -> T fails Refusal) -> T
    fails Refusal {
  semaphore.with_permit_from(request => line.handle_place(request), 0s, () => {
    semaphore.with_permit_from(request => line.handle_turn(request), max_wait, work)
  }) catch tasks.CancelReason(_) {
    fail busy
  }
}
