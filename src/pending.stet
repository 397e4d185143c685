// The pending file, which is a proposed replacement for the exceptions file.
//
// It's read for every preview, and a bad one is refused. Falling back on the last good version, as
// for the installed files, would show an engineer the effect of a file that they no longer have.
import io
import semaphore
import tasks
import ./exceptions { Exceptions }
import ./formats
import ./requests { Refusal }

const max_wait = 1s

// Previews take turns to read the file, or each one in a burst would hold its own copy in memory.
pub shared port ReadingTurn = semaphore.Semaphore

type Parsed = good(Frozen<Exceptions>) | bad(reason: Text)

// Saves parsing the same bytes again, as when a tool previews a whole routing table.
pub shared port LastParse = ParseCache { get, put }

pub data ParseCache { entry: (List<u8>, Parsed)? = none }

pub fn ParseCache.get(self, bytes: [u8]) -> Parsed? {
  (source, parsed) = try @entry
  if source == bytes { parsed } else { none }
}

pub fn ParseCache.put(edit self, take bytes: List<u8>, take parsed: Parsed) {
  @entry = (bytes, parsed)
}

pub fn load(file: Path?) -> Frozen<Exceptions> fails Refusal {
  path = file else fail :no_pending_file
  semaphore.with_permit(
    ReadingTurn,
    max_wait,
    () => read_and_parse(path),
  ) catch tasks.CancelReason(_) {
    fail :busy
  }
}

fn read_and_parse(path: Path) -> Frozen<Exceptions> fails Refusal {
  bytes = io.read(path) catch e {
    if e.reason is :missing { fail :no_pending_file }
    fail :bad_pending_file("it can't be read: {e.reason}")
  }

  match LastParse.get(bytes) else parse_and_remember(bytes) {
    :good(proposed) => proposed
    :bad(reason) => fail :bad_pending_file(reason)
  }
}

fn parse_and_remember(take bytes: List<u8>) -> Parsed {
  parsed = Parsed.good(Frozen.of(formats.parse_exceptions(bytes))) catch e { :bad("{e.reason}") }
  LastParse.put(bytes, parsed)
  parsed
}
