// Finds the changes to a file that `settings.on_reload` misses, since it goes only by size, time
// and inode number. `tar xf` and `cp -p` can keep all three.
import cores
import io
import sha256
import tasks
import ./health { Source }

// This leaves most of a minute to load a large file.
const interval = 15s

// `on_reload` reads a change that it can see within two of its checks.
const settling_time = 3s

// What one read of a file found.
pub data Reading { stat: io.Stat?, digest: [u8; 32] }

pub locked port Audits = Ledger { last_loaded, set_last_loaded, request_reload, count_requests }

// `last_loaded` is of the latest try, even if the file was damaged. It's none if the read failed.
data Entry { last_loaded: Reading? = none, requests: Int = 0 }

pub type Ledger { files: [Entry; 3] = [Entry {}; 3] }

pub fn Ledger.new() -> Ledger { Ledger {} }

pub fn Ledger.last_loaded(self, source: Source) -> Reading? { @files[Int(source)].last_loaded }

pub fn Ledger.set_last_loaded(edit self, source: Source, reading: Reading?) {
  @files[Int(source)].last_loaded = reading
}

pub fn Ledger.request_reload(edit self, source: Source) { @files[Int(source)].requests += 1 }

pub fn Ledger.count_requests(self, source: Source) -> Int { @files[Int(source)].requests }

// Reads a file that's about to be parsed, and notes what it held for later audits.
pub fn read_to_load(source: Source, path: Path) -> List<u8> {
  Audits.set_last_loaded(source, none)
  (stat, bytes) =
    health.on_disk(source, :loader, () => (io.stat(path) catch _ { none }, io.read(path)))
  Audits.set_last_loaded(source, digest_of(bytes).map(digest => Reading { stat, digest }))
  bytes
}

// Audits the file until it's canceled. If its disk hangs, only this task waits for it.
pub fn watch(source: Source, path: Path) {
  cores.without_blocking(() => {
    while tasks.sleep(interval) is :woke {
      // The loader reports a file that can't be read.
      was_missed = has_missed_change(source, path) catch io.Error(_) { false }
      if was_missed { Audits.request_reload(source) }
    }
  }) catch cores.Interrupted(_) {}
}

fn has_missed_change(source: Source, path: Path) -> Bool {
  loaded = Audits.last_loaded(source)
  stat = health.on_disk(source, :auditor, () => io.stat(path)) else return false

  // A pipe can only be read once, and `on_reload` can see that a file was emptied.
  if stat.kind is not :file or stat.size == 0 { return false }

  digest = digest_of(health.on_disk(source, :auditor, () => io.read(path))) else return false
  if digest == loaded?.digest { return false }

  // A file that's still being written mustn't be loaded early, nor one that was seen loaded twice.
  tasks.sleep(settling_time) is :woke
    and health.on_disk(source, :auditor, () => io.stat(path)) == stat
    and Audits.last_loaded(source) == loaded
}

// Returns none if it's canceled.
fn digest_of(bytes: [u8]) -> [u8; 32]? { cores.compute(() => sha256.sha256(bytes)) }
