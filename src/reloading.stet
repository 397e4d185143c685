// Keeps the installed files up to date. Two tasks watch each one, and share its `History`:
// - The loader runs `settings.on_reload`, which calls for a load on SIGHUP, or when the file's
//   size, time or inode number changes. If that load succeeds, it's installed.
// - The auditor hashes the file now and then, since `tar xf` and `cp -p` can keep all three. If it
//   finds a change that the loader missed, it wakes the loader.
//
// The last good version stays in use while a file is damaged, or while its disk hangs.
import cores
import io
import net { Reload }
import settings
import system { LogRecord }
import tasks
import ./fingerprints { Fingerprint }
import ./formats
import ./health { Health, Source }
import ./installed { Installed, Loaded }
import ./loading { Files, Reading }

const check_interval = 1s

// This leaves most of a minute to load a large file.
const audit_interval = 15s

// `on_reload` reads a change that it can see within two of its checks.
const settling_time = 3s

locked port Watched = History { history, begin_read, end_read, add_missed_change }

// What's known of one file. `latest` is of the loader's last read, even if the file was damaged,
// and is none if that read failed or is still going on.
data History {
  at_start: Fingerprint?,
  latest: Fingerprint?,
  reads: Int = 0,  // since the start
  missed_changes: Int = 0,
}

fn History.history(self) -> History { self }

fn History.begin_read(edit self) {
  @reads += 1
  @latest = none
}

fn History.end_read(edit self, fingerprint: Fingerprint?) { @latest = fingerprint }

fn History.add_missed_change(edit self) { @missed_changes += 1 }

// `on_reload` begins by reading the file, even if nobody has touched it since the server loaded it.
fn History.is_untouched(self) -> Bool {
  @reads == 1 and @latest is not none and @latest == @at_start
}

// Reloads each file when it changes, or on SIGHUP, until it's canceled. They're watched separately,
// so that a slip in the exceptions doesn't hold up new authorizations.
pub fn watch(files: Files) {
  // Only the whole of a well-formed file is ever installed, and only from its own path.
  claim before Installed.set_published(loaded) {
    loading.holds_authorizations(files.authorizations, loaded.contents.value)
  }

  claim before Installed.set_local(loaded) {
    files.exceptions is some(path) and formats.was_read_from(path, loaded.contents.value)
  }

  claim before Installed.set_table(loaded) {
    files.routes is some(path) and loading.holds_routes(path, loaded.contents.value)
  }

  _ = tasks.all(
    () => watch_file(:authorizations, files.authorizations, Reading.to_published, loaded => {
      _ = Installed.set_published(loaded)
    }),
    () => {
      path = files.exceptions else return
      watch_file(:exceptions, path, Reading.to_local, loaded => { _ = Installed.set_local(loaded) })
    },
    () => {
      path = files.routes else return
      watch_file(:routes, path, Reading.to_table, loaded => { _ = Installed.set_table(loaded) })
    },
  )
}

fn watch_file<T: Owned>(
  source: Source,
  path: Path,
  parse: concurrent fn(Reading) -> Loaded<T> fails settings.Invalid,
  install: concurrent fn(take Loaded<T>),
) {
  at_start = installed_fingerprint(source)

  // allow(per-core-state): Only this file's two tasks use it.
  with Watched = History { at_start, latest: at_start } {
    tasks.cancel_when(
      () => without_blocking(() => run_loader(source, path, parse, install)),
      () => without_blocking(() => run_auditor(source, path)),
    )
  }
}

// A disk that hangs holds up only the task that runs `work`, which ends when it's canceled.
fn without_blocking(work: concurrent fn()) {
  cores.without_blocking(work) catch cores.Interrupted(_) {}
}

// The caller mustn't hold the snapshot itself, which would keep the first files in memory for good.
fn installed_fingerprint(source: Source) -> Fingerprint? {
  snapshot = Installed.snapshot()
  match source {
    :authorizations => snapshot.published.fingerprint
    :exceptions => snapshot.local.fingerprint
    :routes => snapshot.table?.fingerprint
  }
}

// `on_reload` has no hook for when it looks at the file. So all of its time counts as on the disk,
// except while it rests or calls for a load.
fn run_loader<T: Owned>(
  source: Source,
  path: Path,
  parse: concurrent fn(Reading) -> Loaded<T> fails settings.Invalid,
  install: concurrent fn(take Loaded<T>),
) {
  health.on_disk(source, :loader, () => {
    report_if_emptied(source, path)
    with Log, Reload = Hooks { source } {
      settings.on_reload(
        [path],
        check_interval,
        is_sighup => health.off_disk(
          source,
          :loader,
          () => load_newer(source, path, parse, is_sighup),
        ),
        newer => {
          if take newer is some(loaded) { install(loaded) }
          Health.set_failed(source, false)
        },
      )
    }
  })
}

// `on_reload` leaves alone a file that's empty when it begins, but this one loaded before that.
fn report_if_emptied(source: Source, path: Path) {
  stat = io.stat(path) catch _ { return }
  if stat is some(found) and found.kind is :file and found.size == 0 {
    Log.line("{source.option}: {path.display()}: it's empty, so the last good version stays")
    Health.set_failed(source, true)
  }
}

// Returns none if the installed version stays, and so keeps its time of loading.
fn load_newer<T: Owned>(
  source: Source,
  path: Path,
  parse: concurrent fn(Reading) -> Loaded<T> fails settings.Invalid,
  is_sighup: Bool,
) -> Loaded<T>? {
  {
    Watched.begin_read()
    reading = loading.read_file(source, path)
    Watched.end_read(reading.fingerprint)

    loaded = parse(reading)
    if Watched.history().is_untouched() and not is_sighup { none } else { some(loaded) }
  } catch e {
    Health.set_failed(source, true)
    fail e
  }
}

// Hooks into `on_reload` by the two ports that it calls.
data Hooks { source: Source }

// It fails some reloads without asking for the file to be read, as when the file is newly empty or
// keeps changing, and only its log says so.
Hooks is Log {
  forward line, is_enabled

  fn record(self, record: LogRecord) {
    if record.level is some(:error) { Health.set_failed(@source, true) }
    Log.record(record)
  }
}

// It rests by waiting for SIGHUP, which is the only way to make it load a file that looks the same.
// So each change that it missed counts as one more SIGHUP.
Hooks is Reload {
  fn wait(self, seen: Int) -> Reload.wait {
    extra = Watched.history().missed_changes
    outcome = health.off_disk(@source, :loader, () => Reload.wait(seen - extra))
    if outcome is :again(count) { :again(count + extra) } else { outcome }
  }
}

fn run_auditor(source: Source, path: Path) {
  while tasks.sleep(audit_interval) is :woke {
    // The loader reports a file that can't be read.
    was_missed = has_missed_change(source, path) catch io.Error(_) { false }
    if was_missed { Watched.add_missed_change() }
  }
}

fn has_missed_change(source: Source, path: Path) -> Bool {
  known = Watched.history().latest
  stat = health.on_disk(source, :auditor, () => io.stat(path)) else return false

  // A pipe can only be read once, and `on_reload` can see that a file was emptied.
  if stat.kind is not :file or stat.size == 0 { return false }

  digest = fingerprints.digest_of(health.on_disk(source, :auditor, () => io.read(path)))
  if digest is none or digest == known?.digest { return false }

  // A file that's still being written mustn't be loaded early, nor one that was seen loaded twice.
  tasks.sleep(settling_time) is :woke
    and health.on_disk(source, :auditor, () => io.stat(path)) == stat
    and Watched.history().latest == known
}
