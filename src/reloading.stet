// Reloads the installed files.
import cores
import io
import net { Reload }
import settings
import system { LogRecord }
import tasks
import ./audits { Audits }
import ./formats
import ./health { Health, Source }
import ./installed { Installed }
import ./loading { Files }

const check_interval = 1s

// Reloads each file when it changes, or on SIGHUP, until it's canceled. They're watched separately,
// so that a slip in the exceptions doesn't hold up new authorizations.
pub fn watch(files: Files) {
  // Only the whole of a well-formed file is ever installed, and only from its own path.
  claim before Installed.set_published(loaded) {
    loading.holds_authorizations(files.authorizations, loaded.contents.value)
  }

  claim before Installed.set_local(loaded) {
    files.exceptions is some(path) and formats.was_read_from(path, loaded.contents.value)
  }

  claim before Installed.set_table(loaded) {
    files.routes is some(path) and loading.holds_routes(path, loaded.contents.value)
  }

  _ = tasks.all(
    () => watch_file(:authorizations, files.authorizations, loading.load_published, loaded => {
      _ = Installed.set_published(loaded)
    }),
    () => {
      path = files.exceptions else return
      watch_file(:exceptions, path, loading.load_local, loaded => {
        _ = Installed.set_local(loaded)
      })
    },
    () => {
      path = files.routes else return
      watch_file(:routes, path, loading.load_table, loaded => { _ = Installed.set_table(loaded) })
    },
  )
}

fn watch_file<T: Owned>(
  source: Source,
  path: Path,
  reload: concurrent fn(Path) -> T fails settings.Invalid | io.Error,
  install: concurrent fn(take T),
) {
  tasks.cancel_when(
    () => keep_loaded(source, path, reload, install),
    () => audits.watch(source, path),
  )
}

// If the file's disk hangs, only this task waits for it, and the last good version stays in use.
fn keep_loaded<T: Owned>(
  source: Source,
  path: Path,
  reload: concurrent fn(Path) -> T fails settings.Invalid | io.Error,
  install: concurrent fn(take T),
) {
  // `on_reload` looks at the file whenever it isn't resting or having it loaded.
  cores.without_blocking(() => health.on_disk(source, :loader, () => {
    // `on_reload` leaves alone a file that's empty when it begins, but this one loaded before that.
    if was_emptied(path) {
      Log.line("{source.option}: {path.display()}: it's empty, so the last good version stays")
      Health.set_failed(source, true)
    }

    // Its first check reads the file even if nobody has touched it since it was loaded.
    var at_start = Audits.last_loaded(source)
    with Log, Reload = Observer { source } {
      settings.on_reload(
        [path],
        check_interval,
        is_asked => {
          earlier = at_start.take()
          loaded = health.off_disk(source, :loader, () => reload(path)) catch e {
            Health.set_failed(source, true)
            fail e
          }

          is_untouched = earlier is not none and earlier == Audits.last_loaded(source)
          if is_untouched and not is_asked { none } else { some(loaded) }
        },
        newer => {
          if take newer is some(loaded) { install(loaded) }
          Health.set_failed(source, false)
        },
      )
    }
  })) catch cores.Interrupted(_) {}
}

fn was_emptied(path: Path) -> Bool {
  stat = io.stat(path) catch _ { return false }
  stat is some(found) and found.kind is :file and found.size == 0
}

// Follows `settings.on_reload` by the ports that it calls, since it has no hooks of its own.
data Observer { source: Source }

// It fails some reloads without asking for the file to be read, as when the file is newly empty or
// keeps changing, and only its log says so.
Observer is Log {
  forward line, is_enabled

  fn record(self, record: LogRecord) {
    if record.level is some(:error) { Health.set_failed(@source, true) }
    Log.record(record)
  }
}

// It rests by waiting for SIGHUP, and looks at the file whenever that wait ends. Each reload that
// an audit asks for is passed off as one more SIGHUP.
Observer is Reload {
  fn wait(self, seen: Int) -> Reload.wait {
    extra = Audits.count_requests(@source)
    outcome = health.off_disk(@source, :loader, () => Reload.wait(seen - extra))
    if outcome is :again(count) { :again(count + extra) } else { outcome }
  }
}
