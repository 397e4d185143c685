// The authorizations and exceptions that real verdicts come from, and the routing table.
import cores
import io
import net { Reload }
import settings
import tasks
import ./audits { Audits }
import ./exceptions { Exceptions }
import ./exports { Export }
import ./formats { BadFile }
import ./health { Health, Observer, Source }
import ./impacts { Impact }
import ./routes { Route }
import ./tables { Table }
import ./verdicts { Judgment }

const check_interval = 1s

pub locked port Installed = Snapshot { snapshot, set_published, set_local, set_table }

pub data Loaded<T: Owned> { contents: Frozen<T>, at: Moment }

// Each request takes one of these, which copies no records, and a reload doesn't disturb it.
pub data Snapshot {
  published: Loaded<Export>,
  local: Loaded<Exceptions>,
  table: Loaded<Table>?,
  version: Int = 0,  // how many reloads there have been, of any file
}

pub fn Snapshot.snapshot(self) -> Snapshot { self }

// Each of these returns the version that it replaces, since checks would wait while that was freed
// under the lock.
pub fn Snapshot.set_published(edit self, take loaded: Loaded<Export>) -> Loaded<Export> {
  claim @version > old @version

  @version += 1
  replace(edit @published, loaded)
}

pub fn Snapshot.set_local(edit self, take loaded: Loaded<Exceptions>) -> Loaded<Exceptions> {
  claim @version > old @version

  @version += 1
  replace(edit @local, loaded)
}

pub fn Snapshot.set_table(edit self, take loaded: Loaded<Table>) -> Loaded<Table>? {
  claim @version > old @version

  // The routes file never affects a check or a preview.
  claim identical(@published, old @published) and identical(@local, old @local)

  @version += 1
  replace(edit @table, loaded)
}

pub fn Snapshot.judge(self, route: Route, now: Moment) -> Judgment {
  verdicts.judge(route, @published.contents.index, @local.contents.value, now)
}

// The judgment if `proposed` took the place of the installed exceptions.
pub fn Snapshot.preview(self, route: Route, proposed: Exceptions, now: Moment) -> Judgment {
  verdicts.judge(route, @published.contents.index, proposed, now)
}

// What would change in the table if `proposed` took the place of the installed exceptions.
pub fn Snapshot.impact(self, proposed: Exceptions, now: Moment) -> Impact {
  table = @table else panic("a server that starts with a table always has one")
  Impact.of(table.contents.value, @published.contents.index, @local.contents.value, proposed, now)
}

pub data Files { authorizations: Path, exceptions: Path?, routes: Path? }

// Whether a read of `path` gave a file with just these authorizations.
spec fn holds_authorizations(path: Path, loaded: Export) -> Bool {
  any io.read(from, _) returned contents {
    from == path and formats.lists_authorizations(contents, loaded.index.records)
  }
}

// Whether a read of `path` gave a file with just these routes.
spec fn holds_routes(path: Path, loaded: Table) -> Bool {
  any io.read(from, _) returned contents {
    from == path and any announced: List<Route> {
      formats.lists_routes(contents, announced) and tables.has_just(loaded, announced)
    }
  }
}

pub fn Files.load(self) -> Snapshot {
  claim if succeeds {
    match @routes {
      some(path) => result.table is some(loaded) and holds_routes(path, loaded.contents.value)
      none => result.table is none
    }
  }

  claim if succeeds {
    local = result.local.contents.value
    holds_authorizations(@authorizations, result.published.contents.value) and match @exceptions {
      some(path) => formats.was_read_from(path, local)
      none => local.filters.records.is_empty() and local.assertions.records.is_empty()
    }
  }

  Snapshot {
    published: load_published(@authorizations),
    local: match @exceptions {
      some(path) => load_local(path)
      none => Loaded { contents: Frozen.of(Exceptions()), at: Clock.now() }
    },
    table: @routes.map(path => load_table(path)),
  }
}

// Reloads each file when it changes, or on SIGHUP, until it's canceled. They're watched separately,
// so that a slip in the exceptions doesn't hold up new authorizations.
pub fn Files.watch(self) {
  // Only the whole of a well-formed file is ever installed, and only from its own path.
  claim before Installed.set_published(loaded) {
    holds_authorizations(@authorizations, loaded.contents.value)
  }

  claim before Installed.set_local(loaded) {
    @exceptions is some(path) and formats.was_read_from(path, loaded.contents.value)
  }

  claim before Installed.set_table(loaded) {
    @routes is some(path) and holds_routes(path, loaded.contents.value)
  }

  _ = tasks.all(
    () => watch_file(:authorizations, @authorizations, load_published, loaded => {
      _ = Installed.set_published(loaded)
    }),
    () => {
      path = @exceptions else return
      watch_file(:exceptions, path, load_local, loaded => { _ = Installed.set_local(loaded) })
    },
    () => {
      path = @routes else return
      watch_file(:routes, path, load_table, loaded => { _ = Installed.set_table(loaded) })
    },
  )
}

// Notices and logs each stall, until it's canceled. The task that's waiting for the disk can't.
pub fn Files.report_stalls(self) {
  while tasks.sleep(check_interval) is :woke {
    report_stall(:authorizations, @authorizations)
    if @exceptions is some(path) { report_stall(:exceptions, path) }
    if @routes is some(path) { report_stall(:routes, path) }
  }
}

fn report_stall(source: Source, path: Path) {
  if Health.notice_stall(source, Clock.monotonic()) {
    Log.line("{source.option}: {path.display()}: stalled, waiting for its disk")
  }
}

fn watch_file<T: Owned>(
  source: Source,
  path: Path,
  reload: concurrent fn(Path) -> T fails settings.Invalid | io.Error,
  install: concurrent fn(take T),
) {
  tasks.cancel_when(
    () => keep_loaded(source, path, reload, install),
    () => audits.watch(source, path),
  )
}

// If the file's disk hangs, only this task waits for it, and the last good version stays in use.
fn keep_loaded<T: Owned>(
  source: Source,
  path: Path,
  reload: concurrent fn(Path) -> T fails settings.Invalid | io.Error,
  install: concurrent fn(take T),
) {
  // `on_reload` looks at the file whenever it isn't resting or having it loaded.
  cores.without_blocking(() => health.on_disk(source, :loader, () => {
    // `on_reload` leaves alone a file that's empty when it begins, but this one loaded before that.
    if was_emptied(path) {
      Log.line("{source.option}: {path.display()}: it's empty, so the last good version stays")
      Health.set_failed(source, true)
    }

    // Its first check reads the file even if nobody has touched it since it was loaded.
    var at_start = Audits.last_loaded(source)
    with Log, Reload = Observer { source } {
      settings.on_reload(
        [path],
        check_interval,
        is_asked => {
          earlier = at_start.take()
          loaded = health.off_disk(source, :loader, () => reload(path)) catch e {
            Health.set_failed(source, true)
            fail e
          }

          is_untouched = earlier is not none and earlier == Audits.last_loaded(source)
          if is_untouched and not is_asked { none } else { some(loaded) }
        },
        newer => {
          if take newer is some(loaded) { install(loaded) }
          Health.set_failed(source, false)
        },
      )
    }
  })) catch cores.Interrupted(_) {}
}

fn was_emptied(path: Path) -> Bool {
  stat = io.stat(path) catch _ { return false }
  stat is some(found) and found.kind is :file and found.size == 0
}

fn load_published(path: Path) -> Loaded<Export> {
  claim if succeeds { holds_authorizations(path, result.contents.value) }

  load(:authorizations, path, bytes => Export.of(formats.parse_authorizations(bytes)))
}

fn load_local(path: Path) -> Loaded<Exceptions> {
  claim if succeeds { formats.was_read_from(path, result.contents.value) }

  load(:exceptions, path, formats.parse_exceptions)
}

fn load_table(path: Path) -> Loaded<Table> {
  claim if succeeds { holds_routes(path, result.contents.value) }

  load(:routes, path, bytes => Table.of(formats.parse_routes(bytes)))
}

// Parses on another thread, so that the other files and SIGTERM aren't kept waiting.
fn load<T: Copy + Owned>(
  source: Source,
  path: Path,
  parse: pure fn([u8]) -> T fails BadFile,
) -> Loaded<T> {
  bytes = audits.read_to_load(source, path)
  parsed = cores.compute(() => Frozen.of(parse(bytes))) catch e {
    fail settings.invalid(source.option, "{path.display()}: {e.reason}")
  }

  contents = parsed else fail settings.invalid(source.option, "loading was interrupted")
  Loaded { contents, at: Clock.now() }
}
