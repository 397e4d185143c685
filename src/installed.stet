// The authorizations and exceptions that real verdicts come from.
import io
import settings
import ./exceptions { Exceptions }
import ./formats
import ./index { Index }
import ./routes { Authorization, Route }
import ./verdicts { Judgment }

pub shared port Installed = Snapshot { snapshot }

// Each request takes one of these, which copies no records.
pub data Snapshot { published: Frozen<Index<Authorization>>, local: Frozen<Exceptions> }

pub fn Snapshot.snapshot(self) -> Snapshot { self }

pub fn Snapshot.judge(self, route: Route, now: Moment) -> Judgment {
  verdicts.judge(route, @published.value, @local.value, now)
}

pub data Files { authorizations: Path, exceptions: Path? }

pub fn Files.load(self) -> Snapshot {
  Snapshot {
    published: load_authorizations(@authorizations),
    local: if @exceptions is some(path) { load_exceptions(path) } else { Frozen.of(Exceptions()) },
  }
}

fn load_authorizations(path: Path) -> Frozen<Index<Authorization>> {
  contents = io.read(path)
  Frozen.of(Index.of(formats.parse_authorizations(contents))) catch e {
    fail settings.invalid("--authorizations", e.reason)
  }
}

fn load_exceptions(path: Path) -> Frozen<Exceptions> {
  contents = io.read(path)
  Frozen.of(formats.parse_exceptions(contents)) catch e {
    fail settings.invalid("--exceptions", e.reason)
  }
}
