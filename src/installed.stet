// The authorizations and exceptions that real verdicts come from, and the routing table.
import ./exceptions { Exceptions }
import ./exports { Export }
import ./fingerprints { Fingerprint }
import ./impacts { Impact }
import ./routes { Route }
import ./tables { Table }
import ./verdicts { Judgment }

pub locked port Installed = Snapshot { snapshot, set_published, set_local, set_table }

pub data Loaded<T: Owned> { contents: Frozen<T>, at: Moment, fingerprint: Fingerprint? = none }

// Each request takes one of these, which copies no records, and a reload doesn't disturb it.
pub data Snapshot {
  published: Loaded<Export>,
  local: Loaded<Exceptions>,
  table: Loaded<Table>?,
  version: Int = 0,  // how many reloads there have been, of any file
}

pub fn Snapshot.snapshot(self) -> Snapshot { self }

// Each of these returns the version that it replaces, since checks would wait while that was freed
// under the lock.
pub fn Snapshot.set_published(edit self, take loaded: Loaded<Export>) -> Loaded<Export> {
  claim @version > old @version

  @version += 1
  replace(edit @published, loaded)
}

pub fn Snapshot.set_local(edit self, take loaded: Loaded<Exceptions>) -> Loaded<Exceptions> {
  claim @version > old @version

  @version += 1
  replace(edit @local, loaded)
}

pub fn Snapshot.set_table(edit self, take loaded: Loaded<Table>) -> Loaded<Table>? {
  claim @version > old @version

  // The routes file never affects a check or a preview.
  claim identical(@published, old @published) and identical(@local, old @local)

  @version += 1
  replace(edit @table, loaded)
}

pub fn Snapshot.judge(self, route: Route, now: Moment) -> Judgment {
  verdicts.judge(route, @published.contents.index, @local.contents.value, now)
}

// The judgment if `proposed` took the place of the installed exceptions.
pub fn Snapshot.preview(self, route: Route, proposed: Exceptions, now: Moment) -> Judgment {
  verdicts.judge(route, @published.contents.index, proposed, now)
}

// What would change in the table if `proposed` took the place of the installed exceptions.
pub fn Snapshot.impact(self, proposed: Exceptions, now: Moment) -> Impact {
  table = @table else panic("a server that starts with a table always has one")
  Impact.of(table.contents.value, @published.contents.index, @local.contents.value, proposed, now)
}
