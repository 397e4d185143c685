// Reads and parses the files that are installed, at the start and for each reload.
import cores
import io
import settings
import ./exceptions { Exceptions }
import ./exports { Export }
import ./fingerprints { Fingerprint }
import ./formats { BadFile }
import ./health { Source }
import ./installed { Loaded, Snapshot }
import ./routes { Route }
import ./tables { Table }

pub data Files { authorizations: Path, exceptions: Path?, routes: Path? }

pub fn Files.paths(self) -> List<(Source, Path)> {
  var paths: List<(Source, Path)> = [(:authorizations, @authorizations)]
  if @exceptions is some(path) { paths.push((:exceptions, path)) }
  if @routes is some(path) { paths.push((:routes, path)) }
  paths
}

// Whether a read of `path` gave a file with just these authorizations.
pub spec fn holds_authorizations(path: Path, loaded: Export) -> Bool {
  any io.read(from, _) returned contents {
    from == path and formats.lists_authorizations(contents, loaded.index.records)
  }
}

// Whether a read of `path` gave a file with just these routes.
pub spec fn holds_routes(path: Path, loaded: Table) -> Bool {
  any io.read(from, _) returned contents {
    from == path and any announced: List<Route> {
      formats.lists_routes(contents, announced) and tables.has_just(loaded, announced)
    }
  }
}

pub fn Files.load(self) -> Snapshot {
  claim if succeeds {
    match @routes {
      some(path) => result.table is some(loaded) and holds_routes(path, loaded.contents.value)
      none => result.table is none
    }
  }

  claim if succeeds {
    local = result.local.contents.value
    holds_authorizations(@authorizations, result.published.contents.value) and match @exceptions {
      some(path) => formats.was_read_from(path, local)
      none => local.filters.records.is_empty() and local.assertions.records.is_empty()
    }
  }

  Snapshot {
    published: read_file(:authorizations, @authorizations).to_published(),
    local: match @exceptions {
      some(path) => read_file(:exceptions, path).to_local()
      none => Loaded { contents: Frozen.of(Exceptions()), at: Clock.now() }
    },
    table: @routes.map(path => read_file(:routes, path).to_table()),
  }
}

// A file's contents, which haven't been parsed yet.
pub type Reading {
  source: Source,
  path: Path,
  bytes: List<u8>,
  pub readonly fingerprint: Fingerprint?,  // none if the read was canceled
}

pub fn read_file(source: Source, path: Path) -> Reading {
  claim if succeeds { result.is_from(path) }

  (stat, bytes) =
    health.on_disk(source, :loader, () => (io.stat(path) catch _ { none }, io.read(path)))
  fingerprint = fingerprints.digest_of(bytes).map(digest => Fingerprint { stat, digest })
  Reading { source, path, bytes, fingerprint }
}

pub spec fn Reading.is_from(self, path: Path) -> Bool {
  any io.read(from, _) returned contents { from == path and contents == @bytes }
}

pub fn Reading.to_published(self) -> Loaded<Export> {
  claim if succeeds {
    formats.lists_authorizations(@bytes, result.contents.index.records)
  }

  @parse_by(bytes => Export.of(formats.parse_authorizations(bytes)))
}

pub fn Reading.to_local(self) -> Loaded<Exceptions> {
  claim if succeeds { formats.loads_as(@bytes, result.contents.value) }

  @parse_by(formats.parse_exceptions)
}

pub fn Reading.to_table(self) -> Loaded<Table> {
  claim if succeeds {
    any announced: List<Route> {
      formats.lists_routes(@bytes, announced) and tables.has_just(result.contents.value, announced)
    }
  }

  @parse_by(bytes => Table.of(formats.parse_routes(bytes)))
}

// Parses on another thread, so that the other files and SIGTERM aren't kept waiting.
fn Reading.parse_by<T: Copy + Owned>(self, parse: pure fn([u8]) -> T fails BadFile) -> Loaded<T> {
  parsed = cores.compute(() => Frozen.of(parse(@bytes))) catch e {
    fail settings.invalid(@source.option, "{@path.display()}: {e.reason}")
  }

  contents = parsed else fail settings.invalid(@source.option, "loading was interrupted")
  Loaded { contents, at: Clock.now(), fingerprint: @fingerprint }
}
