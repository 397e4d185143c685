// Reads and parses the files that are installed, at the start and for each reload.
import cores
import io
import settings
import ./audits
import ./exceptions { Exceptions }
import ./exports { Export }
import ./formats { BadFile }
import ./health { Source }
import ./installed { Loaded, Snapshot }
import ./routes { Route }
import ./tables { Table }

pub data Files { authorizations: Path, exceptions: Path?, routes: Path? }

pub fn Files.paths(self) -> List<(Source, Path)> {
  var paths: List<(Source, Path)> = [(:authorizations, @authorizations)]
  if @exceptions is some(path) { paths.push((:exceptions, path)) }
  if @routes is some(path) { paths.push((:routes, path)) }
  paths
}

// Whether a read of `path` gave a file with just these authorizations.
pub spec fn holds_authorizations(path: Path, loaded: Export) -> Bool {
  any io.read(from, _) returned contents {
    from == path and formats.lists_authorizations(contents, loaded.index.records)
  }
}

// Whether a read of `path` gave a file with just these routes.
pub spec fn holds_routes(path: Path, loaded: Table) -> Bool {
  any io.read(from, _) returned contents {
    from == path and any announced: List<Route> {
      formats.lists_routes(contents, announced) and tables.has_just(loaded, announced)
    }
  }
}

pub fn Files.load(self) -> Snapshot {
  claim if succeeds {
    match @routes {
      some(path) => result.table is some(loaded) and holds_routes(path, loaded.contents.value)
      none => result.table is none
    }
  }

  claim if succeeds {
    local = result.local.contents.value
    holds_authorizations(@authorizations, result.published.contents.value) and match @exceptions {
      some(path) => formats.was_read_from(path, local)
      none => local.filters.records.is_empty() and local.assertions.records.is_empty()
    }
  }

  Snapshot {
    published: load_published(@authorizations),
    local: match @exceptions {
      some(path) => load_local(path)
      none => Loaded { contents: Frozen.of(Exceptions()), at: Clock.now() }
    },
    table: @routes.map(path => load_table(path)),
  }
}

pub fn load_published(path: Path) -> Loaded<Export> {
  claim if succeeds { holds_authorizations(path, result.contents.value) }

  load(:authorizations, path, bytes => Export.of(formats.parse_authorizations(bytes)))
}

pub fn load_local(path: Path) -> Loaded<Exceptions> {
  claim if succeeds { formats.was_read_from(path, result.contents.value) }

  load(:exceptions, path, formats.parse_exceptions)
}

pub fn load_table(path: Path) -> Loaded<Table> {
  claim if succeeds { holds_routes(path, result.contents.value) }

  load(:routes, path, bytes => Table.of(formats.parse_routes(bytes)))
}

// Parses on another thread, so that the other files and SIGTERM aren't kept waiting.
fn load<T: Copy + Owned>(
  source: Source,
  path: Path,
  parse: pure fn([u8]) -> T fails BadFile,
) -> Loaded<T> {
  bytes = audits.read_to_load(source, path)
  parsed = cores.compute(() => Frozen.of(parse(bytes))) catch e {
    fail settings.invalid(source.option, "{path.display()}: {e.reason}")
  }

  contents = parsed else fail settings.invalid(source.option, "loading was interrupted")
  Loaded { contents, at: Clock.now() }
}
