// Reads the pending file, which is a proposed replacement for the exceptions file.
//
// It's read for every preview and impact, and a bad one is refused. Falling back on the last good
// version, as for the installed files, would show the effect of a file that's no longer there.
import cores
import io
import tasks
import ./caches { Latest }
import ./exceptions { Exceptions }
import ./formats
import ./lines { Line }
import ./requests { Refusal }

const max_read_time = 5s

// Previews take turns to read the file, or each one in a burst would hold its own copy in memory.
// An impact waits here too, when its turn among the impacts comes.
pub shared port PreviewLine = Line

type Outcome = good(Frozen<Exceptions>) | bad(reason: Text)

// Some bytes, and what they parse as.
pub type Parse { source: List<u8>, outcome: Outcome }
  claim match @outcome {
    :good(proposed) => formats.loads_as(@source, proposed.value)
    :bad(_) => every loaded: Exceptions { not formats.lists_exceptions(@source, loaded) }
  }

fn Parse.of(take source: List<u8>) -> Parse {
  claim result.source == old source

  outcome = Outcome.good(Frozen.of(formats.parse_exceptions(source))) catch e { :bad("{e.reason}") }
  Parse { source, outcome }
}

// Saves parsing the same bytes again, as when a tool previews a whole routing table.
pub shared port LastParse = Latest<Parse>

// The exceptions come from a read that this call made, and never from an earlier version.
pub fn load(file: Path?) -> Frozen<Exceptions> fails Refusal {
  claim if succeeds {
    file is some(path) and formats.was_read_from(path, result.value)
  }

  // A good file that's read in time isn't called bad, as it might be if an earlier version was.
  claim every io.read(_, _) returned contents {
    every loaded: Exceptions {
      if formats.lists_exceptions(contents, loaded) {
        succeeds or fails :slow_pending_file or fails :canceled_parse
      }
    }
  }

  path = file else fail :no_pending_file
  lines.take_turn(PreviewLine, :busy_with_previews, () => read_and_parse(path))
}

fn read_and_parse(path: Path) -> Frozen<Exceptions> fails Refusal {
  // A disk that has hung mustn't hold up the core, or keep the turn for good.
  bytes = tasks.limit_waits(
    max_read_time,
    () => cores.without_blocking(() => read_bytes(path)),
  ) catch cores.Interrupted(_) {
    fail :slow_pending_file
  }

  match parse_or_recall(bytes).outcome {
    :good(proposed) => proposed
    :bad(reason) => fail :bad_pending_file(reason)
  }
}

// A pipe or a device may never end, and wouldn't give the next preview the same bytes.
fn read_bytes(path: Path) -> List<u8> fails Refusal {
  {
    if io.stat(path) is some(stat) and stat.kind is not :file {
      fail Refusal.bad_pending_file("it isn't a regular file")
    }

    io.read(path)
  } catch io.Error(e) {
    if e.reason is :missing { fail :no_pending_file }
    fail :bad_pending_file("it can't be read: {e.reason}")
  }
}

fn parse_or_recall(bytes: [u8]) -> Frozen<Parse> fails Refusal {
  claim if succeeds { result.source == bytes } else { fails :canceled_parse }

  if LastParse.get() is some(latest) and latest.source == bytes { return latest }

  // Meanwhile, those who are waiting have to be refused on time, and not all at once afterward.
  parse = cores.compute(() => Frozen.of(Parse.of(bytes))) else fail :canceled_parse
  LastParse.put(parse)
  parse
}
