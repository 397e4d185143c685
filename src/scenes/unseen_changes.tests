// Changes that keep a file's size, time and inode number, and so are only found by its contents.
import io
import server/scenarios { checkpoint, reload_config }
import /src/main { routed_arguments, with_files, with_options, with_routes }
import ./client { answer, ask, field, impact, member, states, verdict }
import ./file_states { expect_states }
import ./fixtures {
  assertion_until, example_routes, noc_41_file, noc_41_route, one_origin_roas, two_origin_roas,
  wide_assertion,
}
import ./machine { Target, reloaded }

with scenarios

fn stat_of(path: Path) -> io.Stat? {
  scenarios.main_host().run_function(() => io.stat(path) catch _ { panic("the disk works") })
}

// The file keeps its size, time and inode number, as it may with `tar xf` or `cp -p`.
fn overwrite_unseen(name: Str, contents: Str) {
  before = stat_of("./{name}")
  scenarios.main_host().edit_disk((edit disk) => { disk.files[name] = copy contents.bytes })
  expect stat_of("./{name}") == before and scenarios.read_file(name) == contents
}

test "exceptions that change but keep their size, time and inode are noticed, good or damaged" {
  with_files(two_origin_roas, noc_41_file(), () => {
    scenarios.wait(3s)
    changed = noc_41_file().replace("64501", "64500")
    overwrite_unseen("local.json", changed)
    scenarios.wait(1m)
    expect verdict("192.0.2.0/24 64500") == "invalid" and verdict(noc_41_route) == "valid"

    (status, since) = (ask("status q"), checkpoint())
    scenarios.wait(2m)
    expect ask("status q") == status and since.log_lines().is_empty()

    overwrite_unseen("local.json", "x" + changed[1..])
    scenarios.wait(1m)
    expect states() == ("ok", "failed")
    expect verdict("192.0.2.0/24 64500") == "invalid" and verdict(noc_41_route) == "valid"
  })
}

test "an export that changes but keeps its size, time and inode is noticed" {
  with_files(two_origin_roas, `{}`, () => {
    scenarios.wait(3s)
    overwrite_unseen("roas.json", two_origin_roas.replace("64501", "64502"))
    scenarios.wait(1m)
    expect verdict("192.0.2.0/24 64502") == "valid"
  })
}

test "a routes file that changes but keeps its size, time and inode is noticed" {
  with_routes(two_origin_roas, example_routes, () => {
    scenarios.write_file("next.json", noc_41_file())
    scenarios.wait(3s)
    expect member(ask("impact q"), "toInvalid") == "1"

    overwrite_unseen("routes.json", example_routes.replace("64501", "64502"))
    scenarios.wait(1m)
    expect member(ask("impact q"), "toInvalid") == "0"
  })
}

// Every edition of a file has the same size, and shows which it is by one digit of an origin.
type Digit = u8 where it <= 3

fn edition(target: Target, digit: Digit) -> Text {
  match target {
    :export => one_origin_roas.replace("AS64500", "AS{digit}")
    :local => assertion_until("2100-01-01T00:00:00Z").replace("64503", "{digit}")
    :routing => `{"routes":[{"prefix":"10.0.0.0/8","asn":` + "{digit}\}]\}"
    :proposal => wide_assertion.replace("/16", "/8")
  }
}

// Returns the origin that the server's replies have from this file.
fn origin_in_use(target: Target) -> Text {
  match target {
    :export => field(answer("192.0.2.0/24 9"), "deciding.asn")
    :local => field(answer("203.0.113.0/24 9"), "deciding.asn")
    :routing | :proposal => impact().changes[0].words().list()[1]
  }
}

fn with_editions(scenario: fn()) {
  files = Target.all.map(target => (target.file, edition(target, 0)))
  with_options(routed_arguments, files.map(((name, text)) => (name, text.bytes)), scenario)
}

table Pause | length: Duration {
  instant   | 0s
  short     | 1500ms
  medium    | 8s
  long      | 17s
  very_long | 3m
}

type Reloaded = Target where it is not :proposal

data Edit { pause: Pause, target: Reloaded, digit: Digit, is_damaged: Bool, is_unseen: Bool }

type Edits = List<Edit> where it.size <= 5

test "within a minute of any edits, each file is in use or has failed, and then all is quiet" (
  edits: Edits,
) {
  with_editions(() => {
    var latest = Map<Target, Edit>()
    for change in edits {
      scenarios.wait(change.pause.length)
      good = edition(change.target, change.digit)
      contents = if change.is_damaged { good.replace(":", ";") } else { good }
      if change.is_unseen {
        overwrite_unseen(change.target.file, contents)
      } else {
        scenarios.write_file(change.target.file, contents)
      }

      latest[change.target] = change
    }

    scenarios.wait(1m)
    for target in reloaded {
      is_damaged = latest.get(target)?.is_damaged else false
      expect_states(Map.of_pairs([(target, if is_damaged { "failed"[..] } else { "ok" })]))
      expect is_damaged or origin_in_use(target) == "AS{latest.get(target)?.digit else 0}"
    }

    // A damaged file is tried again now and then, and logged.
    (status, since) = (ask("status q"), checkpoint())
    scenarios.wait(1m)
    expect ask("status q") == status
    expect status.contains("failed") or since.log_lines().is_empty()
  })
}

test "files that nobody touches keep their times of loading from the start, and log nothing" {
  with_editions(() => {
    (status, since) = (ask("status q"), checkpoint())
    scenarios.wait(5m)
    expect ask("status q") == status and since.log_lines().is_empty()
  })
}

test "a file that's changed unseen every second or two is still loaded within a minute" {
  with_editions(() => {
    scenarios.wait(3s)
    pause = each(1s, 2s)
    for turn in 0..(60 / pause.seconds()) {
      overwrite_unseen(
        "roas.json",
        edition(:export, u8(1 + turn % 3)).replace("48", "{40 + turn % 7}"),
      )
      scenarios.wait(pause)
    }

    expect origin_in_use(:export) != "AS0"
  })
}

test "a change that can be seen is loaded and logged just once, whenever it's made" {
  with_editions(() => {
    scenarios.wait(10s + 500ms * each(0..20))
    since = checkpoint()
    scenarios.write_file("roas.json", edition(:export, 1))
    scenarios.wait(3s)
    status = ask("status q")
    scenarios.wait(1m)
    expect ask("status q") == status and since.log_lines().size == 1
  })
}

test "a file that's written slowly in place isn't loaded until its writer stops" {
  with_editions(() => {
    scenarios.wait(3s)
    for padding in 1..100 {
      scenarios.write_file("roas.json", edition(:export, 1) + " ".repeat(padding))
      scenarios.wait(400ms)
    }

    expect origin_in_use(:export) == "AS0"
  })
}

test "SIGHUP still reloads once each time, after a change that was found by its contents" {
  with_editions(() => {
    scenarios.wait(3s)
    overwrite_unseen("roas.json", edition(:export, 1))
    scenarios.wait(1m)
    since = checkpoint()
    overwrite_unseen("roas.json", edition(:export, 2))
    reload_config([])
    scenarios.wait(100ms)
    expect origin_in_use(:export) == "AS2"

    scenarios.wait(1m)
    expect since.log_lines().size == reloaded.size
  })
}
