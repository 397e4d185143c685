// When a file is `ok`, `failed` or `stalled`, in examples and in generated runs of changes.
import io
import server/scenarios { checkpoint, reload_config }
import /src/main { before_start, routed_arguments, with_routes, with_server }
import ./client { ask, counts, field, states, verdict }
import ./expiry { expect_dated_answers, with_dated_server }
import ./fixtures { dated_roas, one_origin_roas }
import ./machine { Target, Version, mend_disk, reloaded }

with scenarios

// The file keeps its size and time.
fn rename(from: Path, to: Path) {
  scenarios.main_host().run_function(() => {
    io.rename(from, to) catch _ { panic("the file is there") }
  })
}

test "an export is failed from a bad reload until the same good one is renamed back" {
  with_dated_server(() => {
    scenarios.wait(3s)
    expect states() == ("ok", "ok")

    scenarios.write_file("staged.json", `{"roas":[]}`)
    rename("roas.json", "first.json")
    rename("staged.json", "roas.json")
    scenarios.wait(each(3s, 5m))
    expect states() == ("failed", "ok")
    expect counts() == ("4", "2")
    expect_dated_answers()

    rename("first.json", "roas.json")
    scenarios.wait(3s)
    expect states() == ("ok", "ok")
  })
}

test "the exceptions stay failed when a new export loads, until they're good themselves" {
  with_dated_server(() => {
    scenarios.write_file("local.json", "\{")
    scenarios.wait(3s)
    expect states() == ("ok", "failed")

    scenarios.write_file("roas.json", dated_roas)
    scenarios.wait(3s)
    expect counts() == ("3", "2")
    expect states() == ("ok", "failed")

    scenarios.write_file("local.json", `{}`)
    scenarios.wait(3s)
    expect states() == ("ok", "ok")
  })
}

test "a file that keeps changing has failed, though each version is good" {
  with_server(() => {
    scenarios.wait(3s)
    for padding in 1..20 {
      scenarios.write_file("roas.json", one_origin_roas + " ".repeat(padding))
      scenarios.wait(400ms)
    }

    expect states() == ("failed", "ok")
    scenarios.wait(3s)
    expect states() == ("ok", "ok")
  })
}

// How long the file's disk hangs right after a change.
table Hang | length: Duration | is_stall: Bool {
  brief    | 4900ms           | false
  long     | 11s              | true
  endless  | 5m               | true
}

data Change { target: Target, version: Version, sends_sighup: Bool = false, hang: Hang? = none }

// A simulated disk can only hang at a file that's there.
type PossibleChange = Change where it.hang is none or it.version is not :removed

type Changes = List<PossibleChange> where it.size <= 6

pub fn expect_states(expected: Map<Target, Str>) {
  reply = ask("status q")
  for target, state in expected {
    if target.state_member is some(name) { expect field(reply, name) == state }
  }
}

pub fn count_stalls(since: scenarios.Checkpoint, name: Str) -> Int {
  since.log_lines().count(line => line.contains("stalled") and line.contains(name))
}

// Makes each change in turn. A file is stalled just while a long hang lasts, and otherwise failed
// just when its latest version isn't good.
fn expect_states_after(changes: [Change]) {
  var expected = Map.of(Target.all, target => (target, "ok"[..]))
  for change in changes {
    since = checkpoint()
    change.target.replace_with(change.version)
    if change.hang is not none { change.target.hang_disk(optional: true) }
    if change.sends_sighup { reload_config([]) }
    if change.hang is some(hang) {
      if hang.is_stall { expected[change.target] = "stalled" }
      scenarios.wait(hang.length)
      expect_states(expected)
      mend_disk()
    }

    expected[change.target] = if change.version is :good { "ok" } else { "failed" }
    scenarios.wait(3s)
    expect_states(expected)
    for target in reloaded {
      was_stalled = target == change.target and change.hang is some(hang) and hang.is_stall
      expect count_stalls(since, target.file) == Int(was_stalled)
    }
  }
}

test "each file's state follows its latest version, whatever came before" (changes: Changes) {
  with_routes(() => expect_states_after(changes))
}

test "each hang of each file is seen for what it is, whether or not the file had failed" {
  target = each(Target.all)
  first = Change { target, version: each(Version.good, Version.cut_short) }
  hung = Change { target, version: :good, sends_sighup: each(false, true), hang: each(Hang.all) }
  with_routes(() => expect_states_after([first, hung, hung]))
}

test "each way to fail is seen and can be mended, even just after the start" {
  change = Change {
    target: each(Target.all),
    version: each(Version.all),
    sends_sighup: each(false, true),
  }

  with_routes(() => {
    scenarios.wait(each(0s, 3s))
    expect_states_after([change, Change { ..change, version: :good }])
  })
}

test "an export that's spoiled while the server is still starting has failed" {
  before_start(() => {
    Target.local.hang_disk()
    _ = scenarios.start_command(routed_arguments)
    scenarios.wait(1s)
    Target.export.replace_with(each(Version.all[1..]))
    mend_disk()
    scenarios.wait(3s)
    expect states() == ("failed", "ok")
    expect verdict("192.0.2.0/24 64500") == "valid"
    expect_states_after([Change { target: :export, version: :good }])
  })
}
