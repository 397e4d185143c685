// What goes on while a file's disk hangs, and once it answers again.
import tasks
import server/scenarios { checkpoint, reload_config, send_sigterm }
import /src/main {
  arguments, before_start, routed_arguments, with_options, with_routes, with_server,
}
import ./client { ask, preview, states, verdict }
import ./expiry { with_dated_server }
import ./file_states { count_stalls, expect_states }
import ./fixtures {
  assertion_file, dated_roas, example_routes, filter_file, noc_41_file, noc_41_route,
  one_origin_roas, two_origin_roas,
}
import ./machine { Target, mend_disk, reloaded }

with scenarios

// The disk of each of the server's files hangs in turn, and the server has reached for the file in
// each way that it can.
fn with_each_file_hung(scenario: fn(Target)) {
  with_server(() => {
    hung = each(Target.export, Target.local, Target.proposal)
    scenarios.write_file("next.json", assertion_file)
    scenarios.wait(3s)
    hung.hang_disk()
    _ = ask("preview q 192.0.2.0/24 64510", "previewer")
    if each(false, true) { reload_config([]) }
    scenarios.wait(each(2s, 2m))
    scenario(hung)
  })
}

test "whichever file hangs, checks are answered, and the other files are still reloaded" {
  with_each_file_hung(hung => {
    expect verdict("192.0.2.0/24 64500") == "valid"

    if hung != :export {
      scenarios.write_file("roas.json", one_origin_roas.replace("AS64500", "AS7"))
    }

    if hung != :local { scenarios.write_file("local.json", assertion_file) }
    scenarios.wait(3s)
    expect (verdict("192.0.2.0/24 7") == "valid") == (hung != :export)
    expect (verdict("192.0.2.0/24 64510") == "valid") == (hung != :local)
  })
}

test "a file that hung is used again once its disk comes back" {
  with_each_file_hung(_ => {
    mend_disk()
    scenarios.write_file("roas.json", one_origin_roas.replace("AS64500", "AS7"))
    scenarios.write_file("local.json", assertion_file)
    scenarios.write_file("next.json", filter_file)
    scenarios.wait(3s)
    expect verdict("192.0.2.0/24 7") == "valid"
    expect preview("192.0.2.0/24 64510") == ("valid", "unknown")
  })
}

test "whichever file hangs, SIGTERM stops the server" {
  with_each_file_hung(_ => {
    since = checkpoint()
    send_sigterm()
    expect since.exit_codes() == [0]
  })
}

test "an export whose disk hangs is stalled, is logged once, and loads when the disk answers" {
  with_dated_server(() => {
    scenarios.wait(3s)
    since = checkpoint()
    scenarios.write_file("roas.json", dated_roas)
    Target.export.hang_disk()
    scenarios.wait(12s)
    expect states() == ("stalled", "ok")
    expect verdict("2001:db8:7::/48 64500") == "valid"

    scenarios.wait(8s)
    mend_disk()
    scenarios.wait(3s)
    expect states() == ("ok", "ok")
    expect verdict("2001:db8:7::/48 64500") == "unknown"
    expect count_stalls(since, "roas.json") == 1
  })
}

test "a hang of a file that nobody has touched is logged, and leaves the status as it was" {
  with_routes(two_origin_roas, example_routes, local: noc_41_file(), () => {
    scenarios.wait(3s)
    (status, since) = (ask("status q"), checkpoint())
    Target.local.hang_disk()
    expect scenarios.becomes_true(10s, () => states() == ("ok", "stalled"))
    expect verdict(noc_41_route) == "invalid"

    scenarios.wait(5s)
    mend_disk()
    scenarios.wait(3s)
    expect ask("status q") == status
    lines = since.log_lines()
    expect lines.size == 1
    expect lines[0].starts_with("--exceptions: ")
      and lines[0].ends_with(": stalled, waiting for its disk")
  })
}

test "files on one hung disk are each stalled, as every client that asks is told" {
  files: [(Str, [u8])] = [("disk/roas.json", one_origin_roas), ("disk/local.json", `{}`)]
  settings = arguments.replace("roas.json", "disk/roas.json").replace("local", "disk/local")
  with_options(settings, files, () => {
    scenarios.wait(3s)
    since = checkpoint()
    scenarios.set_disk_fault(:stalled("disk"))
    scenarios.wait(11s)
    replies = simulate(only: [], () => tasks.map_index(3, i => ask("status q", "client-{i}")))
    for reply in replies { expect reply.count(`State":"stalled"`) == 2 }
    expect count_stalls(since, "roas.json") == 1 and count_stalls(since, "local.json") == 1
  })
}

test "a hang before the server is listening is logged once too, and only of the file that hangs" {
  before_start(() => {
    hung = each(reloaded)
    hung.hang_disk()
    process = scenarios.start_command(routed_arguments)
    scenarios.wait(each(11s, 29s))  // Only a simulated read gives up after 30 seconds.
    mend_disk()
    scenarios.wait(3s)
    expect_states(Map.of(Target.all, target => (target, "ok"[..])))
    stalls = process.stderr().lines().filter(line => line.contains("stalled"))
    expect stalls.size == 1 and stalls[0].contains(hung.file)
  })
}

test "SIGTERM stops a server that's still waiting for its first files" {
  before_start(() => {
    each(reloaded).hang_disk()
    process = scenarios.start_command(routed_arguments)
    scenarios.wait(1s)
    process.signal(:term)
    expect process.wait_for_exit(1s) == 0
    expect process.stdout() == ""
  })
}
