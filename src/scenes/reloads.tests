// Files that are replaced, damaged or removed while the server runs.
import tasks
import server/scenarios { checkpoint, reload_config }
import /src/main { with_routes, with_server }
import ./client { ask, counts, field, verdict }
import ./expiry { expect_dated_answers, with_dated_server }
import ./fixtures { assertion_file, filter_file, one_origin_roas }
import ./machine { Target, Version, set_clock }

with scenarios

test "a changed file is picked up, with or without SIGHUP" {
  with_server(() => {
    reload_config([("local.json", assertion_file)])
    scenarios.wait(100ms)
    expect verdict("192.0.2.0/24 64510") == "valid"

    scenarios.write_file("roas.json", one_origin_roas.replace("AS64500", "AS7"))
    scenarios.wait(3s)
    expect verdict("192.0.2.0/24 7") == "valid"
    expect verdict("192.0.2.0/24 64500") == "invalid"
  })
}

test "clients that ask together during a reload each get their own answer" {
  with_server(() => {
    (replies, _) = simulate(
      only: [],
      () => tasks.all(
        () => tasks.map_index(3, i => ask("check q{i} 192.0.2.0/24 {64500 + i}", "client-{i}")),
        () => reload_config([("roas.json", one_origin_roas.replace(":24", ":25"))]),
      ),
    )

    expect replies.map(reply => field(reply, "id")) == ["q0", "q1", "q2"]
    expect replies.map(reply => field(reply, "current.verdict")) == ["valid", "invalid", "invalid"]
  })
}

test "the last good files stay in use if they're damaged or removed" {
  with_server(assertion_file, () => {
    scenarios.wait(3s)
    before = ask("status q")
    since = checkpoint()
    (name, state) = each(("roas.json", "authorizationsState"), ("local.json", "exceptionsState"))
    match each(0..3) {
      0 => scenarios.remove_file(name)
      1 => scenarios.write_file(name, "")
      else =>
        scenarios.write_file(name, one_origin_roas.replace("AS64500", "AS7").replace(":48", ":8"))
    }

    scenarios.wait(5s)
    expect since.was_logged(name)
    expect ask("status q") == before.replace("{state}\":\"ok", "{state}\":\"failed")
    expect verdict("192.0.2.0/24 64500") == "valid"
    expect verdict("192.0.2.0/24 64510") == "valid"
    expect verdict("192.0.2.0/24 7") == "invalid"
  })
}

test "an export with no entries doesn't replace a good one" {
  with_dated_server(() => {
    scenarios.wait(3s)
    since = checkpoint()
    reload_config([("roas.json", `{"roas":[]}`)])
    scenarios.wait(3s)
    expect counts() == ("4", "2")
    expect_dated_answers()
    expect since.was_logged(`"roas.json": it has no authorizations`)
  })
}

test "a damaged exceptions file holds up neither expiry nor new authorizations" {
  with_server(assertion_file, () => {
    reload_config([
      ("local.json", "oops"),
      ("roas.json", one_origin_roas.replace("AS64500", "AS7")),
    ])
    set_clock("2100-01-01T00:00:00Z")
    scenarios.wait(100ms)
    expect verdict("192.0.2.0/24 7") == "valid"
    expect verdict("192.0.2.0/24 64510") == "invalid"
  })
}

test "whatever happens to the routes file, checks, previews and the other reloads go on" {
  with_routes(() => {
    scenarios.write_file("next.json", filter_file)
    before = ask("preview q 192.0.2.0/24 64510")
    (version, hangs): (Version, Bool) =
      each((:good, false), (:good, true), (:cut_short, false), (:removed, false))
    Target.routing.replace_with(version)
    if hangs { Target.routing.hang_disk() }
    scenarios.wait(11s)
    expect ask("preview q 192.0.2.0/24 64510") == before

    reload_config([
      ("roas.json", one_origin_roas.replace("AS64500", "AS7")),
      ("local.json", assertion_file),
    ])
    scenarios.wait(100ms)
    expect verdict("192.0.2.0/24 7") == "valid" and verdict("192.0.2.0/24 64510") == "valid"
  })
}
