// Starts the real main on a simulated network, disk and clock, and tests its options and its exit.
// The scenes of a running server are in scenes/, with a file for each subject.
import tasks
import server/scenarios { checkpoint, reload_config, send_sigterm }
import ./scenes/client { refusal_of, states, verdict }
import ./scenes/fixtures {
  announced, assertion_file, dated_roas_with, one_origin_roas, undated_entry,
}

with scenarios

pub const arguments =
  "--listen 127.0.0.1:8090 --authorizations roas.json --exceptions local.json --pending next.json"

pub const routed_arguments = arguments + " --routes routes.json"

const first_files: List<(Str, [u8])> = [
  ("roas.json", one_origin_roas),
  ("local.json", `{}`),
  ("routes.json", announced),
]

// The scenario starts the server itself.
pub fn before_start(files: [(Str, [u8])] = first_files, scenario: fn()) {
  scenarios.run(main, autostart: false, files: files, scenario)
}

// In this and those below, the scenario begins once the server is listening.
pub fn with_options(options: Str, files: [(Str, [u8])] = first_files, scenario: fn()) {
  scenarios.run(main, settings: options.words().list(), files: files, scenario)
}

pub fn with_files(published: Str, local: Str, scenario: fn()) {
  with_options(arguments, [("roas.json", published), ("local.json", local)], scenario)
}

pub fn with_server(local: Str = `{}`, scenario: fn()) {
  with_files(one_origin_roas, local, scenario)
}

pub fn with_routes(
  published: Str = one_origin_roas,
  table: Str = announced,
  local: Str = `{}`,
  scenario: fn(),
) {
  with_options(
    routed_arguments,
    [("roas.json", published), ("local.json", local), ("routes.json", table)],
    scenario,
  )
}

test "a bad option exits with 2, and a port that's taken with 1" {
  with_server(() => {
    expect scenarios.run_command("--listen 127.0.0.1:8091").exit_code == 2
    expect scenarios.run_command(arguments + " --allow 10.0.0.1/8").exit_code == 2
    expect scenarios.run_command(arguments).exit_code == 1
  })
}

test "files that no option names aren't used" {
  files: [(Str, [u8])] = [
    ("roas.json", one_origin_roas),
    ("local.json", assertion_file),
    ("next.json", assertion_file),
  ]
  settings = "--listen 127.0.0.1:8090 --authorizations roas.json"
  with_options(settings, files, () => {
    expect verdict("192.0.2.0/24 64510") == "invalid"
    expect refusal_of("preview q 192.0.2.0/24 64510") == "no_pending_file"

    reload_config([("local.json", "oops")])
    scenarios.wait(12s)
    expect states() == ("ok", "ok")
  })
}

test "a sender outside the allowed networks gets no reply" {
  (allowed, is_answered) = each(("0.0.0.0/0", true), ("203.0.113.0/24", false))
  settings = "--listen 0.0.0.0:8090 --authorizations roas.json --allow {allowed}"
  with_options(settings, [("roas.json", one_origin_roas)], () => {
    expect verdict("192.0.2.0/24 64500") == "valid"
    expect scenarios.main_host().address() == "10.0.0.1"
    got_reply = scenarios.host("stranger").run_function(() => {
      :ok(socket) = Udp.connect("10.0.0.1", 8090) else panic("there's no socket")
      expect Udp.write(socket, "status q") is :sent
      var bytes = List<u8>()
      tasks.limit_waits(1s, () => Udp.receive(socket, edit bytes, 1232) is :ok(_, _))
    })

    expect got_reply == is_answered
  })
}

test "the server doesn't start with a file that's missing or damaged" {
  before_start([], () => {
    expect scenarios.run_command(arguments).exit_code == 2
    scenarios.write_file("roas.json", one_origin_roas.replace(":24", ":23"))
    result = scenarios.run_command(arguments)
    expect result.exit_code == 2
    expect result.stderr.contains("the maxLength of 192.0.2.0/24 must be 24 to 32")

    scenarios.write_file("roas.json", one_origin_roas)
    expect scenarios.run_command(arguments).exit_code == 2
    scenarios.write_file("local.json", assertion_file.replace("expires", "until"))
    expect scenarios.run_command(arguments).exit_code == 2
  })
}

test "the server doesn't start on an export with no entries" {
  files: [(Str, [u8])] = [("roas.json", `{"roas":[]}`), ("local.json", `{}`)]
  before_start(files, () => {
    expect scenarios.start_command(arguments).wait_for_exit(1s) == 2
  })
}

test "the server doesn't start on an expiry that isn't a whole number of seconds in range" {
  before_start([("local.json", `{}`)], () => {
    expiry = each(`"2099-01-01T00:00:00Z"`, "4102444800000", "1.5", "-1", "null")
    scenarios.write_file(
      "roas.json",
      dated_roas_with([undated_entry]).replace("4102444800", expiry),
    )
    expect scenarios.start_command(arguments).wait_for_exit(1s) == 2
  })
}

test "the server doesn't start on a routes file that's missing, damaged or has no routes" {
  before_start([("roas.json", one_origin_roas), ("local.json", `{}`)], () => {
    expect scenarios.run_command(routed_arguments).exit_code == 2
    scenarios.write_file("routes.json", each(`{"routes":[]}`, announced.replace(".0/", ".1/")))
    result = scenarios.run_command(routed_arguments)
    expect result.exit_code == 2 and result.stderr.contains("routes.json")
  })
}

test "SIGTERM stops the server cleanly" {
  with_server(() => {
    since = checkpoint()
    send_sigterm()
    expect since.exit_codes() == [0]
  })
}
