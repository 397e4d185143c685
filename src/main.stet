// A UDP server that checks whether a network is authorized to announce an address block.
import addr
import cli
import cores
import io
import net
import semaphore
import serving
import tasks
import server/mailbox
import ./health { Health }
import ./installed { Installed }
import ./loading { Files }
import ./previews_and_impacts
import ./referrals { ReferralPlace, Referrals }
import ./reloading
import ./server

data Options {
  listen: net.Address,       // where to receive queries
  authorizations: cli.File,  // the verified authorizations, as an RPKI validator exports them
  exceptions: cli.File?,     // the local exceptions
  pending: cli.File?,        // a proposed exceptions file to preview, which needn't exist yet
  routes: cli.File?,         // the announced routes, for `impact`
  allow: List<addr.Net>,     // a network whose queries are answered, as this machine's always are
}

Options is cli.Cli { allow as "--allow" }

// Nothing but a reload changes what real verdicts come from.
claim never uses Installed except [Installed.snapshot, reloading.watch]

// The server's claims about its replies cover all that's sent.
claim never uses Udp except [net.listen_udp, server.serve]
claim never uses Referrals except [referrals.refer, previews_and_impacts.serve]

fn until_stopped<R, E>(work: fn() -> R fails E) -> R fails E {
  tasks.cancel_when(work, () => { _ = Signal.wait_for_term() })
}

// Exits with 0 when it's told to stop, 2 for a bad option or file, and 1 if the socket fails.
fn main() -> u8 {
  options = cli.read<Options>("verdicts") catch e { return cli.report(e) }
  _serving = serving.begin()
  files = Files {
    authorizations: options.authorizations.path(),
    exceptions: options.exceptions?.path(),
    routes: options.routes?.path(),
  }

  with Health = health.Board() {
    tasks.cancel_when(() => run(options, files), () => health.report_stalls(files.paths()))
  }
}

fn run(options: Options, files: Files) -> u8 {
  snapshot = until_stopped(() => cores.without_blocking(() => files.load())) catch e {
    return if e is cores.Interrupted(_) { 0 } else { io.report(2, "verdicts: {e}") }
  }

  socket = net.listen_udp(options.listen.host, options.listen.port) catch e {
    return io.report(1, "verdicts: {e}")
  }

  port = LocalPort.of_socket(socket) else panic("a UDP socket has a port")
  Console.line("listening on {options.listen.line_with_port(port)}")

  config = server.Config { allowed: options.allow }
  with Installed = take snapshot,
      Referrals = mailbox.new(),
      ReferralPlace = semaphore.Semaphore(referrals.max_referred) {
    (_, was_stopped) = tasks.race(
      () => until_stopped(() => work_on_files(files, options.pending?.path())),
      () => server.serve(socket, config),
    )
    if was_stopped { 0 } else { io.report(1, "verdicts: the socket failed") }
  }
}

// Core 0 is the caller's, and is left for checks. Nor does a large pending file hold up a reload.
fn work_on_files(files: Files, pending_file: Path?) {
  cores.each(3, core => match core {
    1 => previews_and_impacts.serve(pending_file)
    2 => reloading.watch(files)
    else => {}
  })
}
