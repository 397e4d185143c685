// Receives datagrams, and answers each request with one datagram.
import net
import tasks
import ./installed { Installed }
import ./pending
import ./replies
import ./requests { Refusal, Request }

const max_request_size = 1232

data Datagram { sender: net.Peer, bytes: List<u8> }

// Returns true if it was canceled, and false if the socket failed.
pub fn serve(socket: net.Socket, pending_file: Path?) -> Bool {
  tasks.workers<Datagram>(
    limits: tasks.request_limits,
    () => receive(socket),
    datagram => respond(socket, datagram, pending_file),
  )
  tasks.is_canceled()
}

fn receive(socket: net.Socket) -> tasks.Next<Datagram> {
  var bytes = List<u8>()
  match Udp.receive(socket, edit bytes, max_request_size) {
    :ok(_, sender) => :ok(Datagram { sender, bytes })
    :refused | :timed_out => :not_yet
    :closed | :canceled | :malformed => :done
  }
}

fn respond(socket: net.Socket, datagram: Datagram, pending_file: Path?) {
  // Only requests are answered, or one forged datagram could set two servers refusing each other's
  // replies forever.
  request = requests.parse(datagram.bytes) else return
  reply = answer(request, pending_file) catch refusal { replies.refusal(request.id, refusal) }

  // A reply that can't be sent is like one that's lost on the way: the client asks again.
  _ = Udp.reply(socket, datagram.sender, reply)
}

fn answer(request: Request, pending_file: Path?) -> Text fails Refusal {
  match request.verb {
    :check => {
      route = request.route()
      replies.verdict(request.id, route, Installed.snapshot().judge(route, Clock.now()))
    }
    :preview => {
      route = request.route()
      proposed = pending.load(pending_file)

      // With one snapshot and one moment, the verdicts differ only by what the file changes.
      snapshot = Installed.snapshot()
      now = Clock.now()
      replies.verdict(
        request.id,
        route,
        snapshot.judge(route, now),
        snapshot.preview(route, proposed.value, now),
      )
    }
    :status => {
      if not request.arguments.is_empty() { fail :bad_arguments }
      replies.status(request.id, Installed.snapshot())
    }
  }
}
