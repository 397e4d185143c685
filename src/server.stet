// Receives datagrams, and answers each request with one datagram.
import addr
import net
import tasks
import ./health { Health }
import ./installed { Installed }
import ./promises {
  is_direct_answer, is_direct_reply, is_referred_reply, is_welcome, may_be_refused,
}
import ./referrals
import ./replies
import ./requests { Refusal, Request }

const max_request_size = 1232

// However many previews and impacts wait, thousands of workers are left for other requests.
const max_workers = referrals.max_referred + 4096

pub data Config { allowed: List<addr.Net> }

// A reply can be 80 times the size of its request, and a sender's address can be forged, so a
// server that answered everyone could be used to flood anyone.
fn Config.allows(self, sender: addr.Addr) -> Bool {
  is_loopback(sender) or @allowed.any(network => network.contains(sender))
}

// Addr.scope won't do, since it also counts remote 6to4 and NAT64 addresses that embed 127.0.0.1.
fn is_loopback(address: addr.Addr) -> Bool {
  match address {
    :v4(bits) => (bits >> 24) == 127
    :v6(high, low) => high == 0 and low == 1
  }
}

data Datagram { sender: net.Peer, bytes: List<u8> }

// Returns true if it was canceled, and false if the socket failed.
pub fn serve(socket: net.Socket, config: Config) -> Bool {
  // No request changes what real verdicts come from.
  claim never uses Installed except [Installed.snapshot]
  claim never uses Udp except [Udp.receive, respond]

  // Checks wait for all that this core does, and reading, parsing, comparing or even freeing a file
  // takes longer the larger it is.
  claim never uses files

  tasks.workers<Datagram>(
    max_tasks: max_workers,
    limits: tasks.request_limits,
    () => receive(socket),
    datagram => respond(socket, datagram, config),
  )
  tasks.is_canceled()
}

fn receive(socket: net.Socket) -> tasks.Next<Datagram> {
  var bytes = List<u8>()
  match Udp.receive(socket, edit bytes, max_request_size) {
    :ok(_, sender) => :ok(Datagram { sender, bytes })
    :refused | :timed_out => :not_yet
    :closed | :canceled | :malformed => :done
  }
}

fn respond(socket: net.Socket, datagram: Datagram, config: Config) {
  claim never uses Udp except [Udp.reply]

  // Each request from an allowed sender gets one reply, and nobody else gets any.
  claim Udp.reply.calls.size <= 1
  claim before Udp.reply(_, to, _) {
    identical(to, datagram.sender) and is_welcome(datagram.sender, config.allowed)
  }

  claim every request: Request {
    if requests.is_written_in(request, datagram.bytes)
        and is_welcome(datagram.sender, config.allowed) {
      Udp.reply called
    }
  }

  claim before Udp.reply(_, _, reply) {
    any request: Request {
      requests.is_written_in(request, datagram.bytes)
        and (is_direct_reply(reply, request) or is_referred_reply(reply, request))
    }
  }

  sender = datagram.sender.endpoint() else return
  if not config.allows(sender.address) { return }

  // Only requests are answered, or one forged datagram could set two servers refusing each other's
  // replies forever.
  request = requests.parse(datagram.bytes) else return
  reply = answer(request) catch refusal { replies.refusal(request.id, refusal) }

  // A reply that can't be sent is like one that's lost on the way: the client asks again.
  _ = Udp.reply(socket, datagram.sender, reply)
}

fn answer(request: Request) -> Text fails Refusal {
  claim if succeeds {
    is_direct_answer(result, request) or is_referred_reply(result, request)
  } else {
    may_be_refused(request)
  }

  match request.verb {
    :check => {
      route = request.route()
      replies.verdict(request.id, route, Installed.snapshot().judge(route, Clock.now()))
    }
    :preview | :impact => referrals.refer(request)
    :status => {
      if not request.arguments.is_empty() { fail :bad_arguments }

      // A file is installed before it's called ok, so in this order an ok never has older counts.
      states = Health.states()
      replies.status(request.id, Installed.snapshot(), states, Clock.now())
    }
  }
}
