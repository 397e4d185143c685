// Parses a datagram, which holds one request: a verb, an id and the verb's arguments.
import ./ids { Id }
import ./routes { Asn, Route }

pub type Verb = check | preview | impact | status

pub data Request { verb: Verb, id: Id, arguments: List<List<u8>> }

// Why a request can't be served. `replies.refusal` gives each its error and its message.
pub type Refusal =
  | bad_arguments
  | bad_prefix
  | bad_asn
  | no_pending_file
  | bad_pending_file(reason: Text)
  | slow_pending_file
  | canceled_parse
  | busy_with_previews
  | several_tokens
  | no_routes_file
  | busy_with_impacts
  | bad_token

// Whether the request has the datagram's words, and no others.
pub spec fn is_written_in(request: Request, datagram: [u8]) -> Bool {
  words = datagram.word_list()
  words.size == 2 + request.arguments.size
    and words[0] == request.verb.name
    and words[1] == request.id
    and every at, argument in request.arguments { words[2 + at] == argument }
}

pub spec fn names_route(arguments: [List<u8>], route: Route) -> Bool {
  arguments.size == 2
    and routes.names_block(arguments[0], route.block)
    and routes.names_asn(arguments[1], route.origin)
}

// Returns none unless the datagram begins with a verb and an id.
pub fn parse(datagram: [u8]) -> Request? {
  claim if result is some(request) { is_written_in(request, datagram) }
  claim every request: Request {
    if is_written_in(request, datagram) { result is not none }
  }

  words = datagram.words().map(word => copy word)
  [verb, id, ..] = words[..] else return none
  Request {
    verb: try Verb.from_name(try verb.utf8()),
    id: try Id.of(try id.utf8()),
    arguments: words[2..],
  }
}

pub fn Request.route(self) -> Route fails Refusal {
  claim if succeeds { names_route(@arguments, result) }
  claim every route: Route {
    if names_route(@arguments, route) { succeeds and result == route }
  }

  [prefix, asn] = @arguments[..] else fail :bad_arguments
  block = routes.parse_block(prefix.utf8() else fail :bad_prefix) else fail :bad_prefix
  origin = Asn.read(asn.utf8() else fail :bad_asn) else fail :bad_asn
  Route { block, origin }
}
