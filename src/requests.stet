// Parses a datagram, which holds one request: a verb, an id and the verb's arguments.
import ./ids { Id }
import ./routes { Asn, Route }

pub type Verb = check | preview | status

pub data Request { verb: Verb, id: Id, arguments: List<Text> }

pub type Refusal =
  | bad_arguments
  | bad_prefix
  | bad_asn
  | no_pending_file
  | bad_pending_file(reason: Text)
  | busy

// Returns none unless the datagram begins with a verb and an id.
pub fn parse(datagram: [u8]) -> Request? {
  words = datagram.words().map(word => word.utf8_lossy())
  [verb, id, ..] = words[..] else return none
  Request { verb: try Verb.from_name(verb), id: try Id.of(id), arguments: words[2..] }
}

pub fn Request.route(self) -> Route fails Refusal {
  [prefix, asn] = @arguments[..] else fail :bad_arguments
  block = routes.parse_block(prefix) else fail :bad_prefix
  origin = Asn.read(asn) else fail :bad_asn
  Route { block, origin }
}
