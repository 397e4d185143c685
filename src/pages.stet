// The tokens that mark places in an impact's list of changes.
//
// A token is a position and a hash of that position and the whole list. So the server keeps nothing
// for it, and whatever leaves the list the same leaves the token good.
import codec
import sha256 { Sha256 }
import ./impacts { Change, Impact }
import ./routes { block_rank }

const hash_size = 16

pub type Paged { pub readonly impact: Impact, digest: [u8; 32] }
  claim @digest == digest_of(@impact.changes)

pub fn Paged.of(take impact: Impact) -> Paged {
  claim identical(result.impact, old impact)

  digest = digest_of(impact.changes)
  Paged { impact, digest }
}

fn digest_of(changes: [Change]) -> [u8; 32] {
  var hash = Sha256()
  for change in changes {
    (is_v6, high, low, length) = block_rank(change.route.block)
    hash.add([u8(Int(is_v6)), u8(length), u8(Int(change.current)), u8(Int(change.pending))])
    hash.add(high.be_bytes())
    hash.add(low.be_bytes())
    hash.add(change.route.origin.number.be_bytes())
  }

  hash.digest()
}

// Returns the token for the page that starts with the change at this position.
pub fn Paged.token(self, position: Size) -> Text {
  hash = sha256.sha256(concat([@digest, "{position}"]))
  "{position}.{codec.hex(hash[..hash_size])}"
}

// No reload or expiry that leaves the list the same changes a token.
pub proof fn same_list_same_tokens(a: Paged, b: Paged, position: Size) {
  claim if a.impact.changes == b.impact.changes { a.token(position) == b.token(position) }
}

// Returns none unless the token is one of this list's.
pub fn Paged.position(self, token: [u8]) -> Size? {
  claim if result is some(at) { at < @impact.changes.size and @token(at) == token }
  claim every at: Size {
    if at < @impact.changes.size and @token(at) == token { result == at }
  }

  position = try Size.of(try token.cut('.').0.to_int())
  if position < @impact.changes.size and @token(position) == token { position } else { none }
}
