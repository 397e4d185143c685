// Generated records that keep overlapping. Their blocks all lie on the path to one address, or one
// bit off it, at the lengths where an address or one of its 64-bit halves begins or ends.
import ./plain { Addition, Announcement, Grant, Listing, Local, Prefix, Removal, Terms }

pub table Rung | v4: Int | v6: Int {
  everything   | 0       | 0
  half         | 1       | 1
  quarter      | 2       | 32
  wide         | 8       | 63
  middle       | 23      | 64
  narrow       | 24      | 65
  pair         | 31      | 127
  host         | 32      | 128
}

pub table Origin | number: u32 {
  ours           | 64500
  theirs         | 4_294_967_295
  nobody         | 0
}

// A number of hours after the world begins.
pub type Hour = u8 where it <= 3

pub data Place { is_v6: Bool, rung: Rung, is_aside: Bool }
pub data GrantDraw { place: Place, origin: Origin, reach: Rung }
pub data ListingDraw { grant: GrantDraw, expires: Hour? }
pub data RemovalDraw { place: Place, origin: Origin?, expires: Hour }
pub data LocalDraw { removals: List<RemovalDraw>, additions: List<(GrantDraw, Hour)> }

pub fn LocalDraw.plus(self, more: LocalDraw) -> LocalDraw {
  LocalDraw { removals: @removals + more.removals, additions: @additions + more.additions }
}

// IPv4 blocks take their bits from the start of `address`.
pub data World { address: [u8; 16], shares_ids: Bool, first_comment: u8 }

pub fn all_places() -> List<Place> {
  Rung.all.flat_map(rung => {
    [false, true].flat_map(is_v6 => [false, true].map(is_aside => Place { is_v6, rung, is_aside }))
  })
}

pub fn all_routes() -> List<(Place, Origin)> {
  all_places().flat_map(place => Origin.all.map(origin => (place, origin)))
}

// An authorization for every origin in every place, none of which expires.
pub fn crowd(reach: Rung) -> List<ListingDraw> {
  all_places().flat_map(place => {
    Origin.all.map(origin => ListingDraw {
      grant: GrantDraw { place, origin, reach },
      expires: none,
    })
  })
}

pub fn at(hour: Hour) -> Moment { Moment.from_seconds(4_000_000_000) + 1h * hour }

fn Rung.length(self, is_v6: Bool) -> Int {
  if is_v6 { @v6 } else { @v4 }
}

pub fn World.prefix(self, place: Place) -> Prefix {
  var bits = copy plain.bits_of(@address)[..place.rung.length(place.is_v6)]
  if place.is_aside and bits.pop() is some(last) {
    bits.push(if last == '0' { '1' } else { '0' })
  }

  Prefix { is_v6: place.is_v6, bits }
}

pub fn World.announcements(self, draws: [(Place, Origin)]) -> List<Announcement> {
  draws.map(((place, origin)) => Announcement { prefix: @prefix(place), origin: origin.number })
}

pub fn World.grant(self, draw: GrantDraw) -> Grant {
  prefix = @prefix(draw.place)
  max_length = max(prefix.bits.size, draw.reach.length(prefix.is_v6))
  Grant { prefix, origin: draw.origin.number, max_length }
}

pub fn World.listings(self, draws: [ListingDraw]) -> List<Listing> {
  draws.map(draw => Listing { grant: @grant(draw.grant), expires: draw.expires.map(at) })
}

// Each exception gets its own id, unless they share one, so that a test can tell which was named.
// Two in three get their own comments too, which sort in another order than the file's.
fn World.terms(self, kind: Str, number: Int, expires: Hour) -> Terms {
  turn = number + @first_comment
  Terms {
    id: if @shares_ids { "shared" } else { "{kind}-{number}" },
    expires: at(expires),
    comment: if turn % 3 == 0 { "" } else { "{turn * 3 % 5}: \"{kind}\"\nnº {number}" },
  }
}

pub fn World.local(self, draw: LocalDraw) -> Local {
  var local = Local {}
  for number, removal in draw.removals {
    local.removals.push(Removal {
      terms: @terms("filter", number, removal.expires),
      prefix: @prefix(removal.place),
      origin: removal.origin?.number,
    })
  }

  for number, (grant, expires) in draw.additions {
    terms = @terms("assertion", number, expires)
    local.additions.push(Addition { terms, grant: @grant(grant) })
  }

  local
}
