// A plain model of the rules in SPEC.md and NOTES.md, which shares no code with the program.
// It writes a block as its leading bits, so covering is just starting with them.
import ./exceptions { Exception }
import ./routes { Authorization, Block, Route }

pub data Prefix { is_v6: Bool, bits: Text }
pub data Grant { prefix: Prefix, origin: u32, max_length: Int }
pub data Listing { grant: Grant, expires: Moment? }
pub data Terms { id: Text, expires: Moment, comment: Text = "" }
pub data Removal { terms: Terms, prefix: Prefix, origin: u32? }
pub data Addition { terms: Terms, grant: Grant }
pub data Local { removals: List<Removal> = [], additions: List<Addition> = [] }
pub data Announcement { prefix: Prefix, origin: u32 }

pub data Record { grant: Grant, finding: Text, asserted_by: Terms?, filtered_by: Terms? }
pub data Outcome { verdict: Text, deciding: Record?, others: List<Record> }
pub data Shift { route: Announcement, current: Text, pending: Text }

pub fn bits_of(bytes: [u8]) -> Text { bytes.map(byte => Int(byte).to_radix(2, 8)).join("") }

pub fn Prefix.of(block: Block) -> Prefix {
  bits = bits_of(block.first.bytes())
  Prefix { is_v6: bits.size == 128, bits: bits[..block.prefix_length] }
}

pub fn Grant.of(authorization: Authorization) -> Grant {
  Authorization { block, origin, max_length } = authorization
  Grant { prefix: Prefix.of(block), origin: origin.number, max_length }
}

pub fn Announcement.of(route: Route) -> Announcement {
  Announcement { prefix: Prefix.of(route.block), origin: route.origin.number }
}

pub fn Terms.of(exception: Exception) -> Terms {
  Terms { id: exception.id, expires: exception.expires, comment: exception.comment?.value else "" }
}

pub fn Prefix.address_size(self) -> Int {
  if @is_v6 { 128 } else { 32 }
}

pub fn Prefix.holds(self, other: Prefix) -> Bool {
  @is_v6 == other.is_v6 and other.bits.starts_with(@bits)
}

// Writes an IPv6 address in full, with no `::`.
pub fn Prefix.written(self) -> Text {
  parts = @bits.pad_end(@address_size(), '0').bytes
    .chunks(if @is_v6 { 16 } else { 8 })
    .map(part => part.parse_digits(2) else panic("they're bits"))
  address = if @is_v6 {
    parts.map(part => part.hex(4)).join(":")
  } else {
    parts.map(part => "{part}").join(".")
  }

  "{address}/{@bits.size}"
}

// Each route once, with IPv4 first, then the lower address, the shorter prefix and the lower
// origin.
pub fn table_of(announced: [Announcement]) -> List<Announcement> {
  Set.of(announced).keys().sorted_by(route => {
    Prefix { is_v6, bits } = route.prefix
    (is_v6, bits.pad_end(128, '0'), bits.size, route.origin)
  })
}

pub fn judge(
  prefix: Prefix,
  origin: u32,
  published: [Listing],
  local: Local,
  now: Moment,
) -> Outcome {
  var covering = List<Record>()
  for listing in published {
    Listing { grant, expires } = listing
    if (expires is some(moment) and now >= moment) or not grant.prefix.holds(prefix) { continue }
    finding = finding_of(grant, prefix, origin)
    filtered_by = named_filter(grant, local.removals, now)
    covering.push(Record { grant, finding, asserted_by: none, filtered_by })
  }

  for addition in local.additions {
    Addition { terms, grant } = addition
    if now >= terms.expires or not grant.prefix.holds(prefix) { continue }
    finding = finding_of(grant, prefix, origin)
    covering.push(Record { grant, finding, asserted_by: terms, filtered_by: none })
  }

  counted = covering.filter(record => record.filtered_by is none)
  verdict = if counted.any(record => record.finding == "matches") {
    "valid"
  } else if counted.is_empty() {
    "unknown"
  } else {
    "invalid"
  }

  var others = covering.sorted_by(
    record => (
      ["matches", "too_long", "other_origin"].find(record.finding) else panic("it's one of them"),
      record.asserted_by is not none,
      -record.grant.prefix.bits.size,
    )
  )
  if others.is_empty() { return Outcome { verdict, deciding: none, others } }

  deciding = others.remove(others.find_where(record => record.filtered_by is none) else 0)
  Outcome { verdict, deciding, others }
}

// Previews each route, and lists those whose verdicts differ, worst first.
pub fn impact(
  announced: [Announcement],
  published: [Listing],
  local: Local,
  proposed: Local,
  now: Moment,
) -> List<Shift> {
  previews = table_of(announced).map(route => Shift {
    route,
    current: judge(route.prefix, route.origin, published, local, now).verdict,
    pending: judge(route.prefix, route.origin, published, proposed, now).verdict,
  })

  ["invalid", "unknown", "valid"].flat_map(verdict => {
    previews.filter(shift => shift.pending == verdict and shift.current != verdict)
  })
}

fn finding_of(grant: Grant, prefix: Prefix, origin: u32) -> Text {
  if origin == 0 or origin != grant.origin { return "other_origin" }
  if prefix.bits.size <= grant.max_length { "matches" } else { "too_long" }
}

fn named_filter(grant: Grant, removals: [Removal], now: Moment) -> Terms? {
  removing = removals.filter(removal => {
    now < removal.terms.expires
      and removal.prefix.holds(grant.prefix)
      and (removal.origin else grant.origin) == grant.origin
  })

  ranked =
    removing.sorted_by(removal => (-removal.terms.expires.micros(), -removal.prefix.bits.size))
  ranked.first()?.terms
}
