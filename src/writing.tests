// Writes the plain model's values as files and requests, in each way that a person or a validator
// might.
import json
import time
import ./plain { Announcement, Grant, Listing, Local, Prefix, Terms }

pub type AsnStyle = number | quoted | upper | lower
pub type BlankStyle = missing | null | empty
pub type Minutes = Int where -1439 <= it <= 1439

pub data Style {
  asn: AsnStyle = :number,
  is_uppercase: Bool = false,
  is_reversed: Bool = false,  // The members of each object go last to first.
  is_spread_out: Bool = false,
  has_remarks: Bool = false,
  no_comment: BlankStyle = :missing,
  offset: Minutes = 0,
}

// Any block at all, as the first bits of an address.
pub data AnyPrefix { is_v6: Bool, address: [u8; 16], length: u8 }

pub fn AnyPrefix.prefix(self) -> Prefix {
  length = Int(@length) % (if @is_v6 { 129 } else { 33 })
  Prefix { is_v6: @is_v6, bits: plain.bits_of(@address)[..length] }
}

// Any id at all, with each byte standing for one character.
pub type AnyId = List<u8> where 1 <= it.size <= 64

pub fn id_of(picks: AnyId) -> Text {
  alphabet = "abcdefghijklmnopqrstuvwxyzABCDEFGHIJKLMNOPQRSTUVWXYZ0123456789.-_"
  picks.map(pick => "{Char(alphabet[Int(pick) % alphabet.size])}").join("")
}

pub fn Style.prefix(self, prefix: Prefix) -> Text {
  if @is_uppercase { prefix.written().upper_ascii() } else { prefix.written() }
}

pub fn Style.origin(self, origin: u32) -> Text {
  match @asn {
    :number | :quoted => "{origin}"
    :upper => "AS{origin}"
    :lower => "as{origin}"
  }
}

pub fn Style.authorizations_file(self, listings: [Listing]) -> Text {
  remarks =
    @remarks(`"ta":"ripe","comment":"signed","source":{"asn":7,"prefix":"::/0","expires":1}`)
  entries = listings.map(listing => {
    var members = @grant_members(listing.grant) + remarks
    if listing.expires is some(moment) { members.push("\"expires\":{moment.seconds()}") }
    @object(members)
  })

  // Only an entry's own `expires` counts, since an export's age has no limit.
  @object(@remarks(`"metadata":{"roas":0,"generated":1},"expires":1`) + [@list("roas", entries)])
}

pub fn Style.routes_file(self, announced: [Announcement]) -> Text {
  remarks = @remarks(`"maxLength":"none","comment":7,"expires":1,"peer":{"asn":7,"prefix":"::/0"}`)
  entries = announced.map(route => {
    @object([@prefix_member(route.prefix), @origin_member(route.origin)] + remarks)
  })

  @object(@remarks(`"metadata":{"routes":0}`) + [@list("routes", entries)])
}

pub fn Style.exceptions_file(self, local: Local) -> Text {
  filters = local.removals.map(removal => {
    var members = @terms_members(removal.terms) + [@prefix_member(removal.prefix)]
    if removal.origin is some(origin) { members.push(@origin_member(origin)) }
    @object(members)
  })

  assertions = local.additions.map(addition => {
    @object(@terms_members(addition.terms) + @grant_members(addition.grant))
  })

  @object([@list("filters", filters), @list("assertions", assertions)])
}

fn Style.grant_members(self, grant: Grant) -> List<Text> {
  [@prefix_member(grant.prefix), @origin_member(grant.origin), "\"maxLength\":{grant.max_length}"]
}

fn Style.terms_members(self, terms: Terms) -> List<Text> {
  clock = time.format(terms.expires + 1m * @offset).trim_suffix("Z")
  sign = if @offset < 0 { "-" } else { "+" }
  offset = "{sign}{(@offset.abs() / 60).zero_pad(2)}:{(@offset.abs() % 60).zero_pad(2)}"
  zone = if @offset == 0 { "Z" } else { offset }
  @comment_members(terms.comment) + ["\"id\":\"{terms.id}\"", "\"expires\":\"{clock}{zone}\""]
}

fn Style.comment_members(self, comment: Str) -> List<Text> {
  if not comment.is_empty() { return ["\"comment\":{json.quote(comment)}"] }
  match @no_comment {
    :missing => []
    :null => [`"comment":null`]
    :empty => [`"comment":""`]
  }
}

fn Style.prefix_member(self, prefix: Prefix) -> Text { "\"prefix\":\"{@prefix(prefix)}\"" }

fn Style.origin_member(self, origin: u32) -> Text {
  if @asn is :number { "\"asn\":{origin}" } else { "\"asn\":\"{@origin(origin)}\"" }
}

fn Style.remarks(self, members: Str) -> List<Text> {
  if @has_remarks { [members] } else { [] }
}

fn Style.object(self, members: [Text]) -> Text {
  "\{" + @joined(if @is_reversed { members.reversed() } else { members }) + "\}"
}

fn Style.list(self, name: Str, items: [Text]) -> Text { "\"{name}\":[{@joined(items)}]" }

fn Style.joined(self, parts: [Text]) -> Text {
  if @is_spread_out { "\r\n\t" + parts.join(" ,\n  ") + "\n" } else { parts.join(",") }
}
