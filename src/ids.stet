// The names of requests and exceptions.

pub const max_size = 64
const allowed = ascii_set_where(c => c is 'a'..='z' | 'A'..='Z' | '0'..='9' | '-' | '_' | '.')

// Replies repeat ids. They're short and need no escapes, so there's always room for them.
pub type Id = Text
  where 1 <= it.size <= max_size and it.bytes.all(c => allowed.has(c)),
    "must be 1 to 64 letters, digits, dots, dashes or underscores"
