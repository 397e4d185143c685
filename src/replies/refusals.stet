// The reply to a request that can't be served.
part of replies

// A message may quote the pending file, and JSON's escapes can make each byte into six.
const max_message_size = 160

data RefusalReply is Json { id: Id, error: Text, message: Text }

pub spec fn refuses(text: [u8], id: Id) -> Bool {
  any reply: RefusalReply { json.means(text, reply) and reply.id == id }
}

pub fn refusal(id: Id, reason: Refusal) -> Text {
  claim result.size <= 1232 and refuses(result, id)

  (error, message): (Str, Str) = match reason {
    :bad_arguments => ("bad_arguments", "check and preview take ID PREFIX ASN, and status takes ID")
    :bad_prefix => ("bad_prefix", "expected ADDRESS/LENGTH, with no bits set past the length")
    :bad_asn => ("bad_asn", "expected an AS number from 0 to 4294967295")
    :no_pending_file => ("no_pending_file", "there is no pending file")
    :bad_pending_file(why) => ("bad_pending_file", why.first_bytes(max_message_size))
    :slow_pending_file | :canceled_parse => ("bad_pending_file", "it took too long to read")
    :busy_with_previews => ("busy", "too many previews are waiting, so try again")
    :several_tokens => ("bad_arguments", "impact takes ID, or ID TOKEN")
    :no_routes_file => ("no_routes_file", "the server was started without --routes")
    :busy_with_impacts => ("busy", "other impacts are being answered, so try again")
    :bad_token => ("bad_token", "the token isn't for the changes as they are now, so start again")
  }

  error_line(id, error, message)
}

fn error_line(id: Id, error: Str, message: Str) -> Text {
  proved require error.size <= 16 and message.size <= max_message_size
  claim result.size <= 1232
  claim refuses(result, id)

  prove json.quoted(id).size <= 66 by { limit_quoted_size(id) }
  proof limit_quoted_size(error)
  proof limit_quoted_size(message)
  line(RefusalReply { id, error, message })
}

proof fn limit_quoted_size(text: [u8]) {
  claim json.quoted(text).size <= 6 * text.size + 2
  claim if every c in text { c >= ' ' and c != '"' and c != '\\' } {
    json.quoted(text).size == text.size + 2
  }
}
