// Asks the server of a scene, and picks its replies apart.
import json
import server/scenarios { udp_connect_to, write_bytes }

// Returns the reply, which is empty if there was none.
pub fn ask(request: [u8], client: Str = "client") -> Text {
  udp_connect_to(client, 8090)
  write_bytes(client, request, 1s).bytes().utf8_lossy()
}

// Like `ask`, but the reply is empty unless it comes long before a preview would give up its place.
pub fn ask_briefly(request: Str, client: Str = "client") -> Text {
  udp_connect_to(client, 8090)
  write_bytes(client, request, 200ms).bytes().utf8_lossy()
}

// Returns the reply to a request that this client sent earlier, which is empty if none comes in
// time.
pub fn await_reply(client: Str, timeout: Duration) -> Text {
  write_bytes(client, "", timeout).bytes().utf8_lossy()
}

// Returns the text at a path such as "current.deciding.prefix".
pub fn field(reply: Str, path: Str) -> Text {
  document = json.parse(reply) catch _ { panic("the reply isn't JSON") }
  var node = document.root()
  for name in path.split('.') { node = node.at(name) }
  node.as_text() else "no {path} in {reply}"
}

// Returns the JSON of one of a reply's members.
pub fn member(reply: Str, name: Str) -> Text {
  json.parse(reply).at(name).json() catch _ { "no {name} in {reply}" }
}

pub fn refusal_of(request: [u8], client: Str = "client") -> Text {
  field(ask(request, client), "error")
}

// Returns a refusal's error and its message.
pub fn reason_in(reply: Str) -> (Text, Text) { (field(reply, "error"), field(reply, "message")) }

pub fn verdict(route: Str) -> Text { field(ask("check q {route}"), "current.verdict") }

pub fn answer(route: Str) -> Text { member(ask("check q {route}"), "current") }

// Returns the current verdict and the pending one.
pub fn preview(route: Str) -> (Text, Text) {
  reply = ask("preview q {route}")
  (field(reply, "current.verdict"), field(reply, "pending.verdict"))
}

// Returns how many authorizations there are, and how many of them have expired.
pub fn counts() -> (Text, Text) {
  reply = ask("status q")
  (member(reply, "authorizations"), member(reply, "authorizationsExpired"))
}

// Returns the state of the export, and that of the exceptions.
pub fn states() -> (Text, Text) {
  reply = ask("status q")
  (field(reply, "authorizationsState"), field(reply, "exceptionsState"))
}

// `counts` has routes, toInvalid, toUnknown and toValid. Each change is its four members' texts.
pub data Page { counts: List<Int>, changes: List<Text>, next: Text? = none }

pub fn page_in(reply: Str) -> Page {
  expect reply.size <= 1232
  page = json.parse(reply)
  Page {
    counts: ["routes", "toInvalid", "toUnknown", "toValid"].map(name => page.at(name).int()),
    changes: page.at("changes").items().map(change => {
      ["prefix", "asn", "current", "pending"].map(name => change.at(name).text()).join(" ")
    }),
    next: page.at("next").opt_text(),
  }
}

pub fn impact(token: Str = "") -> Page { page_in(ask("impact q {token}")) }

// Returns the changes on this page and on all that follow it, which have to have the same counts.
pub fn follow(first: Page, id: Str = "q") -> List<Text> {
  var changes = first.changes, next = first.next
  while next is some(token) {
    page = page_in(ask("impact {id} {token}"))
    expect page.counts == first.counts and not page.changes.is_empty()
    changes.append(page.changes)
    next = page.next
  }

  changes
}
