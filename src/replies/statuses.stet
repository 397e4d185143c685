// The reply to a status.
part of replies

data StatusReply {
  id: Id,
  authorizations: Int,
  authorizations_expired: Int,
  authorizations_loaded: Moment,
  authorizations_state: State,
  filters: Int,
  assertions: Int,
  exceptions_loaded: Moment,
  exceptions_state: State,
  routes: Int?,
  routes_loaded: Moment?,
  routes_state: State?,
}

StatusReply is Json { casing = :camel }

pub spec fn is_status(text: [u8], id: Id) -> Bool {
  any reply: StatusReply { json.means(text, reply) and reply.id == id }
}

pub fn status(id: Id, snapshot: Snapshot, states: States, now: Moment) -> Text {
  claim is_status(result, id)

  line(StatusReply {
    id,
    authorizations: snapshot.published.contents.index.size,
    authorizations_expired: snapshot.published.contents.count_expired(now),
    authorizations_loaded: snapshot.published.at,
    authorizations_state: states.authorizations,
    filters: snapshot.local.contents.filters.size,
    assertions: snapshot.local.contents.assertions.size,
    exceptions_loaded: snapshot.local.at,
    exceptions_state: states.exceptions,
    routes: snapshot.table.map(loaded => loaded.contents.routes.size),
    routes_loaded: snapshot.table?.at,
    routes_state: snapshot.table.map(_ => states.routes),
  })
}
