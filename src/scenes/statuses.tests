// What a status says is loaded. file_states.tests has the state of each file.
import server/scenarios
import /src/main { with_routes, with_server }
import ./client { ask, field, member, refusal_of }
import ./fixtures { announced, assertion_file, example_routes, two_origin_roas }
import ./machine { set_clock }

with scenarios

test "status says how much is loaded, and when it was" {
  with_server(() => {
    scenarios.wait(3s)
    set_clock("2090-01-01T00:00:00Z")
    scenarios.write_file("local.json", assertion_file)
    scenarios.wait(3s)
    reply = ask("status q")
    expect reply.contains(`"authorizations":2,`) and reply.contains(`"filters":0,"assertions":1,`)
    expect field(reply, "authorizationsLoaded") < "2090"
    expect field(reply, "exceptionsLoaded").starts_with("2090-01-01T00:00:0")
    expect refusal_of("status q now") == "bad_arguments"
  })
}

test "status counts the distinct routes, and says when they were loaded" {
  with_routes(() => {
    scenarios.wait(3s)
    before = ask("status q")
    expect member(before, "routes") == "7" and field(before, "routesState") == "ok"

    set_clock("2090-01-01T00:00:00Z")
    scenarios.write_file("routes.json", announced.replace("AS64501", "as0"))
    scenarios.wait(3s)
    reply = ask("status q")
    expect member(reply, "routes") == "8"
    expect field(reply, "routesLoaded").starts_with("2090-01-01T00:00:0")
    expect field(reply, "authorizationsLoaded") == field(before, "authorizationsLoaded")
  })
}

test "without a routes file, status says nothing of routes" {
  with_server(() => { expect not ask("status q").contains("routes") })
}

test "a status has its members in a fixed order" {
  with_routes(two_origin_roas, example_routes, () => {
    // No value has a comma in it.
    names = ask("status q").split(',').map(part => copy part.split('"').list()[1])
    expect names == [
      "id", "authorizations", "authorizationsExpired", "authorizationsLoaded",
      "authorizationsState", "filters", "assertions", "exceptionsLoaded", "exceptionsState",
      "routes", "routesLoaded", "routesState",
    ]
  })
}
