import ./plain { Announcement }
import ./samples
import ./worlds { Origin, Place, World }

test "addresses and origins are ordered as numbers, and a mapped block is IPv6" {
  ordered = [
    samples.route("10.0.0.0/8", 9),
    samples.route("10.0.0.0/8", 10),
    samples.route("10.0.0.0/16", 1),
    samples.route("10.0.9.0/24", 1),
    samples.route("10.0.10.0/24", 1),
    samples.route("255.255.255.255/32", 1),
    samples.route("::/0", 1),
    samples.route("::ffff:10.0.0.0/104", 1),
    samples.route("ffff::/16", 1),
  ]
  expect Table.of(ordered.reversed() + ordered).routes == ordered
}

test "a table has each route once, in the plain model's order" (
  world: World,
  draws: List<(Place, Origin)>,
  is_full: Bool,
) {
  announced = world.announcements(if is_full { draws + worlds.all_routes() } else { draws })
  listed = announced.map(route => samples.route(route.prefix.written(), route.origin))
  expect Table.of(listed).routes.map(Announcement.of) == plain.table_of(announced)
}
