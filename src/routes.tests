import ./building { Plan }
import ./helpers { example_building }

fn way(start: Name, area: Name, closed: List<Name> = [], step_free: Bool = false) -> Text? {
  route = try find(example_building(), Set.of(closed), start, Goal { area, step_free })
  route.map(door => "{door.name}").join(" ")
}

expect way("street", "east-2") == "gate entrance elevator-2 east-door"
expect way("lobby", "lobby") == ""
expect way("lobby", "street") is none
expect way("street", "demolished-wing") is none

test "a step-free route may be longer" {
  expect way("street", "landing-1") == "gate stairs"
  expect way("street", "landing-1", step_free: true) == "gate entrance elevator-1"
  expect way("street", "landing-1", ["elevator-1"], step_free: true) is none
}

test "a route goes around a closed door or corridor" {
  expect way("street", "landing-1", ["stairs"]) == "gate entrance elevator-1"
  expect way("landing-2", "terrace", ["west-2"]) == "east-door east-terrace"
  expect way("landing-2", "terrace", ["east-2"]) == "west-door west-terrace"
  expect way("landing-2", "terrace", ["east-2"], step_free: true) is none
}

test "a route may leave a closed area, but can't end in one" {
  expect way("lobby", "landing-1", ["lobby"]) == "elevator-1"
  expect way("street", "lobby", ["lobby"]) is none
}

type Area = a | b | c | d | e
data Link { from: Area, to: Area, step_free: Bool, is_closed: Bool }

// Walks outward, one door at a time.
fn fewest_doors(links: [Link], start: Area, end: Area) -> Int? {
  var reached: List<Area> = [start]
  for count in 0..Area.all.size {
    if reached.has(end) { return count }
    reached = links.filter(link => reached.has(link.from)).map(link => link.to)
  }

  none
}

test "a route is found whenever there is one, and none has fewer doors" (
  links: List<Link>,
  closed_area: Area?,
  start: Area,
  end: Area,
  step_free: Bool,
) {
  var doors = List<Door>(), closed = Set<Name>()
  if closed_area is some(area) { closed.add(area.name) }
  for i, link in links {
    name: Name = "door-{i}"
    doors.push(Door { name, from: link.from.name, to: link.to.name, step_free: link.step_free })
    if link.is_closed { closed.add(name) }
  }

  plan = Plan { areas: ["a", "b", "c", "d", "e"], front_desk: "a", apartments: Map(), doors }
  route = find(Building(plan), closed, start.name, Goal { area: end.name, step_free })

  allowed = links.filter(link => {
    not (link.is_closed or closed_area == link.to or (step_free and not link.step_free))
  })

  expect route?.size == fewest_doors(allowed, start, end)
}
