import ./bench { Bench, Visitor }
import ./helpers { codes_in }

// Ann is staying in this apartment, and has just approved a visitor at the gate.
fn visitor_to(apartment: Str, stay: Duration = 24h) -> (Bench, Visitor) {
  var bench = Bench()
  bench.check_in("ann", apartment, stay)
  visitor = bench.let_in("ann", apartment)
  (bench, visitor)
}

test "at each stage, only the next pass works, and only at its own door" {
  var (bench, visitor) = visitor_to("201")
  route: List<Text> = ["gate", "entrance", "elevator-2", "east-door"]
  expect visitor.codes.keys() == route

  for next in route {
    for shown in route {
      for panel in ["gate", "entrance", "stairs", "elevator", "east-door", "west-door"] {
        if shown == next and next.starts_with(panel) { continue }
        expect bench.show(visitor, shown, at: panel) == "ERR denied"
      }
    }

    expect bench.show(visitor, next) == "OPEN {next}"
    expect bench.show(visitor, next) == "ERR denied"
  }

  expect bench.state.visits.size() == 0
}

test "a visitor has three minutes to reach each door" {
  var (bench, visitor) = visitor_to("201")
  for door in ["gate", "entrance"] {
    bench.wait(3m - 1ms)
    visits.remove_ended(edit bench.state.visits, bench.now)
    expect bench.show(visitor, door) == "OPEN {door}"
  }

  bench.wait(each(3m, -1h))
  expect bench.show(visitor, "elevator-2") == "ERR denied"
  visits.remove_ended(edit bench.state.visits, bench.now)
  expect bench.state.visits.size() == 0
}

test "passes stop working when their host's stay ends, whoever comes next" {
  var (bench, visitor) = visitor_to("201", stay: 1m)
  expect bench.show(visitor, "gate") == "OPEN gate"
  if each(true, false) { bench.ask("desk", "CHECKOUT 201") } else { bench.wait(1m) }
  if each(true, false) { bench.check_in("bo", "201") }
  expect bench.show(visitor, "entrance") == "ERR denied"
}

// Shows a pass whose route is blocked, and returns the doors of the new one.
fn Bench.take_detour(edit self, edit visitor: Visitor, door: Str) -> List<Text> {
  reply = @show(visitor, door)
  expect reply.starts_with("DETOUR ")
  for replaced in visitor.codes.keys() { expect @show(visitor, replaced) == "ERR denied" }
  visitor.codes = codes_in(reply)
  visitor.codes.keys()
}

test "a corridor that closes during a visit changes the route at the next door" {
  var (bench, visitor) = visitor_to("203")
  expect visitor.codes.has("east-door") and bench.show(visitor, "gate") == "OPEN gate"
  bench.ask("desk", "CLOSE {each("east-2", "east-door", "east-terrace")}")

  detour = bench.take_detour(edit visitor, "entrance")
  expect detour == ["entrance", "elevator-2", "west-door", "west-terrace"]
  for door in detour { expect bench.show(visitor, door) == "OPEN {door}" }
}

test "a detour's passes end with the stay too" {
  var (bench, visitor) = visitor_to("101")
  bench.ask("desk", "CLOSE stairs")
  expect bench.take_detour(edit visitor, "gate") == ["gate", "entrance", "elevator-1"]
  bench.ask("desk", "CHECKOUT 101")
  expect bench.show(visitor, "gate") == "ERR denied"
}

test "a step-free visitor gets no detour with steps, and keeps their pass" {
  var bench = Bench()
  bench.check_in("ann", "101")
  visitor = bench.let_in("ann", "101 step-free")

  bench.ask("desk", "CLOSE elevator-1")
  expect bench.show(visitor, "gate") == "ERR no_route"
  bench.ask("desk", "REOPEN elevator-1")
  expect bench.show(visitor, "gate") == "OPEN gate"
}

test "a visit that outlasts a change of plan follows the new one" {
  var (bench, visitor) = visitor_to("101"), plan = helpers.example_plan()
  plan.doors.retain(door => door.name != "stairs")
  bench.building = Building(plan)
  expect bench.take_detour(edit visitor, "gate") == ["gate", "entrance", "elevator-1"]
}

test "a visitor isn't left with a pass for a door that a new plan has taken out" {
  var (bench, visitor) = visitor_to("201"), plan = helpers.example_plan()
  plan.doors.retain(door => door.name != "entrance")
  plan.doors[0].to = "lobby"
  bench.building = Building(plan)

  detour = bench.take_detour(edit visitor, "gate")
  expect detour == ["gate", "elevator-2", "east-door"]
  for door in detour { expect bench.show(visitor, door) == "OPEN {door}" }
}

test "a pass is denied if a new plan has taken out its own door" {
  var (bench, visitor) = visitor_to("101"), plan = helpers.example_plan()
  expect bench.show(visitor, "gate") == "OPEN gate"
  plan.doors.retain(door => door.name != "stairs")
  bench.building = Building(plan)
  for panel in ["stairs", "entrance"] {
    expect bench.show(visitor, "stairs", at: panel) == "ERR denied"
  }
}

test "a host can take back their own approval, and nobody else's" {
  var (bench, visitor) = visitor_to("201")
  bench.check_in("bo", "202")
  expect bench.send("bo", "REVOKE {visitor.id}") == "ERR no_such_visit"
  expect bench.show(visitor, "gate") == "OPEN gate"
  bench.ask("ann", "REVOKE {visitor.id}")
  expect bench.show(visitor, "entrance") == "ERR denied"
}

// ## Moves

test "a visitor whose host is moved is sent after them, and not to the old apartment" {
  var (bench, visitor) = visitor_to("201")
  for door in ["gate", "entrance", "elevator-2"] {
    expect bench.show(visitor, door) == "OPEN {door}"
  }

  bench.ask("desk", "MOVE 201 202")
  if each(false, true) { bench.check_in("bo", "201") }
  expect bench.take_detour(edit visitor, "east-door") == ["west-door"]
  expect bench.show(visitor, "west-door") == "OPEN west-door"
}

test "a visitor follows their host there and back, and can still be revoked" {
  var (bench, visitor) = visitor_to("101")
  bench.ask("desk", "MOVE 101 201")
  expect bench.take_detour(edit visitor, "gate") == ["gate", "entrance", "elevator-2", "east-door"]
  expect bench.show(visitor, "gate") == "OPEN gate"
  bench.ask("desk", "MOVE 201 101")
  expect bench.take_detour(edit visitor, "entrance") == ["stairs"]

  bench.ask("ann", "REVOKE {visitor.id}")
  expect bench.show(visitor, "stairs") == "ERR denied"
}

test "a pass opens nothing while there's no way to its host's new apartment" {
  var (bench, visitor) = visitor_to("101")
  bench.ask("desk", "CLOSE east-2")
  bench.ask("desk", "MOVE 101 201")
  expect bench.show(visitor, "gate") == "ERR no_route"
  bench.ask("desk", "MOVE 201 101")
  expect bench.show(visitor, "gate") == "OPEN gate"
}

test "a step-free visitor is sent after their host without steps" {
  var bench = Bench()
  bench.check_in("ann", "201")
  visitor = bench.let_in("ann", "201 step-free")
  bench.ask("desk", "MOVE 201 101")
  expect codes_in(bench.show(visitor, "gate")).keys() == ["gate", "entrance", "elevator-1"]
}

test "a move within an area leaves the passes as they were" {
  var (bench, visitor) = visitor_to("101"), plan = helpers.example_plan()
  plan.apartments["102"] = "landing-1"
  bench.building = Building(plan)
  bench.ask("desk", "MOVE 101 102")
  for door in ["gate", "stairs"] { expect bench.show(visitor, door) == "OPEN {door}" }
}

test "a visitor who is already outside the new apartment gets no more passes" {
  var (bench, visitor) = visitor_to("203")
  for door in visitor.codes.keys()[..4] { expect bench.show(visitor, door) == "OPEN {door}" }
  bench.ask("desk", "MOVE 203 201")
  expect bench.show(visitor, "east-terrace") == "DETOUR"
    and bench.show(visitor, "east-terrace") == "ERR denied"
}

test "a new plan changes where a visit leads only once its host is moved" {
  var (bench, visitor) = visitor_to("101"), plan = helpers.example_plan()
  _ = plan.apartments.swap_remove("101")
  bench.building = Building(plan)
  expect bench.show(visitor, "gate") == "OPEN gate"
  bench.ask("desk", "MOVE 101 202")
  expect bench.take_detour(edit visitor, "stairs") == ["entrance", "elevator-2", "west-door"]

  _ = plan.apartments.swap_remove("202")
  bench.building = Building(plan)
  expect bench.show(visitor, "entrance") == "OPEN entrance"
}
