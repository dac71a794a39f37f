import ./bench { Bench }
import ./helpers { codes_in }

data Visitor { bench: Bench, id: CallId, codes: Map<Text, Text> }

// Ann is staying in this apartment, and has just approved a visitor at the gate.
fn visitor_to(apartment: Str, stay: Duration = 24h) -> Visitor {
  var bench = Bench()
  bench.check_in("ann", apartment, stay)
  id = bench.ask("gate", "CALL {apartment}")
  bench.ask("ann", "APPROVE {id}")
  codes = codes_in(bench.hears("gate"))
  Visitor { bench, id, codes }
}

// Shows the pass for a door, at that door's own panel unless another is named.
fn Visitor.show(edit self, door: Str, at: Str? = none) -> Text {
  @bench.send(at else helpers.example_building().doors[door].panel_name(), "PASS {@codes[door]}")
}

test "at each stage, only the next pass works, and only at its own door" {
  var visitor = visitor_to("201")
  route: List<Text> = ["gate", "entrance", "elevator-2", "east-door"]
  expect visitor.codes.keys() == route

  for next in route {
    for shown in route {
      for panel in ["gate", "entrance", "stairs", "elevator", "east-door", "west-door"] {
        if shown == next and next.starts_with(panel) { continue }
        expect visitor.show(shown, at: panel) == "ERR denied"
      }
    }

    expect visitor.show(next) == "OPEN {next}"
    expect visitor.show(next) == "ERR denied"
  }

  expect visitor.bench.state.visits.size() == 0
}

test "a visitor has three minutes to reach each door" {
  var visitor = visitor_to("201")
  for door in ["gate", "entrance"] {
    visitor.bench.wait(3m - 1ms)
    remove_expired(edit visitor.bench.state, visitor.bench.now)
    expect visitor.show(door) == "OPEN {door}"
  }

  visitor.bench.wait(each(3m, -1h))
  expect visitor.show("elevator-2") == "ERR denied"
  remove_expired(edit visitor.bench.state, visitor.bench.now)
  expect visitor.bench.state.visits.size() == 0
}

test "passes stop working when their host's stay ends, whoever comes next" {
  var visitor = visitor_to("201", stay: 1m)
  expect visitor.show("gate") == "OPEN gate"
  if each(true, false) { visitor.bench.ask("desk", "CHECKOUT 201") } else { visitor.bench.wait(1m) }
  if each(true, false) { visitor.bench.check_in("bo", "201") }
  expect visitor.show("entrance") == "ERR denied"
}

test "either the visitor or the guest can ask for a step-free route" {
  var bench = Bench()
  bench.check_in("ann", "101")
  (from_visitor, from_guest) = (each("", " step-free"), each("", " step-free"))
  id = bench.ask("gate", "CALL 101{from_visitor}")
  expect bench.ask("ann", "APPROVE {id}{from_guest}")
    == if from_visitor == "" and from_guest == "" {
      "gate stairs"
    } else {
      "gate entrance elevator-1"
    }

  expect bench.send("ann", "APPROVE {id}") == "ERR no_such_call"
}

test "the desk's approval leads to the desk, whichever apartment was dialed" {
  var bench = Bench()
  outside = bench.ask("gate", "CALL 201")
  inside = bench.ask("elevator", "CALL 201")
  bench.wait(30s)
  expect bench.ask("desk", "APPROVE {outside}") == "gate entrance"
  expect bench.ask("desk", "APPROVE {inside}") == ""
  expect bench.hears("elevator") == "TRANSFERRED {inside}\nPASSES {inside}\nENDED {inside}"
}

test "when there's no route, the call goes on" {
  var bench = Bench()
  bench.check_in("ann", "201")
  bench.ask("desk", "CLOSE elevator-2")
  id = bench.ask("gate", "CALL 201")
  expect bench.send("ann", "APPROVE {id}") == "ERR no_route" and bench.hears("gate") == ""
  bench.ask("ann", "ANSWER {id}")
  bench.ask("desk", "REOPEN elevator-2")
  bench.ask("ann", "APPROVE {id}")
}

// Shows a pass whose route is blocked, and returns the doors of the new one.
fn Visitor.take_detour(edit self, door: Str) -> List<Text> {
  reply = @show(door)
  expect reply.starts_with("DETOUR ")
  for replaced in @codes.keys() { expect @show(replaced) == "ERR denied" }
  @codes = codes_in(reply)
  @codes.keys()
}

test "a corridor that closes during a visit changes the route at the next door" {
  var visitor = visitor_to("203")
  expect visitor.codes.has("east-door") and visitor.show("gate") == "OPEN gate"
  visitor.bench.ask("desk", "CLOSE {each("east-2", "east-door", "east-terrace")}")

  detour = visitor.take_detour("entrance")
  expect detour == ["entrance", "elevator-2", "west-door", "west-terrace"]
  for door in detour { expect visitor.show(door) == "OPEN {door}" }
}

test "a detour's passes end with the stay too" {
  var visitor = visitor_to("101")
  visitor.bench.ask("desk", "CLOSE stairs")
  expect visitor.take_detour("gate") == ["gate", "entrance", "elevator-1"]
  visitor.bench.ask("desk", "CHECKOUT 101")
  expect visitor.show("gate") == "ERR denied"
}

test "a step-free visitor gets no detour with steps, and keeps their pass" {
  var bench = Bench()
  bench.check_in("ann", "101")
  id = bench.ask("gate", "CALL 101 step-free")
  bench.ask("ann", "APPROVE {id}")
  code = codes_in(bench.hears("gate"))["gate"]

  bench.ask("desk", "CLOSE elevator-1")
  expect bench.send("gate", "PASS {code}") == "ERR no_route"
  bench.ask("desk", "REOPEN elevator-1")
  expect bench.send("gate", "PASS {code}") == "OPEN gate"
}

test "a visit that outlasts a change of plan follows the new one" {
  var visitor = visitor_to("101"), plan = helpers.example_plan()
  plan.doors.retain(door => door.name != "stairs")
  visitor.bench.building = Building(plan)
  expect visitor.take_detour("gate") == ["gate", "entrance", "elevator-1"]
}

test "a visitor isn't left with a pass for a door that a new plan has taken out" {
  var visitor = visitor_to("201"), plan = helpers.example_plan()
  plan.doors.retain(door => door.name != "entrance")
  plan.doors[0].to = "lobby"
  visitor.bench.building = Building(plan)

  detour = visitor.take_detour("gate")
  expect detour == ["gate", "elevator-2", "east-door"]
  for door in detour { expect visitor.show(door) == "OPEN {door}" }
}

test "a pass is denied if a new plan has taken out its own door" {
  var visitor = visitor_to("101"), plan = helpers.example_plan()
  expect visitor.show("gate") == "OPEN gate"
  plan.doors.retain(door => door.name != "stairs")
  visitor.bench.building = Building(plan)
  for panel in ["stairs", "entrance"] { expect visitor.show("stairs", at: panel) == "ERR denied" }
}

test "a host can take back their own approval, and nobody else's" {
  var visitor = visitor_to("201")
  visitor.bench.check_in("bo", "202")
  expect visitor.bench.send("bo", "REVOKE {visitor.id}") == "ERR no_such_visit"
  expect visitor.show("gate") == "OPEN gate"
  visitor.bench.ask("ann", "REVOKE {visitor.id}")
  expect visitor.show("entrance") == "ERR denied"
}

// ## Moves

test "a visitor whose host is moved is sent after them, and not to the old apartment" {
  var visitor = visitor_to("201")
  for door in ["gate", "entrance", "elevator-2"] { expect visitor.show(door) == "OPEN {door}" }
  visitor.bench.ask("desk", "MOVE 201 202")
  if each(false, true) { visitor.bench.check_in("bo", "201") }
  expect visitor.take_detour("east-door") == ["west-door"]
  expect visitor.show("west-door") == "OPEN west-door"
}

test "a visitor follows their host there and back, and can still be revoked" {
  var visitor = visitor_to("101")
  visitor.bench.ask("desk", "MOVE 101 201")
  expect visitor.take_detour("gate") == ["gate", "entrance", "elevator-2", "east-door"]
  expect visitor.show("gate") == "OPEN gate"
  visitor.bench.ask("desk", "MOVE 201 101")
  expect visitor.take_detour("entrance") == ["stairs"]

  visitor.bench.ask("ann", "REVOKE {visitor.id}")
  expect visitor.show("stairs") == "ERR denied"
}

test "a pass opens nothing while there's no way to its host's new apartment" {
  var visitor = visitor_to("101")
  visitor.bench.ask("desk", "CLOSE east-2")
  visitor.bench.ask("desk", "MOVE 101 201")
  expect visitor.show("gate") == "ERR no_route"
  visitor.bench.ask("desk", "MOVE 201 101")
  expect visitor.show("gate") == "OPEN gate"
}

test "a step-free visitor is sent after their host without steps" {
  var bench = Bench()
  bench.check_in("ann", "201")
  bench.ask("ann", "APPROVE {bench.ask("gate", "CALL 201 step-free")}")
  code = codes_in(bench.hears("gate"))["gate"]
  bench.ask("desk", "MOVE 201 101")
  expect codes_in(bench.send("gate", "PASS {code}")).keys() == ["gate", "entrance", "elevator-1"]
}

test "a move within an area leaves the passes as they were" {
  var visitor = visitor_to("101"), plan = helpers.example_plan()
  plan.apartments["102"] = "landing-1"
  visitor.bench.building = Building(plan)
  visitor.bench.ask("desk", "MOVE 101 102")
  for door in ["gate", "stairs"] { expect visitor.show(door) == "OPEN {door}" }
}

test "a visitor who is already outside the new apartment gets no more passes" {
  var visitor = visitor_to("203")
  for door in visitor.codes.keys()[..4] { expect visitor.show(door) == "OPEN {door}" }
  visitor.bench.ask("desk", "MOVE 203 201")
  expect visitor.show("east-terrace") == "DETOUR" and visitor.show("east-terrace") == "ERR denied"
}

test "a new plan changes where a visit leads only once its host is moved" {
  var visitor = visitor_to("101"), plan = helpers.example_plan()
  _ = plan.apartments.swap_remove("101")
  visitor.bench.building = Building(plan)
  expect visitor.show("gate") == "OPEN gate"
  visitor.bench.ask("desk", "MOVE 101 202")
  expect visitor.take_detour("stairs") == ["entrance", "elevator-2", "west-door"]

  _ = plan.apartments.swap_remove("202")
  visitor.bench.building = Building(plan)
  expect visitor.show("entrance") == "OPEN entrance"
}
