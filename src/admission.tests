import ./bench { Bench }
import ./helpers { codes_in }

data Visitor { bench: Bench, id: CallId, codes: Map<Text, Text> }

// Ann is staying in this apartment, and has just approved a visitor at the gate.
fn visitor_to(apartment: Str, stay: Duration = 24h) -> Visitor {
  var bench = Bench()
  bench.check_in("ann", apartment, stay)
  id = bench.ask("gate", "CALL {apartment}")
  bench.ask("ann", "APPROVE {id}")
  codes = codes_in(bench.hears("gate"))
  Visitor { bench, id, codes }
}

// Shows the pass for a door, at that door's own panel unless another is named.
fn Visitor.show(edit self, door: Str, at: Str? = none) -> Text {
  @bench.send(at else @bench.building.doors[door].panel_name(), "PASS {@codes[door]}")
}

test "at each stage, only the next pass works, and only at its own door" {
  var visitor = visitor_to("201")
  route: List<Text> = ["gate", "entrance", "elevator-2", "east-door"]
  expect visitor.codes.keys() == route

  for next in route {
    for shown in route {
      for panel in ["gate", "entrance", "stairs", "elevator", "east-door", "west-door"] {
        if shown == next and next.starts_with(panel) { continue }
        expect visitor.show(shown, at: panel) == "ERR denied"
      }
    }

    expect visitor.show(next) == "OPEN {next}"
    expect visitor.show(next) == "ERR denied"
  }

  expect visitor.bench.state.visits.size() == 0
}

test "a visitor has three minutes to reach each door" {
  var visitor = visitor_to("201")
  for door in ["gate", "entrance"] {
    visitor.bench.wait(3m - 1ms)
    remove_expired(edit visitor.bench.state, visitor.bench.now)
    expect visitor.show(door) == "OPEN {door}"
  }

  visitor.bench.wait(each(3m, -1h))
  expect visitor.show("elevator-2") == "ERR denied"
  remove_expired(edit visitor.bench.state, visitor.bench.now)
  expect visitor.bench.state.visits.size() == 0
}

test "passes stop working when their host's stay ends, whoever comes next" {
  var visitor = visitor_to("201", stay: 1m)
  expect visitor.show("gate") == "OPEN gate"
  if each(true, false) { visitor.bench.ask("desk", "CHECKOUT 201") } else { visitor.bench.wait(1m) }
  if each(true, false) { visitor.bench.check_in("bo", "201") }
  expect visitor.show("entrance") == "ERR denied"
}

test "either the visitor or the guest can ask for a step-free route" {
  var bench = Bench()
  bench.check_in("ann", "101")
  (from_visitor, from_guest) = (each("", " step-free"), each("", " step-free"))
  id = bench.ask("gate", "CALL 101{from_visitor}")
  expect bench.ask("ann", "APPROVE {id}{from_guest}")
    == if from_visitor == "" and from_guest == "" {
      "gate stairs"
    } else {
      "gate entrance elevator-1"
    }

  expect bench.send("ann", "APPROVE {id}") == "ERR no_such_call"
}

test "the desk's approval leads to the desk, whichever apartment was dialed" {
  var bench = Bench()
  outside = bench.ask("gate", "CALL 201")
  inside = bench.ask("elevator", "CALL 201")
  bench.wait(30s)
  expect bench.ask("desk", "APPROVE {outside}") == "gate entrance"
  expect bench.ask("desk", "APPROVE {inside}") == ""
  expect bench.hears("elevator") == "TRANSFERRED {inside}\nPASSES {inside}\nENDED {inside}"
}

test "when there's no route, the call goes on" {
  var bench = Bench()
  bench.check_in("ann", "201")
  bench.ask("desk", "CLOSE elevator-2")
  id = bench.ask("gate", "CALL 201")
  expect bench.send("ann", "APPROVE {id}") == "ERR no_route" and bench.hears("gate") == ""
  bench.ask("ann", "ANSWER {id}")
  bench.ask("desk", "REOPEN elevator-2")
  bench.ask("ann", "APPROVE {id}")
}
