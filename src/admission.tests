import ./bench { Bench }

test "either the visitor or the guest can ask for a step-free route" {
  var bench = Bench()
  bench.check_in("ann", "101")
  (from_visitor, from_guest) = (each("", " step-free"), each("", " step-free"))
  id = bench.ask("gate", "CALL 101{from_visitor}")
  expect bench.ask("ann", "APPROVE {id}{from_guest}")
    == if from_visitor == "" and from_guest == "" {
      "gate stairs"
    } else {
      "gate entrance elevator-1"
    }

  expect bench.send("ann", "APPROVE {id}") == "ERR no_such_call"
}

test "the desk's approval leads to the desk, whichever apartment was dialed" {
  var bench = Bench()
  outside = bench.ask("gate", "CALL 201")
  inside = bench.ask("elevator", "CALL 201")
  bench.wait(30s)
  expect bench.ask("desk", "APPROVE {outside}") == "gate entrance"
  expect bench.ask("desk", "APPROVE {inside}") == ""
  expect bench.hears("elevator") == "TRANSFERRED {inside}\nPASSES {inside}\nENDED {inside}"
}

test "when there's no route, the call goes on" {
  var bench = Bench()
  bench.check_in("ann", "201")
  bench.ask("desk", "CLOSE elevator-2")
  id = bench.ask("gate", "CALL 201")
  expect bench.send("ann", "APPROVE {id}") == "ERR no_route" and bench.hears("gate") == ""
  bench.ask("ann", "ANSWER {id}")
  bench.ask("desk", "REOPEN elevator-2")
  bench.ask("ann", "APPROVE {id}")
}
