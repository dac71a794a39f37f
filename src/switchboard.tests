import ./bench { Bench, ringing_ann }

test "the two ends of a call hear each other, and nobody else does" {
  var (bench, id) = ringing_ann()
  expect bench.send("gate", "SAY {id} hello?") == "ERR not_answered"
  bench.ask("ann", "ANSWER {id}")
  bench.ask("ann", "SAY {id} Who's  there?")
  bench.ask("gate", "SAY {id} Zoë")
  bench.ask(each("ann", "gate"), "HANGUP {id}")

  expect bench.hears("gate") == "ANSWERED {id}\nHEAR {id} Who's  there?\nENDED {id}"
  expect bench.hears("ann") == "RING {id} gate 201\nQUIET {id}\nHEAR {id} Zoë\nENDED {id}"
  for other in ["bo", "desk", "entrance"] { expect bench.hears(other) == "" }
}

test "nobody can touch a call that isn't theirs" {
  var (bench, id) = ringing_ann()
  if each(false, true) { bench.ask("ann", "ANSWER {id}") }
  for line in ["ANSWER {id}", "DECLINE {id}", "APPROVE {id}", "SAY {id} hi", "HANGUP {id}"] {
    expect bench.send("bo", line) == "ERR no_such_call"
    expect bench.send("desk", line) == "ERR no_such_call"
  }

  expect bench.send("gate", "ANSWER {id}") == "ERR not_allowed"
  expect bench.send("bo", "CALL 201") == "ERR not_allowed"
}

test "a declined call goes quiet for the guest, but reaches the desk no sooner" {
  var (bench, id) = ringing_ann()
  bench.wait(10s)
  bench.ask("ann", "DECLINE {id}")
  expect bench.hears("ann") == "RING {id} gate 201\nQUIET {id}"

  bench.wait(20s - 1ms)
  expect bench.hears("gate") == "" and bench.hears("desk") == ""
  bench.wait(1ms)
  expect bench.send("ann", "ANSWER {id}") == "ERR no_such_call"
  bench.ask("desk", "ANSWER {id}")
  expect bench.hears("gate") == "TRANSFERRED {id}\nANSWERED {id}"
}

test "a conversation ends after three minutes" {
  var (bench, id) = ringing_ann()
  bench.wait(20s)
  bench.ask("ann", "ANSWER {id}")
  bench.wait(3m - 1ms)
  expect bench.hears("gate") == "ANSWERED {id}"
  bench.wait(1ms)
  expect bench.hears("gate") == "ENDED {id}" and bench.hears("desk") == ""
}

test "a ring that was queued before a checkout goes to the next guest, and not the last" {
  var (bench, id) = ringing_ann()
  bench.ask("desk", "CHECKOUT 201")
  bench.check_in("cy", "201")
  expect bench.hears("ann") == "BYE checked_out"
  expect bench.send("ann", "ANSWER {id}") == "BYE checked_out"
  expect bench.hears("cy") == "RING {id} gate 201"
}

test "once a stay is over, nobody can approve the call that its guest picked up" {
  var bench = Bench()
  token = bench.check_in("ann", "201", 1m)
  id = bench.ask("gate", "CALL 201")
  bench.ask("ann", "ANSWER {id}")
  bench.sign_in("tablet", token)
  if each(false, true) { bench.ask("desk", "CHECKOUT 201") } else { bench.wait(1m) }
  bench.check_in("cy", "201")

  // The call goes on until the connection that picked it up has closed.
  expect bench.state.calls.has(id)
  expect bench.send("tablet", "APPROVE {id}") == "BYE checked_out"
  expect bench.send("cy", "APPROVE {id}") == "ERR no_such_call"
}

test "speech can't forge a line" {
  var (bench, id) = ringing_ann()
  bench.ask("ann", "ANSWER {id}")
  expect bench.send("gate", "SAY {id} {each("", "hi\rBYE checked_out", "\u{1b}[2J")}")
    == "ERR bad_arguments"
}

test "a visitor who floods a call is slowed, and the guest stays connected" {
  var (bench, id) = ringing_ann()
  bench.ask("ann", "ANSWER {id}")
  _ = bench.hears("ann")
  for _ in 0..256 { bench.ask("gate", "SAY {id} hey") }
  expect bench.send("gate", "SAY {id} hey") == "ERR congested"
  expect bench.hears("ann").lines().size == 256
  bench.ask("gate", "SAY {id} hey")
}

// ## Moves

test "a call that's ringing stays with its apartment when the guest is moved out" {
  var (bench, id) = ringing_ann()
  bench.ask("desk", "MOVE 201 101")
  expect bench.hears("ann") == "RING {id} gate 201\nMOVED 101\nQUIET {id}"
  for verb in ["ANSWER", "DECLINE", "APPROVE"] {
    expect bench.send("ann", "{verb} {id}") == "ERR no_such_call"
  }

  bench.wait(30s - 1ms)
  for other in ["gate", "desk", "bo"] { expect bench.hears(other) == "" }
  bench.wait(1ms)
  expect bench.hears("gate") == "TRANSFERRED {id}" and bench.hears("desk") == "RING {id} gate 201"
  expect bench.hears("ann") == ""
}

test "a guest who is moved into an apartment that's being called starts to ring" {
  var (bench, id) = ringing_ann()
  bench.ask("desk", each("MOVE 201 101", "CHECKOUT 201"))
  bench.ask("desk", "MOVE 202 201")
  expect bench.hears("bo") == "MOVED 201\nRING {id} gate 201" and bench.hears("gate") == ""
  expect bench.ask("bo", "APPROVE {id}") == "gate entrance elevator-2 east-door"
  expect bench.hears("bo") == "QUIET {id}"
}

test "a declined call doesn't ring again when its guest is moved out and back" {
  var (bench, id) = ringing_ann()
  bench.ask("ann", "DECLINE {id}")
  for line in ["MOVE 201 101", "MOVE 101 201"] { bench.ask("desk", line) }
  expect bench.hears("ann") == "RING {id} gate 201\nQUIET {id}\nMOVED 101\nMOVED 201"
}

test "a conversation outlasts a move, and its approval leads to the new apartment" {
  var (bench, id) = ringing_ann()
  bench.ask("ann", "ANSWER {id}")
  bench.ask("desk", "MOVE 201 101")
  bench.check_in("cy", "201")
  expect bench.hears("cy") == "" and bench.send("cy", "APPROVE {id}") == "ERR no_such_call"

  bench.ask("gate", "SAY {id} hello?")
  expect bench.hears("ann") == "RING {id} gate 201\nQUIET {id}\nMOVED 101\nHEAR {id} hello?"
  expect bench.hears("gate") == "ANSWERED {id}"
  expect bench.ask("ann", "APPROVE {id}") == "gate stairs"
}
