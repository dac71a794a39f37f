import ./bench { Bench, far_end, two_guests }
import ./helpers { codes_in, wide }

test "the desk closes and reopens doors and areas" {
  var bench = Bench()
  for line in ["CLOSE stairs", "CLOSE east-2", "CLOSE lobby", "REOPEN lobby", "REOPEN gate"] {
    bench.ask("desk", line)
  }

  closed_at = bench.now
  bench.wait(1h)
  bench.ask("desk", "CLOSE stairs")
  expect bench.ask("desk", "CLOSURES") == "east-2={closed_at} stairs={closed_at}"
  expect bench.send("desk", each("CLOSE attic", "REOPEN attic")) == "ERR no_such_place"
}

// ## Moves

// Expects these devices to be sent these lines, and every other device nothing.
fn Bench.expect_only(edit self, hearers: [Str], lines: Str) {
  for device in @devices.keys() {
    expect @hears(device) == if hearers.has(device) { lines } else { "" }
  }
}

test "a moved guest's handsets are told, stay signed in, and take the new apartment's calls" {
  var bench = two_guests()
  expect bench.send("desk", "MOVE 101 201") == "OK"
  bench.expect_only(["ann", "tablet"], "MOVED 201")
  expect bench.send("desk", "STAYS") == "OK 201={far_end} 203={far_end}"
  expect bench.sign_in("watch", bench.tokens["ann"]) == "OK 201"

  id = bench.ask("gate", "CALL 201")
  bench.expect_only(["ann", "tablet", "watch"], "RING {id} gate 201")
  expect bench.send(each("ann", "watch"), "APPROVE {id}") == "OK gate entrance elevator-2 east-door"
}

test "the apartment that a guest was moved from is vacant, and can be let at once" {
  var bench = two_guests()
  bench.ask("desk", "MOVE 101 201")
  bench.expect_only(["ann", "tablet"], "MOVED 201")
  expect bench.send("desk", "UNTIL 101 2099-02-01T11:00:00Z") == "ERR vacant"
  expect bench.send("desk", "CHECKOUT 101") == "ERR vacant"
  expect bench.check_in("cy", "101") != bench.tokens["ann"]

  id = bench.ask("gate", "CALL 101")
  bench.expect_only(["cy"], "RING {id} gate 101")
  bench.ask("desk", "CHECKOUT 101")
  bench.ask("desk", "UNTIL 201 2099-02-01T11:00:00Z")
  expect bench.send("desk", "STAYS") == "OK 201=2099-02-01T11:00:00.000Z 203={far_end}"
  expect bench.send("ann", "PING") == "OK"
}

test "an invitation follows its guest, with the uses that it has left" {
  var bench = two_guests()
  invited = bench.invite("ann", "{wide} 2")
  bench.ask("desk", "MOVE 101 202")
  bench.expect_only(["ann", "tablet"], "MOVED 202")
  expect bench.send("ann", "INVITES")
    == "OK {invited.id}=2020-01-01T00:00:00.000Z,2098-01-01T00:00:00.000Z,2"

  bench.check_in("cy", "101")
  expect bench.send("cy", "INVITES") == "OK"
  expect bench.send("cy", "UNINVITE {invited.id}") == "ERR no_such_invitation"

  arrival = bench.ask("gate", "ENTER {invited.code}")
  expect codes_in(arrival).keys() == ["gate", "entrance", "elevator-2", "west-door"]
  bench.expect_only(["ann", "tablet"], "ARRIVED {invited.id} {arrival.cut(' ').0} gate")
  expect bench.send("ann", "UNINVITE {invited.id}") == "OK"
  expect bench.send("gate", "ENTER {invited.code}") == "ERR denied"
}

test "a move's refusals come in order, and change nothing" {
  var bench = two_guests()
  (sender, apartments, reason) = each(
    ("desk", "101", "bad_arguments"),
    ("ann", "101", "bad_arguments"),
    ("ann", "101 201", "not_allowed"),
    ("gate", "101 201", "not_allowed"),
    ("gate", "202 999", "not_allowed"),
    ("desk", "101 999", "no_such_apartment"),
    ("desk", "101 desk", "no_such_apartment"),
    ("desk", "202 999", "no_such_apartment"),
    ("desk", "202 203", "vacant"),
    ("desk", "202 202", "vacant"),
    ("desk", "999 201", "vacant"),
    ("desk", "101 203", "occupied"),
    ("desk", "101 101", "occupied"),
  )
  expect bench.send(sender, "MOVE {apartments}") == "ERR {reason}"
  bench.expect_only([], "")
  expect bench.send("desk", "STAYS") == "OK 101={far_end} 203={far_end}"
}

test "a move tells nobody who stayed in either apartment before, and lets none of them back" {
  var bench = two_guests()
  bench.check_in("cy", "201", 1s)
  invited = bench.invite("cy", "{wide} 1")
  if each(false, true) { bench.ask("desk", "CHECKOUT 201") } else { bench.wait(1s) }

  bench.ask("desk", "MOVE 101 201")
  expect bench.state.sessions.unread_count(bench.devices["cy"]) == 0
  expect bench.hears("cy") == "BYE checked_out"
  expect bench.send("gate", "ENTER {invited.code}") == "ERR denied"
}

test "a move makes no room for more handsets or invitations" {
  var bench = two_guests()
  for _ in 0..20 { bench.invite("ann", "{wide} 1") }
  bench.wait(1s)
  for n in 0..6 { bench.sign_in("handset-{n}", bench.tokens["ann"]) }
  bench.ask("desk", "MOVE 101 201")
  expect bench.send("ann", "INVITE {wide} 1") == "ERR too_many"

  for n in 6..8 { bench.sign_in("handset-{n}", bench.tokens["ann"]) }
  expect bench.hears("ann") == "BYE replaced" and bench.hears("tablet") == "BYE replaced"
  expect bench.hears("handset-0") == "MOVED 201"
}

test "a guest can be moved out of an apartment that the plan no longer has, but not back" {
  var bench = two_guests(), plan = helpers.example_plan()
  _ = plan.apartments.swap_remove("101")
  bench.building = Building(plan)
  expect bench.send("desk", "MOVE 101 202") == "OK"
  expect bench.sign_in("watch", bench.tokens["ann"]) == "OK 202"
  expect bench.send("desk", "MOVE 202 101") == "ERR no_such_apartment"
}
