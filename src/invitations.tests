import ./bench { two_guests }
import ./building { Building }
import ./helpers { codes_in, wide }

const wide_as_listed = "2020-01-01T00:00:00.000Z,2098-01-01T00:00:00.000Z"

// ## Inviting and looking

test "an invitation is listed for all of its stay's handsets, and for no other stay" {
  var bench = two_guests()
  first = bench.invite("ann", "{wide} 100")
  second = bench.invite("tablet", "2090-01-01T01:00:00+01:00 9999-12-31T23:59:59.5Z 1 step-free")
  expect first.code.size == 32 and first.code != second.code
  expect bench.send(each("ann", "tablet"), "INVITES")
    == "OK {first.id}={wide_as_listed},100 "
      + "{second.id}=2090-01-01T00:00:00.000Z,9999-12-31T23:59:59.500Z,1,step-free"
  expect bench.send("bo", "INVITES") == "OK"
}

test "invitations are listed oldest first, even if the clock stands still or goes back" {
  var bench = two_guests(), ids = List<Text>()
  step = each(0s, -1s)
  for _ in 0..20 {
    ids.push(bench.invite("ann", "{wide} 1").id)
    bench.wait(step)
  }

  expect codes_in(bench.ask("ann", "INVITES")).keys() == ids
}

test "a window that's already over is refused" {
  var bench = two_guests()
  expect bench.send("ann", "INVITE 2020-01-01T00:00:00Z 2021-01-01T00:00:00Z 1") == "ERR past"
  expect bench.send("ann", "INVITE {bench.now - 1h} {bench.now} 1") == "ERR past"
  bench.invite("ann", "{bench.now - 1h} {bench.now + 1ms} 1")
}

test "a stay has at most 20 live invitations, counting those that are yet to open" {
  var bench = two_guests()
  for _ in 0..19 { bench.invite("ann", "{wide} 1") }
  bench.invite("tablet", "{bench.now + 1m} {bench.now + 2m} 1")
  expect bench.send("ann", "INVITE {wide} 1") == "ERR too_many"
  expect bench.send("ann", "INVITE {bench.now - 1h} {bench.now} 1") == "ERR past"
  bench.invite("bo", "{wide} 1")

  bench.wait(2m)
  newest = bench.invite("ann", "{wide} 1")
  expect bench.send("ann", "INVITE {wide} 1") == "ERR too_many"

  bench.enter(newest.code)
  bench.invite("ann", "{wide} 1")
  expect bench.send("ann", "INVITE {wide} 1") == "ERR too_many"

  bench.ask("desk", "CHECKOUT 101")
  bench.check_in("cy", "101")
  expect bench.send("cy", "INVITES") == "OK"
  bench.invite("cy", "{wide} 1")
}

test "only guests make, list and withdraw invitations" {
  var bench = two_guests()
  line = each("INVITE {wide} 1", "INVITES", "UNINVITE {bench.invite("ann", "{wide} 1").id}")
  expect bench.send(each("desk", "gate"), line) == "ERR not_allowed"
}

// ## Arriving

test "each use of an invitation begins a visit, and only its own handsets are told" {
  var bench = two_guests()
  invited = bench.invite("ann", "{wide} 2")
  first = bench.enter(invited.code)
  expect first.codes.keys() == ["gate", "stairs"]
  for device in bench.devices.keys() {
    expect bench.hears(device)
      == if device is "ann" | "tablet" { "ARRIVED {invited.id} {first.id} gate" } else { "" }
  }

  expect bench.send("ann", "INVITES") == "OK {invited.id}={wide_as_listed},1"
  expect bench.send("gate", "PASS {invited.code}") == "ERR denied"
  expect bench.send("gate", "ENTER {first.codes["gate"]}") == "ERR denied"

  second = bench.enter("{invited.code} step-free")
  expect second.codes.keys() == ["gate", "entrance", "elevator-1"]
  expect bench.send("gate", "ENTER {invited.code}") == "ERR denied"
  expect bench.send("ann", "INVITES") == "OK"

  expect bench.show(first, "stairs") == "ERR denied"
  for visitor in [first, second] {
    for door in visitor.codes.keys() {
      expect bench.show(visitor, door) == "OPEN {door}"
        and bench.show(visitor, door) == "ERR denied"
    }
  }
}

test "a good code with no route spends nothing, and tells nobody" {
  var bench = two_guests()
  invited = bench.invite("bo", "{wide} 1 step-free")
  bench.ask("desk", "CLOSE east-terrace")
  expect bench.send("gate", "ENTER {invited.code}") == "ERR no_route" and bench.hears("bo") == ""
  expect bench.send("bo", "INVITES") == "OK {invited.id}={wide_as_listed},1,step-free"

  bench.ask("desk", "REOPEN east-terrace")
  expect bench.enter(invited.code).codes.keys()
    == ["gate", "entrance", "elevator-2", "east-door", "east-terrace"]
}

test "an invitation admits from the start of its window until just before the end" {
  var bench = two_guests()
  invited = bench.invite("ann", "{bench.now + 2s} {bench.now + 4s} 5")
  bench.wait(2s - 1us)
  expect bench.send("gate", "ENTER {invited.code}") == "ERR denied"
  bench.wait(1us)
  bench.enter(invited.code)
  bench.wait(2s - 1us)
  last = bench.enter(invited.code)
  bench.wait(1us)
  expect bench.send("gate", "ENTER {invited.code}") == "ERR denied"
  for door in ["gate", "stairs"] { expect bench.show(last, door) == "OPEN {door}" }
}

test "an invitation works for as long as its stay does, wherever the end is moved" {
  var bench = two_guests()
  bench.ask("desk", "UNTIL 101 {bench.now + 3s}")
  invited = bench.invite("ann", "{wide} 5")
  bench.ask("desk", "UNTIL 101 2099-01-01T11:00:00Z")
  bench.wait(4s)
  visitor = bench.enter(invited.code)

  bench.ask("desk", "UNTIL 101 {bench.now + 1s}")
  bench.wait(each(1s, 2s))
  expect bench.send("gate", "ENTER {invited.code}") == "ERR denied"
  expect bench.show(visitor, "gate") == "ERR denied"
}

test "a panel can show an invitation during a call, which goes on" {
  var bench = two_guests()
  invited = bench.invite("ann", "{wide} 1")
  call = bench.ask("gate", "CALL 203")
  bench.ask("bo", "ANSWER {call}")
  expect bench.enter(invited.code).codes.keys() == ["gate", "stairs"]
  expect bench.hears("gate") == "ANSWERED {call}"
  expect bench.ask("bo", "APPROVE {call}").ends_with("terrace")
}

test "a visitor who is already outside the apartment gets no passes, and spends a use" {
  var bench = two_guests()
  bench.check_in("cy", "201")
  invited = bench.invite("cy", "{wide} 1")
  visit = bench.ask("east-terrace", "ENTER {invited.code}")
  expect visit.size == 16 and bench.hears("cy") == "ARRIVED {invited.id} {visit} east-terrace"
  expect bench.send("cy", "INVITES") == "OK"
}

test "revoking one visit gives no use back, and leaves the invitation's others" {
  var bench = two_guests()
  invited = bench.invite("ann", "{wide} 2")
  (first, second) = (bench.enter(invited.code), bench.enter(invited.code))
  expect bench.send(each("bo", "desk"), "REVOKE {first.id}") == "ERR no_such_visit"
  bench.ask("tablet", "REVOKE {first.id}")
  expect bench.show(first, "gate") == "ERR denied" and bench.show(second, "gate") == "OPEN gate"
  expect bench.send("gate", "ENTER {invited.code}") == "ERR denied"
}

test "an invitation follows a new plan, even one that has no such apartment" {
  var bench = two_guests(), plan = helpers.example_plan()
  invited = bench.invite("ann", "{wide} 2")
  plan.apartments["101"] = "lobby"
  bench.building = Building(plan)
  expect bench.enter(invited.code).codes.keys() == ["gate", "entrance"]

  _ = plan.apartments.swap_remove("101")
  bench.building = Building(plan)
  expect bench.send("gate", "ENTER {invited.code}") == "ERR no_route"
}

test "only a panel can show an invitation" {
  var bench = two_guests()
  invited = bench.invite("ann", "{wide} 1")
  expect bench.send(each("ann", "desk"), "ENTER {invited.code}") == "ERR not_allowed"
}

// ## Withdrawing

test "a withdrawal cancels the code and its visits, and no other visit" {
  var bench = two_guests()
  invited = bench.invite("ann", "{wide} 3")
  visitors = [bench.enter(invited.code), bench.enter(invited.code)]
  other = bench.enter(bench.invite("ann", "{wide} 1").code)
  approved = bench.let_in("ann", "101")

  expect bench.send("bo", "UNINVITE {invited.id}") == "ERR no_such_invitation"
  expect bench.send("ann", "UNINVITE {each(approved.id, other.id)}") == "ERR no_such_invitation"
  expect bench.send(each("ann", "tablet"), "UNINVITE {invited.id}") == "OK"
  expect bench.send("gate", "ENTER {invited.code}") == "ERR denied"
  for door in ["gate", "stairs"] {
    for visitor in visitors { expect bench.show(visitor, door) == "ERR denied" }
    for visitor in [approved, other] { expect bench.show(visitor, door) == "OPEN {door}" }
  }
}

test "an invitation that's over can be withdrawn while one of its visits is under way" {
  var bench = two_guests()
  invited = bench.invite("ann", "{bench.now + 2s} {bench.now + 4s} 5")
  expect bench.send("gate", "ENTER {invited.code}") == "ERR denied"
  bench.wait(3s)
  visitor = bench.enter(invited.code)
  bench.wait(2s)
  expect bench.send("gate", "ENTER {invited.code}") == "ERR denied"
  expect bench.show(visitor, "gate") == "OPEN gate"

  expect bench.send("bo", "UNINVITE {invited.id}") == "ERR no_such_invitation"
  expect bench.send("ann", "UNINVITE {invited.id}") == "OK"
  expect bench.show(visitor, "stairs") == "ERR denied"
  expect bench.send("ann", "UNINVITE {invited.id}") == "ERR no_such_invitation"
}

test "there's nothing to withdraw once an invitation and its visits have all ended" {
  var bench = two_guests()
  invited = bench.invite("ann", "{bench.now} {bench.now + 1s} {each(1, 2)}")
  visitor = bench.enter(invited.code)
  bench.wait(1s)
  match each(0..3) {
    0 => for door in ["gate", "stairs"] { expect bench.show(visitor, door) == "OPEN {door}" }
    1 => bench.ask("ann", "REVOKE {visitor.id}")
    else => bench.wait(3m - 1s)
  }

  expect bench.send("ann", "UNINVITE {invited.id}") == "ERR no_such_invitation"
}

test "a withdrawal cancels a detour's passes too" {
  var bench = two_guests()
  invited = bench.invite("ann", "{wide} 1")
  var visitor = bench.enter(invited.code)
  bench.ask("desk", "CLOSE stairs")
  visitor.codes = codes_in(bench.show(visitor, "gate"))
  expect visitor.codes.keys() == ["gate", "entrance", "elevator-1"]
  expect bench.show(visitor, "gate") == "OPEN gate"

  bench.ask("ann", "UNINVITE {invited.id}")
  expect bench.show(visitor, "entrance") == "ERR denied"
}

test "a withdrawal that's made while the clock is wrong still cancels the passes" {
  var bench = two_guests()
  invited = bench.invite("ann", "{wide} 2")
  visitor = bench.enter(invited.code)
  error = each(1h, -1h)
  bench.wait(error)
  bench.ask("ann", "UNINVITE {invited.id}")
  bench.wait(-error)
  expect bench.show(visitor, "gate") == "ERR denied"
}

test "an invitation ends with its stay, and the next guest knows nothing of it" {
  var bench = two_guests()
  invited = bench.invite("ann", "{wide} 5")
  visitor = bench.enter(invited.code)
  if each(true, false) {
    bench.ask("desk", "CHECKOUT 101")
  } else {
    bench.ask("desk", "UNTIL 101 {bench.now + 1s}")
    bench.wait(1s)
  }

  bench.check_in("cy", "101")
  if each(false, true) { bench.ask("desk", "CLOSE gate") }
  expect bench.send("gate", "ENTER {invited.code}") == "ERR denied"
  for door in ["gate", "stairs"] { expect bench.show(visitor, door) == "ERR denied" }
  expect bench.send("cy", "INVITES") == "OK" and bench.hears("cy") == ""
  expect bench.send("cy", "UNINVITE {invited.id}") == "ERR no_such_invitation"
}

test "every bad code is denied alike, whatever is closed" {
  var bench = two_guests()
  early = bench.invite("ann", "{bench.now + 1h} {bench.now + 2h} 1")
  late = bench.invite("ann", "{bench.now} {bench.now + 1s} 1")
  (used_up, withdrawn) = (bench.invite("ann", "{wide} 1"), bench.invite("ann", "{wide} 1"))
  host_left = bench.invite("bo", "{wide} 1")
  bench.enter(used_up.code)
  bench.ask("ann", "UNINVITE {withdrawn.id}")
  bench.ask("desk", "CHECKOUT 203")
  bench.wait(1s)
  _ = bench.hears("ann")

  if each(false, true) { bench.ask("desk", "CLOSE courtyard") }
  for code in [early.code, late.code, used_up.code, withdrawn.code, host_left.code, early.id] {
    expect bench.send("gate", "ENTER {code}") == "ERR denied"
  }

  expect bench.hears("ann") == ""
}

test "the timer removes the invitations that are over or whose stay is, and no others" {
  var bench = two_guests()
  early = bench.invite("ann", "{bench.now + 1h} {bench.now + 2h} 1")
  bench.invite("ann", "{bench.now} {bench.now + 1s} 1")
  bench.invite("bo", "{wide} 1")
  bench.ask("desk", "CHECKOUT 203")
  bench.check_in("cy", "203")
  open = bench.invite("cy", "{wide} 1")

  bench.state.invitations.remove_ended(bench.state.stays, bench.now + 1s)
  expect bench.state.invitations.by_id.all().keys() == [early.id, open.id].sorted()
}

// ## The store's rule, which no real change breaks

test "the store lets an invitation be made only during its stay, and then only lose a use" {
  var bench = two_guests()
  id = bench.invite("ann", "{wide} 5").id
  was = bench.state.invitations.get(id) else panic("it was just made")
  used = was.after_use() else panic("it has uses left")
  expect bench.may_save(state => state.invitations.by_id.put(id, used))

  edited = each(
    Invitation { ..was, terms: Terms { ..was.terms, uses: 6 } },
    Invitation { ..used, terms: Terms { ..used.terms, until: used.terms.until + 1s } },
    Invitation { ..used, guest: Guest { first_apartment: "203", stay_number: 1 } },
    Invitation { ..used, code_hash: secrets.hash("another") },
  )
  expect not bench.may_save(state => state.invitations.by_id.put(id, edited))

  another = Invitation { ..was, code_hash: secrets.hash("another") }
  expect bench.may_save(state => state.invitations.by_id.put("another", another))
  bench.ask("desk", "CHECKOUT 101")
  expect not bench.may_save(state => state.invitations.by_id.put("another", another))
}
