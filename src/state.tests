// These tests break the rules about visits on purpose. No real change does, so nothing else would
// notice if a rule were weakened. stays.tests and invitations.tests do the same for theirs.
import ./bench { Bench, ringing_ann }
import ./routes { Goal }
import ./stays { Guest }
import ./visits { Pass, VisitId }

const ann = Host.guest(Guest { first_apartment: "201", stay_number: 1 })

// Returns a visit that begins now, with a pass for each word of `codes`.
fn Bench.visit(
  self,
  codes: Str,
  host: Host = ann,
  area: Name = "east-2",
  invitation: InvitationId? = none,
  apartment: Name = "201",
  step_free: Bool = false,
) -> Visit {
  passes = codes.words().map(code => Pass { door: "gate", code })
  Visit(host, apartment, Goal { area, step_free }, invitation, passes, @now)
}

// Whether the store would let a change end the call and save this visit.
fn Bench.may_put(self, id: VisitId, visit: Visit) -> Bool {
  @may_save(state => {
    state.calls.remove(id)
    state.visits.put(id, visit)
  })
}

test "the store lets a visit begin only for whoever has the call, and only as it ends" {
  var (bench, id) = ringing_ann()
  if each(false, true) { bench.ask("ann", "ANSWER {id}") }
  visit = bench.visit("a")
  expect bench.may_put(id, visit)
  expect not bench.may_put(id, bench.visit("a", host: :desk))
  expect not bench.may_save(state => state.visits.put(id, visit))
}

test "the store lets no visit begin after a refusal, a revocation or a checkout" {
  var (bench, id) = ringing_ann()
  match each(0..3) {
    0 => bench.ask("ann", "DECLINE {id}")
    1 => for verb in ["APPROVE", "REVOKE"] { bench.ask("ann", "{verb} {id}") }
    else => bench.ask("desk", "CHECKOUT 201")
  }

  expect not bench.may_put(id, bench.visit("a"))
}

// A visitor to Ann has used the pass "a", and has three left.
fn visiting_ann() -> (Bench, VisitId) {
  var (bench, id) = ringing_ann()
  bench.ask("ann", "APPROVE {id}")
  bench.state.visits.put(id, bench.visit("b c d"))
  bench.wait(1m)
  (bench, id)
}

test "the store lets a visit's passes only be used in order, or all replaced" {
  (bench, id) = visiting_ann()
  for codes in ["c d", "x y"] { expect bench.may_put(id, bench.visit(codes)) }
  for codes in ["a b c d", "b c d", "b d", "d c", "d", "b x y"] {
    expect not bench.may_put(id, bench.visit(codes))
  }
}

test "the store lets no visit change its host, goal or invitation, or go on once it's over" {
  var (bench, id) = visiting_ann()
  expect not bench.may_put(id, bench.visit("c d", host: :desk))
  expect not bench.may_put(id, bench.visit("c d", area: "west-2"))
  expect not bench.may_put(id, bench.visit("c d", invitation: "another"))

  if each(false, true) { bench.ask("desk", "CHECKOUT 201") } else { bench.wait(2m) }
  expect not bench.may_put(id, bench.visit("c d"))
}

test "the store lets a visit's goal change only to follow its host" {
  var (bench, id) = visiting_ann()
  following = bench.visit("x y", area: "terrace", apartment: "203")
  expect not bench.may_put(id, following)

  bench.ask("desk", "MOVE 201 203")
  expect bench.may_put(id, following)
  expect not bench.may_put(id, bench.visit("x y", area: "terrace"))
  expect not bench.may_put(id, bench.visit("x y", area: "west-2", apartment: "202"))
  expect not bench.may_put(
    id,
    bench.visit("x y", area: "terrace", apartment: "203", step_free: true),
  )
}

// Whether the store would let a change spend this many uses of an invitation, and save these
// visits.
fn Bench.may_enter(self, id: InvitationId, uses: Int, visits: [Visit]) -> Bool {
  @may_save(state => {
    for _ in 0..uses { state.invitations.spend_use(id) }
    for number, visit in visits { state.visits.put("visit-{number}", visit) }
  })
}

test "the store lets an invitation begin one visit for each use, to its own guest" {
  var (bench, _) = ringing_ann()
  id = bench.invite("ann", "{bench.now} {bench.now + 1m} {each(1, 5)}").id
  visit = bench.visit("a", invitation: id)
  expect bench.may_enter(id, 1, [visit])
  expect not bench.may_enter(id, 0, [visit])
  expect not bench.may_enter(id, 1, [visit, bench.visit("b", invitation: id)])
  expect not bench.may_enter(id, 1, [bench.visit("a", host: :desk, invitation: id)])
  expect not bench.may_enter(id, 1, [bench.visit("a", invitation: "another")])
}

test "the store lets no invitation begin a visit outside its terms, or after its stay" {
  var (bench, _) = ringing_ann()
  fault = each(0..4)
  id = bench.invite(
    "ann",
    "{bench.now} {bench.now + 1m} 5{if fault == 0 { " step-free" } else { "" }}",
  ).id
  match fault {
    0 => {}
    1 => bench.wait(-1ms)
    2 => bench.wait(1m)
    else => bench.ask("desk", "CHECKOUT 201")
  }

  expect not bench.may_enter(id, 1, [bench.visit("a", invitation: id)])
}
