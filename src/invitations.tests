import ./bench { Bench }
import ./helpers { codes_in, wide }

const wide_as_listed = "2020-01-01T00:00:00.000Z,2098-01-01T00:00:00.000Z"

// Ann is staying in 101, with a phone and a tablet, and Bo in 203.
fn two_guests() -> Bench {
  var bench = Bench()
  bench.now = Moment.from_seconds(1_800_000_000)
  bench.check_in("ann", "101")
  bench.check_in("bo", "203")
  bench.connect("tablet", bench.state.identify(bench.devices["ann"], bench.now))
  bench
}

// ## Inviting and looking

test "an invitation is listed for all of its stay's handsets, and for no other stay" {
  var bench = two_guests()
  first = bench.invite("ann", "{wide} 100")
  second = bench.invite("tablet", "2090-01-01T01:00:00+01:00 9999-12-31T23:59:59.5Z 1 step-free")
  expect first.code.size == 32 and first.code != second.code
  expect bench.send(each("ann", "tablet"), "INVITES")
    == "OK {first.id}={wide_as_listed},100 "
      + "{second.id}=2090-01-01T00:00:00.000Z,9999-12-31T23:59:59.500Z,1,step-free"
  expect bench.send("bo", "INVITES") == "OK"
}

test "invitations are listed oldest first, even if the clock stands still or goes back" {
  var bench = two_guests(), ids = List<Text>()
  step = each(0s, -1s)
  for _ in 0..20 {
    ids.push(bench.invite("ann", "{wide} 1").id)
    bench.wait(step)
  }

  expect codes_in(bench.ask("ann", "INVITES")).keys() == ids
}

test "a window that's already over is refused" {
  var bench = two_guests()
  expect bench.send("ann", "INVITE 2020-01-01T00:00:00Z 2021-01-01T00:00:00Z 1") == "ERR past"
  expect bench.send("ann", "INVITE {bench.now - 1h} {bench.now} 1") == "ERR past"
  bench.invite("ann", "{bench.now - 1h} {bench.now + 1ms} 1")
}

test "a stay has at most 20 live invitations, counting those that are yet to open" {
  var bench = two_guests()
  for _ in 0..19 { bench.invite("ann", "{wide} 1") }
  bench.invite("tablet", "{bench.now + 1m} {bench.now + 2m} 1")
  expect bench.send("ann", "INVITE {wide} 1") == "ERR too_many"
  expect bench.send("ann", "INVITE {bench.now - 1h} {bench.now} 1") == "ERR past"
  bench.invite("bo", "{wide} 1")

  bench.wait(2m)
  bench.invite("ann", "{wide} 1")
  expect bench.send("ann", "INVITE {wide} 1") == "ERR too_many"

  bench.ask("desk", "CHECKOUT 101")
  bench.check_in("cy", "101")
  expect bench.send("cy", "INVITES") == "OK"
  bench.invite("cy", "{wide} 1")
}

test "only guests make and list invitations" {
  var bench = two_guests()
  expect bench.send(each("desk", "gate"), each("INVITE {wide} 1", "INVITES")) == "ERR not_allowed"
}
