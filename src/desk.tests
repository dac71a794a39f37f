import ./bench { Bench }

test "the desk closes and reopens doors and areas" {
  var bench = Bench()
  for line in ["CLOSE stairs", "CLOSE east-2", "CLOSE lobby", "REOPEN lobby", "REOPEN gate"] {
    bench.ask("desk", line)
  }

  closed_at = bench.now
  bench.wait(1h)
  bench.ask("desk", "CLOSE stairs")
  expect bench.ask("desk", "CLOSURES") == "east-2={closed_at} stairs={closed_at}"
  expect bench.send("desk", each("CLOSE attic", "REOPEN attic")) == "ERR no_such_place"
}
