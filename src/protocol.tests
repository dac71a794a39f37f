import ./helpers { wide }

test "a request with a malformed argument is refused, and not guessed at" {
  line = each(
    "CALL 201 stepfree",
    "CALL 201 ",
    "CALL East",
    "APPROVE id step-free now",
    "PASS",
    "PASS first second",
    "CHECKOUT 201 202",
    "CHECKOUT {"1".repeat(33)}",
    "CHECKIN 201 tomorrow",
    "UNTIL 201 2027-03-02T11:00:00",
    "MOVE",
    "MOVE 101",
    "MOVE 101 201 202",
    "MOVE 101 East",
    "MOVE East 101",
    "CLOSE lobby=now",
    "INVITE",
    "INVITE {wide}",
    "INVITE {wide} 0",
    "INVITE {wide} 101",
    "INVITE {wide} +1",
    "INVITE {wide} 18446744073709551617",
    "INVITE {wide} 1 stepfree",
    "INVITE 2020-01-01T00:00:00Z 2020-01-01T00:00:00Z 1",
    "INVITE 2020-01-01T00:00:00Z 2020-01-01T00:30:00+01:00 1",
    "INVITE now 2098-01-01T00:00:00Z 1",
    "INVITES 101",
    "UNINVITE",
    "ENTER",
    "ENTER code stepfree",
  )
  expect parse(line) fails Refusal.bad_arguments
}

test "a line that isn't text, or has no known verb, ends the connection" {
  expect parse(concat(["PASS ", [u8(0xff)]])) fails Goodbye.unknown_command
  expect parse(each("", " PING", "ping", "OPEN gate")) fails Goodbye.unknown_command
}

test "a withdrawal may use the room that a full disk keeps for revocations" {
  expect parse(each("UNINVITE id", "REVOKE id")).takes_access_away()
  expect not parse(each("INVITE {wide} 1", "ENTER code")).takes_access_away()
}
