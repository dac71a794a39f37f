// These tests run the real main on a simulated network, disk and clock, from 2027-03-01 at 09:00.
import tasks
import server/scenarios {
  checkpoint, count_writes_containing, power_loss, send_sigterm, start, write_bytes,
}

import ./helpers

with scenarios

const tomorrow = "2027-03-02T11:00:00.000Z"

fn token_of(device: Str) -> Text { "secret-token-of-{device}" }

fn with_server(scenario: fn()) {
  scenarios.run(
    main,
    settings: [
      "--listen=127.0.0.1:8090",
      "--building=building.json",
      "--data=data",
      "DESK_TOKENS=desk:{token_of("desk")}",
    ],
    files: [("building.json", helpers.example_json)],
    scenario,
  )
}

// Sends a line on the named connection, which stays open, and returns what arrives within a second.
fn send(connection: Str, line: Str) -> Text {
  write_bytes(connection, "{line}\n", 1s).bytes().utf8_lossy().trim_end()
}

fn connect_desk(connection: Str) {
  expect send(connection, "DESK {token_of("desk")}") == "OK desk"
}

test "a stay outlasts a power failure, and its token is never saved" {
  with_server(() => {
    connect_desk("before")
    token = send("before", "CHECKIN 201 {tomorrow}").trim_prefix("OK ")
    expect token.size == 32 and count_writes_containing(token) == 0

    power_loss()
    start([])
    connect_desk("after")
    expect send("after", "CHECKIN 201 {tomorrow}") == "ERR occupied"
  })
}

test "the desk moves the end of a stay, and checks a guest out" {
  with_server(() => {
    connect_desk("desk")
    for apartment in ["201", "101"] { _ = send("desk", "CHECKIN {apartment} {tomorrow}") }
    expect send("desk", "UNTIL 201 2027-03-05T12:00:00+01:00") == "OK"
    expect send("desk", "STAYS") == "OK 101={tomorrow} 201=2027-03-05T11:00:00.000Z"
    expect send("desk", "CHECKOUT 201") == "OK"
    expect send("desk", "CHECKOUT 201") == "ERR vacant"
    expect send("desk", "STAYS") == "OK 101={tomorrow}"
  })
}

test "a client without a token is disconnected, and its later lines aren't run" {
  with_server(() => {
    greeting = each("DESK wrong", "DESK ", "DESK", "", "hello")
    reply = write_bytes("stranger", "{greeting}\nCHECKIN 201 {tomorrow}\n", 1s)
    expect reply.bytes() == "BYE bad_token\n" and reply.is_closed()
  })
}

test "a line that isn't a command closes the connection" {
  with_server(() => {
    connect_desk("desk")
    expect send("desk", "CHECKIN 201") == "ERR bad_arguments"
    expect send("desk", "CHECKIN 999 {tomorrow}") == "ERR no_such_apartment"
    reply = write_bytes("desk", "DANCE\nCHECKIN 201 {tomorrow}\n", 1s)
    expect reply.bytes() == "BYE unknown_command\n" and reply.is_closed()
  })
}

test "a shutdown doesn't wait for an idle client" {
  with_server(() => {
    connect_desk("desk")
    since = checkpoint()
    send_sigterm()
    expect since.exit_codes() == [0]
    expect checkpoint().at - since.at < 1000
  })
}
