// Stays, signing in, and what closes a connection.
import tasks
import server/scenarios {
  checkpoint, count_writes_containing, power_loss, send_sigterm, start, wait, write_bytes,
}
import ../main {
  check_in, connect_desk, connect_guest, connect_panel, is_seconds_after, receive, send, token_of,
  tomorrow, with_ann_in, with_server,
}

with scenarios

test "a stay outlasts a power failure, and its token is never saved" {
  with_server(() => {
    connect_desk("before")
    token = send("before", "CHECKIN 201 {tomorrow}").trim_prefix("OK ")
    expect token.size == 32 and count_writes_containing(token) == 0

    power_loss()
    start([])
    connect_desk("after")
    expect send("after", "CHECKIN 201 {tomorrow}") == "ERR occupied"
    expect send("ann", "GUEST {token}") == "OK 201"
  })
}

test "the desk changes the end of a stay, and checks a guest out" {
  with_server(() => {
    connect_desk("desk")
    for apartment in ["201", "101"] { check_in(apartment) }
    expect send("desk", "UNTIL 201 2027-03-05T12:00:00+01:00") == "OK"
    expect send("desk", "STAYS") == "OK 101={tomorrow} 201=2027-03-05T11:00:00.000Z"
    expect send("desk", "CHECKOUT 201") == "OK"
    expect send("desk", "CHECKOUT 201") == "ERR vacant"
    expect send("desk", "STAYS") == "OK 101={tomorrow}"
  })
}

test "a checkout disconnects the guest's handsets, and their token stops working" {
  with_ann_in("201", token => {
    expect send("tablet", "GUEST {token}") == "OK 201"
    expect send("desk", "CHECKOUT 201") == "OK"
    expect receive("ann") == "BYE checked_out" and receive("tablet") == "BYE checked_out"

    connect_guest("bo", "201")
    expect send("ann-again", "GUEST {token}") == "BYE bad_token"
  })
}

test "only the desk manages stays and closures" {
  with_ann_in("201", _ => {
    for line in [
      "STAYS",
      "CHECKOUT 201",
      "UNTIL 201 {tomorrow}",
      "CHECKIN 202 {tomorrow}",
      "CLOSE lobby",
    ] {
      expect send("ann", line) == "ERR not_allowed" and send("gate", line) == "ERR not_allowed"
    }
  })
}

test "a panel that reconnects replaces its old connection" {
  with_server(() => {
    connect_panel("gate")
    expect send("new-gate", "PANEL {token_of("gate")}") == "OK gate"
    expect receive("gate") == "BYE replaced"
    wait(5m)
    expect send("new-gate", "PING") == "OK"
  })
}

test "a client without a token is disconnected, and its later lines aren't run" {
  with_server(() => {
    greeting = each(
      "DESK {token_of("gate")}",
      "PANEL {token_of("desk")}",
      "GUEST wrong",
      "GUEST ",
      "DESK",
      "",
    )
    reply = write_bytes("stranger", "{greeting}\nCHECKIN 201 {tomorrow}\n", 1s)
    expect reply.bytes() == "BYE bad_token\n" and reply.is_closed()
  })
}

test "a line that isn't a command closes the connection" {
  with_server(() => {
    connect_desk("desk")
    expect send("desk", "CHECKIN 201") == "ERR bad_arguments"
    expect send("desk", "CHECKIN 999 {tomorrow}") == "ERR no_such_apartment"
    reply = write_bytes("desk", "DANCE\nCHECKIN 201 {tomorrow}\n", 1s)
    expect reply.bytes() == "BYE unknown_command\n" and reply.is_closed()
  })
}

test "a shutdown doesn't wait for an idle client" {
  with_server(() => {
    connect_desk("desk")
    since = checkpoint()
    send_sigterm()
    expect since.exit_codes() == [0]
    expect checkpoint().at - since.at < 1000
  })
}

test "a line that's too long closes the connection" {
  with_ann_in("201", _ => {
    expect send("gate", "PASS {"0".repeat(2_048)}") == "BYE too_long"
  })
}

test "a new connection is closed after 10 s of silence, or 30 s with part of a line" {
  with_ann_in("101", _ => {
    began_at = checkpoint().at
    _ = tasks.map([("", 10), ("GUE", 30)], ((sent, seconds)) => {
      reply = write_bytes("stranger-{seconds}", sent, 40s)
      expect reply.bytes().is_empty() and reply.is_closed() and is_seconds_after(seconds, began_at)
    })

    expect send("ann", "PING") == "OK"
  })
}
