// Passes and closures, through races, crashes and a failing disk.
import tasks
import server/scenarios {
  checkpoint, count_writes_containing, power_loss, send_sigterm, set_disk_fault, start, wait,
  write_bytes, write_file,
}
import ../helpers { codes_in }
import ../main {
  approved_visitor, call, connect_desk, connect_guest, connect_panel, receive, reconnect_panel,
  send, with_ann_in,
}

with scenarios

test "a visit and the closures outlast a power failure, and no code is saved or logged" {
  with_ann_in("201", _ => {
    since = checkpoint()
    codes = approved_visitor()
    expect send("gate", "PASS {codes["gate"]}") == "OPEN gate"
    expect send("desk", "CLOSE stairs") == "OK"

    power_loss()
    start([])
    reconnect_panel("gate")
    connect_panel("entrance")
    connect_desk("new-desk")
    expect send("gate", "PASS {codes["gate"]}") == "ERR denied"
    expect send("entrance", "PASS {codes["entrance"]}") == "OPEN entrance"
    expect send("new-desk", "CLOSURES").starts_with("OK stairs=")

    expect count_writes_containing("east-door") > 0
    for _, code in codes {
      expect count_writes_containing(code) == 0 and not since.was_logged(code)
    }
  })
}

test "a detour and a revocation outlast a power failure" {
  with_ann_in("201", _ => {
    connect_guest("bo", "203")
    id = call("gate", "203")
    expect send("bo", "APPROVE {id}").contains("east-terrace")
    replaced = codes_in(receive("gate"))
    expect send("desk", "CLOSE east-terrace") == "OK"
    detour = codes_in(send("gate", "PASS {replaced["gate"]}"))
    expect detour.has("west-terrace")

    to_desk = call("gate", "desk")
    expect send("desk", "APPROVE {to_desk}").lines().has("OK gate entrance")
    revoked = codes_in(receive("gate"))
    expect send("gate", "PASS {revoked["gate"]}") == "OPEN gate"
    expect send("desk", "REVOKE {to_desk}").lines().has("OK")

    power_loss()
    start([])
    reconnect_panel("gate")
    connect_panel("entrance")
    expect send("entrance", "PASS {revoked["entrance"]}") == "ERR denied"
    expect send("gate", "PASS {replaced["gate"]}") == "ERR denied"
    expect send("gate", "PASS {detour["gate"]}") == "OPEN gate"
    expect send("entrance", "PASS {replaced["entrance"]}") == "ERR denied"
    expect send("entrance", "PASS {detour["entrance"]}") == "OPEN entrance"
  })
}

test "whatever fails, a pass never opens its door twice" {
  with_ann_in("201", _ => {
    line = "PASS {approved_visitor()["gate"]}"
    var replies: List<Text> = [simulate(() => send("gate", line))]
    for _ in 0..2 {
      reconnect_panel("gate")
      replies.push(send("gate", line))
      power_loss()
      start([])
    }

    expect replies.count(reply => reply.contains("OPEN")) <= 1
  })
}

test "whatever fails, a checkout that was confirmed stays done" {
  with_ann_in("201", _ => {
    codes = approved_visitor()
    reply = simulate(() => send("desk", "CHECKOUT 201"))
    power_loss()
    start([])
    reconnect_panel("gate")
    if reply.starts_with("OK") { expect send("gate", "PASS {codes["gate"]}") == "ERR denied" }
  })
}

test "an approval that races a checkout opens nothing" {
  with_ann_in("201", _ => {
    id = call("gate", "201")
    _ = simulate(
      only: [],
      () => tasks.all(() => send("ann", "APPROVE {id}"), () => send("desk", "CHECKOUT 201")),
    )
    for _, code in codes_in(receive("gate")) { expect send("gate", "PASS {code}") == "ERR denied" }
  })
}

test "a door isn't left to open after a checkout, when its panel has sent more requests" {
  with_ann_in("201", _ => {
    to_ann = approved_visitor()["gate"]
    var lines = "PASS {to_ann}"
    for _ in 0..3 {
      _ = send("desk", "APPROVE {call("gate", "desk")}")
      lines.add("\nPASS {codes_in(receive("gate"))["gate"]}")
    }

    set_disk_fault(:slow(2s))
    _ = send("gate", lines)
    expect write_bytes("desk", "CHECKOUT 201\n", 10s).bytes() == "OK\n"

    // The first is for Ann's visitor, whose pass was used before she left.
    expect receive("gate").starts_with("OPEN gate")
  })
}

test "a ring isn't left to arrive after a checkout, when the handset has sent more requests" {
  with_ann_in("201", _ => {
    connect_desk("other-desk")
    set_disk_fault(:slow(2s))

    // Each of these closures makes the requests behind it wait for the disk.
    _ = send("other-desk", "CLOSE stairs\nREOPEN stairs\n".repeat(5) + "PING")
    _ = send("ann", "PING\n".repeat(20) + "PING")
    expect write_bytes("gate", "CALL 201\n", 10s).bytes().starts_with("OK ")
    wait(5s)
    before = receive("ann")
    expect write_bytes("desk", "CHECKOUT 201\n", 10s).bytes() == "OK\n"

    expect not write_bytes("ann", "", 10s).bytes().contains("RING")
    expect before.contains("RING")
  })
}

test "a door stays shut if the use of its pass can't be saved" {
  with_ann_in("201", _ => {
    line = "PASS {approved_visitor()["gate"]}"
    set_disk_fault(:full)
    expect send("gate", line) == "ERR unavailable"
    set_disk_fault(:ok)
    expect send("gate", "{line}\n{line}") == "OPEN gate\nERR denied"
  })
}

test "any desk can revoke what one desk approved, and a guest can't" {
  with_ann_in("101", _ => {
    connect_desk("second-desk")
    id = call("gate", "desk")
    expect send("desk", "ANSWER {id}") == "RING {id} gate desk\nOK\nQUIET {id}"
    expect send("desk", "APPROVE {id}") == "OK gate entrance\nENDED {id}"
    codes = codes_in(receive("gate"))
    expect send("gate", "PASS {codes["gate"]}") == "OPEN gate"

    expect send("ann", "REVOKE {id}") == "ERR no_such_visit"
    expect send("second-desk", "REVOKE {id}") == "RING {id} gate desk\nQUIET {id}\nOK"
    connect_panel("entrance")
    expect send("entrance", "PASS {codes["entrance"]}") == "ERR denied"
  })
}

test "a closure keeps its old name after a door is renamed, and can still be lifted" {
  with_ann_in("101", token => {
    expect send("desk", "CLOSE stairs") == "OK"
    send_sigterm()
    renamed = helpers.example_json.replace(`"name": "stairs"`, `"name": "steps", "panel": "stairs"`)
    write_file("building.json", renamed)
    start([])
    connect_desk("new-desk")
    reconnect_panel("gate")
    expect send("tablet", "GUEST {token}") == "OK 101"

    expect codes_in(send("new-desk", "CLOSURES")).keys() == ["stairs"]
    expect send("tablet", "APPROVE {call("gate", "101")}").lines().has("OK gate steps")
    expect send("new-desk", "CLOSE stairs") == "ERR no_such_place"
    expect send("new-desk", "REOPEN stairs") == "OK"
    expect send("new-desk", "REOPEN stairs") == "ERR no_such_place"
    expect send("new-desk", "CLOSURES") == "OK"
  })
}
