// Moves, through races, crashes and a failing disk.
import tasks
import server/scenarios { kill, power_loss, set_disk_fault, start }
import ../helpers { codes_in, wide }
import ../main {
  call, connect_desk, connect_guest, invite, receive, reconnect_panel, send, tomorrow, with_ann_in,
}

with scenarios

test "a move outlasts a crash, ignores closures, and can be undone" {
  with_ann_in("101", token => {
    expect send("tablet", "GUEST {token}") == "OK 101"
    connect_guest("bo", "203")
    expect send("desk", "CLOSE east-2") == "OK" and send("desk", "MOVE 101 201") == "OK"
    for handset in ["ann", "tablet"] { expect receive(handset) == "MOVED 201" }
    expect receive("bo") == ""

    if each(true, false) { kill() } else { power_loss() }
    start([])
    connect_desk("new-desk")
    expect send("ann-again", "GUEST {token}") == "OK 201"
    expect send("new-desk", "MOVE 201 101") == "OK" and receive("ann-again") == "MOVED 101"
    expect send("new-desk", "CHECKOUT 101") == "OK" and receive("ann-again") == "BYE checked_out"
    expect send("ann-once-more", "GUEST {token}") == "BYE bad_token"
  })
}

// Has two desks send a line each at once, and returns their replies.
fn race_desks(first: Str, second: Str) -> (Text, Text) {
  connect_desk("other-desk")
  simulate(only: [], () => tasks.all(() => send("desk", first), () => send("other-desk", second)))
}

test "when two desks move two guests into one apartment, one stays where they were" {
  with_ann_in("101", _ => {
    connect_guest("bo", "203")
    replies = race_desks("MOVE 101 201", "MOVE 203 201")
    expect (replies, receive("ann"), receive("bo"), send("desk", "STAYS"))
      == if replies.0 == "OK" {
        (("OK", "ERR occupied"), "MOVED 201", "", "OK 201={tomorrow} 203={tomorrow}")
      } else {
        (("ERR occupied", "OK"), "", "MOVED 201", "OK 101={tomorrow} 201={tomorrow}")
      }
  })
}

test "when two desks move one guest, or move them and check them out, just one does" {
  with_ann_in("201", _ => {
    (line, stays): (Text, Text) =
      each(("MOVE 201 202", "OK 202={tomorrow}"), ("CHECKOUT 201", "OK"))
    replies = race_desks("MOVE 201 101", line)
    expect (replies, send("desk", "STAYS"))
      == if replies.0 == "OK" {
        (("OK", "ERR vacant"), "OK 101={tomorrow}")
      } else {
        (("ERR vacant", "OK"), stays)
      }
  })
}

test "a handset that signs in during a move ends up knowing the new apartment" {
  with_ann_in("201", token => {
    (welcome, _) = simulate(
      only: [],
      () => tasks.all(() => send("tablet", "GUEST {token}"), () => send("desk", "MOVE 201 101")),
    )
    expect "{welcome}\n{receive("tablet")}".trim_end() is "OK 101" | "OK 201\nMOVED 101"
  })
}

test "whatever fails, a move is done whole or not at all, and the invitation and visit go with it" {
  with_ann_in("201", token => {
    (id, code) = invite("{wide} 2")
    passes = codes_in(send("gate", "ENTER {code}"))
    reply = simulate(() => send("desk", "MOVE 201 101"))
    power_loss()
    start([])
    reconnect_panel("gate")
    connect_desk("new-desk")

    is_moved = send("new-desk", "STAYS") != "OK 201={tomorrow}"
    expect is_moved or not reply.starts_with("OK")
    apartment = if is_moved { "101" } else { "201" }
    expect send("new-desk", "STAYS") == "OK {apartment}={tomorrow}"
    expect send("ann-again", "GUEST {token}") == "OK {apartment}"
    expect send("ann-again", "INVITES")
      == "OK {id}=2020-01-01T00:00:00.000Z,2098-01-01T00:00:00.000Z,1"

    shown = send("gate", "PASS {passes["gate"]}")
    expect if is_moved {
      codes_in(shown).keys() == ["gate", "stairs"]
    } else {
      shown == "OPEN gate"
    }
  })
}

test "a move that can't be saved tells nobody" {
  with_ann_in("201", _ => {
    set_disk_fault(:full)
    expect send("desk", "MOVE 201 101") == "ERR unavailable"
    set_disk_fault(:ok)
    expect receive("ann") == ""
    expect send("desk", "MOVE 201 101") == "OK" and receive("ann") == "MOVED 101"
  })
}

test "after a move there and back and a crash, each visit's passes lead to where its host is" {
  with_ann_in("101", token => {
    expect send("ann", "APPROVE {call("gate", "101")}").lines().has("OK gate stairs")
    to_101 = codes_in(receive("gate"))
    expect send("desk", "MOVE 101 202") == "OK"
    expect send("ann", "APPROVE {call("gate", "202")}").contains("west-door")
    to_202 = codes_in(receive("gate"))
    expect send("desk", "MOVE 202 101") == "OK"

    kill()
    start([])
    reconnect_panel("gate")
    expect send("tablet", "GUEST {token}") == "OK 101"
    expect send("gate", "PASS {to_101["gate"]}") == "OPEN gate"
    reply = send("gate", "PASS {to_202["gate"]}")
    detour = codes_in(reply)
    expect reply == "DETOUR gate={detour["gate"]} stairs={detour["stairs"]}"
  })
}
