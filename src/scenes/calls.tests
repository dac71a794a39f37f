// Calls, and how they end when a device or the disk fails.
import tasks
import server/scenarios { checkpoint, close, move_clock, set_disk_fault, wait, write_bytes }
import ../main {
  call, connect_desk, connect_panel, is_seconds_after, picked_up_call, receive, send, token_of,
  with_ann_in,
}

with scenarios

test "an unanswered call rings the guest, then the desk, and then ends" {
  with_ann_in("201", _ => {
    set_disk_fault(each(:ok, :full))
    id = call("gate", "201 step-free")
    expect receive("ann") == "RING {id} gate 201 step-free"
    wait(26s)
    expect receive("desk") == ""

    wait(3s)
    expect receive("gate") == "TRANSFERRED {id}" and receive("ann") == "QUIET {id}"
    expect receive("desk") == "RING {id} gate 201 step-free"

    wait(30s)
    expect receive("gate") == "ENDED {id}" and receive("desk") == "QUIET {id}"
  })
}

test "a panel has one call at a time, which ends when it hangs up or disconnects" {
  with_ann_in("201", _ => {
    expect send("gate", "CALL 999") == "ERR no_such_apartment"
    first = call("gate", "desk")
    expect send("gate", "CALL 201") == "ERR in_a_call"
    expect send("ann", "HANGUP {first}") == "ERR no_such_call"
    expect send("gate", "HANGUP {first}") == "OK\nENDED {first}"

    second = call("gate", "201")
    close("gate")
    expect receive("ann") == "RING {second} gate 201\nQUIET {second}"
  })
}

test "when several handsets answer at once, just one gets the call" {
  with_ann_in("201", token => {
    expect send("tablet", "GUEST {token}") == "OK 201"
    id = call("gate", "201")

    heard =
      simulate(only: [], () => tasks.map(["ann", "tablet"], name => send(name, "ANSWER {id}")))
    expect heard.count(text => text.lines().has("OK")) == 1
    expect heard.count(text => text.lines().has("ERR no_such_call")) == 1
    expect receive("gate") == "ANSWERED {id}"
  })
}

test "a call to an empty apartment reaches the desk on the same tick as one to a guest" {
  with_ann_in("201", _ => {
    connect_panel("entrance")
    ids = tasks.map(
      [("gate", "201"), ("entrance", "202")],
      ((panel, callee)) => call(panel, callee),
    )
    if each(true, false) { expect send("ann", "DECLINE {ids[0]}").lines().has("OK") }

    times = tasks.map(["gate", "entrance"], panel => {
      expect write_bytes(panel, "", 40s).bytes().starts_with("TRANSFERRED")
      checkpoint().at
    })

    // A tick wakes up to four connections here, and their turns take a simulated millisecond each.
    expect (times[0] - times[1]).abs() < 4
  })
}

test "a checkout in mid-conversation looks to the visitor like a hang-up" {
  with_ann_in("201", _ => {
    id = call("gate", "201")
    _ = send("ann", "ANSWER {id}")
    _ = if each(true, false) { send("desk", "CHECKOUT 201") } else { send("ann", "HANGUP {id}") }
    expect receive("gate") == "ANSWERED {id}\nENDED {id}"
  })
}

// Talks until the relay is stuck writing to the other end of the call, which reads none of it.
fn talk_until_stuck(speaker: Str, id: Str) {
  _ = send(speaker, "SAY {id} {"x".repeat(2_000)}\n".repeat(60) + "PING")
}

test "a panel that died in mid-conversation and reconnects has just its new call" {
  with_ann_in("201", _ => {
    id = call("gate", "201")
    _ = send("ann", "ANSWER {id}")
    talk_until_stuck("ann", id)

    expect send("new-gate", "PANEL {token_of("gate")}") == "OK gate"
    wait(2s)
    expect send("ann", "APPROVE {id}") == "ENDED {id}\nERR no_such_call"
  })
}

type Departure = panel_replaced | handset_replaced | checked_out | stay_ran_out | disconnected

test "however one end of a call is cut off, the call ends, even if that end has stopped reading" {
  with_ann_in("201", token => {
    id = call("gate", "201")
    _ = send("ann", "ANSWER {id}")
    _ = receive("gate")

    departure = each(Departure.all)
    remaining = if departure is :panel_replaced { "ann" } else { "gate" }
    if each(false, true) { talk_until_stuck(remaining, id) }
    match departure {
      :panel_replaced => _ = send("new-gate", "PANEL {token_of("gate")}")
      :handset_replaced => for n in 0..8 { _ = send("handset-{n}", "GUEST {token}") }
      :checked_out => _ = send("desk", "CHECKOUT 201")
      :stay_ran_out => {
        expect send("desk", "UNTIL 201 2027-03-01T09:00:10Z") == "OK"
        wait(10s)
      }
      :disconnected => close("ann")
    }

    wait(2s)
    expect send(remaining, "SAY {id} hello?") == "ENDED {id}\nERR no_such_call"
  })
}

test "on a full disk, a guest whose stay has run out isn't rung, and calls reach the desk" {
  with_ann_in("201", _ => {
    set_disk_fault(:full)
    move_clock(27h)
    id = call("gate", "201")
    expect receive("ann") == "BYE checked_out"
    wait(31s)
    expect receive("gate") == "TRANSFERRED {id}" and receive("desk") == "RING {id} gate 201"
  })
}

// The simulated disk refuses every write, so the store's reserved space doesn't help here.
test "the desk is told if a checkout can't be saved" {
  with_ann_in("201", _ => {
    set_disk_fault(:full)
    expect send("desk", "CHECKOUT 201") == "ERR unavailable"
    set_disk_fault(:ok)
    expect send("desk", "CHECKOUT 201") == "OK" and receive("ann") == "BYE checked_out"
  })
}

test "a visitor who leaves while the disk is failing doesn't leave their call behind" {
  with_ann_in("201", _ => {
    id = call("gate", "201")
    _ = send("ann", "ANSWER {id}")
    set_disk_fault(:error)
    expect send("desk", "CLOSE stairs") == "ERR unavailable"
    close("gate")
    wait(5s)

    set_disk_fault(:ok)
    wait(10s)
    expect send("ann", "APPROVE {id}") == "ENDED {id}\nERR no_such_call"
  })
}

test "whatever the disk does, devices that have gone leave no call, and take nobody's place" {
  with_ann_in("201", token => {
    others = List.filled_by(7, n => "handset-{n}")
    for handset in others { expect send(handset, "GUEST {token}") == "OK 201" }
    id = call("gate", "201")
    _ = send(others[0], "ANSWER {id}")

    set_disk_fault(each(:full, :error, :slow(2s)))
    _ = send("desk", "CLOSE stairs")
    _ = tasks.map(others, handset => close(handset))
    wait(each(0s, 20s))
    set_disk_fault(:ok)
    wait(10s)

    expect receive("gate") == "ANSWERED {id}\nENDED {id}"
    for handset in others { expect send(handset, "GUEST {token}") == "OK 201" }
    expect send("ann", "PING") == "RING {id} gate 201\nQUIET {id}\nOK"
  })
}

test "a desk that signs in starts to ring, unless another has declined for them all" {
  with_ann_in("101", _ => {
    dialed_at = checkpoint().at
    id = call("gate", "desk step-free")
    ring = "RING {id} gate desk step-free"
    expect send("second-desk", "DESK {token_of("desk")}") == "OK desk\n{ring}"
    expect send("second-desk", "DECLINE {id}") == "OK\nQUIET {id}"
    expect receive("desk") == "{ring}\nQUIET {id}"

    connect_desk("third-desk")
    expect receive("third-desk") == ""
    expect send("desk", "APPROVE {id}") == "ERR no_such_call"
    expect write_bytes("gate", "", 40s).bytes() == "ENDED {id}\n"
    expect is_seconds_after(30, dialed_at)
  })
}

test "speech may be in a script that runs from right to left, but can't change the direction" {
  with_ann_in("101", _ => {
    id = picked_up_call()
    expect send("gate", "SAY {id} a\u{202e}b") == "ERR bad_arguments"
    expect send("gate", "SAY {id} שלום") == "OK" and receive("ann") == "HEAR {id} שלום"
  })
}
