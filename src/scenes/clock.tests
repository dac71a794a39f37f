// What README.md warns of a wrong clock.
import server/scenarios { move_clock, wait }
import ../helpers { codes_in, wide }
import ../main {
  approved_visitor, call, connect_guest, invite, receive, send, stop_clock, with_ann_in,
}

with scenarios

test "a stay that runs out ends for good, even if the clock is set back" {
  with_ann_in("201", token => {
    move_clock(27h)
    wait(2s)
    expect receive("ann") == "BYE checked_out"

    move_clock(-27h)
    expect send("ann-again", "GUEST {token}") == "BYE bad_token"
  })
}

test "a clock that's briefly fast ends a stay and its invitations for good, and the desk starts anew" {
  with_ann_in("201", token => {
    (_, code) = invite("{wide} 1")
    move_clock(48h)
    wait(3s)
    move_clock(-48h)
    expect receive("ann") == "BYE checked_out" and send("desk", "STAYS") == "OK"
    expect send("ann-again", "GUEST {token}") == "BYE bad_token"

    connect_guest("ann-once-more", "201")
    expect send("ann-once-more", "INVITES") == "OK" and send("gate", "ENTER {code}") == "ERR denied"
  })
}

test "a jump of the clock either way cancels passes for good, and sends a ringing call to the desk" {
  with_ann_in("201", _ => {
    (_, code) = invite("{wide} 1")
    passes = codes_in(send("gate", "ENTER {code}"))
    id = call("gate", "201")

    jump = each(-2m, 3m)
    move_clock(jump)
    wait(3s)
    expect receive("gate") == "TRANSFERRED {id}"

    // Putting it right is a jump too.
    move_clock(-jump)
    wait(3s)
    expect receive("gate") == "ENDED {id}"
    for line in ["PASS {passes["gate"]}", "ENTER {code}"] {
      expect send("gate", line) == "ERR denied"
    }

    _ = receive("ann")
    expect send("gate", "PASS {approved_visitor()["gate"]}") == "OPEN gate"
  })
}

test "a step back of under a minute cancels nothing" {
  with_ann_in("201", _ => {
    codes = approved_visitor()
    _ = call("gate", "201")
    stop_clock()
    wait(3s)
    expect receive("gate") == "" and send("gate", "PASS {codes["gate"]}") == "OPEN gate"
  })
}
