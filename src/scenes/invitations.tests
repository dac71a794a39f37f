// Invitations, through races, crashes and a failing disk.
import tasks
import server/scenarios {
  checkpoint, count_writes_containing, kill, move_clock, power_loss, set_disk_fault, start, wait,
}
import ../helpers { codes_in, wide }
import ../main { connect_guest, connect_panel, invite, receive, reconnect_panel, send, with_ann_in }

with scenarios

test "an invitation that's over stays over if the clock is set back, and its visit goes on" {
  with_ann_in("201", _ => {
    (id, code) = invite("2027-03-01T08:00:00Z 2027-03-01T09:01:00Z 5")
    passes = codes_in(send("gate", "ENTER {code}"))
    wait(90s)
    move_clock(-60s)
    expect send("gate", "ENTER {code}") == "ERR denied"
    expect send("gate", "PASS {passes["gate"]}") == "OPEN gate"
    expect receive("ann").starts_with("ARRIVED {id} ") and send("ann", "UNINVITE {id}") == "OK"
  })
}

test "an arrival reaches each of the guest's connected handsets, and nobody else" {
  with_ann_in("101", token => {
    expect send("tablet", "GUEST {token}") == "OK 101"
    connect_guest("bo", "203")
    (id, code) = invite("{wide} 2")

    visit = send("gate", "ENTER {code}").words().list()[1]
    for handset in ["ann", "tablet"] { expect receive(handset) == "ARRIVED {id} {visit} gate" }
    for other in ["bo", "desk", "gate"] { expect receive(other) == "" }
    expect send("latecomer", "GUEST {token}") == "OK 101"
  })
}

test "when two panels show an invitation's last use at once, one gets it, and a crash changes nothing" {
  with_ann_in("101", token => {
    connect_panel("entrance")
    (id, code) = invite("{wide} 1")
    replies = simulate(
      only: [],
      () => tasks.map(["gate", "entrance"], panel => send(panel, "ENTER {code}")),
    )
    expect replies.count(reply => reply.starts_with("OK ")) == 1 and replies.has("ERR denied")

    kill()
    start([])
    reconnect_panel("gate")
    connect_panel("stairs")
    expect send("ann-again", "GUEST {token}") == "OK 101"
    expect send("gate", "ENTER {code}") == "ERR denied"

    // From the courtyard, the way is just the stairs.
    passes = codes_in(replies.join(" "))
    if passes.has("gate") { expect send("gate", "PASS {passes["gate"]}") == "OPEN gate" }
    expect send("ann-again", "UNINVITE {id}") == "OK"
    expect send("stairs", "PASS {passes["stairs"]}") == "ERR denied"
  })
}

test "invitations, spent uses and withdrawals outlast a power failure, and no code is saved or logged" {
  with_ann_in("201", token => {
    since = checkpoint()
    (kept, kept_code) = invite("{wide} 3 step-free")
    (withdrawn, withdrawn_code) = invite("{wide} 3")
    good = codes_in(send("gate", "ENTER {kept_code}"))
    canceled = codes_in(send("gate", "ENTER {withdrawn_code}"))
    expect send("ann", "UNINVITE {withdrawn}").lines().has("OK")

    power_loss()
    start([])
    reconnect_panel("gate")
    expect send("ann-again", "GUEST {token}") == "OK 201"
    expect send("ann-again", "INVITES")
      == "OK {kept}=2020-01-01T00:00:00.000Z,2098-01-01T00:00:00.000Z,2,step-free"
    expect send("gate", "ENTER {withdrawn_code}") == "ERR denied"
    expect send("gate", "PASS {canceled["gate"]}") == "ERR denied"
    expect send("gate", "PASS {good["gate"]}") == "OPEN gate"
    expect send("gate", "ENTER {kept_code}").starts_with("OK ")

    expect count_writes_containing(kept) > 0
    for code in [kept_code, withdrawn_code] {
      expect count_writes_containing(code) == 0 and not since.was_logged(code)
    }
  })
}

test "whatever fails, an invitation admits nobody beyond its uses" {
  with_ann_in("201", _ => {
    line = "ENTER {invite("{wide} 1").1}"
    var replies: List<Text> = [simulate(() => send("gate", line))]
    for _ in 0..2 {
      power_loss()
      start([])
      reconnect_panel("gate")
      replies.push(send("gate", line))
    }

    expect replies.count(reply => reply.contains("OK")) <= 1
  })
}

test "whatever fails, a withdrawal that was confirmed stays done" {
  with_ann_in("201", _ => {
    (id, code) = invite("{wide} 2")
    passes = codes_in(send("gate", "ENTER {code}"))
    _ = receive("ann")
    reply = simulate(() => send("ann", "UNINVITE {id}"))
    power_loss()
    start([])
    reconnect_panel("gate")

    // One that wasn't confirmed is done whole, or not at all.
    is_withdrawn = send("gate", "ENTER {code}") == "ERR denied"
    expect is_withdrawn or not reply.starts_with("OK")
    expect send("gate", "PASS {passes["gate"]}")
      == if is_withdrawn { "ERR denied" } else { "OPEN gate" }
  })
}

test "an arrival that races a withdrawal or a checkout opens nothing" {
  with_ann_in("201", _ => {
    (id, code) = invite("{wide} 2")
    (sender, line): (Text, Text) = each(("ann", "UNINVITE {id}"), ("desk", "CHECKOUT 201"))
    (entered, ended) = simulate(
      only: [],
      () => tasks.all(() => send("gate", "ENTER {code}"), () => send(sender, line)),
    )
    expect ended.lines().has("OK")
    if entered != "ERR denied" {
      expect send("gate", "PASS {codes_in(entered)["gate"]}") == "ERR denied"
    }
  })
}

test "an arrival that can't be saved spends nothing, and tells nobody" {
  with_ann_in("201", _ => {
    line = "ENTER {invite("{wide} 1").1}"
    set_disk_fault(:full)
    expect send("gate", line) == "ERR unavailable"
    set_disk_fault(:ok)
    expect receive("ann") == ""
    expect send("gate", line).starts_with("OK ")
  })
}
