// A guest with several handsets, and a building with several desks.
import tasks
import server/scenarios { close, move_clock, write_bytes }
import ../helpers { codes_in }
import ../main {
  call, check_in, connect_desk, connect_guest, picked_up_call, receive, send, stop_clock, token_of,
  with_ann_in, with_server,
}

with scenarios

test "a guest whose handset reconnects during a call can still let their visitor in" {
  with_ann_in("101", token => {
    id = picked_up_call()
    expect send("tablet", "GUEST {token}") == "OK 101"
    expect send("tablet", "APPROVE {id}") == "OK gate stairs"

    heard = receive("gate")
    codes = codes_in(heard)
    expect heard == "PASSES {id} gate={codes["gate"]} stairs={codes["stairs"]}\nENDED {id}"
    expect receive("ann") == "ENDED {id}" and receive("tablet") == ""
    expect send("gate", "PASS {codes["gate"]}") == "OPEN gate"
    expect send("ann", "APPROVE {id}") == "ERR no_such_call" and send("ann", "REVOKE {id}") == "OK"
  })
}

test "a guest's other handset can approve the call that they picked up, and do nothing else to it" {
  with_ann_in("101", token => {
    bos_token = check_in("203")
    expect send("tablet", "GUEST {token}") == "OK 101"
    expect send("bo", "GUEST {bos_token}") == "OK 203"
    id = picked_up_call()
    expect receive("tablet") == "RING {id} gate 101\nQUIET {id}"
    for line in ["ANSWER {id}", "DECLINE {id}", "SAY {id} hello", "HANGUP {id}"] {
      expect send("tablet", line) == "ERR no_such_call"
    }

    for other in ["bo", "desk"] { expect send(other, "APPROVE {id}") == "ERR no_such_call" }
    expect send("tablet", "APPROVE {id} step-free") == "OK gate entrance elevator-1"
  })
}

test "after a move, a call that was picked up is its guest's to approve, and not the next guest's" {
  with_ann_in("101", token => {
    id = picked_up_call()
    expect send("desk", "MOVE 101 202") == "OK"
    connect_guest("next-guest", "101")
    expect send("next-guest", "APPROVE {id}") == "ERR no_such_call"
    expect send("tablet", "GUEST {token}") == "OK 202"
    expect send("tablet", "APPROVE {id}") == "OK gate entrance elevator-2 west-door"
  })
}

test "a call outlasts another handset's refused approval, but not the handset that picked it up" {
  with_ann_in("101", token => {
    id = picked_up_call()
    expect send("tablet", "GUEST {token}") == "OK 101"
    expect send("desk", "CLOSE courtyard") == "OK"
    expect send("tablet", "APPROVE {id}") == "ERR no_route"
    expect send("ann", "SAY {id} wait") == "OK" and receive("gate") == "HEAR {id} wait"

    close("ann")
    expect receive("gate") == "ENDED {id}"
    expect send("desk", "REOPEN courtyard") == "OK"
    expect send("tablet", "APPROVE {id}") == "ERR no_such_call"
  })
}

test "only the desk that picked a call up can approve it" {
  with_ann_in("101", _ => {
    connect_desk("other-desk")
    id = call("gate", "desk")
    expect send("desk", "ANSWER {id}") == "RING {id} gate desk\nOK\nQUIET {id}"
    expect receive("other-desk") == "RING {id} gate desk\nQUIET {id}"
    expect send("other-desk", "APPROVE {id}") == "ERR no_such_call"
    expect send("desk", "APPROVE {id}") == "OK gate entrance\nENDED {id}"
  })
}

test "when several of a guest's handsets approve at once, the visitor gets one set of passes" {
  with_ann_in("101", token => {
    id = picked_up_call()
    for handset in ["tablet", "watch"] { expect send(handset, "GUEST {token}") == "OK 101" }

    heard = simulate(
      only: [],
      () => tasks.map(["ann", "tablet", "watch"], name => send(name, "APPROVE {id}")),
    )
    expect heard.count(text => text.lines().has("OK gate stairs")) == 1
    expect heard.count(text => text.lines().has("ERR no_such_call")) == 2
    expect receive("gate").count("PASSES") == 1
  })
}

// Signs a connection in, and returns which of the connected ones that replaces.
fn sign_in_among(edit connected: List<Text>, name: Str, greeting: Str) -> List<Text> {
  expect send(name, greeting).starts_with("OK ")
  heard = tasks.map(connected, other => write_bytes(other, "", 10ms).bytes().utf8_lossy())
  var replaced = List<Text>()
  for at, other in connected {
    expect heard[at] is "" | "BYE replaced\n"
    if heard[at] != "" { replaced.push(other) }
  }

  connected.retain(other => not replaced.has(other))
  connected.push(name)
  replaced
}

test "handsets are replaced in the order that they signed in, even if the clock stands still" {
  with_ann_in("101", _ => {
    bos_token = check_in("203")
    if each(false, true) { stop_clock() }
    var connected = List<Text>()
    for n in 1..=16 {
      replaced = sign_in_among(edit connected, "handset-{n}", "GUEST {bos_token}")
      expect replaced.join(" ") == if n > 8 { "handset-{n - 8}" } else { "" }
    }

    id = call("gate", "203")
    for n in 9..=16 { expect receive("handset-{n}") == "RING {id} gate 203" }
  })
}

test "a 33rd desk replaces the first, even if the clock stands still" {
  with_server(() => {
    var connected = List<Text>()
    for n in 1..=33 {
      if n == 2 { stop_clock() }
      replaced = sign_in_among(edit connected, "desk-{n}", "DESK {token_of("desk")}")
      expect replaced.join(" ") == if n == 33 { "desk-1" } else { "" }
    }
  })
}

test "handsets are replaced in the order that they signed in, even if the clock is set back" {
  with_ann_in("101", _ => {
    bos_token = check_in("203")
    var connected = List<Text>()
    greeting = "GUEST {bos_token}"
    for n in 1..=8 {
      expect sign_in_among(edit connected, "handset-{n}", greeting) == []
    }

    move_clock(-1h)
    expect sign_in_among(edit connected, "handset-9", greeting) == ["handset-1"]
    expect sign_in_among(edit connected, "handset-10", greeting) == ["handset-2"]

    close("handset-5")
    connected.retain(name => name != "handset-5")
    expect sign_in_among(edit connected, "handset-11", greeting) == []
    expect sign_in_among(edit connected, "handset-12", greeting) == ["handset-3"]
  })
}

test "a call ends when the handset that picked it up is replaced, and the newest can't approve it" {
  with_ann_in("101", token => {
    id = picked_up_call()
    for n in 1..=8 { expect send("handset-{n}", "GUEST {token}") == "OK 101" }

    expect receive("ann") == "BYE replaced" and receive("gate") == "ENDED {id}"
    expect send("handset-8", "APPROVE {id}") == "ERR no_such_call"
  })
}
