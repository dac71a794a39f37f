// These tests run the real main on a simulated network, disk and clock, from 2027-03-01 at 09:00.
import tasks
import server/scenarios {
  checkpoint, close, count_writes_containing, kill, move_clock, power_loss, send_sigterm,
  set_disk_fault, start, wait, write_bytes, write_file,
}

import ./helpers { wide }

with scenarios

const tomorrow = "2027-03-02T11:00:00.000Z"

const panels: List<Text> = ["gate", "entrance", "stairs", "elevator", "east-door"]

fn token_of(device: Str) -> Text { "secret-token-of-{device}" }

fn with_server(scenario: fn()) {
  scenarios.run(
    main,
    settings: [
      "--listen=127.0.0.1:8090",
      "--building=building.json",
      "--data=data",
      "DESK_TOKENS=desk:{token_of("desk")}",
      "PANEL_TOKENS={panels.map(panel => "{panel}:{token_of(panel)}").join(",")}",
    ],
    files: [("building.json", helpers.example_json)],
    scenario,
  )
}

// Sends a line on the named connection, which stays open, and returns what arrives within a second.
fn send(connection: Str, line: Str) -> Text {
  write_bytes(connection, "{line}\n", 1s).bytes().utf8_lossy().trim_end()
}

fn connect_desk(connection: Str) {
  expect send(connection, "DESK {token_of("desk")}") == "OK desk"
}

fn receive(connection: Str) -> Text {
  write_bytes(connection, "", 1s).bytes().utf8_lossy().trim_end()
}

fn connect_panel(panel: Str) {
  expect send(panel, "PANEL {token_of(panel)}") == "OK {panel}"
}

// Checks a guest in until tomorrow, and returns their token.
fn check_in(apartment: Str) -> ignorable Text {
  reply = send("desk", "CHECKIN {apartment} {tomorrow}")
  expect reply.starts_with("OK ")
  reply.trim_prefix("OK ")
}

// Checks a guest in, signs their handset in, and returns their token.
fn connect_guest(connection: Str, apartment: Str) -> ignorable Text {
  token = check_in(apartment)
  expect send(connection, "GUEST {token}") == "OK {apartment}"
  token
}

// Connects the desk, the gate's panel and Ann's handset, and gives the scenario her token.
fn with_ann_in(apartment: Str, scenario: fn(Text)) {
  with_server(() => {
    connect_desk("desk")
    connect_panel("gate")
    scenario(connect_guest("ann", apartment))
  })
}

// Returns the call's id.
fn call(panel: Str, callee: Str) -> Text {
  reply = send(panel, "CALL {callee}")
  expect reply.starts_with("OK ")
  reply.trim_prefix("OK ")
}

// ## Stays and connections

test "a stay outlasts a power failure, and its token is never saved" {
  with_server(() => {
    connect_desk("before")
    token = send("before", "CHECKIN 201 {tomorrow}").trim_prefix("OK ")
    expect token.size == 32 and count_writes_containing(token) == 0

    power_loss()
    start([])
    connect_desk("after")
    expect send("after", "CHECKIN 201 {tomorrow}") == "ERR occupied"
    expect send("ann", "GUEST {token}") == "OK 201"
  })
}

test "the desk moves the end of a stay, and checks a guest out" {
  with_server(() => {
    connect_desk("desk")
    for apartment in ["201", "101"] { check_in(apartment) }
    expect send("desk", "UNTIL 201 2027-03-05T12:00:00+01:00") == "OK"
    expect send("desk", "STAYS") == "OK 101={tomorrow} 201=2027-03-05T11:00:00.000Z"
    expect send("desk", "CHECKOUT 201") == "OK"
    expect send("desk", "CHECKOUT 201") == "ERR vacant"
    expect send("desk", "STAYS") == "OK 101={tomorrow}"
  })
}

test "a checkout disconnects the guest's handsets, and their token stops working" {
  with_ann_in("201", token => {
    expect send("tablet", "GUEST {token}") == "OK 201"
    expect send("desk", "CHECKOUT 201") == "OK"
    expect receive("ann") == "BYE checked_out" and receive("tablet") == "BYE checked_out"

    connect_guest("bo", "201")
    expect send("ann-again", "GUEST {token}") == "BYE bad_token"
  })
}

test "only the desk manages stays and closures" {
  with_ann_in("201", _ => {
    for line in [
      "STAYS",
      "CHECKOUT 201",
      "UNTIL 201 {tomorrow}",
      "CHECKIN 202 {tomorrow}",
      "CLOSE lobby",
    ] {
      expect send("ann", line) == "ERR not_allowed" and send("gate", line) == "ERR not_allowed"
    }
  })
}

test "a panel that reconnects replaces its old connection" {
  with_server(() => {
    connect_panel("gate")
    expect send("new-gate", "PANEL {token_of("gate")}") == "OK gate"
    expect receive("gate") == "BYE replaced"
    wait(5m)
    expect send("new-gate", "PING") == "OK"
  })
}

test "a client without a token is disconnected, and its later lines aren't run" {
  with_server(() => {
    greeting = each(
      "DESK {token_of("gate")}",
      "PANEL {token_of("desk")}",
      "GUEST wrong",
      "GUEST ",
      "DESK",
      "",
    )
    reply = write_bytes("stranger", "{greeting}\nCHECKIN 201 {tomorrow}\n", 1s)
    expect reply.bytes() == "BYE bad_token\n" and reply.is_closed()
  })
}

test "a line that isn't a command closes the connection" {
  with_server(() => {
    connect_desk("desk")
    expect send("desk", "CHECKIN 201") == "ERR bad_arguments"
    expect send("desk", "CHECKIN 999 {tomorrow}") == "ERR no_such_apartment"
    reply = write_bytes("desk", "DANCE\nCHECKIN 201 {tomorrow}\n", 1s)
    expect reply.bytes() == "BYE unknown_command\n" and reply.is_closed()
  })
}

test "a shutdown doesn't wait for an idle client" {
  with_server(() => {
    connect_desk("desk")
    since = checkpoint()
    send_sigterm()
    expect since.exit_codes() == [0]
    expect checkpoint().at - since.at < 1000
  })
}

// ## Calls

test "an unanswered call rings the guest, then the desk, and then ends" {
  with_ann_in("201", _ => {
    set_disk_fault(each(:ok, :full))
    id = call("gate", "201 step-free")
    expect receive("ann") == "RING {id} gate 201 step-free"
    wait(26s)
    expect receive("desk") == ""

    wait(3s)
    expect receive("gate") == "TRANSFERRED {id}" and receive("ann") == "QUIET {id}"
    expect receive("desk") == "RING {id} gate 201 step-free"

    wait(30s)
    expect receive("gate") == "ENDED {id}" and receive("desk") == "QUIET {id}"
  })
}

test "a panel has one call at a time, which ends when it hangs up or disconnects" {
  with_ann_in("201", _ => {
    expect send("gate", "CALL 999") == "ERR no_such_apartment"
    first = call("gate", "desk")
    expect send("gate", "CALL 201") == "ERR in_a_call"
    expect send("ann", "HANGUP {first}") == "ERR no_such_call"
    expect send("gate", "HANGUP {first}") == "OK\nENDED {first}"

    second = call("gate", "201")
    close("gate")
    expect receive("ann") == "RING {second} gate 201\nQUIET {second}"
  })
}

test "a stay that runs out ends for good, even if the clock is set back" {
  with_ann_in("201", token => {
    move_clock(27h)
    wait(2s)
    expect receive("ann") == "BYE checked_out"

    move_clock(-27h)
    expect send("ann-again", "GUEST {token}") == "BYE bad_token"
  })
}

test "when several handsets answer at once, just one gets the call" {
  with_ann_in("201", token => {
    expect send("tablet", "GUEST {token}") == "OK 201"
    id = call("gate", "201")

    heard =
      simulate(only: [], () => tasks.map(["ann", "tablet"], name => send(name, "ANSWER {id}")))
    expect heard.count(text => text.lines().has("OK")) == 1
    expect heard.count(text => text.lines().has("ERR no_such_call")) == 1
    expect receive("gate") == "ANSWERED {id}"
  })
}

test "a call to an empty apartment reaches the desk on the same tick as one to a guest" {
  with_ann_in("201", _ => {
    connect_panel("entrance")
    ids = tasks.map(
      [("gate", "201"), ("entrance", "202")],
      ((panel, callee)) => call(panel, callee),
    )
    if each(true, false) { expect send("ann", "DECLINE {ids[0]}").lines().has("OK") }

    times = tasks.map(["gate", "entrance"], panel => {
      expect write_bytes(panel, "", 40s).bytes().starts_with("TRANSFERRED")
      checkpoint().at
    })

    // A tick wakes up to four connections here, and their turns take a simulated millisecond each.
    expect (times[0] - times[1]).abs() < 4
  })
}

test "a checkout in mid-conversation looks to the visitor like a hang-up" {
  with_ann_in("201", _ => {
    id = call("gate", "201")
    _ = send("ann", "ANSWER {id}")
    _ = if each(true, false) { send("desk", "CHECKOUT 201") } else { send("ann", "HANGUP {id}") }
    expect receive("gate") == "ANSWERED {id}\nENDED {id}"
  })
}

// Talks until the relay is stuck writing to the other end of the call, which reads none of it.
fn talk_until_stuck(speaker: Str, id: Str) {
  _ = send(speaker, "SAY {id} {"x".repeat(2_000)}\n".repeat(60) + "PING")
}

test "a panel that died in mid-conversation and reconnects has just its new call" {
  with_ann_in("201", _ => {
    id = call("gate", "201")
    _ = send("ann", "ANSWER {id}")
    talk_until_stuck("ann", id)

    expect send("new-gate", "PANEL {token_of("gate")}") == "OK gate"
    wait(2s)
    expect send("ann", "APPROVE {id}") == "ENDED {id}\nERR no_such_call"
  })
}

type Departure = panel_replaced | handset_replaced | checked_out | stay_ran_out | disconnected

test "however one end of a call is cut off, the call ends, even if that end has stopped reading" {
  with_ann_in("201", token => {
    id = call("gate", "201")
    _ = send("ann", "ANSWER {id}")
    _ = receive("gate")

    departure = each(Departure.all)
    remaining = if departure is :panel_replaced { "ann" } else { "gate" }
    if each(false, true) { talk_until_stuck(remaining, id) }
    match departure {
      :panel_replaced => _ = send("new-gate", "PANEL {token_of("gate")}")
      :handset_replaced => for n in 0..8 { _ = send("handset-{n}", "GUEST {token}") }
      :checked_out => _ = send("desk", "CHECKOUT 201")
      :stay_ran_out => {
        expect send("desk", "UNTIL 201 2027-03-01T09:00:10Z") == "OK"
        wait(10s)
      }
      :disconnected => close("ann")
    }

    wait(2s)
    expect send(remaining, "SAY {id} hello?") == "ENDED {id}\nERR no_such_call"
  })
}

test "on a full disk, a guest whose stay has run out isn't rung, and calls reach the desk" {
  with_ann_in("201", _ => {
    set_disk_fault(:full)
    move_clock(27h)
    id = call("gate", "201")
    expect receive("ann") == "BYE checked_out"
    wait(31s)
    expect receive("gate") == "TRANSFERRED {id}" and receive("desk") == "RING {id} gate 201"
  })
}

// The simulated disk refuses every write, so the store's reserved space doesn't help here.
test "the desk is told if a checkout can't be saved" {
  with_ann_in("201", _ => {
    set_disk_fault(:full)
    expect send("desk", "CHECKOUT 201") == "ERR unavailable"
    set_disk_fault(:ok)
    expect send("desk", "CHECKOUT 201") == "OK" and receive("ann") == "BYE checked_out"
  })
}

test "a visitor who leaves while the disk is failing doesn't leave their call behind" {
  with_ann_in("201", _ => {
    id = call("gate", "201")
    _ = send("ann", "ANSWER {id}")
    set_disk_fault(:error)
    expect send("desk", "CLOSE stairs") == "ERR unavailable"
    close("gate")
    wait(5s)

    set_disk_fault(:ok)
    wait(10s)
    expect send("ann", "APPROVE {id}") == "ENDED {id}\nERR no_such_call"
  })
}

test "whatever the disk does, devices that have gone leave no call, and take nobody's place" {
  with_ann_in("201", token => {
    others = List.filled_by(7, n => "handset-{n}")
    for handset in others { expect send(handset, "GUEST {token}") == "OK 201" }
    id = call("gate", "201")
    _ = send(others[0], "ANSWER {id}")

    set_disk_fault(each(:full, :error, :slow(2s)))
    _ = send("desk", "CLOSE stairs")
    _ = tasks.map(others, handset => close(handset))
    wait(each(0s, 20s))
    set_disk_fault(:ok)
    wait(10s)

    expect receive("gate") == "ANSWERED {id}\nENDED {id}"
    for handset in others { expect send(handset, "GUEST {token}") == "OK 201" }
    expect send("ann", "PING") == "RING {id} gate 201\nQUIET {id}\nOK"
  })
}

// ## Doors

// Has Ann approve a visitor at the gate, and returns the code for each door.
fn approved_visitor() -> Map<Text, Text> {
  id = call("gate", "201")
  expect send("ann", "APPROVE {id}").lines().has("OK gate entrance elevator-2 east-door")
  helpers.codes_in(receive("gate"))
}

fn reconnect_panel(panel: Str) {
  close(panel)
  connect_panel(panel)
}

test "a visit and the closures outlast a power failure, and no code is saved or logged" {
  with_ann_in("201", _ => {
    since = checkpoint()
    codes = approved_visitor()
    expect send("gate", "PASS {codes["gate"]}") == "OPEN gate"
    expect send("desk", "CLOSE stairs") == "OK"

    power_loss()
    start([])
    reconnect_panel("gate")
    connect_panel("entrance")
    connect_desk("new-desk")
    expect send("gate", "PASS {codes["gate"]}") == "ERR denied"
    expect send("entrance", "PASS {codes["entrance"]}") == "OPEN entrance"
    expect send("new-desk", "CLOSURES").starts_with("OK stairs=")

    expect count_writes_containing("east-door") > 0
    for _, code in codes {
      expect count_writes_containing(code) == 0 and not since.was_logged(code)
    }
  })
}

test "a detour and a revocation outlast a power failure" {
  with_ann_in("201", _ => {
    connect_guest("bo", "203")
    id = call("gate", "203")
    expect send("bo", "APPROVE {id}").contains("east-terrace")
    replaced = helpers.codes_in(receive("gate"))
    expect send("desk", "CLOSE east-terrace") == "OK"
    detour = helpers.codes_in(send("gate", "PASS {replaced["gate"]}"))
    expect detour.has("west-terrace")

    to_desk = call("gate", "desk")
    expect send("desk", "APPROVE {to_desk}").lines().has("OK gate entrance")
    revoked = helpers.codes_in(receive("gate"))
    expect send("gate", "PASS {revoked["gate"]}") == "OPEN gate"
    expect send("desk", "REVOKE {to_desk}").lines().has("OK")

    power_loss()
    start([])
    reconnect_panel("gate")
    connect_panel("entrance")
    expect send("entrance", "PASS {revoked["entrance"]}") == "ERR denied"
    expect send("gate", "PASS {replaced["gate"]}") == "ERR denied"
    expect send("gate", "PASS {detour["gate"]}") == "OPEN gate"
    expect send("entrance", "PASS {replaced["entrance"]}") == "ERR denied"
    expect send("entrance", "PASS {detour["entrance"]}") == "OPEN entrance"
  })
}

test "whatever fails, a pass never opens its door twice" {
  with_ann_in("201", _ => {
    line = "PASS {approved_visitor()["gate"]}"
    var replies: List<Text> = [simulate(() => send("gate", line))]
    for _ in 0..2 {
      reconnect_panel("gate")
      replies.push(send("gate", line))
      power_loss()
      start([])
    }

    expect replies.count(reply => reply.contains("OPEN")) <= 1
  })
}

test "whatever fails, a checkout that was confirmed stays done" {
  with_ann_in("201", _ => {
    codes = approved_visitor()
    reply = simulate(() => send("desk", "CHECKOUT 201"))
    power_loss()
    start([])
    reconnect_panel("gate")
    if reply.starts_with("OK") { expect send("gate", "PASS {codes["gate"]}") == "ERR denied" }
  })
}

test "an approval that races a checkout opens nothing" {
  with_ann_in("201", _ => {
    id = call("gate", "201")
    _ = simulate(
      only: [],
      () => tasks.all(() => send("ann", "APPROVE {id}"), () => send("desk", "CHECKOUT 201")),
    )
    for _, code in helpers.codes_in(receive("gate")) {
      expect send("gate", "PASS {code}") == "ERR denied"
    }
  })
}

test "a door isn't left to open after a checkout, when its panel has sent more requests" {
  with_ann_in("201", _ => {
    to_ann = approved_visitor()["gate"]
    var lines = "PASS {to_ann}"
    for _ in 0..3 {
      _ = send("desk", "APPROVE {call("gate", "desk")}")
      lines.add("\nPASS {helpers.codes_in(receive("gate"))["gate"]}")
    }

    set_disk_fault(:slow(2s))
    _ = send("gate", lines)
    expect write_bytes("desk", "CHECKOUT 201\n", 10s).bytes() == "OK\n"

    // The first is for Ann's visitor, whose pass was used before she left.
    expect receive("gate").starts_with("OPEN gate")
  })
}

test "a ring isn't left to arrive after a checkout, when the handset has sent more requests" {
  with_ann_in("201", _ => {
    connect_desk("other-desk")
    set_disk_fault(:slow(2s))

    // Each of these closures makes the requests behind it wait for the disk.
    _ = send("other-desk", "CLOSE stairs\nREOPEN stairs\n".repeat(5) + "PING")
    _ = send("ann", "PING\n".repeat(20) + "PING")
    expect write_bytes("gate", "CALL 201\n", 10s).bytes().starts_with("OK ")
    wait(5s)
    before = receive("ann")
    expect write_bytes("desk", "CHECKOUT 201\n", 10s).bytes() == "OK\n"

    expect not write_bytes("ann", "", 10s).bytes().contains("RING")
    expect before.contains("RING")
  })
}

test "a door stays shut if the use of its pass can't be saved" {
  with_ann_in("201", _ => {
    line = "PASS {approved_visitor()["gate"]}"
    set_disk_fault(:full)
    expect send("gate", line) == "ERR unavailable"
    set_disk_fault(:ok)
    expect send("gate", "{line}\n{line}") == "OPEN gate\nERR denied"
  })
}

test "a line that's too long closes the connection" {
  with_ann_in("201", _ => {
    expect send("gate", "PASS {"0".repeat(2_048)}") == "BYE too_long"
  })
}

// ## Invitations

// Has Ann invite somebody, and returns the invitation's id and code.
fn invite(terms: Str) -> (Text, Text) {
  ["OK", id, code] = send("ann", "INVITE {terms}").words().list()[..] else panic("it was refused")
  (id, code)
}

test "an invitation that's over stays over if the clock is set back, and its visit goes on" {
  with_ann_in("201", _ => {
    (id, code) = invite("2027-03-01T08:00:00Z 2027-03-01T09:01:00Z 5")
    passes = helpers.codes_in(send("gate", "ENTER {code}"))
    wait(90s)
    move_clock(-60s)
    expect send("gate", "ENTER {code}") == "ERR denied"
    expect send("gate", "PASS {passes["gate"]}") == "OPEN gate"
    expect receive("ann").starts_with("ARRIVED {id} ") and send("ann", "UNINVITE {id}") == "OK"
  })
}

test "an arrival reaches each of the guest's connected handsets, and nobody else" {
  with_ann_in("101", token => {
    expect send("tablet", "GUEST {token}") == "OK 101"
    connect_guest("bo", "203")
    (id, code) = invite("{wide} 2")

    visit = send("gate", "ENTER {code}").words().list()[1]
    for handset in ["ann", "tablet"] { expect receive(handset) == "ARRIVED {id} {visit} gate" }
    for other in ["bo", "desk", "gate"] { expect receive(other) == "" }
    expect send("latecomer", "GUEST {token}") == "OK 101"
  })
}

test "when two panels show an invitation's last use at once, one gets it, and a crash changes nothing" {
  with_ann_in("101", token => {
    connect_panel("entrance")
    (id, code) = invite("{wide} 1")
    replies = simulate(
      only: [],
      () => tasks.map(["gate", "entrance"], panel => send(panel, "ENTER {code}")),
    )
    expect replies.count(reply => reply.starts_with("OK ")) == 1 and replies.has("ERR denied")

    kill()
    start([])
    reconnect_panel("gate")
    connect_panel("stairs")
    expect send("ann-again", "GUEST {token}") == "OK 101"
    expect send("gate", "ENTER {code}") == "ERR denied"

    // From the courtyard, the way is just the stairs.
    passes = helpers.codes_in(replies.join(" "))
    if passes.has("gate") { expect send("gate", "PASS {passes["gate"]}") == "OPEN gate" }
    expect send("ann-again", "UNINVITE {id}") == "OK"
    expect send("stairs", "PASS {passes["stairs"]}") == "ERR denied"
  })
}

test "invitations, spent uses and withdrawals outlast a power failure, and no code is saved or logged" {
  with_ann_in("201", token => {
    since = checkpoint()
    (kept, kept_code) = invite("{wide} 3 step-free")
    (withdrawn, withdrawn_code) = invite("{wide} 3")
    good = helpers.codes_in(send("gate", "ENTER {kept_code}"))
    canceled = helpers.codes_in(send("gate", "ENTER {withdrawn_code}"))
    expect send("ann", "UNINVITE {withdrawn}").lines().has("OK")

    power_loss()
    start([])
    reconnect_panel("gate")
    expect send("ann-again", "GUEST {token}") == "OK 201"
    expect send("ann-again", "INVITES")
      == "OK {kept}=2020-01-01T00:00:00.000Z,2098-01-01T00:00:00.000Z,2,step-free"
    expect send("gate", "ENTER {withdrawn_code}") == "ERR denied"
    expect send("gate", "PASS {canceled["gate"]}") == "ERR denied"
    expect send("gate", "PASS {good["gate"]}") == "OPEN gate"
    expect send("gate", "ENTER {kept_code}").starts_with("OK ")

    expect count_writes_containing(kept) > 0
    for code in [kept_code, withdrawn_code] {
      expect count_writes_containing(code) == 0 and not since.was_logged(code)
    }
  })
}

test "whatever fails, an invitation admits nobody beyond its uses" {
  with_ann_in("201", _ => {
    line = "ENTER {invite("{wide} 1").1}"
    var replies: List<Text> = [simulate(() => send("gate", line))]
    for _ in 0..2 {
      power_loss()
      start([])
      reconnect_panel("gate")
      replies.push(send("gate", line))
    }

    expect replies.count(reply => reply.contains("OK")) <= 1
  })
}

test "whatever fails, a withdrawal that was confirmed stays done" {
  with_ann_in("201", _ => {
    (id, code) = invite("{wide} 2")
    passes = helpers.codes_in(send("gate", "ENTER {code}"))
    _ = receive("ann")
    reply = simulate(() => send("ann", "UNINVITE {id}"))
    power_loss()
    start([])
    reconnect_panel("gate")

    // One that wasn't confirmed is done whole, or not at all.
    is_withdrawn = send("gate", "ENTER {code}") == "ERR denied"
    expect is_withdrawn or not reply.starts_with("OK")
    expect send("gate", "PASS {passes["gate"]}")
      == if is_withdrawn { "ERR denied" } else { "OPEN gate" }
  })
}

test "an arrival that races a withdrawal or a checkout opens nothing" {
  with_ann_in("201", _ => {
    (id, code) = invite("{wide} 2")
    (sender, line): (Text, Text) = each(("ann", "UNINVITE {id}"), ("desk", "CHECKOUT 201"))
    (entered, ended) = simulate(
      only: [],
      () => tasks.all(() => send("gate", "ENTER {code}"), () => send(sender, line)),
    )
    expect ended.lines().has("OK")
    if entered != "ERR denied" {
      expect send("gate", "PASS {helpers.codes_in(entered)["gate"]}") == "ERR denied"
    }
  })
}

test "an arrival that can't be saved spends nothing, and tells nobody" {
  with_ann_in("201", _ => {
    line = "ENTER {invite("{wide} 1").1}"
    set_disk_fault(:full)
    expect send("gate", line) == "ERR unavailable"
    set_disk_fault(:ok)
    expect receive("ann") == ""
    expect send("gate", line).starts_with("OK ")
  })
}

// ## Moves

test "a move outlasts a crash, ignores closures, and can be undone" {
  with_ann_in("101", token => {
    expect send("tablet", "GUEST {token}") == "OK 101"
    connect_guest("bo", "203")
    expect send("desk", "CLOSE east-2") == "OK" and send("desk", "MOVE 101 201") == "OK"
    for handset in ["ann", "tablet"] { expect receive(handset) == "MOVED 201" }
    expect receive("bo") == ""

    if each(true, false) { kill() } else { power_loss() }
    start([])
    connect_desk("new-desk")
    expect send("ann-again", "GUEST {token}") == "OK 201"
    expect send("new-desk", "MOVE 201 101") == "OK" and receive("ann-again") == "MOVED 101"
    expect send("new-desk", "CHECKOUT 101") == "OK" and receive("ann-again") == "BYE checked_out"
    expect send("ann-once-more", "GUEST {token}") == "BYE bad_token"
  })
}

// Has two desks send a line each at once, and returns their replies.
fn race_desks(first: Str, second: Str) -> (Text, Text) {
  connect_desk("other-desk")
  simulate(only: [], () => tasks.all(() => send("desk", first), () => send("other-desk", second)))
}

test "when two desks move two guests into one apartment, one stays where they were" {
  with_ann_in("101", _ => {
    connect_guest("bo", "203")
    replies = race_desks("MOVE 101 201", "MOVE 203 201")
    expect (replies, receive("ann"), receive("bo"), send("desk", "STAYS"))
      == if replies.0 == "OK" {
        (("OK", "ERR occupied"), "MOVED 201", "", "OK 201={tomorrow} 203={tomorrow}")
      } else {
        (("ERR occupied", "OK"), "", "MOVED 201", "OK 101={tomorrow} 201={tomorrow}")
      }
  })
}

test "when two desks move one guest, or move them and check them out, just one does" {
  with_ann_in("201", _ => {
    (line, stays): (Text, Text) =
      each(("MOVE 201 202", "OK 202={tomorrow}"), ("CHECKOUT 201", "OK"))
    replies = race_desks("MOVE 201 101", line)
    expect (replies, send("desk", "STAYS"))
      == if replies.0 == "OK" {
        (("OK", "ERR vacant"), "OK 101={tomorrow}")
      } else {
        (("ERR vacant", "OK"), stays)
      }
  })
}

test "a handset that signs in during a move ends up knowing the new apartment" {
  with_ann_in("201", token => {
    (welcome, _) = simulate(
      only: [],
      () => tasks.all(() => send("tablet", "GUEST {token}"), () => send("desk", "MOVE 201 101")),
    )
    expect "{welcome}\n{receive("tablet")}".trim_end() is "OK 101" | "OK 201\nMOVED 101"
  })
}

test "whatever fails, a move is done whole or not at all, and the invitation and visit go with it" {
  with_ann_in("201", token => {
    (id, code) = invite("{wide} 2")
    passes = helpers.codes_in(send("gate", "ENTER {code}"))
    reply = simulate(() => send("desk", "MOVE 201 101"))
    power_loss()
    start([])
    reconnect_panel("gate")
    connect_desk("new-desk")

    is_moved = send("new-desk", "STAYS") != "OK 201={tomorrow}"
    expect is_moved or not reply.starts_with("OK")
    apartment = if is_moved { "101" } else { "201" }
    expect send("new-desk", "STAYS") == "OK {apartment}={tomorrow}"
    expect send("ann-again", "GUEST {token}") == "OK {apartment}"
    expect send("ann-again", "INVITES")
      == "OK {id}=2020-01-01T00:00:00.000Z,2098-01-01T00:00:00.000Z,1"

    shown = send("gate", "PASS {passes["gate"]}")
    expect if is_moved {
      helpers.codes_in(shown).keys() == ["gate", "stairs"]
    } else {
      shown == "OPEN gate"
    }
  })
}

test "a move that can't be saved tells nobody" {
  with_ann_in("201", _ => {
    set_disk_fault(:full)
    expect send("desk", "MOVE 201 101") == "ERR unavailable"
    set_disk_fault(:ok)
    expect receive("ann") == ""
    expect send("desk", "MOVE 201 101") == "OK" and receive("ann") == "MOVED 101"
  })
}

// ## Several handsets

// Has Ann, in 101, pick up a call from the gate, and returns its id.
fn picked_up_call() -> Text {
  id = call("gate", "101")
  expect send("ann", "ANSWER {id}") == "RING {id} gate 101\nOK\nQUIET {id}"
  expect receive("gate") == "ANSWERED {id}"
  id
}

test "a guest whose handset reconnects during a call can still let their visitor in" {
  with_ann_in("101", token => {
    id = picked_up_call()
    expect send("tablet", "GUEST {token}") == "OK 101"
    expect send("tablet", "APPROVE {id}") == "OK gate stairs"

    heard = receive("gate")
    codes = helpers.codes_in(heard)
    expect heard == "PASSES {id} gate={codes["gate"]} stairs={codes["stairs"]}\nENDED {id}"
    expect receive("ann") == "ENDED {id}" and receive("tablet") == ""
    expect send("gate", "PASS {codes["gate"]}") == "OPEN gate"
    expect send("ann", "APPROVE {id}") == "ERR no_such_call" and send("ann", "REVOKE {id}") == "OK"
  })
}

test "a guest's other handset can approve the call that they picked up, and do nothing else to it" {
  with_ann_in("101", token => {
    bos_token = check_in("203")
    expect send("tablet", "GUEST {token}") == "OK 101"
    expect send("bo", "GUEST {bos_token}") == "OK 203"
    id = picked_up_call()
    expect receive("tablet") == "RING {id} gate 101\nQUIET {id}"
    for line in ["ANSWER {id}", "DECLINE {id}", "SAY {id} hello", "HANGUP {id}"] {
      expect send("tablet", line) == "ERR no_such_call"
    }

    for other in ["bo", "desk"] { expect send(other, "APPROVE {id}") == "ERR no_such_call" }
    expect send("tablet", "APPROVE {id} step-free") == "OK gate entrance elevator-1"
  })
}

test "after a move, a call that was picked up is its guest's to approve, and not the next guest's" {
  with_ann_in("101", token => {
    id = picked_up_call()
    expect send("desk", "MOVE 101 202") == "OK"
    connect_guest("next-guest", "101")
    expect send("next-guest", "APPROVE {id}") == "ERR no_such_call"
    expect send("tablet", "GUEST {token}") == "OK 202"
    expect send("tablet", "APPROVE {id}") == "OK gate entrance elevator-2 west-door"
  })
}

test "a call outlasts another handset's refused approval, but not the handset that picked it up" {
  with_ann_in("101", token => {
    id = picked_up_call()
    expect send("tablet", "GUEST {token}") == "OK 101"
    expect send("desk", "CLOSE courtyard") == "OK"
    expect send("tablet", "APPROVE {id}") == "ERR no_route"
    expect send("ann", "SAY {id} wait") == "OK" and receive("gate") == "HEAR {id} wait"

    close("ann")
    expect receive("gate") == "ENDED {id}"
    expect send("desk", "REOPEN courtyard") == "OK"
    expect send("tablet", "APPROVE {id}") == "ERR no_such_call"
  })
}

test "only the desk that picked a call up can approve it" {
  with_ann_in("101", _ => {
    connect_desk("other-desk")
    id = call("gate", "desk")
    expect send("desk", "ANSWER {id}") == "RING {id} gate desk\nOK\nQUIET {id}"
    expect receive("other-desk") == "RING {id} gate desk\nQUIET {id}"
    expect send("other-desk", "APPROVE {id}") == "ERR no_such_call"
    expect send("desk", "APPROVE {id}") == "OK gate entrance\nENDED {id}"
  })
}

test "when several of a guest's handsets approve at once, the visitor gets one set of passes" {
  with_ann_in("101", token => {
    id = picked_up_call()
    for handset in ["tablet", "watch"] { expect send(handset, "GUEST {token}") == "OK 101" }

    heard = simulate(
      only: [],
      () => tasks.map(["ann", "tablet", "watch"], name => send(name, "APPROVE {id}")),
    )
    expect heard.count(text => text.lines().has("OK gate stairs")) == 1
    expect heard.count(text => text.lines().has("ERR no_such_call")) == 2
    expect receive("gate").count("PASSES") == 1
  })
}

// Signs a connection in, and returns which of the connected ones that replaces.
fn sign_in_among(edit connected: List<Text>, name: Str, greeting: Str) -> List<Text> {
  expect send(name, greeting).starts_with("OK ")
  heard = tasks.map(connected, other => write_bytes(other, "", 10ms).bytes().utf8_lossy())
  var replaced = List<Text>()
  for at, other in connected {
    expect heard[at] is "" | "BYE replaced\n"
    if heard[at] != "" { replaced.push(other) }
  }

  connected.retain(other => not replaced.has(other))
  connected.push(name)
  replaced
}

// The store's time stands still until the clock has made up for a step back of under a minute.
fn stop_clock() { move_clock(-55s) }

test "handsets are replaced in the order that they signed in, even if the clock stands still" {
  with_ann_in("101", _ => {
    bos_token = check_in("203")
    if each(false, true) { stop_clock() }
    var connected = List<Text>()
    for n in 1..=16 {
      replaced = sign_in_among(edit connected, "handset-{n}", "GUEST {bos_token}")
      expect replaced.join(" ") == if n > 8 { "handset-{n - 8}" } else { "" }
    }

    id = call("gate", "203")
    for n in 9..=16 { expect receive("handset-{n}") == "RING {id} gate 203" }
  })
}

test "a 33rd desk replaces the first, even if the clock stands still" {
  with_server(() => {
    var connected = List<Text>()
    for n in 1..=33 {
      if n == 2 { stop_clock() }
      replaced = sign_in_among(edit connected, "desk-{n}", "DESK {token_of("desk")}")
      expect replaced.join(" ") == if n == 33 { "desk-1" } else { "" }
    }
  })
}

test "handsets are replaced in the order that they signed in, even if the clock is set back" {
  with_ann_in("101", _ => {
    bos_token = check_in("203")
    var connected = List<Text>()
    greeting = "GUEST {bos_token}"
    for n in 1..=8 {
      expect sign_in_among(edit connected, "handset-{n}", greeting) == []
    }

    move_clock(-1h)
    expect sign_in_among(edit connected, "handset-9", greeting) == ["handset-1"]
    expect sign_in_among(edit connected, "handset-10", greeting) == ["handset-2"]

    close("handset-5")
    connected.retain(name => name != "handset-5")
    expect sign_in_among(edit connected, "handset-11", greeting) == []
    expect sign_in_among(edit connected, "handset-12", greeting) == ["handset-3"]
  })
}

test "a desk that signs in starts to ring, unless another has declined for them all" {
  with_ann_in("101", _ => {
    dialed_at = checkpoint().at
    id = call("gate", "desk step-free")
    ring = "RING {id} gate desk step-free"
    expect send("second-desk", "DESK {token_of("desk")}") == "OK desk\n{ring}"
    expect send("second-desk", "DECLINE {id}") == "OK\nQUIET {id}"
    expect receive("desk") == "{ring}\nQUIET {id}"

    connect_desk("third-desk")
    expect receive("third-desk") == ""
    expect send("desk", "APPROVE {id}") == "ERR no_such_call"
    expect write_bytes("gate", "", 40s).bytes() == "ENDED {id}\n"
    expect is_seconds_after(30, dialed_at)
  })
}

// Whether it's this long after a checkpoint's time. The timer ticks once a second, and a read
// returns 100 ms after its reply.
fn is_seconds_after(seconds: Int, at: Int) -> Bool {
  0 <= checkpoint().at - at - seconds * 1_000 < 1_200
}

test "any desk can revoke what one desk approved, and a guest can't" {
  with_ann_in("101", _ => {
    connect_desk("second-desk")
    id = call("gate", "desk")
    expect send("desk", "ANSWER {id}") == "RING {id} gate desk\nOK\nQUIET {id}"
    expect send("desk", "APPROVE {id}") == "OK gate entrance\nENDED {id}"
    codes = helpers.codes_in(receive("gate"))
    expect send("gate", "PASS {codes["gate"]}") == "OPEN gate"

    expect send("ann", "REVOKE {id}") == "ERR no_such_visit"
    expect send("second-desk", "REVOKE {id}") == "RING {id} gate desk\nQUIET {id}\nOK"
    connect_panel("entrance")
    expect send("entrance", "PASS {codes["entrance"]}") == "ERR denied"
  })
}

test "a call ends when the handset that picked it up is replaced, and the newest can't approve it" {
  with_ann_in("101", token => {
    id = picked_up_call()
    for n in 1..=8 { expect send("handset-{n}", "GUEST {token}") == "OK 101" }

    expect receive("ann") == "BYE replaced" and receive("gate") == "ENDED {id}"
    expect send("handset-8", "APPROVE {id}") == "ERR no_such_call"
  })
}

test "a closure keeps its old name after a door is renamed, and can still be lifted" {
  with_ann_in("101", token => {
    expect send("desk", "CLOSE stairs") == "OK"
    send_sigterm()
    renamed = helpers.example_json.replace(`"name": "stairs"`, `"name": "steps", "panel": "stairs"`)
    write_file("building.json", renamed)
    start([])
    connect_desk("new-desk")
    reconnect_panel("gate")
    expect send("tablet", "GUEST {token}") == "OK 101"

    expect helpers.codes_in(send("new-desk", "CLOSURES")).keys() == ["stairs"]
    expect send("tablet", "APPROVE {call("gate", "101")}").lines().has("OK gate steps")
    expect send("new-desk", "CLOSE stairs") == "ERR no_such_place"
    expect send("new-desk", "REOPEN stairs") == "OK"
    expect send("new-desk", "REOPEN stairs") == "ERR no_such_place"
    expect send("new-desk", "CLOSURES") == "OK"
  })
}

test "speech may be in a script that runs from right to left, but can't change the direction" {
  with_ann_in("101", _ => {
    id = picked_up_call()
    expect send("gate", "SAY {id} a\u{202e}b") == "ERR bad_arguments"
    expect send("gate", "SAY {id} שלום") == "OK" and receive("ann") == "HEAR {id} שלום"
  })
}

test "a new connection is closed after 10 s of silence, or 30 s with part of a line" {
  with_ann_in("101", _ => {
    began_at = checkpoint().at
    _ = tasks.map([("", 10), ("GUE", 30)], ((sent, seconds)) => {
      reply = write_bytes("stranger-{seconds}", sent, 40s)
      expect reply.bytes().is_empty() and reply.is_closed() and is_seconds_after(seconds, began_at)
    })

    expect send("ann", "PING") == "OK"
  })
}

test "after a move there and back and a crash, each visit's passes lead to where its host is" {
  with_ann_in("101", token => {
    expect send("ann", "APPROVE {call("gate", "101")}").lines().has("OK gate stairs")
    to_101 = helpers.codes_in(receive("gate"))
    expect send("desk", "MOVE 101 202") == "OK"
    expect send("ann", "APPROVE {call("gate", "202")}").contains("west-door")
    to_202 = helpers.codes_in(receive("gate"))
    expect send("desk", "MOVE 202 101") == "OK"

    kill()
    start([])
    reconnect_panel("gate")
    expect send("tablet", "GUEST {token}") == "OK 101"
    expect send("gate", "PASS {to_101["gate"]}") == "OPEN gate"
    reply = send("gate", "PASS {to_202["gate"]}")
    detour = helpers.codes_in(reply)
    expect reply == "DETOUR gate={detour["gate"]} stairs={detour["stairs"]}"
  })
}

// ## What README.md warns of a wrong clock

test "a clock that's briefly fast ends a stay and its invitations for good, and the desk starts anew" {
  with_ann_in("201", token => {
    (_, code) = invite("{wide} 1")
    move_clock(48h)
    wait(3s)
    move_clock(-48h)
    expect receive("ann") == "BYE checked_out" and send("desk", "STAYS") == "OK"
    expect send("ann-again", "GUEST {token}") == "BYE bad_token"

    connect_guest("ann-once-more", "201")
    expect send("ann-once-more", "INVITES") == "OK" and send("gate", "ENTER {code}") == "ERR denied"
  })
}

test "a jump of the clock either way cancels passes for good, and sends a ringing call to the desk" {
  with_ann_in("201", _ => {
    (_, code) = invite("{wide} 1")
    passes = helpers.codes_in(send("gate", "ENTER {code}"))
    id = call("gate", "201")

    jump = each(-2m, 3m)
    move_clock(jump)
    wait(3s)
    expect receive("gate") == "TRANSFERRED {id}"

    // Putting it right is a jump too.
    move_clock(-jump)
    wait(3s)
    expect receive("gate") == "ENDED {id}"
    for line in ["PASS {passes["gate"]}", "ENTER {code}"] {
      expect send("gate", line) == "ERR denied"
    }

    _ = receive("ann")
    expect send("gate", "PASS {approved_visitor()["gate"]}") == "OPEN gate"
  })
}

test "a step back of under a minute cancels nothing" {
  with_ann_in("201", _ => {
    codes = approved_visitor()
    _ = call("gate", "201")
    stop_clock()
    wait(3s)
    expect receive("gate") == "" and send("gate", "PASS {codes["gate"]}") == "OPEN gate"
  })
}
