// What the tests in scenes/ share. Each runs the real main on a simulated network, disk and clock,
// from 2027-03-01 at 09:00.
import server/scenarios { checkpoint, close, move_clock, write_bytes }
import ./helpers { codes_in }

pub const tomorrow = "2027-03-02T11:00:00.000Z"

const panels: List<Text> = ["gate", "entrance", "stairs", "elevator", "east-door"]

pub fn token_of(device: Str) -> Text { "secret-token-of-{device}" }

pub fn with_server(scenario: fn()) {
  scenarios.run(
    main,
    settings: [
      "--listen=127.0.0.1:8090",
      "--building=building.json",
      "--data=data",
      "DESK_TOKENS=desk:{token_of("desk")}",
      "PANEL_TOKENS={panels.map(panel => "{panel}:{token_of(panel)}").join(",")}",
    ],
    files: [("building.json", helpers.example_json)],
    scenario,
  )
}

// Sends a line on the named connection, which stays open, and returns what arrives within a second.
pub fn send(connection: Str, line: Str) -> Text {
  write_bytes(connection, "{line}\n", 1s).bytes().utf8_lossy().trim_end()
}

pub fn connect_desk(connection: Str) {
  expect send(connection, "DESK {token_of("desk")}") == "OK desk"
}

pub fn receive(connection: Str) -> Text {
  write_bytes(connection, "", 1s).bytes().utf8_lossy().trim_end()
}

pub fn connect_panel(panel: Str) {
  expect send(panel, "PANEL {token_of(panel)}") == "OK {panel}"
}

// Checks a guest in until tomorrow, and returns their token.
pub fn check_in(apartment: Str) -> ignorable Text {
  reply = send("desk", "CHECKIN {apartment} {tomorrow}")
  expect reply.starts_with("OK ")
  reply.trim_prefix("OK ")
}

// Checks a guest in, signs their handset in, and returns their token.
pub fn connect_guest(connection: Str, apartment: Str) -> ignorable Text {
  token = check_in(apartment)
  expect send(connection, "GUEST {token}") == "OK {apartment}"
  token
}

// Connects the desk, the gate's panel and Ann's handset, and gives the scenario her token.
pub fn with_ann_in(apartment: Str, scenario: fn(Text)) {
  with_server(() => {
    connect_desk("desk")
    connect_panel("gate")
    scenario(connect_guest("ann", apartment))
  })
}

// Returns the call's id.
pub fn call(panel: Str, callee: Str) -> Text {
  reply = send(panel, "CALL {callee}")
  expect reply.starts_with("OK ")
  reply.trim_prefix("OK ")
}

pub fn reconnect_panel(panel: Str) {
  close(panel)
  connect_panel(panel)
}

// Has Ann, in 101, pick up a call from the gate, and returns its id.
pub fn picked_up_call() -> Text {
  id = call("gate", "101")
  expect send("ann", "ANSWER {id}") == "RING {id} gate 101\nOK\nQUIET {id}"
  expect receive("gate") == "ANSWERED {id}"
  id
}

// Has Ann approve a visitor at the gate, and returns the code for each door.
pub fn approved_visitor() -> Map<Text, Text> {
  id = call("gate", "201")
  expect send("ann", "APPROVE {id}").lines().has("OK gate entrance elevator-2 east-door")
  codes_in(receive("gate"))
}

// Has Ann invite somebody, and returns the invitation's id and code.
pub fn invite(terms: Str) -> (Text, Text) {
  ["OK", id, code] = send("ann", "INVITE {terms}").words().list()[..] else panic("it was refused")
  (id, code)
}

// The store's time stands still until the clock has made up for a step back of under a minute.
pub fn stop_clock() { move_clock(-55s) }

// Whether it's this long after a checkpoint's time. The timer ticks once a second, and a read
// returns 100 ms after its reply.
pub fn is_seconds_after(seconds: Int, at: Int) -> Bool {
  0 <= checkpoint().at - at - seconds * 1_000 < 1_200
}
