// The relay without its network or disk. Devices go by name, and time only moves in `wait`.
import ./building { Building }
import ./calls { CallId }
import ./helpers { codes_in }
import ./protocol
import ./refusal { Goodbye, Refusal }
import ./relay
import ./secrets
import ./sessions { Party, SessionId }
import ./state { State }
import ./switchboard
import ./visits { VisitId }

pub data Bench {
  building: Building,
  state: State = State {},
  now: Moment = Moment.epoch(),
  devices: Map<Text, SessionId> = Map(),
  tokens: Map<Text, Text> = Map(),  // What each handset signed in with.
}

// The example building, with the desk and every panel signed in.
pub fn Bench.new() -> Bench {
  building = helpers.example_building()
  var bench = Bench { building }
  bench.connect("desk", :desk)
  for panel in Set.of(building.doors.values().map(door => door.panel_name())) {
    bench.connect(panel, :panel(panel))
  }

  bench
}

// Returns the reply.
pub fn Bench.connect(edit self, device: Str, party: Party) -> ignorable Text {
  session = SessionId(Random.below(Int.max_value()))
  reply = relay.join(edit @state, session, party, @now)
  @devices[device] = session
  reply
}

// Checks a guest in, signs in their handset, and returns their token.
pub fn Bench.check_in(
  edit self,
  device: Str,
  apartment: Str,
  length: Duration = 24h,
) -> ignorable Text {
  token = @ask("desk", "CHECKIN {apartment} {@now + length}")
  @sign_in(device, token)
  token
}

// Returns the reply.
pub fn Bench.sign_in(edit self, device: Str, token: Str) -> ignorable Text {
  guest = @state.stays.holder_of(secrets.hash(token)) else panic("the token doesn't work")
  @tokens[device] = token
  @connect(device, :guest(guest))
}

// Returns the reply. As in the store, a request that fails changes nothing, and any other has to
// keep the rules.
pub fn Bench.send(edit self, device: Str, line: Str) -> Text {
  var draft = copy @state
  reply = relay.run(edit draft, @building, @devices[device], protocol.parse(line), @now) catch e {
    return match e {
      Goodbye(reason) => "BYE {reason.name}"
      Refusal(reason) => "ERR {reason.name}"
    }
  }

  expect helpers.rule_broken_between(@state, draft, @now) is none
  @state = draft
  reply
}

// Sends a request that has to succeed, and returns what follows the OK.
pub fn Bench.ask(edit self, device: Str, line: Str) -> ignorable Text {
  reply = @send(device, line)
  expect reply.starts_with("OK")
  reply.trim_prefix("OK").trim()
}

pub data Invited { id: Text, code: Text }

pub fn Bench.invite(edit self, device: Str, terms: Str) -> ignorable Invited {
  [id, code] = @ask(device, "INVITE {terms}").words().list()[..] else panic("no id and code")
  Invited { id, code }
}

pub fn Bench.hears(edit self, device: Str) -> Text {
  notices = relay.collect_news(edit @state, @devices[device], @now) catch e {
    return "BYE {e.name}"
  }

  notices.map(notice => notice.line()).join("\n")
}

pub fn Bench.wait(edit self, time: Duration) {
  @now += time
  switchboard.time_out_calls(edit @state, @now)
}

// Whether the store's rules would allow this change now.
pub fn Bench.may_save(self, change: fn(edit State)) -> Bool {
  helpers.rule_broken_by(@state, @now, change) is none
}

// ## Visitors

// Somebody who has been given passes, with their visit's id and the code for each door.
pub data Visitor { id: VisitId, codes: Map<Text, Text> }

// Has a host approve a call from the gate.
pub fn Bench.let_in(edit self, host: Str, dialed: Str) -> Visitor {
  id = @ask("gate", "CALL {dialed}")
  @ask(host, "APPROVE {id}")
  Visitor { id, codes: codes_in(@hears("gate")) }
}

// Shows an invitation that has to be good at the gate.
pub fn Bench.enter(edit self, code: Str) -> ignorable Visitor {
  reply = @ask("gate", "ENTER {code}")
  Visitor { id: reply.cut(' ').0, codes: codes_in(reply) }
}

// Shows the pass for a door, at that door's panel in the example unless another is named.
pub fn Bench.show(edit self, visitor: Visitor, door: Str, at: Str? = none) -> Text {
  @send(at else helpers.example_building().doors[door].panel_name(), "PASS {visitor.codes[door]}")
}

// ## Places to start

pub const far_end = "2099-01-01T11:00:00.000Z"

// Ann is staying in 101, with a phone and a tablet, and Bo in 203, both until `far_end`.
pub fn two_guests() -> Bench {
  var bench = Bench()
  bench.now = Moment.from_seconds(1_800_000_000)
  token = bench.ask("desk", "CHECKIN 101 {far_end}")
  for handset in ["ann", "tablet"] { bench.sign_in(handset, token) }
  bench.sign_in("bo", bench.ask("desk", "CHECKIN 203 {far_end}"))
  bench
}

// Ann is in 201 and Bo is in 202, and a visitor at the gate is ringing Ann.
pub fn ringing_ann() -> (Bench, CallId) {
  var bench = Bench()
  bench.check_in("ann", "201")
  bench.check_in("bo", "202")
  id = bench.ask("gate", "CALL 201")
  (bench, id)
}
