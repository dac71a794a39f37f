// The relay without its network or disk. Devices go by name, and time only moves in `wait`.
import ./building { Building }
import ./helpers
import ./protocol
import ./refusal { Goodbye, Refusal }
import ./relay
import ./secrets
import ./sessions { Party, SessionId }
import ./state { State }
import ./switchboard

pub data Bench {
  building: Building,
  state: State = State {},
  now: Moment = Moment.epoch(),
  devices: Map<Text, SessionId> = Map(),
}

// The example building, with the desk and every panel signed in.
pub fn Bench.new() -> Bench {
  building = helpers.example_building()
  var bench = Bench { building }
  bench.connect("desk", :desk)
  for panel in Set.of(building.doors.values().map(door => door.panel_name())) {
    bench.connect(panel, :panel(panel))
  }

  bench
}

// Returns the reply.
pub fn Bench.connect(edit self, device: Str, party: Party) -> ignorable Text {
  session = SessionId(Random.below(Int.max_value()))
  reply = relay.join(edit @state, session, party, @now)
  @devices[device] = session
  reply
}

// Checks a guest in, signs in their handset, and returns their token.
pub fn Bench.check_in(
  edit self,
  device: Str,
  apartment: Str,
  length: Duration = 24h,
) -> ignorable Text {
  token = @ask("desk", "CHECKIN {apartment} {@now + length}")
  @sign_in(device, token)
  token
}

// Returns the reply.
pub fn Bench.sign_in(edit self, device: Str, token: Str) -> ignorable Text {
  guest = @state.stays.holder_of(secrets.hash(token)) else panic("the token doesn't work")
  @connect(device, :guest(guest))
}

// Returns the reply. As in the store, a request that fails changes nothing, and any other has to
// keep the rules.
pub fn Bench.send(edit self, device: Str, line: Str) -> Text {
  var draft = copy @state
  reply = relay.run(edit draft, @building, @devices[device], protocol.parse(line), @now) catch e {
    return match e {
      Goodbye(reason) => "BYE {reason.name}"
      Refusal(reason) => "ERR {reason.name}"
    }
  }

  expect helpers.rule_broken_between(@state, draft, @now) is none
  @state = draft
  reply
}

// Sends a request that has to succeed, and returns what follows the OK.
pub fn Bench.ask(edit self, device: Str, line: Str) -> ignorable Text {
  reply = @send(device, line)
  expect reply.starts_with("OK")
  reply.trim_prefix("OK").trim()
}

pub data Invited { id: Text, code: Text }

pub fn Bench.invite(edit self, device: Str, terms: Str) -> ignorable Invited {
  [id, code] = @ask(device, "INVITE {terms}").words().list()[..] else panic("no id and code")
  Invited { id, code }
}

pub fn Bench.hears(edit self, device: Str) -> Text {
  notices = relay.collect_news(edit @state, @devices[device], @now) catch e {
    return "BYE {e.name}"
  }

  notices.map(notice => notice.line()).join("\n")
}

pub fn Bench.wait(edit self, time: Duration) {
  @now += time
  switchboard.time_out_calls(edit @state, @now)
}
