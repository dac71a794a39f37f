// Takes a visitor through two worlds that differ in who is staying, and compares what they see.
import clock { FakeRandom }
import ./bench { Bench, Invited }
import ./helpers { Choice, Seconds, codes_in }

// Without this, random numbers are generated like any other input, and so repeat.
with Random = FakeRandom.new()

// What goes on in both worlds. The secret is who is in 201, and Bo is next door in 101.
type Probe =
  | dial(step_free: Bool)
  | speak
  | hang_up
  | try_to_approve
  | ask_for_stays
  | wait(Seconds)
  | desk_answers
  | desk_approves
  | visit_bo(step_free: Bool)
  | show_pass(Choice)  // One of the latest passes, or one that's made up.
  | enter(step_free: Bool)
  | close(Choice)
  | reopen(Choice)

const places: List<Text> = ["stairs", "lobby", "elevator-2", "east-2"]

// Everything that can go on in an apartment, short of picking up.
type Secret =
  | nothing
  | check_in(Seconds)
  | check_out
  | decline
  | move_out
  | move_in
  | read_rings
  | go_offline

data World {
  bench: Bench,
  seen: Text = "",                 // All that the panels have been sent.
  id: Text = "no-call",            // The latest call.
  codes: Map<Text, Text> = Map(),  // The latest passes.
  invitation: Text = "made-up",    // The code that the visitor shows.
  randoms: List<Text> = [],        // Every id and code so far.
}

fn World.new() -> World {
  var bench = Bench()
  bench.check_in("bo", "101", 1000h)
  World { bench }
}

fn World.see(edit self, lines: Str) {
  @seen.add("{lines}\n")
  codes = codes_in(lines)
  @randoms.append(codes.values())
  if not codes.is_empty() { @codes = codes }
}

fn World.dial(edit self, apartment: Str, step_free: Bool) -> ignorable Bool {
  reply = @bench.send("gate", "CALL {apartment}{if step_free { " step-free" } else { "" }}")
  @see(reply)
  @id = reply.strip_prefix("OK ") else return false
  @randoms.push(@id)
  true
}

fn World.act_in_secret(edit self, secret: Secret) {
  is_online = @bench.devices.has("ann")
  match secret {
    :nothing => {}
    :check_in(length) => if not codes_in(@bench.ask("desk", "STAYS")).has("201") {
      @bench.check_in("ann", "201", 1s * (1 + length))
    }
    :check_out => _ = @bench.send("desk", "CHECKOUT 201")
    :move_out => _ = @bench.send("desk", "MOVE 201 202")
    :move_in => _ = @bench.send("desk", "MOVE 202 201")
    :decline => if is_online { _ = @bench.send("ann", "DECLINE {@id}") }
    :read_rings => if is_online { _ = @bench.hears("ann") }
    :go_offline => if @bench.devices.swap_remove("ann") is some(session) {
      relay.leave(edit @bench.state, session)
    }
  }
}

fn World.probe(edit self, probe: Probe) {
  match probe {
    :dial(step_free) => @dial("201", step_free)
    :speak => @see(@bench.send("gate", "SAY {@id} hello"))
    :hang_up => @see(@bench.send("gate", "HANGUP {@id}"))
    :try_to_approve => @see(@bench.send("gate", "APPROVE {@id}"))
    :ask_for_stays => @see(@bench.send("gate", "STAYS"))
    :wait(seconds) => @bench.wait(1s * seconds)
    :desk_answers => _ = @bench.send("desk", "ANSWER {@id}")
    :desk_approves => _ = @bench.send("desk", "APPROVE {@id}")
    :visit_bo(step_free) => if @dial("101", step_free) { _ = @bench.send("bo", "APPROVE {@id}") }
    :show_pass(choice) => {
      door = @codes.keys().get(choice) else "east-door"
      panel = @bench.building.doors[door].panel_name()
      @see(@bench.send(panel, "PASS {@codes.get(door) else "made-up"}"))
    }
    :enter(step_free) => {
      reply = @bench.send("gate", "ENTER {@invitation}{if step_free { " step-free" } else { "" }}")
      if reply.strip_prefix("OK ") is some(rest) { @randoms.push(rest.cut(' ').0) }
      @see(reply)
    }
    :close(choice) => @bench.ask("desk", "CLOSE {places[choice]}")
    :reopen(choice) => @bench.ask("desk", "REOPEN {places[choice]}")
  }

  for panel in ["gate", "entrance", "stairs", "elevator", "east-door"] { @see(@bench.hears(panel)) }
}

// Returns all that the panels are sent, with each random id or code replaced by its number.
fn seen_at_panels(take world: World, steps: [(Secret, Probe)]) -> Text {
  for (secret, probe) in steps {
    world.act_in_secret(secret)
    world.probe(probe)
  }

  var seen = take world.seen
  for number, random in world.randoms { seen = seen.replace(random, "#{number}") }
  seen
}

fn without_secrets(steps: [(Secret, Probe)]) -> List<(Secret, Probe)> {
  steps.map(((_, probe)) => (Secret.nothing, probe))
}

test "a visitor sees the same whether or not anyone is staying" (
  step_free: Bool,
  steps: List<(Secret, Probe)>,
) {
  set_time_limit(120s)
  occupied = [(Secret.check_in(200), Probe.dial(step_free))] + steps
  expect seen_at_panels(World(), occupied) == seen_at_panels(World(), without_secrets(occupied))
}

// Generated steps seldom get as far as a detour, so this takes the visitor through every answer.
test "a visitor sees the same in a closed building, and with passes to the desk or a neighbor" {
  step_free = each(false, true)
  probes: List<Probe> = [
    :close(3),
    :dial(step_free),
    :speak,
    :wait(30),
    :close(1),
    :desk_approves,
    :reopen(1),
    :desk_approves,
    :show_pass(1),
    :close(1),
    :show_pass(0),
    :reopen(1),
    :show_pass(0),
    :show_pass(3),
    :visit_bo(false),
    :close(0),
    :show_pass(0),
    :show_pass(0),
    :dial(step_free),
    :dial(step_free),
    :hang_up,
  ]

  empty = seen_at_panels(World(), probes.map(probe => (Secret.nothing, probe)))
  for answer in ["TRANSFERRED", "OPEN", "DETOUR", "no_route", "denied", "in_a_call"] {
    expect empty.contains(answer)
  }

  var occupied = World()
  occupied.act_in_secret(:check_in(each(10, 200)))
  secret = each(Secret.nothing, :decline, :go_offline, :move_out)
  expect seen_at_panels(occupied, probes.map(probe => (secret, probe))) == empty
}

test "a pass whose host has left looks like one that they took back" (
  steps: List<(Secret, Probe)>,
) {
  set_time_limit(120s)
  var stayed = World()
  stayed.act_in_secret(:check_in(200))
  stayed.dial("201", step_free: false)
  stayed.bench.ask("ann", "APPROVE {stayed.id}")
  stayed.probe(:wait(1))

  var left = copy stayed
  stayed.bench.ask("ann", "REVOKE {stayed.id}")
  left.act_in_secret(:check_out)
  occupied = [(Secret.nothing, Probe.show_pass(0))] + steps
  expect seen_at_panels(stayed, occupied) == seen_at_panels(left, without_secrets(occupied))
}

// Ann has invited somebody, who is yet to come.
fn invited_by_ann() -> (World, Invited) {
  var world = World()
  world.act_in_secret(:check_in(200))
  invited = world.bench.invite("ann", "{world.bench.now} {world.bench.now + 1000h} 100")
  world.invitation = invited.code
  (world, invited)
}

test "an invitation whose host has left looks like one that they withdrew" (
  steps: List<(Secret, Probe)>,
) {
  set_time_limit(120s)
  var (stayed, invited) = invited_by_ann()
  stayed.probe(:enter(false))
  expect stayed.codes.has("gate")

  var left = copy stayed
  stayed.bench.ask("ann", "UNINVITE {invited.id}")
  left.act_in_secret(:check_out)
  occupied = [(Secret.nothing, Probe.enter(false)), (Secret.nothing, Probe.show_pass(0))] + steps
  expect seen_at_panels(stayed, occupied) == seen_at_panels(left, without_secrets(occupied))
}

test "a good invitation doesn't show whether its host's handsets are connected" {
  (online, _) = invited_by_ann()
  var offline = copy online
  offline.act_in_secret(:go_offline)

  probes: List<Probe> = [:enter(false), :show_pass(0), :close(1), :enter(true), :show_pass(1)]
  steps = probes.map(probe => (Secret.nothing, probe))
  seen = seen_at_panels(online, steps)
  expect seen.contains("OPEN") and seen.contains("no_route")
  expect seen_at_panels(offline, steps) == seen
}
