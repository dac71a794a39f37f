import clock { FakeRandom }
import ./bench { Bench, Invited }
import ./helpers { codes_in }

// Without this, random numbers are generated like any other input, and so repeat.
with Random = FakeRandom.new()

type Seconds = Int where 0 <= it <= 200

type Choice = Int where 0 <= it < 4

// ## What a visitor can tell

// What goes on in both worlds. The secret is who is in 201, and Bo is next door in 101.
type Probe =
  | dial(step_free: Bool)
  | speak
  | hang_up
  | try_to_approve
  | ask_for_stays
  | wait(Seconds)
  | desk_answers
  | desk_approves
  | visit_bo(step_free: Bool)
  | show_pass(Choice)  // One of the latest passes, or one that's made up.
  | enter(step_free: Bool)
  | close(Choice)
  | reopen(Choice)

const places: List<Text> = ["stairs", "lobby", "elevator-2", "east-2"]

// Everything that can go on in an apartment, short of picking up.
type Secret =
  | nothing
  | check_in(Seconds)
  | check_out
  | decline
  | move_out
  | move_in
  | read_rings
  | go_offline

data World {
  bench: Bench,
  seen: Text = "",                 // All that the panels have been sent.
  id: Text = "no-call",            // The latest call.
  codes: Map<Text, Text> = Map(),  // The latest passes.
  invitation: Text = "made-up",    // The code that the visitor shows.
  randoms: List<Text> = [],        // Every id and code so far.
}

fn World.new() -> World {
  var bench = Bench()
  bench.check_in("bo", "101", 1000h)
  World { bench }
}

fn World.see(edit self, lines: Str) {
  @seen.add("{lines}\n")
  codes = codes_in(lines)
  @randoms.append(codes.values())
  if not codes.is_empty() { @codes = codes }
}

fn World.dial(edit self, apartment: Str, step_free: Bool) -> ignorable Bool {
  reply = @bench.send("gate", "CALL {apartment}{if step_free { " step-free" } else { "" }}")
  @see(reply)
  @id = reply.strip_prefix("OK ") else return false
  @randoms.push(@id)
  true
}

fn World.act_in_secret(edit self, secret: Secret) {
  is_online = @bench.devices.has("ann")
  match secret {
    :nothing => {}
    :check_in(length) => if not codes_in(@bench.ask("desk", "STAYS")).has("201") {
      @bench.check_in("ann", "201", 1s * (1 + length))
    }
    :check_out => _ = @bench.send("desk", "CHECKOUT 201")
    :move_out => _ = @bench.send("desk", "MOVE 201 202")
    :move_in => _ = @bench.send("desk", "MOVE 202 201")
    :decline => if is_online { _ = @bench.send("ann", "DECLINE {@id}") }
    :read_rings => if is_online { _ = @bench.hears("ann") }
    :go_offline => if @bench.devices.swap_remove("ann") is some(session) {
      leave(edit @bench.state, session)
    }
  }
}

fn World.probe(edit self, probe: Probe) {
  match probe {
    :dial(step_free) => @dial("201", step_free)
    :speak => @see(@bench.send("gate", "SAY {@id} hello"))
    :hang_up => @see(@bench.send("gate", "HANGUP {@id}"))
    :try_to_approve => @see(@bench.send("gate", "APPROVE {@id}"))
    :ask_for_stays => @see(@bench.send("gate", "STAYS"))
    :wait(seconds) => @bench.wait(1s * seconds)
    :desk_answers => _ = @bench.send("desk", "ANSWER {@id}")
    :desk_approves => _ = @bench.send("desk", "APPROVE {@id}")
    :visit_bo(step_free) => if @dial("101", step_free) { _ = @bench.send("bo", "APPROVE {@id}") }
    :show_pass(choice) => {
      door = @codes.keys().get(choice) else "east-door"
      panel = @bench.building.doors[door].panel_name()
      @see(@bench.send(panel, "PASS {@codes.get(door) else "made-up"}"))
    }
    :enter(step_free) => {
      reply = @bench.send("gate", "ENTER {@invitation}{if step_free { " step-free" } else { "" }}")
      if reply.strip_prefix("OK ") is some(rest) { @randoms.push(rest.cut(' ').0) }
      @see(reply)
    }
    :close(choice) => @bench.ask("desk", "CLOSE {places[choice]}")
    :reopen(choice) => @bench.ask("desk", "REOPEN {places[choice]}")
  }

  for panel in ["gate", "entrance", "stairs", "elevator", "east-door"] { @see(@bench.hears(panel)) }
}

// Returns all that the panels are sent, with each random id or code replaced by its number.
fn seen_at_panels(take world: World, steps: [(Secret, Probe)]) -> Text {
  for (secret, probe) in steps {
    world.act_in_secret(secret)
    world.probe(probe)
  }

  var seen = take world.seen
  for number, random in world.randoms { seen = seen.replace(random, "#{number}") }
  seen
}

fn without_secrets(steps: [(Secret, Probe)]) -> List<(Secret, Probe)> {
  steps.map(((_, probe)) => (Secret.nothing, probe))
}

test "a visitor sees the same whether or not anyone is staying" (
  step_free: Bool,
  steps: List<(Secret, Probe)>,
) {
  set_time_limit(120s)
  occupied = [(Secret.check_in(200), Probe.dial(step_free))] + steps
  expect seen_at_panels(World(), occupied) == seen_at_panels(World(), without_secrets(occupied))
}

// Generated steps seldom get as far as a detour, so this takes the visitor through every answer.
test "a visitor sees the same in a closed building, and with passes to the desk or a neighbor" {
  step_free = each(false, true)
  probes: List<Probe> = [
    :close(3),
    :dial(step_free),
    :speak,
    :wait(30),
    :close(1),
    :desk_approves,
    :reopen(1),
    :desk_approves,
    :show_pass(1),
    :close(1),
    :show_pass(0),
    :reopen(1),
    :show_pass(0),
    :show_pass(3),
    :visit_bo(false),
    :close(0),
    :show_pass(0),
    :show_pass(0),
    :dial(step_free),
    :dial(step_free),
    :hang_up,
  ]

  empty = seen_at_panels(World(), probes.map(probe => (Secret.nothing, probe)))
  for answer in ["TRANSFERRED", "OPEN", "DETOUR", "no_route", "denied", "in_a_call"] {
    expect empty.contains(answer)
  }

  var occupied = World()
  occupied.act_in_secret(:check_in(each(10, 200)))
  secret = each(Secret.nothing, :decline, :go_offline, :move_out)
  expect seen_at_panels(occupied, probes.map(probe => (secret, probe))) == empty
}

test "a pass whose host has left looks like one that they took back" (
  steps: List<(Secret, Probe)>,
) {
  set_time_limit(120s)
  var stayed = World()
  stayed.act_in_secret(:check_in(200))
  stayed.dial("201", step_free: false)
  stayed.bench.ask("ann", "APPROVE {stayed.id}")
  stayed.probe(:wait(1))

  var left = copy stayed
  stayed.bench.ask("ann", "REVOKE {stayed.id}")
  left.act_in_secret(:check_out)
  occupied = [(Secret.nothing, Probe.show_pass(0))] + steps
  expect seen_at_panels(stayed, occupied) == seen_at_panels(left, without_secrets(occupied))
}

// Ann has invited somebody, who is yet to come.
fn invited_by_ann() -> (World, Invited) {
  var world = World()
  world.act_in_secret(:check_in(200))
  invited = world.bench.invite("ann", "{world.bench.now} {world.bench.now + 1000h} 100")
  world.invitation = invited.code
  (world, invited)
}

test "an invitation whose host has left looks like one that they withdrew" (
  steps: List<(Secret, Probe)>,
) {
  set_time_limit(120s)
  var (stayed, invited) = invited_by_ann()
  stayed.probe(:enter(false))
  expect stayed.codes.has("gate")

  var left = copy stayed
  stayed.bench.ask("ann", "UNINVITE {invited.id}")
  left.act_in_secret(:check_out)
  occupied = [(Secret.nothing, Probe.enter(false)), (Secret.nothing, Probe.show_pass(0))] + steps
  expect seen_at_panels(stayed, occupied) == seen_at_panels(left, without_secrets(occupied))
}

test "a good invitation doesn't show whether its host's handsets are connected" {
  (online, _) = invited_by_ann()
  var offline = copy online
  offline.act_in_secret(:go_offline)

  probes: List<Probe> = [:enter(false), :show_pass(0), :close(1), :enter(true), :show_pass(1)]
  steps = probes.map(probe => (Secret.nothing, probe))
  seen = seen_at_panels(online, steps)
  expect seen.contains("OPEN") and seen.contains("no_route")
  expect seen_at_panels(offline, steps) == seen
}

// ## Doors, against a model written from the spec

type Event =
  | change_guests
  | approve_visitor
  | show(visitor: Choice, pass: Choice, panel: Choice)
  | walk_on(visitor: Choice)
  | wait(Seconds)

const doors_to_201: List<Text> = ["gate", "entrance", "elevator-2", "east-door"]
const panels_to_201: List<Text> = ["gate", "entrance", "elevator", "east-door"]

data ModelVisitor { codes: List<Text>, host: Int, doors_passed: Int = 0, deadline: Moment }

test "a door opens exactly when it's next, in time, and its host is still staying" (
  events: List<Event>,
) {
  set_time_limit(120s)
  var bench = Bench(), visitors = List<ModelVisitor>(), guest = 0, stay_ends = bench.now
  for event in [Event.change_guests, Event.approve_visitor] + events {
    match event {
      :change_guests => {
        _ = bench.send("desk", "CHECKOUT 201")
        guest += 1
        bench.check_in("guest-{guest}", "201", 5m)
        stay_ends = bench.now + 5m
      }
      :approve_visitor => {
        id = bench.ask("gate", "CALL 201")
        for anyone in 1..=guest {
          is_staying = anyone == guest and bench.now < stay_ends
          expect bench.hears("guest-{anyone}").contains("RING {id}") == is_staying
          expect bench.send("guest-{anyone}", "APPROVE {id}").starts_with("OK") == is_staying
        }

        _ = bench.send("gate", "HANGUP {id}")
        codes = codes_in(bench.hears("gate")).values()
        if not codes.is_empty() {
          visitors.push(ModelVisitor { codes, host: guest, deadline: bench.now + 3m })
        }
      }
      :show(choice, _, _) | :walk_on(choice) => {
        edit visitor = visitors[choice % visitors.size]
        next = visitor.doors_passed
        (pass, panel): (Int, Int) = if event is :show(_, shown, at) {
          (shown, at)
        } else {
          (next % 4, next % 4)
        }

        opens = pass == next
          and panel == next
          and visitor.host == guest
          and bench.now < min(visitor.deadline, stay_ends)
        expect bench.send(panels_to_201[panel], "PASS {visitor.codes[pass]}")
          == if opens { "OPEN {doors_to_201[pass]}" } else { "ERR denied" }
        if opens {
          visitor.doors_passed += 1
          visitor.deadline = bench.now + 3m
        }
      }
      :wait(seconds) => bench.wait(1s * seconds)
    }
  }
}

// ## Invitations, against a model written from the ticket

type Minutes = Int where 0 <= it <= 3

type Step =
  | invite(opens_in: Minutes, length: Minutes, uses: Choice, step_free: Bool)
  | enter(invitation: Choice, step_free: Bool)
  | withdraw(invitation: Choice, by_neighbor: Bool)
  | revoke(visit: Choice)
  | walk_on(visit: Choice)
  | toggle_gate
  | change_guests
  | wait(Minutes)
  | sweep

// Nothing is ever removed from the model.
data ModelInvitation {
  invited: Invited,
  host: Int,
  from: Moment,
  until: Moment,
  left: Int,
  step_free: Bool,
  is_withdrawn: Bool = false,
}

data ModelVisit { id: Text, invitation: Int, passes: List<(Text, Text)>, deadline: Moment }

data Model {
  bench: Bench,
  guest: Int = 0,  // Each guest in 101 has the next number.
  is_gate_closed: Bool = false,
  invitations: List<ModelInvitation> = [],
  visits: List<ModelVisit> = [],
}

fn Model.is_live(self, invitation: ModelInvitation) -> Bool {
  invitation.host == @guest
    and not invitation.is_withdrawn
    and invitation.left > 0
    and @bench.now < invitation.until
}

fn Model.is_under_way(self, visit: ModelVisit) -> Bool {
  invitation = @invitations[visit.invitation]
  invitation.host == @guest
    and not invitation.is_withdrawn
    and not visit.passes.is_empty()
    and @bench.now < visit.deadline
}

// Choices count back from the newest.
fn pick(choice: Choice, count: Int) -> Int { count - 1 - choice % count }

fn Model.invite(edit self, from: Moment, until: Moment, uses: Int, step_free: Bool) {
  terms = "{from} {until} {uses}{if step_free { " step-free" } else { "" }}"
  refusal: Text? = if from >= until or uses == 0 {
    "bad_arguments"
  } else if until <= @bench.now {
    "past"
  } else if @invitations.count(invitation => @is_live(invitation)) == 20 {
    "too_many"
  } else {
    none
  }

  if refusal is some(reason) {
    expect @bench.send("guest", "INVITE {terms}") == "ERR {reason}"
    return
  }

  invited = @bench.invite("guest", terms)
  @invitations.push(ModelInvitation { invited, host: @guest, from, until, left: uses, step_free })
}

fn Model.enter(edit self, number: Int, step_free: Bool) {
  invitation = @invitations[number]
  reply = @bench.send(
    "gate",
    "ENTER {invitation.invited.code}{if step_free { " step-free" } else { "" }}",
  )
  is_good = @is_live(invitation) and invitation.from <= @bench.now
  if not is_good or @is_gate_closed {
    expect reply == if is_good { "ERR no_route" } else { "ERR denied" }
    return
  }

  id = reply.words().list()[1]
  passes = codes_in(reply).map((door, code) => (door, code))
  expect passes.map(pass => pass.0).join(" ")
    == if step_free or invitation.step_free { "gate entrance elevator-1" } else { "gate stairs" }
  expect @bench.hears("guest") == "ARRIVED {invitation.invited.id} {id} gate"
  @invitations[number].left -= 1
  @visits.push(ModelVisit { id, invitation: number, passes, deadline: @bench.now + 3m })
}

fn Model.withdraw(edit self, number: Int, by_neighbor: Bool) {
  works = not by_neighbor
    and (@is_live(@invitations[number])
      or @visits.any(visit => visit.invitation == number and @is_under_way(visit)))
  device = if by_neighbor { "neighbor" } else { "guest" }
  expect @bench.send(device, "UNINVITE {@invitations[number].invited.id}")
    == if works { "OK" } else { "ERR no_such_invitation" }
  if works { @invitations[number].is_withdrawn = true }
}

fn Model.revoke(edit self, number: Int) {
  if not @is_under_way(@visits[number]) { return }
  @bench.ask("guest", "REVOKE {@visits[number].id}")
  @visits[number].deadline = @bench.now
}

fn Model.walk_on(edit self, number: Int) {
  (door, code) = @visits[number].passes.first() else return
  reply = @bench.send(@bench.building.doors[door].panel_name(), "PASS {code}")
  if not @is_under_way(@visits[number]) {
    expect reply == "ERR denied"
  } else if door == "gate" and @is_gate_closed {
    expect reply == "ERR no_route"
  } else {
    expect reply == "OPEN {door}"
    _ = @visits[number].passes.remove(0)
    @visits[number].deadline = @bench.now + 3m
  }
}

fn Model.take_step(edit self, step: Step) {
  now = @bench.now
  match step {
    :invite(opens_in, length, uses, step_free) => {
      from = now + 1m * (opens_in - 1)
      @invite(from, from + 1m * length, uses, step_free)
    }
    :enter(choice, step_free) => @enter(pick(choice, @invitations.size), step_free)
    :withdraw(choice, by_neighbor) => @withdraw(pick(choice, @invitations.size), by_neighbor)
    :revoke(choice) => @revoke(pick(choice, @visits.size))
    :walk_on(choice) => @walk_on(pick(choice, @visits.size))
    :toggle_gate => {
      @bench.ask("desk", if @is_gate_closed { "REOPEN gate" } else { "CLOSE gate" })
      @is_gate_closed = not @is_gate_closed
    }
    :change_guests => {
      _ = @bench.send("desk", "CHECKOUT 101")
      @bench.check_in("guest", "101", 1000h)
      @guest += 1
    }
    :wait(minutes) => @bench.wait(1m * minutes)
    :sweep => {
      @bench.state.invitations.remove_ended(@bench.state.stays, now)
      admission.remove_expired(edit @bench.state, now)
    }
  }
}

fn ModelInvitation.as_listed(self) -> Text {
  " {@invited.id}={@from},{@until},{@left}{if @step_free { ",step-free" } else { "" }}"
}

test "invitations and their passes do just what the ticket says" (steps: List<Step>) {
  set_time_limit(120s)
  var model = Model { bench: Bench() }
  model.bench.check_in("neighbor", "203", 1000h)
  for step in [Step.change_guests, Step.invite(1, 3, 3, false), Step.enter(0, false)] + steps {
    model.take_step(step)
    live = model.invitations.filter(invitation => model.is_live(invitation))
    expect model.bench.send("guest", "INVITES") == "OK" + live.map(it => it.as_listed()).join("")
    for device in ["guest", "neighbor", "desk", "gate"] { expect model.bench.hears(device) == "" }
  }

  for number in 0..model.visits.size { model.walk_on(number) }
}

// ## Moves, against a model written from the ticket

const apartments: List<Text> = ["101", "201", "202", "203"]

type Happening =
  | check_in(apartment: Choice, length: Minutes)
  | check_out(apartment: Choice)
  | move_end(apartment: Choice, length: Minutes)
  | move(from: Choice, to: Choice)
  | call(apartment: Choice)
  | enter(guest: Choice)
  | walk_on(visitor: Choice)
  | wait(Minutes)
  | sweep

// A guest's handset is named by their token. A checkout sets `until`.
data Lodger { token: Text, apartment: Text, until: Moment, invited: Invited, uses: Int = 3 }

data Walker { host: Int, area: Text, passes: Map<Text, Text>, deadline: Moment }

data Hotel { bench: Bench, guests: List<Lodger> = [], visitors: List<Walker> = [] }

// Returns the doors to an apartment, from an area that a visitor may be in.
fn way_from(area: Str, apartment: Str) -> List<Text>? {
  match (area, apartment) {
    ("street", _) => ["gate"] + try way_from("courtyard", apartment)
    ("courtyard", "101") => ["stairs"]
    ("courtyard", _) => ["entrance"] + try way_from("lobby", apartment)
    ("lobby", "101") => ["elevator-1"]
    ("lobby", _) => ["elevator-2"] + try way_from("landing-2", apartment)
    ("landing-2", "201" | "203") => ["east-door"] + try way_from("east-2", apartment)
    ("landing-2", "202") => ["west-door"]
    ("east-2", "201") => []
    ("east-2", "203") => ["east-terrace"]
    else => none
  }
}

fn Hotel.is_staying(self, guest: Lodger) -> Bool { @bench.now < guest.until }

fn Hotel.guest_in(self, apartment: Str) -> Int? {
  @guests.find_where(guest => guest.apartment == apartment and @is_staying(guest))
}

// Has the desk send a command about an apartment's guest, and returns that guest.
fn Hotel.manage(edit self, apartment: Str, line: Str) -> Int? {
  guest = @guest_in(apartment)
  expect @bench.send("desk", line) == if guest is none { "ERR vacant" } else { "OK" }
  guest
}

fn Hotel.move(edit self, from: Str, to: Str) {
  if @guest_in(from) is not none and @guest_in(to) is not none {
    expect @bench.send("desk", "MOVE {from} {to}") == "ERR occupied"
  } else if @manage(from, "MOVE {from} {to}") is some(guest) {
    @guests[guest].apartment = to
    expect @bench.hears(@guests[guest].token) == "MOVED {to}"
  }
}

fn Hotel.enter(edit self, host: Int) {
  guest = @guests[host]
  reply = @bench.send("gate", "ENTER {guest.invited.code}")
  if guest.uses == 0 or not @is_staying(guest) {
    expect reply == "ERR denied"
    return
  }

  passes = codes_in(reply)
  expect passes.keys() == way_from("street", guest.apartment)
  expect @bench.hears(guest.token) == "ARRIVED {guest.invited.id} {reply.words().list()[1]} gate"
  @guests[host].uses -= 1
  @visitors.push(Walker { host, area: "street", passes, deadline: @bench.now + 3m })
}

fn Hotel.walk_on(edit self, number: Int) {
  var visitor = @visitors[number]
  doors = visitor.passes.keys()
  door = @bench.building.doors[doors.first() else return]
  reply = @bench.send(door.panel_name(), "PASS {visitor.passes[door.name]}")
  host = @guests[visitor.host]
  if not @is_staying(host) or visitor.deadline <= @bench.now {
    expect reply == "ERR denied"
    return
  }

  way = way_from(visitor.area, host.apartment) else {
    expect reply == "ERR no_route"
    return
  }

  if way == doors {
    expect reply == "OPEN {door.name}"
    visitor.passes.retain((name, _) => name != door.name)
    visitor.area = door.to
  } else {
    visitor.passes = codes_in(reply)
    expect reply.starts_with("DETOUR") and visitor.passes.keys() == way
  }

  visitor.deadline = @bench.now + 3m
  @visitors[number] = visitor
}

fn Hotel.take_step(edit self, step: Happening) {
  now = @bench.now
  match step {
    :check_in(choice, length) => {
      (apartment, until) = (apartments[choice], now + 2m * (length + 1))
      if @guest_in(apartment) is not none {
        expect @bench.send("desk", "CHECKIN {apartment} {until}") == "ERR occupied"
        return
      }

      token = @bench.ask("desk", "CHECKIN {apartment} {until}")
      @bench.sign_in(token, token)
      invited = @bench.invite(token, "{now} {now + 1000h} 3")
      @guests.push(Lodger { token, apartment, until, invited })
    }
    :check_out(choice) => {
      guest = @manage(apartments[choice], "CHECKOUT {apartments[choice]}") else return
      @guests[guest].until = now
    }
    :move_end(choice, length) => {
      until = now + 2m * (length + 1)
      guest = @manage(apartments[choice], "UNTIL {apartments[choice]} {until}") else return
      @guests[guest].until = until
    }
    :move(from, to) => @move(apartments[from], apartments[to])
    :call(choice) => {
      id = @bench.ask("gate", "CALL {apartments[choice]}")
      @bench.ask("gate", "HANGUP {id}")
      guest = @guest_in(apartments[choice]) else return
      expect @bench.hears(@guests[guest].token) == "RING {id} gate {apartments[choice]}\nQUIET {id}"
    }
    :enter(choice) => @enter(pick(choice, @guests.size))
    :walk_on(choice) => @walk_on(pick(choice, @visitors.size))
    :wait(minutes) => @bench.wait(1m * minutes)
    :sweep => {
      @bench.state.stays.remove_ended(now)
      @bench.state.invitations.remove_ended(@bench.state.stays, now)
    }
  }
}

test "stays, calls, invitations and visitors follow a guest through any moves" (
  head_start: Choice,
  steps: List<Happening>,
) {
  set_time_limit(120s)
  var hotel = Hotel { bench: Bench() }
  for step in [Happening.check_in(0, 1), Happening.check_in(3, 3), Happening.enter(0)] {
    hotel.take_step(step)
  }

  for _ in 0..=head_start { hotel.walk_on(0) }
  for step in steps {
    hotel.take_step(step)
    staying = hotel.guests.filter(guest => hotel.is_staying(guest))
    expect hotel.bench.ask("desk", "STAYS")
      == staying.map(guest => "{guest.apartment}={guest.until}").sorted().join(" ")
    for guest in copy hotel.guests {
      expect hotel.bench.hears(guest.token)
        == if hotel.is_staying(guest) { "" } else { "BYE checked_out" }
    }
  }

  for number in 0..hotel.visitors.size { hotel.walk_on(number) }
  for number, guest in copy hotel.guests {
    hotel.enter(number)
    if hotel.is_staying(guest) {
      expect hotel.bench.sign_in("latecomer", guest.token) == "OK {guest.apartment}"
    }
  }
}

// ## Who is replaced, against a model written from the ticket

table Owner | limit: Int {
  ann       | 8
  bo        | 8
  desk      | 32
  panel     | 1
}

type ClockStep = Int where -100 <= it <= 100

type Traffic = connect(Owner) | disconnect(Owner, which: u8) | move_clock(ClockStep)

// Each owner's connections are listed in the order that they signed in.
data Roster { bench: Bench, connected: Map<Text, List<SessionId>> = Map() }

fn Owner.party(self) -> Party {
  match self {
    :ann => :guest(Guest { first_apartment: "101", stay_number: 1 })
    :bo => :guest(Guest { first_apartment: "203", stay_number: 1 })
    :desk => :desk
    :panel => :panel("gate")
  }
}

fn Roster.connect(edit self, owner: Owner) {
  @bench.connect(owner.name, owner.party())
  edit sessions = @connected.get_or_insert(owner.name, [])
  sessions.push(@bench.devices[owner.name])
  if sessions.size > owner.limit {
    oldest = sessions.remove(0)
    expect @bench.state.identify(oldest, @bench.now) fails :replaced
  }
}

test "only an owner's first connection is replaced, and only at their limit, whatever the clock says" (
  steps: List<Traffic>,
) {
  set_time_limit(120s)
  var roster = Roster { bench: Bench { building: helpers.example_building() } }
  roster.connect(:desk)
  for apartment in ["101", "203"] {
    roster.bench.ask("desk", "CHECKIN {apartment} 2099-01-01T11:00:00Z")
  }

  // Everyone begins one short of their limit, or few runs would reach it.
  for owner in Owner.all {
    for _ in 1..owner.limit { roster.connect(owner) }
  }

  for step in steps {
    match step {
      :connect(owner) => roster.connect(owner)
      :disconnect(owner, which) => {
        edit sessions = roster.connected.get_or_insert(owner.name, [])
        if sessions.is_empty() { continue }
        leave(edit roster.bench.state, sessions.remove(Int(which) % sessions.size))
      }
      :move_clock(minutes) => roster.bench.wait(1m * minutes)
    }

    for _, sessions in roster.connected {
      expect sessions.all(session => not is_over(roster.bench.state, session, roster.bench.now))
    }
  }
}
