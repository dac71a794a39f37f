// Compares what follows a guest who is moved with a model written from PROTOCOL.md and NOTES.md.
import clock { FakeRandom }
import ../bench { Bench, Invited }
import ../helpers { Choice, Minutes, codes_in, pick }

// Without this, random numbers are generated like any other input, and so repeat.
with Random = FakeRandom.new()

const apartments: List<Text> = ["101", "201", "202", "203"]

type MoveStep =
  | check_in(apartment: Choice, length: Minutes)
  | check_out(apartment: Choice)
  | change_end(apartment: Choice, length: Minutes)
  | move(from: Choice, to: Choice)
  | call(apartment: Choice)
  | enter(guest: Choice)
  | walk_on(visitor: Choice)
  | wait(Minutes)
  | sweep

// A guest's handset is named by their token. A checkout sets `until`.
data ModelGuest { token: Text, apartment: Text, until: Moment, invited: Invited, uses: Int = 3 }

data ModelVisitor { host: Int, area: Text, passes: Map<Text, Text>, deadline: Moment }

data MoveModel { bench: Bench, guests: List<ModelGuest> = [], visitors: List<ModelVisitor> = [] }

// Returns the doors to an apartment, from an area that a visitor may be in.
fn way_from(area: Str, apartment: Str) -> List<Text>? {
  match (area, apartment) {
    ("street", _) => ["gate"] + try way_from("courtyard", apartment)
    ("courtyard", "101") => ["stairs"]
    ("courtyard", _) => ["entrance"] + try way_from("lobby", apartment)
    ("lobby", "101") => ["elevator-1"]
    ("lobby", _) => ["elevator-2"] + try way_from("landing-2", apartment)
    ("landing-2", "201" | "203") => ["east-door"] + try way_from("east-2", apartment)
    ("landing-2", "202") => ["west-door"]
    ("east-2", "201") => []
    ("east-2", "203") => ["east-terrace"]
    else => none
  }
}

fn MoveModel.is_staying(self, guest: ModelGuest) -> Bool { @bench.now < guest.until }

fn MoveModel.guest_in(self, apartment: Str) -> Int? {
  @guests.find_where(guest => guest.apartment == apartment and @is_staying(guest))
}

// Has the desk send a command about an apartment's guest, and returns that guest.
fn MoveModel.manage(edit self, apartment: Str, line: Str) -> Int? {
  guest = @guest_in(apartment)
  expect @bench.send("desk", line) == if guest is none { "ERR vacant" } else { "OK" }
  guest
}

fn MoveModel.move(edit self, from: Str, to: Str) {
  if @guest_in(from) is not none and @guest_in(to) is not none {
    expect @bench.send("desk", "MOVE {from} {to}") == "ERR occupied"
  } else if @manage(from, "MOVE {from} {to}") is some(guest) {
    @guests[guest].apartment = to
    expect @bench.hears(@guests[guest].token) == "MOVED {to}"
  }
}

fn MoveModel.enter(edit self, host: Int) {
  guest = @guests[host]
  reply = @bench.send("gate", "ENTER {guest.invited.code}")
  if guest.uses == 0 or not @is_staying(guest) {
    expect reply == "ERR denied"
    return
  }

  passes = codes_in(reply)
  expect passes.keys() == way_from("street", guest.apartment)
  expect @bench.hears(guest.token) == "ARRIVED {guest.invited.id} {reply.words().list()[1]} gate"
  @guests[host].uses -= 1
  @visitors.push(ModelVisitor { host, area: "street", passes, deadline: @bench.now + 3m })
}

fn MoveModel.walk_on(edit self, number: Int) {
  var visitor = @visitors[number]
  doors = visitor.passes.keys()
  door = @bench.building.doors[doors.first() else return]
  reply = @bench.send(door.panel_name(), "PASS {visitor.passes[door.name]}")
  host = @guests[visitor.host]
  if not @is_staying(host) or visitor.deadline <= @bench.now {
    expect reply == "ERR denied"
    return
  }

  way = way_from(visitor.area, host.apartment) else {
    expect reply == "ERR no_route"
    return
  }

  if way == doors {
    expect reply == "OPEN {door.name}"
    visitor.passes.retain((name, _) => name != door.name)
    visitor.area = door.to
  } else {
    visitor.passes = codes_in(reply)
    expect reply.starts_with("DETOUR") and visitor.passes.keys() == way
  }

  visitor.deadline = @bench.now + 3m
  @visitors[number] = visitor
}

fn MoveModel.take_step(edit self, step: MoveStep) {
  now = @bench.now
  match step {
    :check_in(choice, length) => {
      (apartment, until) = (apartments[choice], now + 2m * (length + 1))
      if @guest_in(apartment) is not none {
        expect @bench.send("desk", "CHECKIN {apartment} {until}") == "ERR occupied"
        return
      }

      token = @bench.ask("desk", "CHECKIN {apartment} {until}")
      @bench.sign_in(token, token)
      invited = @bench.invite(token, "{now} {now + 1000h} 3")
      @guests.push(ModelGuest { token, apartment, until, invited })
    }
    :check_out(choice) => {
      guest = @manage(apartments[choice], "CHECKOUT {apartments[choice]}") else return
      @guests[guest].until = now
    }
    :change_end(choice, length) => {
      until = now + 2m * (length + 1)
      guest = @manage(apartments[choice], "UNTIL {apartments[choice]} {until}") else return
      @guests[guest].until = until
    }
    :move(from, to) => @move(apartments[from], apartments[to])
    :call(choice) => {
      id = @bench.ask("gate", "CALL {apartments[choice]}")
      @bench.ask("gate", "HANGUP {id}")
      guest = @guest_in(apartments[choice]) else return
      expect @bench.hears(@guests[guest].token) == "RING {id} gate {apartments[choice]}\nQUIET {id}"
    }
    :enter(choice) => @enter(pick(choice, @guests.size))
    :walk_on(choice) => @walk_on(pick(choice, @visitors.size))
    :wait(minutes) => @bench.wait(1m * minutes)
    :sweep => {
      @bench.state.stays.remove_ended(now)
      @bench.state.invitations.remove_ended(@bench.state.stays, now)
    }
  }
}

test "stays, calls, invitations and visitors follow a guest through any moves" (
  head_start: Choice,
  steps: List<MoveStep>,
) {
  set_time_limit(120s)
  var model = MoveModel { bench: Bench() }
  for step in [MoveStep.check_in(0, 1), MoveStep.check_in(3, 3), MoveStep.enter(0)] {
    model.take_step(step)
  }

  for _ in 0..=head_start { model.walk_on(0) }
  for step in steps {
    model.take_step(step)
    staying = model.guests.filter(guest => model.is_staying(guest))
    expect model.bench.ask("desk", "STAYS")
      == staying.map(guest => "{guest.apartment}={guest.until}").sorted().join(" ")
    for guest in copy model.guests {
      expect model.bench.hears(guest.token)
        == if model.is_staying(guest) { "" } else { "BYE checked_out" }
    }
  }

  for number in 0..model.visitors.size { model.walk_on(number) }
  for number, guest in copy model.guests {
    model.enter(number)
    if model.is_staying(guest) {
      expect model.bench.sign_in("latecomer", guest.token) == "OK {guest.apartment}"
    }
  }
}
