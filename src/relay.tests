import clock { FakeRandom }
import ./bench { Bench }
import ./helpers { codes_in }

// Without this, random numbers are generated like any other input, and so repeat.
with Random = FakeRandom.new()

type Seconds = Int where 0 <= it <= 200

// ## What a visitor can tell

type Probe =
  | dial
  | speak
  | hang_up
  | try_to_approve
  | ask_for_stays
  | wait(Seconds)
  | desk_answers
  | desk_approves

// Everything that can go on in an apartment, short of picking up.
type Secret = nothing | check_in(Seconds) | check_out | decline | read_rings | go_offline

// Returns all that the gate's panel is sent, with the calls' random ids left out.
fn seen_at_gate(steps: [(Secret, Probe)]) -> Text {
  var bench = Bench(), seen = "", id = "no-call", ids = List<Text>()
  for (secret, probe) in steps {
    is_online = bench.devices.has("ann")
    match secret {
      :nothing => {}
      :check_in(length) => if bench.ask("desk", "STAYS") == "" {
        bench.check_in("ann", "201", 1s * (1 + length))
      }
      :check_out => _ = bench.send("desk", "CHECKOUT 201")
      :decline => if is_online { _ = bench.send("ann", "DECLINE {id}") }
      :read_rings => if is_online { _ = bench.hears("ann") }
      :go_offline => if bench.devices.swap_remove("ann") is some(session) {
        leave(edit bench.state, session)
      }
    }

    match probe {
      :dial => {
        reply = bench.send("gate", "CALL 201")
        if reply.strip_prefix("OK ") is some(new_id) {
          id = new_id
          ids.push(id)
        }

        seen.add(reply)
      }
      :speak => seen.add(bench.send("gate", "SAY {id} hello"))
      :hang_up => seen.add(bench.send("gate", "HANGUP {id}"))
      :try_to_approve => seen.add(bench.send("gate", "APPROVE {id}"))
      :ask_for_stays => seen.add(bench.send("gate", "STAYS"))
      :wait(seconds) => bench.wait(1s * seconds)
      :desk_answers => _ = bench.send("desk", "ANSWER {id}")
      :desk_approves => _ = bench.send("desk", "APPROVE {id}")
    }

    seen.add(" / {bench.hears("gate")}\n")
  }

  for random in ids + seen.words().filter_map(word => word.cut('=').1.map(code => "{code}")) {
    seen = seen.replace(random, "")
  }

  seen
}

test "a visitor sees the same whether or not anyone is staying" (steps: List<(Secret, Probe)>) {
  occupied = [(Secret.check_in(200), Probe.dial)] + steps
  expect seen_at_gate(occupied)
    == seen_at_gate(occupied.map(((_, probe)) => (Secret.nothing, probe)))
}

// ## Doors, against a model written from the spec

type Choice = Int where 0 <= it < 4

type Event =
  | change_guests
  | approve_visitor
  | show(visitor: Choice, pass: Choice, panel: Choice)
  | walk_on(visitor: Choice)
  | wait(Seconds)

const doors_to_201: List<Text> = ["gate", "entrance", "elevator-2", "east-door"]
const panels_to_201: List<Text> = ["gate", "entrance", "elevator", "east-door"]

data ModelVisitor { codes: List<Text>, host: Int, doors_passed: Int = 0, deadline: Moment }

test "a door opens exactly when it's next, in time, and its host is still staying" (
  events: List<Event>,
) {
  set_time_limit(120s)
  var bench = Bench(), visitors = List<ModelVisitor>(), guest = 0, stay_ends = bench.now
  for event in [Event.change_guests, Event.approve_visitor] + events {
    match event {
      :change_guests => {
        _ = bench.send("desk", "CHECKOUT 201")
        guest += 1
        bench.check_in("guest-{guest}", "201", 5m)
        stay_ends = bench.now + 5m
      }
      :approve_visitor => {
        id = bench.ask("gate", "CALL 201")
        for anyone in 1..=guest {
          is_staying = anyone == guest and bench.now < stay_ends
          expect bench.hears("guest-{anyone}").contains("RING {id}") == is_staying
          expect bench.send("guest-{anyone}", "APPROVE {id}").starts_with("OK") == is_staying
        }

        _ = bench.send("gate", "HANGUP {id}")
        codes = codes_in(bench.hears("gate")).values()
        if not codes.is_empty() {
          visitors.push(ModelVisitor { codes, host: guest, deadline: bench.now + 3m })
        }
      }
      :show(choice, _, _) | :walk_on(choice) => {
        edit visitor = visitors[choice % visitors.size]
        next = visitor.doors_passed
        (pass, panel): (Int, Int) = if event is :show(_, shown, at) {
          (shown, at)
        } else {
          (next % 4, next % 4)
        }

        opens = pass == next
          and panel == next
          and visitor.host == guest
          and bench.now < min(visitor.deadline, stay_ends)
        expect bench.send(panels_to_201[panel], "PASS {visitor.codes[pass]}")
          == if opens { "OPEN {doors_to_201[pass]}" } else { "ERR denied" }
        if opens {
          visitor.doors_passed += 1
          visitor.deadline = bench.now + 3m
        }
      }
      :wait(seconds) => bench.wait(1s * seconds)
    }
  }
}
