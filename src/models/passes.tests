// Compares which doors open with a model written from SPEC.md.
import clock { FakeRandom }
import ../bench { Bench }
import ../helpers { Choice, Seconds, codes_in }

// Without this, random numbers are generated like any other input, and so repeat.
with Random = FakeRandom.new()

type PassStep =
  | change_guests
  | approve_visitor
  | show(visitor: Choice, pass: Choice, panel: Choice)
  | walk_on(visitor: Choice)
  | wait(Seconds)

const doors_to_201: List<Text> = ["gate", "entrance", "elevator-2", "east-door"]
const panels_to_201: List<Text> = ["gate", "entrance", "elevator", "east-door"]

data ModelVisitor { codes: List<Text>, host: Int, doors_passed: Int = 0, deadline: Moment }

test "a door opens exactly when it's next, in time, and its host is still staying" (
  steps: List<PassStep>,
) {
  set_time_limit(120s)
  var bench = Bench(), visitors = List<ModelVisitor>(), guest = 0, stay_ends = bench.now
  for step in [PassStep.change_guests, PassStep.approve_visitor] + steps {
    match step {
      :change_guests => {
        _ = bench.send("desk", "CHECKOUT 201")
        guest += 1
        bench.check_in("guest-{guest}", "201", 5m)
        stay_ends = bench.now + 5m
      }
      :approve_visitor => {
        id = bench.ask("gate", "CALL 201")
        for anyone in 1..=guest {
          is_staying = anyone == guest and bench.now < stay_ends
          expect bench.hears("guest-{anyone}").contains("RING {id}") == is_staying
          expect bench.send("guest-{anyone}", "APPROVE {id}").starts_with("OK") == is_staying
        }

        _ = bench.send("gate", "HANGUP {id}")
        codes = codes_in(bench.hears("gate")).values()
        if not codes.is_empty() {
          visitors.push(ModelVisitor { codes, host: guest, deadline: bench.now + 3m })
        }
      }
      :show(choice, _, _) | :walk_on(choice) => {
        edit visitor = visitors[choice % visitors.size]
        next = visitor.doors_passed
        (pass, panel): (Int, Int) = if step is :show(_, shown, at) {
          (shown, at)
        } else {
          (next % 4, next % 4)
        }

        opens = pass == next
          and panel == next
          and visitor.host == guest
          and bench.now < min(visitor.deadline, stay_ends)
        expect bench.send(panels_to_201[panel], "PASS {visitor.codes[pass]}")
          == if opens { "OPEN {doors_to_201[pass]}" } else { "ERR denied" }
        if opens {
          visitor.doors_passed += 1
          visitor.deadline = bench.now + 3m
        }
      }
      :wait(seconds) => bench.wait(1s * seconds)
    }
  }
}
