import json
import server/saved_state
import ./building { Building, Plan }
import ./state { State }

pub const example_json: Str = embed "../example/building.json"

// An invitation's window that's open throughout a test.
pub const wide = "2020-01-01T00:00:00Z 2098-01-01T00:00:00Z"

pub fn example_plan() -> Plan { json.decode_strict<Plan>(example_json) }

pub fn example_building() -> Building { Building(example_plan()) }

// Returns the code for each door, from lines that list passes.
pub fn codes_in(lines: Str) -> Map<Text, Text> {
  var codes = Map<Text, Text>()
  for word in lines.words() {
    if word.cut('=') is (door, some(code)) { codes[door] = code }
  }

  codes
}

// Returns the name of the rule for which the store would refuse this change.
pub fn rule_broken_by(before: State, now: Moment, change: fn(edit State)) -> Text? {
  var after = copy before
  change(edit after)
  rule_broken_between(before, after, now)
}

pub fn rule_broken_between(before: State, after: State, now: Moment) -> Text? {
  var tx = saved_state.fake_tx("", now)
  saved_state.run_rules(before, after, edit tx)
  tx.broken_rule.map(rule => "{rule.text()}")
}

// ## For generated steps

pub type Seconds = Int where 0 <= it <= 200

pub type Minutes = Int where 0 <= it <= 3

pub type Choice = Int where 0 <= it < 4

// Choices count back from the newest.
pub fn pick(choice: Choice, count: Int) -> Int { count - 1 - choice % count }
