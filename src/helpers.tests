import json
import ./building { Building, Plan }

pub const example_json: Str = embed "../example/building.json"

pub fn example_plan() -> Plan { json.decode_strict<Plan>(example_json) }

pub fn example_building() -> Building { Building(example_plan()) }

// Returns the code for each door, from lines that list passes.
pub fn codes_in(lines: Str) -> Map<Text, Text> {
  var codes = Map<Text, Text>()
  for word in lines.words() {
    if word.cut('=') is (door, some(code)) { codes[door] = code }
  }

  codes
}
