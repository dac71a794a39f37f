import json
import ./building { Building, Plan }

pub const example_json: Str = embed "../example/building.json"

pub fn example_plan() -> Plan { json.decode_strict<Plan>(example_json) }

pub fn example_building() -> Building { Building(example_plan()) }
