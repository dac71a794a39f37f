import ./helpers { example_building, example_plan }

test "a panel stands in the area that its doors lead from" {
  building = example_building()
  expect building.area_of_panel("gate") == "street"
  expect building.area_of_panel("elevator") == "lobby"
  expect building.area_of_panel("elevator-1") is none
}

fn build_with(change: fn(edit Plan)) -> Building {
  var plan = example_plan()
  change(edit plan)
  Building(plan)
}

test "a plan with a mistake is refused" {
  expect build_with(plan => plan.areas.push("lobby")) fails BadPlan.repeated_name("lobby")
  expect build_with(plan => plan.areas.push("gate")) fails BadPlan.repeated_name("gate")
  expect build_with(plan => plan.doors[1].name = "gate") fails BadPlan.repeated_name("gate")
  expect build_with(plan => plan.front_desk = "attic") fails BadPlan.unknown_area("attic")
  expect build_with(plan => plan.doors[0].from = "attic") fails BadPlan.unknown_area("attic")
  expect build_with(plan => plan.doors[0].to = "attic") fails BadPlan.unknown_area("attic")
  expect build_with(plan => plan.apartments["9"] = "attic") fails BadPlan.unknown_area("attic")
  expect build_with(plan => plan.apartments["desk"] = "lobby") fails BadPlan.bad_apartment("desk")
  expect build_with(plan => plan.apartments["9 a"] = "lobby") fails BadPlan.bad_apartment("9 a")
  expect build_with(plan => plan.doors[1].panel = "gate") fails BadPlan.panel_in_two_areas("gate")
}
