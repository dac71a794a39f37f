// The building's layout, which is read from a plan at startup.
import json { Json }
import ./names { Name }

// A door lets people through in one direction. An elevator is a door to each floor, on one panel.
pub data Door is Json { name: Name, from: Name, to: Name, step_free: Bool, panel: Name? = none }

// The panel that works this door. It has the door's name, unless the plan says otherwise.
pub fn Door.panel_name(self) -> Name { @panel else @name }

// The operator's file. An area is as far as someone can walk without passing a door.
pub data Plan is Json {
  areas: List<Name>,
  front_desk: Name,             // The area that the desk is in.
  apartments: Map<Text, Name>,  // The area outside each apartment.
  doors: List<Door>,
}

pub type BadPlan =
  | repeated_name(Name)
  | unknown_area(Name)
  | bad_apartment(Text)
  | panel_in_two_areas(Name)

pub BadPlan is Shown {
  fn text(self) -> LogLine {
    match self {
      :repeated_name(name) => "more than one area or door is named {name}"
      :unknown_area(name) => "{name} isn't in the list of areas"
      :bad_apartment(name) => "an apartment can't be named {name}"
      :panel_in_two_areas(name) => "the doors of the panel {name} lead from different areas"
    }
  }
}

// What a visitor dials for the front desk, in place of an apartment's name.
pub const desk_name = "desk"

// A plan whose names have been checked.
pub type Building {
  pub readonly front_desk: Name,
  pub readonly area_numbers: Map<Name, Int>,  // These count from 0.
  pub readonly doors: Map<Name, Door>,
  apartment_areas: Map<Text, Name>,
  panel_areas: Map<Name, Name>,
}
  claim every name, door in @doors { door.name == name }

  // A panel stands in the area that each of its doors leads from.
  claim every _, door in @doors { @panel_areas.get(door.panel_name()) == door.from }

pub fn Building.new(plan: Plan) -> Building {
  var areas = Map<Name, Int>(), doors = Map<Name, Door>(), panel_areas = Map<Name, Name>()
  for number, area in plan.areas {
    if areas.has(area) { fail BadPlan.repeated_name(area) }
    areas[area] = number
  }

  check_area(areas, plan.front_desk)
  for apartment, area in plan.apartments {
    if Name.of(apartment) is none or apartment == desk_name {
      fail BadPlan.bad_apartment(apartment)
    }

    check_area(areas, area)
  }

  for door in plan.doors {
    if areas.has(door.name) or doors.has(door.name) { fail BadPlan.repeated_name(door.name) }
    check_area(areas, door.from)
    check_area(areas, door.to)
    doors[door.name] = door

    panel = door.panel_name()
    if panel_areas.get_or_insert(panel, door.from) != door.from {
      fail BadPlan.panel_in_two_areas(panel)
    }
  }

  Building {
    front_desk: plan.front_desk,
    area_numbers: areas,
    doors,
    apartment_areas: plan.apartments,
    panel_areas,
  }
}

fn check_area(areas: Map<Name, Int>, area: Name) {
  if not areas.has(area) { fail BadPlan.unknown_area(area) }
}

pub fn Building.area_of_apartment(self, apartment: Name) -> Name? {
  @apartment_areas.get(apartment)
}

pub fn Building.area_of_panel(self, panel: Name) -> Name? { @panel_areas.get(panel) }

pub fn Building.has_place(self, name: Name) -> Bool { @area_numbers.has(name) or @doors.has(name) }
