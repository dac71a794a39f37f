// Finds a visitor's way through the building.
import graph
import ./building { Building, Door }
import ./names { Name }

// Where a visitor is going, and whether they have to get there without steps.
pub data Goal { area: Name, step_free: Bool }

// `closed` has the names of the doors and areas that are closed. The area that the door leads from
// doesn't matter, so that nobody is trapped when it closes around them.
pub fn can_pass(door: Door, closed: Set<Name>, goal: Goal) -> Bool {
  not closed.has(door.name) and not closed.has(door.to) and (door.step_free or not goal.step_free)
}

// Each door is open, suits the visitor and begins where the last one ended, and the last of all
// ends at the goal.
pub spec fn leads_to(doors: [Door], closed: Set<Name>, start: Name, goal: Goal) -> Bool {
  area_after(doors, doors.size, start) == goal.area and every i, door in doors {
    door.from == area_after(doors, i, start)
      and not closed.has(door.name)
      and not closed.has(door.to)
      and (if goal.step_free { door.step_free })
  }
}

spec fn area_after(doors: [Door], count: Int, start: Name) -> Name {
  doors.get(count - 1)?.to else start
}

// These name doors of the building, which lead from `start` to the goal.
pub spec fn is_way(
  doors: [Name],
  building: Building,
  closed: Set<Name>,
  start: Name,
  goal: Goal,
) -> Bool {
  any route: List<Door> {
    leads_to(route, closed, start, goal)
      and route.size == doors.size
      and every i, name in doors { building.doors.get(name) == route[i] }
  }
}

// Whether these doors, taken in order, bring a visitor from the area `start` to their goal.
pub fn is_route(doors: [Door], closed: Set<Name>, start: Name, goal: Goal) -> Bool {
  claim result == leads_to(doors, closed, start, goal)

  var area = start
  for i, door in doors {
    invariant area == area_after(doors, i, start)
    invariant every j in 0..i {
      doors[j].from == area_after(doors, j, start) and can_pass(doors[j], closed, goal)
    }

    if door.from != area or not can_pass(door, closed, goal) { return false }
    area = door.to
  }

  area == goal.area
}

// Returns a route with the fewest doors, or none if there's no way.
pub fn find(building: Building, closed: Set<Name>, start: Name, goal: Goal) -> List<Door>? {
  claim if result is some(route) { is_route(route, closed, start, goal) }
  claim if result is some(route) {
    every door in route { building.doors.get(door.name) == door }
  }

  numbers = building.area_numbers
  usable = building.doors.values().filter(door => can_pass(door, closed, goal))
  edges: List<(Int, Int)> = usable.map(door => (numbers[door.from], numbers[door.to]))
  network = graph.Network.from_edges(numbers.size, edges) else panic("areas are numbered from 0")
  costs = List.filled(edges.size, u32(1))
  path = try network.shortest_path(try numbers.get(start), try numbers.get(goal.area), costs)

  route = path.edges.map(edge => usable[edge])
  if not is_route(route, closed, start, goal) { panic("the search found a wrong route") }
  route
}
