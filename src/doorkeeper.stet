// Decides whether a pass opens its door.
import ./admission { Permit, goal_of, is_saved }
import ./building { Building, Door }
import ./names { Name }
import ./refusal { Refusal }
import ./routes { Goal }
import ./secrets { Hash }
import ./state { State }
import ./visits { Pass, Visit, VisitId, doors_of }

pub type Verdict = open(Door) | detour(List<Pass>)

// Uses up a pass that's shown at a panel. If anything ahead has closed since it was issued, or its
// host has been moved, the visitor gets a new route from here, before they go the wrong way.
pub fn show_pass(
  edit state: State,
  building: Building,
  panel: Name,
  code_hash: Hash,
  now: Moment,
) -> Verdict {
  // Only a good pass gets an answer, and it's used up or replaced.
  claim if succeeds {
    took_pass(old state, state, building, panel, code_hash, now, result)
  }

  // A detour carries over none of the old codes.
  claim if succeeds and result is :detour(passes) {
    every pass in passes { secrets.generate returned pass.code }
  }

  // Every bad pass gets the same refusal, which says nothing about its host, and no good one does.
  claim (fails Refusal.denied) == not is_good_pass(old state, building, panel, code_hash, now)

  // A good pass opens its door, unless the way ahead has closed or no longer leads to its host.
  claim every id: VisitId {
    if (old state).visits.row(id) is some(visit)
        and is_next_pass(visit, building, panel, code_hash, now)
        and (if visit.host is :guest(guest) { state.stays.has_stay(guest, now) })
        and building.area_of_panel(panel) is some(here)
        and goal_now(old state, building, visit) is some(goal)
        and routes.is_way(visit.doors(), building, (old state).closed(), here, goal) {
      succeeds and result is :open(_)
    }
  }

  // No door opens if it's closed, or leads into a closed area.
  claim if succeeds and result is :open(door) {
    not state.closures.has(door.name) and not state.closures.has(door.to)
  }

  var (id, visit) = state.visits.find(it => it.next_code, code_hash) else fail Refusal.denied
  if visit.host is :guest(guest) and not state.stays.is_staying(guest, now) { fail Refusal.denied }
  name = visit.door_for(code_hash, now) else fail Refusal.denied
  door = building.doors.get(name) else fail Refusal.denied
  if door.panel_name() != panel { fail Refusal.denied }

  goal = find_goal(state, building, visit)
  if not can_go_on(visit, building, state.closed(), door.from, goal) {
    permit = Permit {
      id,
      host: visit.host,
      step_free: goal.step_free,
      invitation: visit.invitation,
    }

    return :detour(admission.send_on_way(edit state, building, permit, door.from, goal.area, now))
  }

  visit.use_up(code_hash, now)
  visits.save(edit state.visits, id, visit)
  :open(door)
}

// Returns where a visit leads now, which is after its host if they've been moved.
fn find_goal(state: State, building: Building, visit: Visit) -> Goal {
  claim if succeeds {
    goal_now(state, building, visit) == result
  } else {
    fails Refusal.no_route and goal_now(state, building, visit) is none
  }

  :guest(guest) = visit.host else return visit.goal
  if state.apartment_of(guest) == visit.issued_for() { return visit.goal }
  Goal { ..visit.goal, area: admission.find_host(state, building, visit.host) }
}

// Whether the doors that a visit has left are all still in the plan, and lead to this goal.
fn can_go_on(visit: Visit, building: Building, closed: Set<Name>, start: Name, goal: Goal) -> Bool {
  claim result == routes.is_way(visit.doors(), building, closed, start, goal)

  var ahead = List<Door>()
  for stub in visit.stubs { ahead.push(building.doors.get(stub.door) else return false) }
  routes.is_route(ahead, closed, start, goal)
}

// ## What the claims mean

pub spec fn is_good_pass(
  state: State,
  building: Building,
  panel: Name,
  code_hash: Hash,
  now: Moment,
) -> Bool {
  any id: VisitId {
    state.visits.row(id) is some(visit)
      and is_next_pass(visit, building, panel, code_hash, now)
      and (if visit.host is :guest(guest) { state.stays.has_stay(guest, now) })
  }
}

// The code is the visit's next, this is its door's panel, and its three minutes aren't up.
spec fn is_next_pass(
  visit: Visit,
  building: Building,
  panel: Name,
  code_hash: Hash,
  now: Moment,
) -> Bool {
  visit.stubs.first() is some(next)
    and next.code_hash == code_hash
    and building.doors.get(next.door) is some(door)
    and door.panel_name() == panel
    and visit.since <= now < visit.since + 3m
}

// The code was the next pass of one visit, whose host is still staying, and the others are left
// alone. Its door opens if the whole way from here to that host is open, and otherwise it's swapped
// for one that is.
pub spec fn took_pass(
  before: State,
  after: State,
  building: Building,
  panel: Name,
  code_hash: Hash,
  now: Moment,
  verdict: Verdict,
) -> Bool {
  any id: VisitId {
    before.visits.row(id) is some(visit)
      and is_next_pass(visit, building, panel, code_hash, now)
      and (if visit.host is :guest(guest) { before.stays.has_stay(guest, now) })
      and after.visits.differs_only_at(before.visits, id)
      and building.area_of_panel(panel) is some(here)
      and goal_now(before, building, visit) is some(goal)
      and match verdict {
        :open(door) => has_moved_on(visit, after.visits.row(id), door, now)
          and routes.is_way(visit.doors(), building, before.closed(), here, goal)
        :detour(passes) => is_saved(after, id, visit.host, goal, visit.invitation, passes, now)
          and routes.is_way(doors_of(passes), building, before.closed(), here, goal)
          and not routes.is_way(visit.doors(), building, before.closed(), here, goal)
      }
  }
}

// The door that opens is the next one, and suits the visitor. Then just that door's code is gone,
// and the visit keeps its host, goal and invitation.
spec fn has_moved_on(before: Visit, after: Visit?, door: Door, now: Moment) -> Bool {
  used = before.stubs.first() else return false
  if door.name != used.door or (before.goal.step_free and not door.step_free) { return false }

  unused = before.stubs.filter(stub => stub.code_hash != used.code_hash)
  left = after else return unused.is_empty()
  (left.host, left.goal, left.invitation) == (before.host, before.goal, before.invitation)
    and left.issued_for() == before.issued_for()
    and left.since == now
    and left.stubs == unused
}

// A visit keeps to its goal while its host is in the apartment that its passes were issued for.
spec fn goal_now(state: State, building: Building, visit: Visit) -> Goal? {
  :guest(guest) = visit.host else return visit.goal
  if state.stays.home_of(guest) == visit.issued_for() {
    visit.goal
  } else {
    goal_of(state, building, visit.host, visit.goal.step_free)
  }
}
