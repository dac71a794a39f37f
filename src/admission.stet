// Decides which doors open, and for whom.
import ./building { Building, Door }
import ./invitations { Invitation, InvitationId, Terms }
import ./names { Name }
import ./refusal { Refusal }
import ./routes { Goal }
import ./secrets { Hash }
import ./sessions { SessionId }
import ./state { State }
import ./stays { Guest }
import ./visits { Host, Pass, Visit, VisitId }

// The visit that a host has allowed, by approving a call or by an invitation.
pub data Permit { id: VisitId, host: Host, step_free: Bool, invitation: InvitationId? = none }

// Begins a visit from this panel, and returns its passes.
pub fn admit(
  edit state: State,
  building: Building,
  permit: Permit,
  panel: Name,
  now: Moment,
) -> List<Pass> {
  // The passes lead from the visitor's panel to the host, and the visit has just those.
  claim if succeeds {
    building.area_of_panel(panel) is some(start)
      and goal_of(state, building, permit.host, permit.step_free) is some(goal)
      and is_way(doors_of(result), building, state.closed(), start, goal)
      and is_saved(state, permit.id, permit.host, goal, permit.invitation, result, now)
  }

  claim if succeeds {
    every pass in result { secrets.generate returned pass.code }
  }

  claim state.visits.differs_only_at(old state.visits, permit.id)
  claim succeeds or fails Refusal.no_route

  if state.visits.has(permit.id) { panic("an id is random, so no other visit has it") }

  end = find_host(state, building, permit.host)
  start = building.area_of_panel(panel) else panic("a panel that signs in is in the plan")
  send_on_way(edit state, building, permit, start, end, now)
}

// Returns the area where a host is now. A stay can outlast the plan that had its apartment.
fn find_host(state: State, building: Building, host: Host) -> Name {
  match host {
    :guest(guest) =>
      building.area_of_apartment(state.apartment_of(guest)) else fail Refusal.no_route
    :desk => building.front_desk
  }
}

pub data Arrival { visit: VisitId, passes: List<Pass> }

// Spends one use of an invitation that's shown at a panel, begins its visit, and tells its guest.
pub fn enter(
  edit state: State,
  building: Building,
  panel: Name,
  code_hash: Hash,
  step_free: Bool,
  now: Moment,
) -> Arrival {
  claim if succeeds {
    took_invitation(old state, state, building, panel, code_hash, step_free, now, result)
  }

  claim if succeeds {
    every pass in result.passes { secrets.generate returned pass.code }
  }

  // Every bad code gets the same refusal, whatever is closed, and no good one does.
  claim (fails Refusal.denied) == not is_good_invitation(old state, code_hash, now)

  // A refusal spends nothing, and tells nobody.
  claim if fails { identical(state, old state) }

  // This comes before the route, so that what's closed can't tell one bad code from another.
  (id, invitation) = state.invitations.with_code(code_hash) else fail Refusal.denied
  if not invitation.admits(state.stays, now) { fail Refusal.denied }

  permit = Permit {
    id: secrets.new_id(),
    host: :guest(invitation.guest),
    step_free: step_free or invitation.terms.step_free,
    invitation: id,
  }

  passes = admit(edit state, building, permit, panel, now)
  state.invitations.spend_use(id)
  state.sessions.tell_party(permit.host.party(), :arrived(id, permit.id, panel))
  Arrival { visit: permit.id, passes }
}

pub spec fn is_good_invitation(state: State, code_hash: Hash, now: Moment) -> Bool {
  any id: InvitationId {
    state.invitations.row(id) is some(invitation)
      and is_open_for(invitation, code_hash, now)
      and state.stays.has_stay(invitation.guest, now)
  }
}

// This is the invitation's code, and its window is open.
spec fn is_open_for(invitation: Invitation, code_hash: Hash, now: Moment) -> Bool {
  invitation.code_hash == code_hash and invitation.terms.from <= now < invitation.terms.until
}

// The code was good for one invitation, which has lost one use. One new visit leads from this panel
// to that guest, without steps if either asked for that. Nobody else is told anything.
pub spec fn took_invitation(
  before: State,
  after: State,
  building: Building,
  panel: Name,
  code_hash: Hash,
  step_free: Bool,
  now: Moment,
  arrival: Arrival,
) -> Bool {
  any id: InvitationId {
    before.invitations.row(id) is some(invitation)
      and is_open_for(invitation, code_hash, now)
      and before.stays.has_stay(invitation.guest, now)
      and has_lost_use(invitation, after.invitations.row(id))
      and after.invitations.differ_only_at(before.invitations, id)
      and building.area_of_panel(panel) is some(start)
      and goal_of(
        before,
        building,
        :guest(invitation.guest),
        step_free or invitation.terms.step_free,
      ) is some(goal)
      and is_way(doors_of(arrival.passes), building, before.closed(), start, goal)
      and before.visits.row(arrival.visit) is none
      and is_saved(after, arrival.visit, :guest(invitation.guest), goal, id, arrival.passes, now)
      and after.visits.differs_only_at(before.visits, arrival.visit)
      and every session: SessionId {
        before.sessions.party_of(session) == :guest(invitation.guest)
          or after.sessions.agrees_on(before.sessions, session)
      }
  }
}

// An invitation goes with its last use.
spec fn has_lost_use(before: Invitation, after: Invitation?) -> Bool {
  left = after else return before.terms.uses == 1
  left.terms.uses == before.terms.uses - 1
    and left == Invitation { ..before, terms: Terms { ..before.terms, uses: left.terms.uses } }
}

// A visitor goes to their host's own area, which for a guest is where they are now.
pub spec fn goal_of(state: State, building: Building, host: Host, step_free: Bool) -> Goal? {
  match host {
    :guest(guest) => Goal {
      area: try building.area_of_apartment(try state.stays.home_of(guest)),
      step_free,
    }
    :desk => Goal { area: building.front_desk, step_free }
  }
}

// A visit keeps to its goal while its host is in the apartment that its passes were issued for.
spec fn goal_now(state: State, building: Building, visit: Visit) -> Goal? {
  :guest(guest) = visit.host else return visit.goal
  if state.stays.home_of(guest) == visit.issued_for() {
    visit.goal
  } else {
    goal_of(state, building, visit.host, visit.goal.step_free)
  }
}

// These name doors of the building, which lead from `start` to the goal.
pub spec fn is_way(
  doors: [Name],
  building: Building,
  closed: Set<Name>,
  start: Name,
  goal: Goal,
) -> Bool {
  any route: List<Door> {
    routes.leads_to(route, closed, start, goal)
      and route.size == doors.size
      and every i, name in doors { building.doors.get(name) == route[i] }
  }
}

pub spec fn doors_of(passes: [Pass]) -> [Name] { passes.map(pass => pass.door) }

// A visit with no doors to pass has no row.
pub spec fn is_saved(
  state: State,
  id: VisitId,
  host: Host,
  goal: Goal,
  invitation: InvitationId?,
  passes: [Pass],
  now: Moment,
) -> Bool {
  visit = state.visits.row(id) else return passes.is_empty()
  (visit.host, visit.goal, visit.invitation, visit.since) == (host, goal, invitation, now)
    and match host {
      :guest(guest) => state.stays.home_of(guest) == visit.issued_for()
      :desk => visit.issued_for() is none
    }
    and visit.has_just(passes)
}

// Issues the passes for a route between two areas, in place of any that the visit had.
fn send_on_way(
  edit state: State,
  building: Building,
  permit: Permit,
  start: Name,
  end: Name,
  now: Moment,
) -> List<Pass> {
  spec wanted = Goal { area: end, step_free: permit.step_free }
  claim if succeeds {
    is_way(doors_of(result), building, state.closed(), start, wanted)
  }

  claim if succeeds {
    is_saved(state, permit.id, permit.host, wanted, permit.invitation, result, now)
  }

  claim if succeeds {
    every pass in result { secrets.generate returned pass.code }
  }

  goal = Goal { area: end, step_free: permit.step_free }
  route = routes.find(building, state.closed(), start, goal) else fail Refusal.no_route
  passes = visits.issue_passes(route)
  apartment: Name? = if permit.host is :guest(guest) { state.apartment_of(guest) } else { none }
  save(edit state, permit.id, Visit(permit.host, apartment, goal, permit.invitation, passes, now))
  passes
}

pub type Admission = open(Door) | detour(List<Pass>)

// Uses up a pass that's shown at a panel. If anything ahead has closed since it was issued, or its
// host has been moved, the visitor gets a new route from here, before they go the wrong way.
pub fn show_pass(
  edit state: State,
  building: Building,
  panel: Name,
  code_hash: Hash,
  now: Moment,
) -> Admission {
  claim if succeeds {
    took_pass(old state, state, building, panel, code_hash, now, result)
  }

  // A detour carries over none of the old codes.
  claim if succeeds and result is :detour(passes) {
    every pass in passes { secrets.generate returned pass.code }
  }

  // Every bad pass gets the same refusal, which says nothing about its host, and no good one does.
  claim (fails Refusal.denied) == not is_good_pass(old state, building, panel, code_hash, now)

  // A good pass opens its door, unless the way ahead has closed or no longer leads to its host.
  claim every id: VisitId {
    if (old state).visits.row(id) is some(visit)
        and is_next_pass(visit, building, panel, code_hash, now)
        and (if visit.host is :guest(guest) { state.stays.has_stay(guest, now) })
        and building.area_of_panel(panel) is some(here)
        and goal_now(old state, building, visit) is some(goal)
        and is_way(visit.doors(), building, (old state).closed(), here, goal) {
      succeeds and result is :open(_)
    }
  }

  // No door opens if it's closed, or leads into a closed area.
  claim if succeeds and result is :open(door) {
    not state.closures.has(door.name) and not state.closures.has(door.to)
  }

  var (id, visit) = state.visits.find(it => it.next_code, code_hash) else fail Refusal.denied
  if visit.host is :guest(guest) and not state.stays.is_staying(guest, now) { fail Refusal.denied }
  name = visit.door_for(code_hash, now) else fail Refusal.denied
  door = building.doors.get(name) else fail Refusal.denied
  if door.panel_name() != panel { fail Refusal.denied }

  goal = find_goal(state, building, visit)
  if not can_go_on(visit, building, state.closed(), door.from, goal) {
    permit = Permit {
      id,
      host: visit.host,
      step_free: goal.step_free,
      invitation: visit.invitation,
    }

    return :detour(send_on_way(edit state, building, permit, door.from, goal.area, now))
  }

  visit.use_up(code_hash, now)
  save(edit state, id, visit)
  :open(door)
}

// Returns where a visit leads now, which is after its host if they've been moved.
fn find_goal(state: State, building: Building, visit: Visit) -> Goal {
  claim if succeeds {
    goal_now(state, building, visit) == result
  } else {
    fails Refusal.no_route and goal_now(state, building, visit) is none
  }

  :guest(guest) = visit.host else return visit.goal
  if state.apartment_of(guest) == visit.issued_for() { return visit.goal }
  Goal { ..visit.goal, area: find_host(state, building, visit.host) }
}

// Whether the doors that a visit has left are all still in the plan, and lead to this goal.
fn can_go_on(visit: Visit, building: Building, closed: Set<Name>, start: Name, goal: Goal) -> Bool {
  claim result == is_way(visit.doors(), building, closed, start, goal)

  var ahead = List<Door>()
  for stub in visit.stubs { ahead.push(building.doors.get(stub.door) else return false) }
  routes.is_route(ahead, closed, start, goal)
}

pub spec fn is_good_pass(
  state: State,
  building: Building,
  panel: Name,
  code_hash: Hash,
  now: Moment,
) -> Bool {
  any id: VisitId {
    state.visits.row(id) is some(visit)
      and is_next_pass(visit, building, panel, code_hash, now)
      and (if visit.host is :guest(guest) { state.stays.has_stay(guest, now) })
  }
}

// The code was the next pass of one visit, whose host is still staying, and the others are left
// alone. Its door opens if the whole way from here to that host is open, and otherwise it's swapped
// for one that is.
pub spec fn took_pass(
  before: State,
  after: State,
  building: Building,
  panel: Name,
  code_hash: Hash,
  now: Moment,
  admission: Admission,
) -> Bool {
  any id: VisitId {
    before.visits.row(id) is some(visit)
      and is_next_pass(visit, building, panel, code_hash, now)
      and (if visit.host is :guest(guest) { before.stays.has_stay(guest, now) })
      and after.visits.differs_only_at(before.visits, id)
      and building.area_of_panel(panel) is some(here)
      and goal_now(before, building, visit) is some(goal)
      and match admission {
        :open(door) => has_moved_on(visit, after.visits.row(id), door, now)
          and is_way(visit.doors(), building, before.closed(), here, goal)
        :detour(passes) => is_saved(after, id, visit.host, goal, visit.invitation, passes, now)
          and is_way(doors_of(passes), building, before.closed(), here, goal)
          and not is_way(visit.doors(), building, before.closed(), here, goal)
      }
  }
}

// The code is the visit's next, this is its door's panel, and its three minutes aren't up.
spec fn is_next_pass(
  visit: Visit,
  building: Building,
  panel: Name,
  code_hash: Hash,
  now: Moment,
) -> Bool {
  visit.stubs.first() is some(next)
    and next.code_hash == code_hash
    and building.doors.get(next.door) is some(door)
    and door.panel_name() == panel
    and visit.since <= now < visit.since + 3m
}

// The door that opens is the next one, and suits the visitor. Then just that door's code is gone,
// and the visit keeps its host, goal and invitation.
spec fn has_moved_on(before: Visit, after: Visit?, door: Door, now: Moment) -> Bool {
  used = before.stubs.first() else return false
  if door.name != used.door or (before.goal.step_free and not door.step_free) { return false }

  unused = before.stubs.filter(stub => stub.code_hash != used.code_hash)
  left = after else return unused.is_empty()
  (left.host, left.goal, left.invitation) == (before.host, before.goal, before.invitation)
    and left.issued_for() == before.issued_for()
    and left.since == now
    and left.stubs == unused
}

// Cancels the passes that are left of a visit that this host approved or invited.
pub fn revoke(edit state: State, host: Host, id: VisitId) {
  claim succeeds == ((old state).visits.row(id)?.host == host)
  claim if succeeds { state.visits.row(id) is none } else { identical(state, old state) }
  claim state.visits.differs_only_at(old state.visits, id)

  if state.visits.get(id)?.host != host { fail Refusal.no_such_visit }
  state.visits.remove(id)
}

// Withdraws a guest's invitation, and cancels the passes that are left of the visits that came from
// it. Those can outlast the invitation.
pub fn withdraw(edit state: State, guest: Guest, invitation: InvitationId, now: Moment) {
  claim succeeds == can_withdraw(old state, guest, invitation, now)
  claim has_withdrawn(old state, state, guest, invitation)

  var had_effect = state.invitations.remove(guest, invitation, now)
  spec was_live = had_effect
  rows = state.visits.all_with_key(it => it.invitation, invitation).to_list()
  for done, (id, visit) in rows {
    invariant every other: VisitId {
      state.visits.row(other) == (old state).visits.row(other)
        or (state.visits.row(other) is none
          and (old state).visits.row(other) is some(was)
          and came_from(was, guest, invitation))
    }

    invariant every i in 0..done {
      if rows[i].1.host == :guest(guest) { state.visits.row(rows[i].0) is none }
    }

    invariant had_effect
      == (was_live or any i in 0..done {
        rows[i].1.host == :guest(guest) and not rows[i].1.has_expired(now)
      })

    if visit.host != :guest(guest) { continue }

    // One that has expired goes too, since a clock that's put right could bring it back.
    state.visits.remove(id)
    if not visit.has_expired(now) { had_effect = true }
  }

  if not had_effect { fail Refusal.no_such_invitation }
}

// The invitation is this guest's, and it's live or one of its visits is under way.
pub spec fn can_withdraw(state: State, guest: Guest, id: InvitationId, now: Moment) -> Bool {
  (state.invitations.row(id) is some(invitation)
      and invitation.guest == guest
      and now < invitation.terms.until)
    or any visit_id: VisitId {
      state.visits.row(visit_id) is some(visit)
        and came_from(visit, guest, id)
        and visit.since <= now < visit.since + 3m
    }
}

// Whatever this guest had of the invitation and its visits is gone, and nothing else is.
pub spec fn has_withdrawn(before: State, after: State, guest: Guest, id: InvitationId) -> Bool {
  after.invitations.differ_only_at(before.invitations, id)
    and after.invitations.row(id)
      == (if before.invitations.row(id)?.guest == guest {
        none
      } else {
        before.invitations.row(id)
      })
    and every visit_id: VisitId {
      if before.visits.row(visit_id) is some(visit) and came_from(visit, guest, id) {
        after.visits.row(visit_id) is none
      } else {
        after.visits.row(visit_id) == before.visits.row(visit_id)
      }
    }
}

spec fn came_from(visit: Visit, guest: Guest, id: InvitationId) -> Bool {
  visit.host == :guest(guest) and visit.invitation == id
}

fn save(edit state: State, id: VisitId, take visit: Visit) {
  if visit.stubs.is_empty() { state.visits.remove(id) } else { state.visits.put(id, visit) }
}
