// Begins a visit that its host has allowed, by finding a route and issuing its passes.
import ./building { Building }
import ./invitations { InvitationId }
import ./names { Name }
import ./refusal { Refusal }
import ./routes { Goal }
import ./secrets
import ./state { State }
import ./visits { Host, Pass, Visit, VisitId, doors_of }

// The visit that a host has allowed, by approving a call or by an invitation.
pub data Permit { id: VisitId, host: Host, step_free: Bool, invitation: InvitationId? = none }

// Begins a visit from this panel, and returns its passes.
pub fn admit(
  edit state: State,
  building: Building,
  permit: Permit,
  panel: Name,
  now: Moment,
) -> List<Pass> {
  // The passes lead from the visitor's panel to the host, and the visit has just those.
  claim if succeeds {
    building.area_of_panel(panel) is some(start)
      and goal_of(state, building, permit.host, permit.step_free) is some(goal)
      and routes.is_way(doors_of(result), building, state.closed(), start, goal)
      and is_saved(state, permit.id, permit.host, goal, permit.invitation, result, now)
  }

  claim if succeeds {
    every pass in result { secrets.generate returned pass.code }
  }

  claim state.visits.differs_only_at(old state.visits, permit.id)
  claim succeeds or fails Refusal.no_route

  if state.visits.has(permit.id) { panic("an id is random, so no other visit has it") }

  end = find_host(state, building, permit.host)
  start = building.area_of_panel(panel) else panic("a panel that signs in is in the plan")
  send_on_way(edit state, building, permit, start, end, now)
}

// Returns the area where a host is now. A stay can outlast the plan that had its apartment.
pub fn find_host(state: State, building: Building, host: Host) -> Name {
  match host {
    :guest(guest) =>
      building.area_of_apartment(state.apartment_of(guest)) else fail Refusal.no_route
    :desk => building.front_desk
  }
}

// Issues the passes for a route between two areas, in place of any that the visit had.
pub fn send_on_way(
  edit state: State,
  building: Building,
  permit: Permit,
  start: Name,
  end: Name,
  now: Moment,
) -> List<Pass> {
  spec wanted = Goal { area: end, step_free: permit.step_free }
  claim if succeeds {
    routes.is_way(doors_of(result), building, state.closed(), start, wanted)
  }

  claim if succeeds {
    is_saved(state, permit.id, permit.host, wanted, permit.invitation, result, now)
  }

  claim if succeeds {
    every pass in result { secrets.generate returned pass.code }
  }

  goal = Goal { area: end, step_free: permit.step_free }
  route = routes.find(building, state.closed(), start, goal) else fail Refusal.no_route
  passes = visits.issue_passes(route)
  apartment: Name? = if permit.host is :guest(guest) { state.apartment_of(guest) } else { none }
  visit = Visit(permit.host, apartment, goal, permit.invitation, passes, now)
  visits.save(edit state.visits, permit.id, visit)
  passes
}

// ## What the claims mean

// A visitor goes to their host's own area, which for a guest is where they are now.
pub spec fn goal_of(state: State, building: Building, host: Host, step_free: Bool) -> Goal? {
  match host {
    :guest(guest) => Goal {
      area: try building.area_of_apartment(try state.stays.home_of(guest)),
      step_free,
    }
    :desk => Goal { area: building.front_desk, step_free }
  }
}

// A visit with no doors to pass has no row.
pub spec fn is_saved(
  state: State,
  id: VisitId,
  host: Host,
  goal: Goal,
  invitation: InvitationId?,
  passes: [Pass],
  now: Moment,
) -> Bool {
  visit = state.visits.row(id) else return passes.is_empty()
  (visit.host, visit.goal, visit.invitation, visit.since) == (host, goal, invitation, now)
    and match host {
      :guest(guest) => state.stays.home_of(guest) == visit.issued_for()
      :desk => visit.issued_for() is none
    }
    and visit.has_just(passes)
}
