// Lets in a visitor who shows an invitation.
import ./admission { Permit, goal_of, is_saved }
import ./building { Building }
import ./invitations { Invitation, InvitationId, Terms }
import ./names { Name }
import ./refusal { Refusal }
import ./routes
import ./secrets { Hash }
import ./sessions { SessionId }
import ./state { State }
import ./visits { Pass, VisitId, doors_of }

pub data Arrival { visit: VisitId, passes: List<Pass> }

// Spends one use of an invitation that's shown at a panel, begins its visit, and tells its guest.
pub fn enter(
  edit state: State,
  building: Building,
  panel: Name,
  code_hash: Hash,
  step_free: Bool,
  now: Moment,
) -> Arrival {
  claim if succeeds {
    took_invitation(old state, state, building, panel, code_hash, step_free, now, result)
  }

  claim if succeeds {
    every pass in result.passes { secrets.generate returned pass.code }
  }

  // Every bad code gets the same refusal, whatever is closed, and no good one does.
  claim (fails Refusal.denied) == not is_good_invitation(old state, code_hash, now)

  // A refusal spends nothing, and tells nobody.
  claim if fails { identical(state, old state) }

  // This comes before the route, so that what's closed can't tell one bad code from another.
  (id, invitation) = state.invitations.with_code(code_hash) else fail Refusal.denied
  if not invitation.admits(state.stays, now) { fail Refusal.denied }

  permit = Permit {
    id: secrets.new_id(),
    host: :guest(invitation.guest),
    step_free: step_free or invitation.terms.step_free,
    invitation: id,
  }

  passes = admission.admit(edit state, building, permit, panel, now)
  state.invitations.spend_use(id)
  state.sessions.tell_party(permit.host.party(), :arrived(id, permit.id, panel))
  Arrival { visit: permit.id, passes }
}

// ## What the claims mean

pub spec fn is_good_invitation(state: State, code_hash: Hash, now: Moment) -> Bool {
  any id: InvitationId {
    state.invitations.row(id) is some(invitation)
      and is_open_for(invitation, code_hash, now)
      and state.stays.has_stay(invitation.guest, now)
  }
}

// This is the invitation's code, and its window is open.
spec fn is_open_for(invitation: Invitation, code_hash: Hash, now: Moment) -> Bool {
  invitation.code_hash == code_hash and invitation.terms.from <= now < invitation.terms.until
}

// The code was good for one invitation, which has lost one use. One new visit leads from this panel
// to that guest, without steps if either asked for that. Nobody else is told anything.
pub spec fn took_invitation(
  before: State,
  after: State,
  building: Building,
  panel: Name,
  code_hash: Hash,
  step_free: Bool,
  now: Moment,
  arrival: Arrival,
) -> Bool {
  any id: InvitationId {
    before.invitations.row(id) is some(invitation)
      and is_open_for(invitation, code_hash, now)
      and before.stays.has_stay(invitation.guest, now)
      and has_lost_use(invitation, after.invitations.row(id))
      and after.invitations.differ_only_at(before.invitations, id)
      and building.area_of_panel(panel) is some(start)
      and goal_of(
        before,
        building,
        :guest(invitation.guest),
        step_free or invitation.terms.step_free,
      ) is some(goal)
      and routes.is_way(doors_of(arrival.passes), building, before.closed(), start, goal)
      and before.visits.row(arrival.visit) is none
      and is_saved(after, arrival.visit, :guest(invitation.guest), goal, id, arrival.passes, now)
      and after.visits.differs_only_at(before.visits, arrival.visit)
      and every session: SessionId {
        before.sessions.party_of(session) == :guest(invitation.guest)
          or after.sessions.agrees_on(before.sessions, session)
      }
  }
}

// An invitation goes with its last use.
spec fn has_lost_use(before: Invitation, after: Invitation?) -> Bool {
  left = after else return before.terms.uses == 1
  left.terms.uses == before.terms.uses - 1
    and left == Invitation { ..before, terms: Terms { ..before.terms, uses: left.terms.uses } }
}
