// Lets a host take back a visit or an invitation.
import ./invitations { InvitationId }
import ./refusal { Refusal }
import ./state { State }
import ./stays { Guest }
import ./visits { Host, Visit, VisitId }

// Cancels the passes that are left of a visit that this host approved or invited.
pub fn revoke(edit state: State, host: Host, id: VisitId) {
  claim succeeds == ((old state).visits.row(id)?.host == host)
  claim if succeeds { state.visits.row(id) is none } else { identical(state, old state) }
  claim state.visits.differs_only_at(old state.visits, id)

  if state.visits.get(id)?.host != host { fail Refusal.no_such_visit }
  state.visits.remove(id)
}

// Withdraws a guest's invitation, and cancels the passes that are left of the visits that came from
// it. Those can outlast the invitation.
pub fn withdraw(edit state: State, guest: Guest, invitation: InvitationId, now: Moment) {
  claim succeeds == can_withdraw(old state, guest, invitation, now)
  claim has_withdrawn(old state, state, guest, invitation)

  var had_effect = state.invitations.remove(guest, invitation, now)
  spec was_live = had_effect
  rows = state.visits.all_with_key(it => it.invitation, invitation).to_list()
  for done, (id, visit) in rows {
    invariant every other: VisitId {
      state.visits.row(other) == (old state).visits.row(other)
        or (state.visits.row(other) is none
          and (old state).visits.row(other) is some(was)
          and came_from(was, guest, invitation))
    }

    invariant every i in 0..done {
      if rows[i].1.host == :guest(guest) { state.visits.row(rows[i].0) is none }
    }

    invariant had_effect
      == (was_live or any i in 0..done {
        rows[i].1.host == :guest(guest) and not rows[i].1.has_expired(now)
      })

    if visit.host != :guest(guest) { continue }

    // One that has expired goes too, since a clock that's put right could bring it back.
    state.visits.remove(id)
    if not visit.has_expired(now) { had_effect = true }
  }

  if not had_effect { fail Refusal.no_such_invitation }
}

// ## What the claims mean

// The invitation is this guest's, and it's live or one of its visits is under way.
pub spec fn can_withdraw(state: State, guest: Guest, id: InvitationId, now: Moment) -> Bool {
  (state.invitations.row(id) is some(invitation)
      and invitation.guest == guest
      and now < invitation.terms.until)
    or any visit_id: VisitId {
      state.visits.row(visit_id) is some(visit)
        and came_from(visit, guest, id)
        and visit.since <= now < visit.since + 3m
    }
}

// Whatever this guest had of the invitation and its visits is gone, and nothing else is.
pub spec fn has_withdrawn(before: State, after: State, guest: Guest, id: InvitationId) -> Bool {
  after.invitations.differ_only_at(before.invitations, id)
    and after.invitations.row(id)
      == (if before.invitations.row(id)?.guest == guest {
        none
      } else {
        before.invitations.row(id)
      })
    and every visit_id: VisitId {
      if before.visits.row(visit_id) is some(visit) and came_from(visit, guest, id) {
        after.visits.row(visit_id) is none
      } else {
        after.visits.row(visit_id) == before.visits.row(visit_id)
      }
    }
}

spec fn came_from(visit: Visit, guest: Guest, id: InvitationId) -> Bool {
  visit.host == :guest(guest) and visit.invitation == id
}
