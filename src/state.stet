// The state that all connections share.
import server/saved_state
import server/store
import ./calls { Call, CallId, Callee }
import ./invitations { InvitationId, Invitations }
import ./names { Name }
import ./refusal { Goodbye }
import ./sessions { Party, SessionId, Sessions }
import ./stays { Guest, Stays }
import ./visits { Host, Visit, Visits }

pub data CallIndexes { participant: store.Index<SessionId>, ringing_at: store.Index<Text> }

pub CallIndexes is store.Indexes<CallId, Call> {
  fn add_keys(edit self, _id: CallId, call: Call) {
    claim every session: SessionId {
      @participant.has(session)
        == ((old @participant).has(session) or call.participants().has(session))
    }

    for session in call.participants() { @participant.add(session) }
    if call.ringing_at() is some(callee) { @ringing_at.add(callee.key()) }
  }
}

pub data State {
  stays: Stays = Stays(),
  closures: store.Table<Name, Moment> = store.Table(),  // When each door or area was closed.
  visits: Visits = store.Table(),
  invitations: Invitations = Invitations(),
  sessions: Sessions = Sessions(),
  calls: store.Table<CallId, Call, store.Unsaved, CallIndexes> = store.Table(),
}

pub State is store.Tables

pub const database = saved_state.Database<State>.new()

pub State is saved_state.Stored {
  fn rules(before: State, after: State, edit tx: saved_state.Tx) {
    kept_numbers =
      tx.keeps_rule("no stay's number is used again", after.stays.reuses_no_number(before.stays))
    proved require kept_numbers

    kept_ends = tx.keeps_rule(
      "a stay that has run out isn't edited",
      after.stays.edits_no_ended_stay(before.stays, tx.now),
    )
    proved require kept_ends

    // These say what those rules are for: no change brings back a guest whose stay is over.
    if not tx.skips_proof {
      proved require stays.readmits_nobody(before.stays, after.stays)
      proved require stays.revives_nobody(before.stays, after.stays, tx.now)
    }

    kept_places = tx.keeps_rule(
      "nobody is given an apartment that has a guest",
      after.stays.displaces_nobody(before.stays, tx.now),
    )
    proved require kept_places

    kept_lengths =
      tx.keeps_rule("a stay that's moved keeps its end", after.stays.moves_keep_ends(before.stays))
    proved require kept_lengths

    kept_parties = tx.keeps_rule(
      "a session never comes to speak for someone else",
      after.sessions.changes_no_party(before.sessions),
    )
    proved require kept_parties

    kept_approvals = tx.keeps_rule(
      "a visit begins only as its host ends its call, or as its invitation loses a use",
      begins_only_allowed_visits(before, after, tx.now),
    )
    proved require kept_approvals

    kept_visits = tx.keeps_rule(
      "a visit keeps its host and invitation, leaves its goal only to follow a move, and isn't revived",
      edits_only_live_visits(before, after, tx.now),
    )
    proved require kept_visits

    kept_terms = tx.keeps_rule(
      "an invitation is made during its stay, and only ever loses a use",
      after.invitations.only_lose_uses(before.invitations, before.stays, tx.now),
    )
    proved require kept_terms

    // This one can't be proved, since a random code might equal an old one.
    tx.guard_rule(
      "passes are used in order, or all replaced",
      uses_or_replaces_passes(before, after),
    )
  }
}

// A visit takes away the call or the use that it came from, so one that has ended can't be put
// back.
fn begins_only_allowed_visits(before: State, after: State, now: Moment) -> Bool {
  after.visits.all_changes(before.visits, (id, old_visit, new_visit) => {
    (none, some(visit)) = (old_visit, new_visit) else return true
    before.can_host(visit.host, now) and match visit.invitation {
      none => ends_call(before, after, id, visit.host)
      some(invitation) => spends_use(before, after, invitation, visit, now)
    }
  })
}

fn ends_call(before: State, after: State, id: CallId, host: Host) -> Bool {
  call = before.calls.get(id) else return false
  was_asked = match call.stage {
    :ringing => before.party_at(call.callee) == host.party()
    :talking(answerer) => before.sessions.party_of(answerer) == host.party()
    :declined | :over => false
  }

  was_asked and not after.calls.has(id)
}

fn spends_use(before: State, after: State, id: InvitationId, visit: Visit, now: Moment) -> Bool {
  invitation = before.invitations.get(id) else return false
  visit.host == :guest(invitation.guest)
    and invitation.terms.from <= now < invitation.terms.until
    and (visit.goal.step_free or not invitation.terms.step_free)
    and after.invitations.get(id) == invitation.after_use()
    and after.visits.count_by(it => it.invitation, id)
      <= before.visits.count_by(it => it.invitation, id) + 1
}

fn edits_only_live_visits(before: State, after: State, now: Moment) -> Bool {
  after.visits.all_changes(before.visits, (_, old_visit, new_visit) => {
    (some(was), some(visit)) = (old_visit, new_visit) else return true
    keeps_goal = (visit.goal, visit.issued_for()) == (was.goal, was.issued_for())
    follows_move = visit.issued_for() != was.issued_for()
      and was.host is :guest(guest)
      and visit.issued_for() == before.apartment_of(guest)
      and visit.goal.step_free == was.goal.step_free
    (visit.host, visit.invitation) == (was.host, was.invitation)
      and (keeps_goal or follows_move)
      and visit.since == now
      and not was.has_expired(now)
      and before.can_host(was.host, now)
  })
}

fn uses_or_replaces_passes(before: State, after: State) -> Bool {
  after.visits.all_changes(before.visits, (_, old_visit, new_visit) => {
    (some(was), some(visit)) = (old_visit, new_visit) else return true
    (not was.stubs.is_empty() and visit.stubs == was.stubs[1..])
      or was.stubs.all(gone => visit.stubs.all(stub => stub.code_hash != gone.code_hash))
  })
}

fn State.can_host(self, host: Host, now: Moment) -> Bool {
  if host is :guest(guest) { @stays.is_staying(guest, now) } else { true }
}

// Returns whose devices a call rings, which is nobody's in an empty apartment.
pub fn State.party_at(self, callee: Callee) -> Party? {
  match callee {
    :apartment(name) => :guest(try @stays.guest_in(name))
    :desk => :desk
  }
}

// Returns where a guest is now. They have to be staying.
pub fn State.apartment_of(self, guest: Guest) -> Name {
  @stays.apartment_of(guest) else panic("a guest who is staying has an apartment")
}

// Returns where a host takes calls.
pub fn State.place_of(self, host: Host) -> Callee {
  match host {
    :guest(guest) => :apartment(@apartment_of(guest))
    :desk => :desk
  }
}

pub proof fn new_state_is_numbered() { claim State {}.stays.is_numbered() }

pub fn State.closed(self) -> Set<Name> {
  claim every place: Name { result.has(place) == @closures.has(place) }

  Set.of(@closures.all().keys())
}

pub spec fn State.saves_same_as(self, other: State) -> Bool {
  identical(@stays, other.stays)
    and identical(@closures, other.closures)
    and identical(@visits, other.visits)
    and identical(@invitations, other.invitations)
}

pub spec fn State.is_former_guest(self, session: SessionId, now: Moment) -> Bool {
  @sessions.party_of(session) is some(:guest(guest)) and not @stays.has_stay(guest, now)
}

// Returns who a session speaks for now. A connection can outlast a stay, so this is asked before
// every request and every delivery.
pub fn State.identify(self, session: SessionId, now: Moment) -> Party fails Goodbye {
  claim if @is_former_guest(session, now) { fails }
  claim if succeeds and result is :guest(guest) { @stays.has_stay(guest, now) }

  party = @sessions.signed_in_as(session)
  if party is :guest(guest) and not @stays.is_staying(guest, now) { fail Goodbye.checked_out }
  party
}
