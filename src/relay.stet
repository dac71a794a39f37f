// What the relay does for a session. Nothing here waits. Each function edits a draft of the State,
// which is dropped if the function fails.
import ./arrivals { Arrival }
import ./building { Building }
import ./calls { CallId }
import ./cancellations
import ./desk
import ./doorkeeper { Verdict }
import ./invitations { InvitationId }
import ./names { Name }
import ./privacy { is_hidden }
import ./protocol { Notice, Request }
import ./refusal { Refusal }
import ./secrets
import ./sessions { Party, SessionId }
import ./state { State }
import ./switchboard
import ./visits { Host }
import ./stays { Guest }

// Returns the reply.
pub fn join(edit state: State, session: SessionId, party: Party, now: Moment) -> Text {
  // A guest whose stay is over can't sign in, and a session speaks for whoever did.
  claim if party is :guest(guest) and not (old state).stays.has_stay(guest, now) { fails }
  claim if succeeds { state.sessions.party_of(session) == party }
  claim state.saves_same_as(old state)
  claim if party is not :panel(_) { is_hidden(old state, state) }

  state.sessions.open(session, party)
  match state.identify(session, now) {
    :panel(name) => "OK {name}"
    :guest(guest) => {
      apartment = state.apartment_of(guest)
      switchboard.ring_newcomer(edit state, session, :apartment(apartment))
      "OK {apartment}"
    }
    :desk => {
      switchboard.ring_newcomer(edit state, session, :desk)
      "OK desk"
    }
  }
}

pub fn leave(edit state: State, session: SessionId) {
  claim state.saves_same_as(old state)
  claim if not privacy.is_panel(old state, session)
      and not privacy.is_in_a_call(old state, session) {
    is_hidden(old state, state)
  }

  switchboard.hang_up_all(edit state, session)
  state.sessions.close(session)
}

// Carries out a request, and returns the reply. Its claims are under the same headings as the rules
// in README.md's "What's proved".
pub fn run(
  edit state: State,
  building: Building,
  session: SessionId,
  request: Request,
  now: Moment,
) -> Text {
  // ## Former guests

  // A guest whose stay is over can do nothing.
  claim if (old state).is_former_guest(session, now) { fails and identical(state, old state) }

  // ## Who may do what

  // A command is refused as not allowed just when it's for another kind of device.
  claim if (old state).sessions.party_of(session) is some(party) {
    if may_send(party, request) {
      never fails Refusal.not_allowed
    } else {
      fails and identical(state, old state)
    }
  }

  // A request never changes who a connection speaks for.
  claim state.sessions.has_same_parties(old state.sessions)

  // Only a device that a call is ringing can pick it up or decline it.
  claim if succeeds and request is :answer(id) | :decline(id) { is_rung_by(old state, session, id) }

  // Only a call's two ends can speak on it or hang it up.
  claim if succeeds and request is :say(id, _) | :hang_up(id) {
    (old state).calls.row(id) is some(call)
      and (call.visitor == session or call.stage == :talking(session))
  }

  // ## Passes

  // Nobody else's approval is accepted, and a host is never told that their own call isn't theirs.
  claim if request is :approve(approval) and (old state).sessions.party_of(session) is some(party) {
    if not switchboard.may_approve(old state, session, party, approval.id) {
      fails
    } else if (old state).sessions.goodbye_of(session) is none
        and not (old state).is_former_guest(session, now) {
      succeeds or fails Refusal.no_route
    }
  }

  // A device approves only in its own name, and only what it asked to.
  claim before switchboard.approve(_, _, approver, host, approval, _) {
    approver == session
      and (old state).sessions.party_of(session) == party_of(host)
      and request == :approve(approval)
  }

  // No reply but one to `PASS` unlocks a door.
  claim if succeeds and result.starts_with("OPEN") { request is :show_pass(_) }

  // That reply is only given for a good pass, at that door's own panel.
  claim if succeeds and request is :show_pass(code) {
    (old state).sessions.party_of(session) is some(:panel(panel))
      and answers_pass(old state, state, building, panel, code, now, result)
  }

  // Only its own host can revoke a visit, and that removes all of its passes and no others.
  claim if succeeds and request is :revoke(id) {
    (old state).visits.row(id) is some(visit)
      and (old state).sessions.party_of(session) == party_of(visit.host)
      and state.visits.row(id) is none
      and state.visits.differs_only_at(old state.visits, id)
  }

  // No other request touches a pass.
  claim if request is not :approve(_) | :revoke(_) | :show_pass(_) | :enter(_, _) | :withdraw(_) {
    identical(state.visits, old state.visits)
  }

  // ## Invitations

  // A new invitation is its sender's, on their terms, with the newly drawn code that they're given.
  claim if succeeds and request is :invite(terms) {
    any secrets.generate() returned code {
      any id: InvitationId {
        (old state).invitations.row(id) is none
          and state.invitations.row(id) is some(made)
          and (old state).sessions.party_of(session) == :guest(made.guest)
          and (made.terms, made.code_hash) == (terms, secrets.hash(code))
          and state.invitations.differ_only_at(old state.invitations, id)
          and result == "OK {id} {code}"
      }
    }
  }

  // An arrival spends one use of a good invitation, and the reply has its visit's passes.
  claim if succeeds and request is :enter(code, step_free) {
    (old state).sessions.party_of(session) is some(:panel(panel))
      and answers_invitation(old state, state, building, panel, code, step_free, now, result)
  }

  // A panel's bad invitation is denied, whatever is closed, and no good one is.
  claim if request is :enter(code, _)
      and privacy.is_panel(old state, session)
      and (old state).sessions.goodbye_of(session) is none {
    (fails Refusal.denied) == not arrivals.is_good_invitation(old state, secrets.hash(code), now)
  }

  // A withdrawal removes its sender's invitation and their visits from it, and nothing else.
  claim if succeeds and request is :withdraw(id) {
    (old state).sessions.party_of(session) is some(:guest(guest))
      and cancellations.can_withdraw(old state, guest, id, now)
      and cancellations.has_withdrawn(old state, state, guest, id)
  }

  // No other request touches an invitation.
  claim if request is not :invite(_) | :withdraw(_) | :enter(_, _) {
    identical(state.invitations, old state.invitations)
  }

  // ## Stays, moves and closures

  // No request but the desk's changes a stay or a closure.
  claim if request is not :manage(_) {
    identical(state.stays, old state.stays) and identical(state.closures, old state.closures)
  }

  // After a checkout, that guest isn't staying at any time.
  claim if succeeds and request is :manage(:check_out(apartment)) {
    every guest: Guest, time: Moment {
      (old state).stays.apartment_of(guest) != apartment or not state.stays.has_stay(guest, time)
    }
  }

  // A stay lasts no longer than the desk has said.
  claim if succeeds
      and request is :manage(:check_in(apartment, until) | :change_end(apartment, until)) {
    every guest: Guest, time: Moment {
      if state.stays.apartment_of(guest) == apartment and state.stays.has_stay(guest, time) {
        time < until
      }
    }
  }

  // A move changes just that guest's apartment, and nobody else is told.
  claim if succeeds and request is :manage(:move_guest(from, to)) {
    stays.has_moved(old state.stays, state.stays, from, to)
      and stays.keeps_every_stay(old state.stays, state.stays, now)
      and tells_only_guest_in(old state, state, from)
  }

  // The desk's move is refused for these reasons, in this order, and for no other.
  claim if request is :manage(:move_guest(from, to))
      and (old state).sessions.party_of(session) == :desk
      and (old state).sessions.goodbye_of(session) is none {
    if building.area_of_apartment(to) is none {
      fails Refusal.no_such_apartment
    } else if not (old state).stays.is_occupied(from, now) {
      fails Refusal.vacant
    } else if (old state).stays.is_occupied(to, now) {
      fails Refusal.occupied
    } else {
      succeeds
    }
  }

  // A place that the desk closes is closed.
  claim if succeeds and request is :manage(:close(place)) { state.closures.has(place) }

  // It stays closed until the desk reopens it.
  claim every place: Name {
    if (old state).closures.has(place) and request != :manage(:reopen(place)) {
      state.closures.has(place)
    }
  }

  // ## Whether an apartment is empty

  // Visitors see nothing of any request but these.
  claim if succeeds
      and request is not :call(_) | :answer(_) | :say(_, _) | :hang_up(_) | :approve(_) {
    is_hidden(old state, state)
  }

  // ## The code

  match (state.identify(session, now), request) {
    (_, :ping) => {}
    (_, :say(id, speech)) => switchboard.say(edit state, session, id, speech)
    (_, :hang_up(id)) => switchboard.hang_up(edit state, session, id)
    (:desk, :manage(management)) => return desk.run(edit state, building, management, now)
    (:desk, _) => return run_for_host(edit state, building, session, :desk, request, now)
    (:guest(guest), _) => return run_for_guest(edit state, building, session, guest, request, now)
    (:panel(panel), _) => return run_for_panel(edit state, building, session, panel, request, now)
  }

  "OK"
}

fn run_for_panel(
  edit state: State,
  building: Building,
  session: SessionId,
  panel: Name,
  request: Request,
  now: Moment,
) -> Text {
  claim if succeeds and request is not :show_pass(_) { not result.starts_with("OPEN") }
  claim if succeeds and request is :show_pass(code) {
    answers_pass(old state, state, building, panel, code, now, result)
  }

  claim state.sessions.has_same_parties(old state.sessions)
  claim if request is :call(_) | :show_pass(_) | :enter(_, _) {
    never fails Refusal.not_allowed
  } else {
    fails and identical(state, old state)
  }

  match request {
    :call(dial) => {
      if dial.callee is :apartment(name) and building.area_of_apartment(name) is none {
        fail Refusal.no_such_apartment
      }

      "OK {switchboard.place_call(edit state, session, panel, dial, now)}"
    }
    :show_pass(code) => match doorkeeper.show_pass(
      edit state,
      building,
      panel,
      secrets.hash(code),
      now,
    ) {
      :open(door) => "OPEN {door.name}"
      :detour(passes) => protocol.pass_listing("DETOUR", passes)
    }
    :enter(code, step_free) => {
      arrival = arrivals.enter(edit state, building, panel, secrets.hash(code), step_free, now)
      protocol.arrival_listing(arrival.visit, arrival.passes)
    }
    else => fail Refusal.not_allowed
  }
}

fn run_for_guest(
  edit state: State,
  building: Building,
  session: SessionId,
  guest: Guest,
  request: Request,
  now: Moment,
) -> Text {
  claim if succeeds { not result.starts_with("OPEN") }
  claim state.sessions.has_same_parties(old state.sessions)
  claim if may_send(:guest(guest), request) and request is not :ping | :say(_, _) | :hang_up(_) {
    never fails Refusal.not_allowed
  } else {
    fails and identical(state, old state)
  }

  match request {
    :invite(terms) => {
      code = secrets.generate()
      "OK {state.invitations.add(guest, terms, secrets.hash(code), now)} {code}"
    }
    :list_invitations => {
      live = state.invitations.list(guest, now)
      protocol.listing("OK", live.map(((id, kept)) => protocol.describe_invitation(id, kept.terms)))
    }
    :withdraw(id) => {
      cancellations.withdraw(edit state, guest, id, now)
      "OK"
    }
    else => run_for_host(edit state, building, session, :guest(guest), request, now)
  }
}

fn run_for_host(
  edit state: State,
  building: Building,
  session: SessionId,
  host: Host,
  request: Request,
  now: Moment,
) -> Text {
  claim if succeeds { not result.starts_with("OPEN") }
  claim state.sessions.has_same_parties(old state.sessions)
  claim if request is :answer(_) | :decline(_) | :revoke(_) | :approve(_) {
    never fails Refusal.not_allowed
  } else {
    fails and identical(state, old state)
  }

  match request {
    :answer(id) => switchboard.answer(edit state, session, host, id, now)
    :decline(id) => switchboard.decline(edit state, host, id)
    :revoke(id) => cancellations.revoke(edit state, host, id)
    :approve(approval) => {
      doors = switchboard.approve(edit state, building, session, host, approval, now)
      return protocol.listing("OK", doors)
    }
    else => fail Refusal.not_allowed
  }

  "OK"
}

// Whether the session has been dismissed, or its guest has left.
pub fn is_over(state: State, session: SessionId, now: Moment) -> Bool {
  _ = state.identify(session, now) catch _ { return true }
  false
}

// Whether the session has something to be told without having asked.
pub fn has_news(state: State, session: SessionId, now: Moment) -> Bool {
  is_over(state, session, now) or state.sessions.unread_count(session) > 0
}

// Every notice leaves through here, so one that was queued before a checkout is never sent after
// it.
pub fn collect_news(edit state: State, session: SessionId, now: Moment) -> List<Notice> {
  claim if (old state).is_former_guest(session, now) { fails }
  claim state.saves_same_as(old state)
  claim if not privacy.is_panel(old state, session) { is_hidden(old state, state) }

  _ = state.identify(session, now)
  state.sessions.take_notices(session)
}

// ## What the claims mean

// This is the table in PROTOCOL.md.
spec fn may_send(party: Party, request: Request) -> Bool {
  match request {
    :ping | :say(_, _) | :hang_up(_) => true
    :call(_) | :show_pass(_) | :enter(_, _) => party is :panel(_)
    :answer(_) | :decline(_) | :approve(_) | :revoke(_) => party is :guest(_) | :desk
    :invite(_) | :list_invitations | :withdraw(_) => party is :guest(_)
    :manage(_) => party is :desk
  }
}

spec fn answers_pass(
  before: State,
  after: State,
  building: Building,
  panel: Name,
  code: Str,
  now: Moment,
  reply: Str,
) -> Bool {
  any verdict: Verdict {
    doorkeeper.took_pass(before, after, building, panel, secrets.hash(code), now, verdict)
      and match verdict {
        :open(door) => reply == "OPEN {door.name}"
        :detour(passes) => reply == protocol.pass_listing("DETOUR", passes)
      }
  }
}

spec fn party_of(host: Host) -> Party {
  match host {
    :guest(guest) => :guest(guest)
    :desk => :desk
  }
}

spec fn answers_invitation(
  before: State,
  after: State,
  building: Building,
  panel: Name,
  code: Str,
  step_free: Bool,
  now: Moment,
  reply: Str,
) -> Bool {
  any arrival: Arrival {
    arrivals.took_invitation(
      before,
      after,
      building,
      panel,
      secrets.hash(code),
      step_free,
      now,
      arrival,
    ) and reply == protocol.arrival_listing(arrival.visit, arrival.passes)
  }
}

spec fn is_rung_by(state: State, session: SessionId, id: CallId) -> Bool {
  state.calls.row(id) is some(call)
    and call.stage is :ringing
    and match (state.sessions.party_of(session), call.callee) {
      (some(:guest(guest)), :apartment(name)) => state.stays.guest_in(name) == guest
      (some(:desk), :desk) => true
      else => false
    }
}

spec fn tells_only_guest_in(before: State, after: State, apartment: Name) -> Bool {
  every session: SessionId {
    (before.sessions.party_of(session) is some(:guest(guest))
        and before.stays.guest_in(apartment) == guest)
      or after.sessions.agrees_on(before.sessions, session)
  }
}
