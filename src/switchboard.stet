// Keeps the calls that are in progress, and tells each device what has happened to them.
import ./admission { Permit }
import ./building { Building }
import ./calls { Call, CallId, Callee, Dial, Progress }
import ./names { Name }
import ./privacy
import ./protocol { Approval, Notice, Speech }
import ./refusal { Refusal }
import ./routes
import ./secrets
import ./sessions { Party, SessionId, Sessions }
import ./state { State }
import ./stays { Guest }
import ./visits { Host }

// Speech is refused well before a session's own limit, so nobody can talk a device off the relay.
const max_unread_for_speech = 256

pub fn place_call(
  edit state: State,
  visitor: SessionId,
  panel: Name,
  dial: Dial,
  now: Moment,
) -> CallId {
  claim fails == privacy.is_in_a_call(old state, visitor)
  claim if succeeds {
    state.calls.row(result) == Call(visitor, panel, dial, now)
      and state.calls.differs_only_at(old state.calls, result)
      and (if privacy.is_panel(old state, visitor) {
        state.sessions.agrees_on(old state.sessions, visitor)
      })
  }

  if state.calls.count_by(it => it.participant, visitor) > 0 { fail Refusal.in_a_call }

  id = secrets.new_id()
  call = Call(visitor, panel, dial, now)
  tell_callee(edit state, dial.callee, ring_notice(id, call))
  state.calls.insert(id, call)
  id
}

pub fn answer(edit state: State, session: SessionId, host: Host, id: CallId, now: Moment) {
  var call = find_call(state, id)
  call.answer(session, state.place_of(host), now)
  publish(edit state, id, call)
}

pub fn decline(edit state: State, host: Host, id: CallId) {
  var call = find_call(state, id)
  call.decline(state.place_of(host))
  publish(edit state, id, call)
}

// Sends the visitor their passes and ends the call. The host is told only which doors they're for.
pub fn approve(
  edit state: State,
  building: Building,
  session: SessionId,
  host: Host,
  approval: Approval,
  now: Moment,
) -> List<Name> {
  // Nobody approves a call that's for someone else, and only a lack of a route stops its own host.
  claim if may_approve(old state, session, host.party(), approval.id) {
    succeeds or fails Refusal.no_route
  } else {
    fails Refusal.no_such_call
  }

  // An approval ends its call, so there can't be a second.
  claim if succeeds { state.calls.row(approval.id) is none }

  // The visit's passes lead from the calling panel to this host, without steps if either end asked
  // for that. They're the ones that the visitor is sent.
  claim if succeeds and (old state).calls.row(approval.id) is some(approved) {
    building.area_of_panel(approved.panel) is some(start)
      and admission.goal_of(
        old state,
        building,
        host,
        approved.dial.step_free or approval.step_free,
      ) is some(goal)
      and routes.is_way(result, building, (old state).closed(), start, goal)
      and any Sessions.tell(_, hearer, notice) returned _ {
        hearer == approved.visitor
          and notice is :passes(_, sent)
          and visits.doors_of(sent) == result
          and admission.is_saved(state, approval.id, host, goal, invitation: none, sent, now)
      }
  }

  claim before Sessions.tell(_, hearer, notice) {
    if notice is :passes(_, _) { (old state).calls.row(approval.id)?.visitor == hearer }
  }

  id = approval.id
  var call = find_call(state, id)
  if not can_approve(state, session, host, call) { fail Refusal.no_such_call }

  permit = Permit { id, host, step_free: call.dial.step_free or approval.step_free }
  passes = admission.admit(edit state, building, permit, call.panel, now)
  state.sessions.tell(call.visitor, :passes(id, passes))
  call.end()
  publish(edit state, id, call)
  passes.map(pass => pass.door)
}

// A call is for whoever it's ringing, until somebody picks it up. Then it's theirs. A stay's
// handsets are all one guest's, but each desk is somebody else.
fn can_approve(state: State, session: SessionId, host: Host, call: Call) -> Bool {
  :talking(answerer) = call.stage else return call.ringing_at() == state.place_of(host)
  answerer == session or (host is :guest(_) and state.sessions.party_of(answerer) == host.party())
}

// This is the rule that claims hold `can_approve` to, so it's written separately. A call is its
// guest's, whichever handset they use. One that a desk has picked up is that desk's.
pub spec fn may_approve(state: State, session: SessionId, party: Party, id: CallId) -> Bool {
  call = state.calls.row(id) else return false
  match (call.stage, party) {
    (:ringing, :guest(guest)) =>
      call.callee is :apartment(name) and state.stays.guest_in(name) == guest
    (:ringing, :desk) => call.callee is :desk
    (:talking(answerer), :guest(_)) =>
      answerer == session or state.sessions.party_of(answerer) == party
    (:talking(answerer), :desk) => answerer == session
    else => false
  }
}

pub fn say(edit state: State, session: SessionId, id: CallId, speech: Speech) {
  hearer = find_call(state, id).other_end(session)
  if state.sessions.unread_count(hearer) >= max_unread_for_speech { fail Refusal.congested }
  state.sessions.tell(hearer, :hear(id, speech))
}

pub fn hang_up(edit state: State, session: SessionId, id: CallId) {
  var call = find_call(state, id)
  if not call.participants().has(session) { fail Refusal.no_such_call }
  call.end()
  publish(edit state, id, call)
}

pub fn hang_up_all(edit state: State, session: SessionId) {
  claim privacy.is_in_a_call(old state, session) or identical(state, old state)

  for (id, call) in state.calls.all_with_key(it => it.participant, session).to_list() {
    prove (old state).calls.row(id) == call
    prove call.participants().has(session)
    var ended = call
    ended.end()
    publish(edit state, id, ended)
  }
}

// Rings a device that has just signed in, for the calls that are already waiting where it is.
pub fn ring_newcomer(edit state: State, session: SessionId, at: Callee) {
  claim identical(state, State { ..old state, sessions: state.sessions })
  claim state.sessions.party_of(session) == (old state).sessions.party_of(session)

  for (id, call) in calls_ringing(state, at) { state.sessions.tell(session, ring_notice(id, call)) }
}

// Tells a guest's handsets that they've been moved. A call stays with the apartment that was
// dialed, so they stop ringing for the old one's, and start for the new one's.
pub fn announce_move(edit state: State, guest: Guest, from: Name, to: Name) {
  claim identical(state, State { ..old state, sessions: state.sessions })
  claim state.sessions.has_same_parties(old state.sessions)
  claim every id: SessionId {
    (old state).sessions.party_of(id) == :guest(guest)
      or state.sessions.agrees_on(old state.sessions, id)
  }

  party = Party.guest(guest)
  state.sessions.tell_party(party, :moved(to))
  for (id, _) in calls_ringing(state, :apartment(from)) {
    state.sessions.tell_party(party, :quiet(id))
  }

  for (id, call) in calls_ringing(state, :apartment(to)) {
    state.sessions.tell_party(party, ring_notice(id, call))
  }
}

fn calls_ringing(state: State, at: Callee) -> List<(CallId, Call)> {
  state.calls.all_with_key(it => it.ringing_at, at.key()).to_list()
}

pub fn time_out_calls(edit state: State, now: Moment) {
  claim state.saves_same_as(old state)
  claim every id: CallId {
    has_ticked((old state).calls.row(id), state.calls.row(id), now)
  }

  claim every visitor: SessionId, id: CallId {
    if privacy.is_waiting_on(old state, visitor, id) {
      has_heard_tick(old state, state, visitor, id, now)
    }
  }

  rows = state.calls.all().to_list()
  for done, (id, call) in rows {
    invariant every other: CallId {
      if (old state).calls.row(other) is none { state.calls.row(other) is none }
    }

    invariant every i in 0..done { has_ticked(rows[i].1, state.calls.row(rows[i].0), now) }
    invariant every i in done..rows.size { state.calls.row(rows[i].0) == rows[i].1 }
    invariant every visitor: SessionId, i: Int {
      if 0 <= i < rows.size and privacy.is_waiting_on(old state, visitor, rows[i].0) {
        if i < done {
          has_heard_tick(old state, state, visitor, rows[i].0, now)
        } else {
          state.sessions.agrees_on(old state.sessions, visitor)
        }
      }
    }

    if not call.is_overdue(now) { continue }
    var timed_out = call
    timed_out.time_out(now)
    publish(edit state, id, timed_out)
  }
}

// A call rings for 30 s, or is talked on for 3 minutes. Then it goes to the desk if it was still
// waiting for an apartment, and otherwise it ends.
spec fn progress_due(call: Call, now: Moment) -> Progress? {
  limit = if call.stage is :talking(_) { 3m } else { 30s }
  if call.since <= now < call.since + limit { return none }
  if call.callee is :apartment(_) and call.stage is :ringing | :declined {
    :transferred
  } else {
    :ended
  }
}

spec fn has_ticked(before: Call?, after: Call?, now: Moment) -> Bool {
  was = before else return after is none
  match progress_due(was, now) {
    none => after == was
    some(:transferred) => after is some(call)
      and (call.visitor, call.panel, call.dial) == (was.visitor, was.panel, was.dial)
      and call.callee is :desk
      and call.stage is :ringing
      and call.since == now
    else => after is none
  }
}

spec fn has_heard_tick(
  before: State,
  after: State,
  visitor: SessionId,
  id: CallId,
  now: Moment,
) -> Bool {
  if before.calls.row(id) is some(call) and progress_due(call, now) is some(progress) {
    after.sessions.has_told(before.sessions, visitor, :progress(id, progress))
  } else {
    after.sessions.agrees_on(before.sessions, visitor)
  }
}

fn find_call(state: State, id: CallId) -> Call {
  state.calls.get(id) else fail Refusal.no_such_call
}

// Stores a call that has changed, and tells each device of any difference that it can see.
fn publish(edit state: State, id: CallId, take after: Call) {
  claim state.sessions.has_same_parties(old state.sessions)
  claim state.calls.differs_only_at(old state.calls, id)
  claim state.calls.row(id) == if after.stage is :over { none } else { some(after) }

  // A panel hears of its own call's progress, and of nothing else.
  claim every visitor: SessionId {
    if privacy.is_panel(old state, visitor) and (old state).calls.row(id) is some(was) {
      if not was.participants().has(visitor) or was.progress() == after.progress() {
        state.sessions.agrees_on(old state.sessions, visitor)
      } else if was.stage is not :talking(_) {
        state.sessions.has_told(old state.sessions, visitor, :progress(id, after.progress()))
      }
    }
  }

  before = state.calls.get(id) else panic("only a call in progress can change")
  if after.progress() != before.progress() {
    for session in before.participants() {
      state.sessions.tell(session, :progress(id, after.progress()))
    }
  }

  if after.ringing_at() != before.ringing_at() {
    if before.ringing_at() is some(at) { tell_callee(edit state, at, :quiet(id)) }
    if after.ringing_at() is some(at) { tell_callee(edit state, at, ring_notice(id, after)) }
  }

  if after.stage is :over { state.calls.remove(id) } else { state.calls.put(id, after) }
}

fn tell_callee(edit state: State, callee: Callee, notice: Notice) {
  claim state.sessions.has_same_parties(old state.sessions)
  claim every id: SessionId {
    if privacy.is_panel(old state, id) { state.sessions.agrees_on(old state.sessions, id) }
  }

  if state.party_at(callee) is some(party) { state.sessions.tell_party(party, notice) }
}

fn ring_notice(id: CallId, call: Call) -> Notice { :ring(id, call.panel, call.dial) }
