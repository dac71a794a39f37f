// Keeps the calls that are in progress, and tells each device what has happened to them.
import codec
import ./calls { Call, CallId, Dial }
import ./names { Name }
import ./protocol { Notice, Speech }
import ./refusal { Refusal }
import ./sessions { Line, SessionId }
import ./state { State }

// Speech is refused well before a session's own limit, so nobody can talk a device off the relay.
const max_unread_for_speech = 256

pub fn place_call(
  edit state: State,
  visitor: SessionId,
  panel: Name,
  dial: Dial,
  now: Moment,
) -> CallId {
  if state.calls.count_by(it => it.participant, visitor) > 0 { fail Refusal.in_a_call }

  id = codec.hex(Random.bytes(8))
  call = Call(visitor, panel, dial, now)
  state.sessions.tell_line(dial.callee.line(), ring_notice(id, call))
  state.calls.insert(id, call)
  id
}

pub fn answer(edit state: State, session: SessionId, line: Line, id: CallId, now: Moment) {
  change_call(edit state, id, call => call.answer(session, line, now))
}

pub fn decline(edit state: State, line: Line, id: CallId) {
  change_call(edit state, id, call => call.decline(line))
}

pub fn say(edit state: State, session: SessionId, id: CallId, speech: Speech) {
  call = state.calls.get(id) else fail Refusal.no_such_call
  hearer = call.other_end(session)
  if state.sessions.unread_count(hearer) >= max_unread_for_speech { fail Refusal.congested }
  state.sessions.tell(hearer, :hear(id, speech))
}

pub fn hang_up(edit state: State, session: SessionId, id: CallId) {
  change_call(edit state, id, call => {
    if not call.participants().has(session) { fail Refusal.no_such_call }
    call.end()
  })
}

pub fn hang_up_all(edit state: State, session: SessionId) {
  for (id, call) in state.calls.all_with_key(it => it.participant, session).to_list() {
    apply(edit state, id, call, ending => ending.end())
  }
}

// Rings a device that has just signed in, for the calls that are already waiting on its line.
pub fn ring_newcomer(edit state: State, session: SessionId, line: Line) {
  for (id, call) in state.calls.all_with_key(it => it.ringing_line, line.key()).to_list() {
    state.sessions.tell(session, ring_notice(id, call))
  }
}

pub fn time_out_calls(edit state: State, now: Moment) {
  for (id, call) in state.calls.all().to_list() {
    if call.is_overdue(now) {
      apply(edit state, id, call, overdue => overdue.time_out(now))
    }
  }
}

fn change_call(edit state: State, id: CallId, change: fn(edit Call) fails Refusal) {
  call = state.calls.get(id) else fail Refusal.no_such_call
  apply(edit state, id, call, change)
}

// Every change to a call goes through here, and each device is told only what it can now see.
fn apply<E>(edit state: State, id: CallId, before: Call, change: fn(edit Call) fails E) {
  var after = copy before
  change(edit after)

  if after.progress() != before.progress() {
    for session in before.participants() {
      state.sessions.tell(session, :progress(id, after.progress()))
    }
  }

  if after.ringing_line() != before.ringing_line() {
    if before.ringing_line() is some(line) { state.sessions.tell_line(line, :quiet(id)) }
    if after.ringing_line() is some(line) { state.sessions.tell_line(line, ring_notice(id, after)) }
  }

  if after.stage is :over { state.calls.remove(id) } else { state.calls.put(id, after) }
}

fn ring_notice(id: CallId, call: Call) -> Notice { :ring(id, call.panel, call.dial) }
