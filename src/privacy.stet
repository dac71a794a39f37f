// Proves that a visitor can't tell an empty apartment from one where nobody picks up. None of this
// runs.
import ./calls { Call, CallId }
import ./sessions { SessionId }
import ./state { State }

// Two states look the same from this panel's session if it has the same notices waiting, and the
// calls look the same. They may differ in any way in stays, in handsets, and in who has declined.
pub spec fn looks_same(a: State, b: State, visitor: SessionId) -> Bool {
  a.sessions.agrees_on(b.sessions, visitor)
    and every id: CallId { is_same_call(a.calls.row(id), b.calls.row(id)) }
}

pub spec fn is_same_call(a: Call?, b: Call?) -> Bool {
  (some(x), some(y)) = (a, b) else return a is none and b is none
  (x.visitor, x.panel, x.dial, x.callee, x.since) == (y.visitor, y.panel, y.dial, y.callee, y.since)
    and (x.stage == y.stage
      or (x.stage is :ringing | :declined and y.stage is :ringing | :declined))
}

pub spec fn is_panel(state: State, session: SessionId) -> Bool {
  state.sessions.party_of(session) is some(:panel(_))
}

// No panel can see this change.
pub spec fn is_hidden(before: State, after: State) -> Bool {
  every visitor: SessionId {
    if is_panel(before, visitor) { looks_same(before, after, visitor) }
  }
}

pub spec fn is_in_a_call(state: State, session: SessionId) -> Bool {
  any id: CallId {
    state.calls.row(id) is some(call)
      and (call.visitor == session or call.stage == :talking(session))
  }
}
