// What the relay does for a session. Nothing here waits. Each function edits a draft of the State,
// which is dropped if the function fails.
import ./building { Building }
import ./desk
import ./protocol { Request }
import ./refusal { Refusal }
import ./sessions { Party, SessionId }
import ./state { State }

// Returns the reply.
pub fn join(edit state: State, session: SessionId, party: Party, now: Moment) -> Text {
  state.sessions.open(session, party, now)
  match state.identify(session, now) {
    :panel(name) => "OK {name}"
    :guest(guest) => "OK {guest.apartment}"
    :desk => "OK desk"
  }
}

pub fn leave(edit state: State, session: SessionId) { state.sessions.close(session) }

// Returns the reply.
pub fn run(
  edit state: State,
  building: Building,
  session: SessionId,
  request: Request,
  now: Moment,
) -> Text {
  match (state.identify(session, now), request) {
    (_, :ping) => "OK"
    (:desk, :manage(management)) => desk.run(edit state, building, management, now)
    else => fail Refusal.not_allowed
  }
}

// Whether the session has something to be told without having asked.
pub fn has_news(state: State, session: SessionId, now: Moment) -> Bool {
  _ = state.identify(session, now) catch _ { return true }
  false
}
