// What the relay does for a session. Nothing here waits. Each function edits a draft of the State,
// which is dropped if the function fails.
import ./building { Building }
import ./desk
import ./protocol { Notice, Request }
import ./refusal { Refusal }
import ./sessions { Party, SessionId }
import ./state { State }
import ./switchboard

// Returns the reply.
pub fn join(edit state: State, session: SessionId, party: Party, now: Moment) -> Text {
  state.sessions.open(session, party, now)
  switchboard.ring_newcomer(edit state, session, party.line())
  match state.identify(session, now) {
    :panel(name) => "OK {name}"
    :guest(guest) => "OK {guest.apartment}"
    :desk => "OK desk"
  }
}

pub fn leave(edit state: State, session: SessionId) {
  switchboard.hang_up_all(edit state, session)
  state.sessions.close(session)
}

// Returns the reply.
pub fn run(
  edit state: State,
  building: Building,
  session: SessionId,
  request: Request,
  now: Moment,
) -> Text {
  party = state.identify(session, now)
  match (party, request) {
    (_, :ping) => {}
    (:panel(panel), :call(dial)) => {
      if dial.callee is :apartment(name) and building.area_of_apartment(name) is none {
        fail Refusal.no_such_apartment
      }

      return "OK {switchboard.place_call(edit state, session, panel, dial, now)}"
    }
    (:guest(_) | :desk, :answer(id)) =>
      switchboard.answer(edit state, session, party.line(), id, now)
    (:guest(_) | :desk, :decline(id)) => switchboard.decline(edit state, party.line(), id)
    (_, :say(id, speech)) => switchboard.say(edit state, session, id, speech)
    (_, :hang_up(id)) => switchboard.hang_up(edit state, session, id)
    (:desk, :manage(management)) => return desk.run(edit state, building, management, now)
    else => fail Refusal.not_allowed
  }

  "OK"
}

// Whether the session has something to be told without having asked.
pub fn has_news(state: State, session: SessionId, now: Moment) -> Bool {
  _ = state.identify(session, now) catch _ { return true }
  state.sessions.unread_count(session) > 0
}

// Every notice leaves through here, so one that was queued before a checkout is never sent after
// it.
pub fn collect_news(edit state: State, session: SessionId, now: Moment) -> List<Notice> {
  _ = state.identify(session, now)
  state.sessions.take_notices(session)
}
