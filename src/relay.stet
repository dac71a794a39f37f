// What the relay does for a session. Nothing here waits. Each function edits a draft of the State,
// which is dropped if the function fails.
import ./admission
import ./building { Building }
import ./desk
import ./names { Name }
import ./protocol { Notice, Request }
import ./refusal { Refusal }
import ./secrets
import ./sessions { Party, SessionId }
import ./state { State }
import ./switchboard
import ./visits { Host }

// Returns the reply.
pub fn join(edit state: State, session: SessionId, party: Party, now: Moment) -> Text {
  state.sessions.open(session, party, now)
  switchboard.ring_newcomer(edit state, session, party.line())
  match state.identify(session, now) {
    :panel(name) => "OK {name}"
    :guest(guest) => "OK {guest.apartment}"
    :desk => "OK desk"
  }
}

pub fn leave(edit state: State, session: SessionId) {
  switchboard.hang_up_all(edit state, session)
  state.sessions.close(session)
}

// Returns the reply.
pub fn run(
  edit state: State,
  building: Building,
  session: SessionId,
  request: Request,
  now: Moment,
) -> Text {
  // A guest whose stay is over can do nothing.
  claim if (old state).is_former_guest(session, now) { fails and identical(state, old state) }

  match (state.identify(session, now), request) {
    (_, :ping) => {}
    (_, :say(id, speech)) => switchboard.say(edit state, session, id, speech)
    (_, :hang_up(id)) => switchboard.hang_up(edit state, session, id)
    (:desk, :manage(management)) => return desk.run(edit state, building, management, now)
    (:desk, _) => return run_for_host(edit state, building, session, :desk, request, now)
    (:guest(guest), _) =>
      return run_for_host(edit state, building, session, :guest(guest), request, now)
    (:panel(panel), _) => return run_for_panel(edit state, building, session, panel, request, now)
  }

  "OK"
}

fn run_for_panel(
  edit state: State,
  building: Building,
  session: SessionId,
  panel: Name,
  request: Request,
  now: Moment,
) -> Text {
  match request {
    :call(dial) => {
      if dial.callee is :apartment(name) and building.area_of_apartment(name) is none {
        fail Refusal.no_such_apartment
      }

      "OK {switchboard.place_call(edit state, session, panel, dial, now)}"
    }
    :show_pass(code) => match admission.show_pass(
      edit state,
      building,
      panel,
      secrets.hash(code),
      now,
    ) {
      :open(door) => "OPEN {door.name}"
      :detour(passes) => protocol.pass_listing("DETOUR", passes)
    }
    else => fail Refusal.not_allowed
  }
}

fn run_for_host(
  edit state: State,
  building: Building,
  session: SessionId,
  host: Host,
  request: Request,
  now: Moment,
) -> Text {
  match request {
    :answer(id) => switchboard.answer(edit state, session, host.line(), id, now)
    :decline(id) => switchboard.decline(edit state, host.line(), id)
    :revoke(id) => admission.revoke(edit state, host, id)
    :approve(approval) => {
      doors = switchboard.approve(edit state, building, session, host, approval, now)
      return protocol.listing("OK", doors)
    }
    else => fail Refusal.not_allowed
  }

  "OK"
}

// Whether the session has something to be told without having asked.
pub fn has_news(state: State, session: SessionId, now: Moment) -> Bool {
  _ = state.identify(session, now) catch _ { return true }
  state.sessions.unread_count(session) > 0
}

// Every notice leaves through here, so one that was queued before a checkout is never sent after
// it.
pub fn collect_news(edit state: State, session: SessionId, now: Moment) -> List<Notice> {
  claim if (old state).is_former_guest(session, now) { fails }

  _ = state.identify(session, now)
  state.sessions.take_notices(session)
}
