// Proves that a visitor can't tell an empty apartment from one where nobody picks up. None of this
// runs.
import codec
import ./arrivals
import ./building { Building }
import ./doorkeeper
import ./names { Name }
import ./protocol { Request }
import ./refusal { Goodbye, Refusal }
import ./relay
import ./secrets
import ./calls { Call, CallId }
import ./sessions { SessionId }
import ./state { State }
import ./switchboard

// Two states look the same from this panel's session if it has the same notices waiting, and the
// calls look the same. They may differ in any way in stays, in handsets, and in who has declined.
pub spec fn looks_same(a: State, b: State, visitor: SessionId) -> Bool {
  a.sessions.agrees_on(b.sessions, visitor)
    and every id: CallId { is_same_call(a.calls.row(id), b.calls.row(id)) }
}

pub spec fn is_same_call(a: Call?, b: Call?) -> Bool {
  (some(x), some(y)) = (a, b) else return a is none and b is none
  (x.visitor, x.panel, x.dial, x.callee, x.since) == (y.visitor, y.panel, y.dial, y.callee, y.since)
    and (x.stage == y.stage
      or (x.stage is :ringing | :declined and y.stage is :ringing | :declined))
}

pub spec fn is_panel(state: State, session: SessionId) -> Bool {
  state.sessions.party_of(session) is some(:panel(_))
}

// No panel can see this change.
pub spec fn is_hidden(before: State, after: State) -> Bool {
  every visitor: SessionId {
    if is_panel(before, visitor) { looks_same(before, after, visitor) }
  }
}

pub spec fn is_in_a_call(state: State, session: SessionId) -> Bool {
  any id: CallId {
    state.calls.row(id) is some(call)
      and (call.visitor == session or call.stage == :talking(session))
  }
}

// ## A panel's own requests

// The visitor is in a call that has been picked up, or showing a pass or an invitation that's good.
// (A call that's over has no row.)
spec fn has_reached_host(
  state: State,
  building: Building,
  panel: Name,
  request: Request,
  now: Moment,
) -> Bool {
  match request {
    :say(id, _) | :hang_up(id) => state.calls.row(id)?.stage is some(:talking(_) | :over)
    :show_pass(code) => doorkeeper.is_good_pass(state, building, panel, secrets.hash(code), now)
    :enter(code, _) => arrivals.is_good_invitation(state, secrets.hash(code), now)
    else => false
  }
}

// Why a request is refused, for a visitor who hasn't reached a host. No stay is looked at.
spec fn refusal_of(
  state: State,
  building: Building,
  visitor: SessionId,
  request: Request,
) -> Refusal? {
  match request {
    :ping => none
    :call(dial) if dial.callee is :apartment(name) and building.area_of_apartment(name) is none =>
      :no_such_apartment
    :call(_) => if is_in_a_call(state, visitor) { :in_a_call } else { none }
    :say(id, _) | :hang_up(id) if state.calls.row(id)?.visitor != visitor => :no_such_call
    :say(_, _) => :not_answered
    :hang_up(_) => none
    :show_pass(_) | :enter(_, _) => :denied
    else => :not_allowed
  }
}

type Outcome = replied(Text) | refused(Refusal) | dismissed(Goodbye)

fn outcome_of(
  edit state: State,
  building: Building,
  visitor: SessionId,
  request: Request,
  now: Moment,
) -> Outcome {
  claim if (old state).sessions.party_of(visitor) is some(:panel(panel))
      and not has_reached_host(old state, building, panel, request, now) {
    if (old state).sessions.goodbye_of(visitor) is some(goodbye) {
      result == :dismissed(goodbye)
    } else if refusal_of(old state, building, visitor, request) is some(refusal) {
      result == :refused(refusal)
    } else {
      result is :replied(_)
    }
  }

  claim if result is :replied(reply) and request is :ping {
    reply == "OK" and identical(state, old state)
  }

  claim if result is :replied(reply)
      and request is :hang_up(id)
      and is_panel(old state, visitor)
      and (old state).calls.row(id)?.stage is some(:ringing | :declined) {
    reply == "OK"
      and state.calls.row(id) is none
      and state.calls.differs_only_at(old state.calls, id)
      and state.sessions.has_told(old state.sessions, visitor, :progress(id, :ended))
  }

  claim if result is :replied(reply)
      and request is :call(dial)
      and (old state).sessions.party_of(visitor) is some(:panel(panel)) {
    any Random.bytes(_) returned drawn {
      reply == "OK {codec.hex(drawn)}"
        and state.calls.row(codec.hex(drawn)) == Call(visitor, panel, dial, now)
        and state.calls.differs_only_at(old state.calls, codec.hex(drawn))
        and state.sessions.agrees_on(old state.sessions, visitor)
    }
  }

  spec expected: Refusal? = if state.sessions.party_of(visitor) is some(:panel(panel))
      and state.sessions.goodbye_of(visitor) is none
      and not has_reached_host(state, building, panel, request, now) {
    refusal_of(state, building, visitor, request)
  } else {
    none
  }

  reply = relay.run(edit state, building, visitor, request, now) catch e {
    // Without this step, the first claim needs the longer search.
    prove if expected is some(refusal) { e is Refusal(reason) and reason == refusal } by {
      cases request
    }

    return match e {
      Refusal(reason) => :refused(reason)
      Goodbye(reason) => :dismissed(reason)
    }
  }

  :replied(reply)
}

// Any other request of a panel's gets the same reply or refusal in two states that look the same,
// and they go on looking the same. The store drops the edits of a request that's refused.
pub fn replies_agree(
  edit a: State,
  edit b: State,
  building: Building,
  visitor: SessionId,
  request: Request,
  now: Moment,
  random_id: List<u8>,
) -> ProofOnly<Bool> fails nothing {
  claim if every Random.bytes(_) returned drawn { drawn == random_id } { result }

  spec applies = a.sessions.party_of(visitor) is some(:panel(panel))
    and looks_same(a, b, visitor)
    and not has_reached_host(a, building, panel, request, now)
    and not has_reached_host(b, building, panel, request, now)
  prove if applies { is_in_a_call(a, visitor) == is_in_a_call(b, visitor) }
  in_a = outcome_of(edit a, building, visitor, request, now)
  in_b = outcome_of(edit b, building, visitor, request, now)
  spec agree = in_a == in_b and (if in_a is :replied(_) { looks_same(a, b, visitor) })

  // Only a call draws a random id, so the other requests agree whatever is drawn.
  prove if applies and request is not :call(_) { agree } by { cases request }

  proof_only(if applies { agree })
}

// ## The passing of time

// This panel's call hasn't been picked up, and it has no other.
pub spec fn is_waiting_on(state: State, visitor: SessionId, id: CallId) -> Bool {
  is_panel(state, visitor)
    and state.calls.row(id) is some(call)
    and call.visitor == visitor
    and call.stage is :ringing | :declined
    and every other: CallId {
      if other != id and state.calls.row(other) is some(other_call) {
        other_call.visitor != visitor and other_call.stage != :talking(visitor)
      }
    }
}

// Two states that look the same to a waiting visitor still do after a tick of the timer. So the
// call is transferred or ended on the same tick in both.
pub fn ticks_agree(
  edit a: State,
  edit b: State,
  visitor: SessionId,
  id: CallId,
  now: Moment,
) -> ProofOnly<Bool> fails nothing {
  claim result

  spec applies = is_waiting_on(a, visitor, id) and looks_same(a, b, visitor)
  prove if applies { is_waiting_on(b, visitor, id) }
  switchboard.time_out_calls(edit a, now)
  switchboard.time_out_calls(edit b, now)
  proof_only(if applies { looks_same(a, b, visitor) })
}
