// One call, from dialing to hanging up. A call is never told whether the apartment has a guest, so
// one to an empty apartment goes exactly as one that nobody picks up.
import ./names { Name }
import ./refusal { Refusal }
import ./sessions { SessionId }
import ./timing

const ring_time = 30s
const talk_time = 3m

pub type CallId = Text

pub type Callee = apartment(Name) | desk

pub fn Callee.key(self) -> Text {
  match self {
    :apartment(name) => "apartment {name}"
    :desk => "desk"
  }
}

// What a visitor asks for.
pub data Dial { callee: Callee, step_free: Bool }

pub type Stage = ringing | declined | talking(answerer: SessionId) | over

pub type Call {
  pub readonly visitor: SessionId,
  pub readonly panel: Name,
  pub readonly dial: Dial,
  pub readonly callee: Callee,  // Who has the call now, which is the desk after a transfer.
  pub readonly stage: Stage = :ringing,
  pub readonly since: Moment,  // When its time limit began.
}
  // A call never goes to an apartment other than the one that was dialed.
  claim @callee == @dial.callee or @callee is :desk

  // A call keeps its visitor, where they are and what they asked for.
  claim every method { (@visitor, @panel, @dial) == old (@visitor, @panel, @dial) }

pub fn Call.new(visitor: SessionId, panel: Name, dial: Dial, now: Moment) -> Call {
  Call { visitor, panel, dial, callee: dial.callee, since: now }
}

// All that the visitor is told about how their call is going.
pub type Progress = calling | transferred | answered | ended

pub fn Call.progress(self) -> Progress {
  match @stage {
    :ringing | :declined => if @callee == @dial.callee { :calling } else { :transferred }
    :talking(_) => :answered
    :over => :ended
  }
}

pub fn Call.ringing_at(self) -> Callee? {
  if @stage is :ringing { @callee } else { none }
}

pub fn Call.participants(self) -> List<SessionId> {
  if @stage is :talking(answerer) { [@visitor, answerer] } else { [@visitor] }
}

// Returns who hears what this session says.
pub fn Call.other_end(self, session: SessionId) -> SessionId {
  if not @participants().has(session) { fail Refusal.no_such_call }
  :talking(answerer) = @stage else fail Refusal.not_answered
  if session == answerer { @visitor } else { answerer }
}

// `at` is where the device is, here and below.
pub fn Call.answer(edit self, session: SessionId, at: Callee, now: Moment) {
  // Only a device that's ringing can answer, and only the first to try.
  claim succeeds == (old @stage is :ringing and at == @callee)
  claim if succeeds { @stage == :talking(session) }

  if @ringing_at() != at { fail Refusal.no_such_call }
  @stage = :talking(session)
  @since = now
}

// Stops the ringing, but leaves the call to time out.
pub fn Call.decline(edit self, at: Callee) {
  // The visitor sees no change, and the call times out just when it would have.
  claim @progress() == (old self).progress()
  claim every now: Moment { @is_overdue(now) == (old self).is_overdue(now) }

  if @ringing_at() != at { fail Refusal.no_such_call }
  @stage = :declined
}

pub fn Call.end(edit self) { @stage = :over }

pub fn Call.is_overdue(self, now: Moment) -> Bool {
  limit = if @stage is :talking(_) { talk_time } else { ring_time }
  not timing.is_within(limit, @since, now)
}

// An apartment's unanswered call goes to the desk, and any other call ends.
pub fn Call.time_out(edit self, now: Moment) {
  // That goes by what the visitor has seen, so it's the same for a call that was declined.
  claim if (old self).progress() is :calling and @dial.callee is :apartment(_) {
    @progress() is :transferred and @ringing_at() == :desk and @since == now
  }

  if @callee is :apartment(_) and @stage is :ringing | :declined {
    @callee = :desk
    @stage = :ringing
    @since = now
  } else {
    @end()
  }
}
