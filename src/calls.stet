// One call, from dialing to hanging up. A call is never told whether the apartment has a guest, so
// one to an empty apartment goes exactly as one that nobody picks up.
import ./names { Name }
import ./sessions { Line, SessionId }
import ./timing

const ring_time = 30s

pub type CallId = Text

pub type Callee = apartment(Name) | desk

pub fn Callee.line(self) -> Line {
  match self {
    :apartment(name) => :apartment(name)
    :desk => :desk
  }
}

// What a visitor asks for.
pub data Dial { callee: Callee, step_free: Bool }

pub type Stage = ringing | over

pub type Call {
  pub readonly visitor: SessionId,
  pub readonly panel: Name,
  pub readonly dial: Dial,
  pub readonly callee: Callee,  // Who has the call now, which is the desk after a transfer.
  pub readonly stage: Stage = :ringing,
  pub readonly since: Moment,  // When its time limit began.
}

pub fn Call.new(visitor: SessionId, panel: Name, dial: Dial, now: Moment) -> Call {
  Call { visitor, panel, dial, callee: dial.callee, since: now }
}

// All that the visitor is told about how their call is going.
pub type Progress = calling | transferred | ended

pub fn Call.progress(self) -> Progress {
  match @stage {
    :ringing => if @callee == @dial.callee { :calling } else { :transferred }
    :over => :ended
  }
}

pub fn Call.ringing_line(self) -> Line? {
  if @stage is :ringing { @callee.line() } else { none }
}

pub fn Call.participants(self) -> List<SessionId> { [@visitor] }

pub fn Call.end(edit self) { @stage = :over }

pub fn Call.is_overdue(self, now: Moment) -> Bool { not timing.is_within(ring_time, @since, now) }

// An apartment's unanswered call goes to the desk, and any other call ends.
pub fn Call.time_out(edit self, now: Moment) {
  if @callee is :apartment(_) and @stage is :ringing {
    @callee = :desk
    @since = now
  } else {
    @end()
  }
}
