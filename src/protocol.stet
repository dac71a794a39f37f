// Parses requests, and writes notices. PROTOCOL.md describes the protocol.
import time
import ./building { desk_name }
import ./calls { CallId, Callee, Dial, Progress }
import ./invitations { InvitationId, Terms, Uses }
import ./names { Name }
import ./refusal { Goodbye, Refusal }
import ./visits { Pass, VisitId }

// With a control character, such as CR, speech could pass for a line from the relay itself.
pub type Speech = Text where not it.is_empty() and not it.chars.any(c => c.is_unsafe_to_print())

pub data Approval { id: CallId, step_free: Bool }

pub type Request =
  | ping
  | call(Dial)
  | answer(CallId)
  | decline(CallId)
  | say(id: CallId, speech: Speech)
  | hang_up(CallId)
  | approve(Approval)
  | revoke(VisitId)
  | show_pass(code: Text)
  | invite(Terms)
  | list_invitations
  | withdraw(InvitationId)
  | enter(code: Text, step_free: Bool)
  | manage(Management)

// What only the front desk may ask for.
pub type Management =
  | check_in(apartment: Name, until: Moment)
  | check_out(apartment: Name)
  | change_end(apartment: Name, until: Moment)
  | move_guest(from: Name, to: Name)
  | list_stays
  | close(place: Name)
  | reopen(place: Name)
  | list_closures

pub fn Request.takes_access_away(self) -> Bool {
  self is :revoke(_) | :withdraw(_) | :manage(:check_out(_) | :change_end(_, _) | :close(_))
}

const verbs: [Str] = [
  "PING", "CALL", "ANSWER", "DECLINE", "SAY", "HANGUP", "APPROVE", "REVOKE", "PASS", "CHECKIN",
  "CHECKOUT", "UNTIL", "STAYS", "CLOSE", "REOPEN", "CLOSURES", "INVITE", "INVITES", "UNINVITE",
  "ENTER", "MOVE",
]

pub fn parse(line: [u8]) -> Request {
  text = line.utf8() else fail Goodbye.unknown_command
  words = text.split(' ').list()
  match words[..] {
    ["PING"] => :ping
    ["CALL", callee] => :call(Dial { callee: parse_callee(callee), step_free: false })
    ["CALL", callee, "step-free"] => :call(Dial { callee: parse_callee(callee), step_free: true })
    ["ANSWER", id] => :answer(id)
    ["DECLINE", id] => :decline(id)
    ["SAY", id, ..] => :say(id, parse_speech(words[2..].join(" ")))
    ["HANGUP", id] => :hang_up(id)
    ["APPROVE", id] => :approve(Approval { id, step_free: false })
    ["APPROVE", id, "step-free"] => :approve(Approval { id, step_free: true })
    ["REVOKE", id] => :revoke(id)
    ["PASS", code] => :show_pass(code)
    ["INVITE", from, until, uses] => :invite(parse_terms(from, until, uses, step_free: false))
    ["INVITE", from, until, uses, "step-free"] =>
      :invite(parse_terms(from, until, uses, step_free: true))
    ["INVITES"] => :list_invitations
    ["UNINVITE", id] => :withdraw(id)
    ["ENTER", code] => :enter(code, step_free: false)
    ["ENTER", code, "step-free"] => :enter(code, step_free: true)
    ["CHECKIN", apartment, until] => :manage(:check_in(parse_name(apartment), parse_time(until)))
    ["CHECKOUT", apartment] => :manage(:check_out(parse_name(apartment)))
    ["UNTIL", apartment, until] => :manage(:change_end(parse_name(apartment), parse_time(until)))
    ["MOVE", from, to] => :manage(:move_guest(parse_name(from), parse_name(to)))
    ["STAYS"] => :manage(:list_stays)
    ["CLOSE", place] => :manage(:close(parse_name(place)))
    ["REOPEN", place] => :manage(:reopen(parse_name(place)))
    ["CLOSURES"] => :manage(:list_closures)
    [verb, ..] if verbs.has(verb) => fail Refusal.bad_arguments
    else => fail Goodbye.unknown_command
  }
}

fn parse_name(word: Str) -> Name { Name.of(word) else fail Refusal.bad_arguments }

fn parse_time(word: Str) -> Moment { time.parse(word) else fail Refusal.bad_arguments }

fn parse_terms(from: Str, until: Str, uses: Str, step_free: Bool) -> Terms {
  terms = Terms {
    from: parse_time(from),
    until: parse_time(until),
    uses: parse_uses(uses),
    step_free,
  }

  if terms.from >= terms.until { fail Refusal.bad_arguments }
  terms
}

fn parse_uses(word: Str) -> Uses {
  number = word.to_u64() else fail Refusal.bad_arguments
  Uses.of(number) else fail Refusal.bad_arguments
}

fn parse_speech(text: Str) -> Speech { Speech.of(text) else fail Refusal.bad_arguments }

fn parse_callee(word: Str) -> Callee {
  if word == desk_name { :desk } else { :apartment(parse_name(word)) }
}

// A line that a client gets without having asked.
pub type Notice =
  | ring(id: CallId, panel: Name, dial: Dial)
  | quiet(id: CallId)
  | progress(id: CallId, progress: Progress)
  | hear(id: CallId, speech: Speech)
  | passes(id: CallId, passes: List<Pass>)
  | arrived(invitation: InvitationId, visit: VisitId, panel: Name)
  | moved(to: Name)

pub fn Notice.line(self) -> Text {
  claim not result.starts_with("OPEN")

  match self {
    :ring(id, panel, dial) => "RING {id} {panel} {describe_dial(dial)}"
    :hear(id, speech) => "HEAR {id} {speech}"
    :passes(id, passes) => pass_listing("PASSES {id}", passes)
    :arrived(invitation, visit, panel) => "ARRIVED {invitation} {visit} {panel}"
    :moved(to) => "MOVED {to}"
    :quiet(id) => "QUIET {id}"
    :progress(id, progress) => "{progress.name.upper_ascii()} {id}"
  }
}

fn describe_dial(dial: Dial) -> Text {
  callee: Text = match dial.callee {
    :apartment(name) => name
    :desk => desk_name
  }

  if dial.step_free { "{callee} step-free" } else { callee }
}

pub fn describe_invitation(id: InvitationId, terms: Terms) -> Text {
  "{id}={terms.from},{terms.until},{terms.uses}{if terms.step_free { ",step-free" } else { "" }}"
}

pub fn listing(heading: Str, words: [Text]) -> Text {
  claim result.starts_with(heading)

  var line: Text = heading
  for word in words { line.add(" {word}") }
  line
}

pub fn pass_listing(heading: Str, passes: [Pass]) -> Text {
  listing(heading, passes.map(pass => "{pass.door}={pass.code}"))
}

pub fn arrival_listing(visit: VisitId, passes: [Pass]) -> Text {
  pass_listing("OK {visit}", passes)
}
