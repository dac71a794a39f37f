import ./helpers
import ./state { State }

test "a stay's ninth handset replaces its oldest" {
  var sessions = Sessions()
  party = Party.guest(Guest { first_apartment: "201", stay_number: 1 })
  for age in reverse 0..9 { sessions.open(SessionId(age), party) }

  expect sessions.signed_in_as(SessionId(8)) fails :replaced
  for age in 0..8 { expect sessions.signed_in_as(SessionId(age)) == party }
}

test "a session that never reads is ended, and leaves nothing behind" {
  var sessions = Sessions()
  id = SessionId(1)
  sessions.open(id, :desk)
  for _ in 0..=max_unread_notices { sessions.tell_party(:desk, :quiet("call")) }
  expect sessions.signed_in_as(id) fails :too_slow

  sessions.close(id)
  expect sessions.unread.size() == 0 and sessions.by_id.size() == 0
}

expect Party.panel("101").key()
  != Party.guest(Guest { first_apartment: "101", stay_number: 0 }).key()

test "the store refuses to hand a session to someone else" {
  var before = State {}
  (id, now) = (SessionId(1), Moment.epoch())
  before.sessions.open(id, :panel("gate"))
  promoted = Session { party: :desk, position: 0 }
  expect helpers.rule_broken_by(before, now, state => state.sessions.by_id.put(id, promoted))
    == "a session never comes to speak for someone else"
}
