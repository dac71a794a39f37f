// The devices that are signed in, and what each has yet to be told. None of this is saved.
import server/store
import ./names { Name }
import ./protocol { Notice }
import ./refusal { Goodbye }
import ./stays { Guest }

const max_unread_notices = 4_096

pub type SessionId = distinct Int

// Who is at the other end of a connection. A party may have several, as a guest has handsets.
pub type Party = panel(Name) | guest(Guest) | desk

table max_sessions(party: Party) -> Int {
  :panel(_) => 1
  :guest(_) => 8
  :desk     => 32
}

fn Party.key(self) -> (Text, Int) {
  match self {
    :panel(name) => ("panel {name}", 0)
    :guest(guest) => ("guest {guest.first_apartment}", guest.stay_number)
    :desk => ("desk", 0)
  }
}

proof fn keys_differ(a: Party, b: Party) { claim a == b or a.key() != b.key() }

// A session with a `goodbye` is over, and is only waiting for its connection to close.
data Session {
  party: Party,
  position: Int,  // This orders a party's sessions, since times can tie or go back.
  goodbye: Goodbye? = none,
}

data SessionIndexes { party: store.Index<(Text, Int)> }

SessionIndexes is store.Indexes<SessionId, Session> {
  fn add_keys(edit self, _id: SessionId, session: Session) {
    if session.goodbye is none { @party.add(session.party.key()) }
  }
}

pub type Sessions {
  by_id: store.Table<SessionId, Session, store.Unsaved, SessionIndexes> = store.Table(),
  unread: store.Table<(SessionId, Int), Notice, store.Unsaved> = store.Table(),
}

pub Sessions is store.Tables

pub fn Sessions.new() -> Sessions { Sessions {} }

fn Sessions.held_by(self, party: Party) -> List<SessionId> {
  claim every id: SessionId { result.has(id) == (@position_among(party, id) is not none) }

  prove every other: Party { other == party or other.key() != party.key() } by {
    keys_differ(other, party)
  }

  @by_id.all_with_key(it => it.party, party.key()).keys()
}

// A party at its limit loses its oldest session, so a device that reconnects isn't kept out by its
// own dead connection.
pub fn Sessions.open(edit self, id: SessionId, party: Party) {
  // The new session comes after all that its party has.
  claim every other: SessionId {
    if (old self).position_among(party, other) is some(earlier) {
      @position_among(party, id) is some(position) and earlier < position
    }
  }

  // No session is replaced but this party's first.
  claim every other: SessionId {
    other == id
      or @by_id.row(other) == (old self).by_id.row(other)
      or (old self).is_first(party, other)
  }

  others = @held_by(party).sorted_by(other => @position_of(other))
  position = if others.last() is some(newest) { @position_of(newest) + 1 } else { 0 }
  if others.size >= max_sessions(party) { @dismiss(others[0], :replaced) }
  @by_id.insert(id, Session { party, position })
}

fn Sessions.position_of(self, id: SessionId) -> Int {
  @by_id.get(id)?.position else panic("it has just been looked up")
}

// This is none for somebody else's session, or one that's over.
spec fn Sessions.position_among(self, party: Party, id: SessionId) -> Int? {
  session = try @by_id.row(id)
  if session.party == party and session.goodbye is none { session.position } else { none }
}

spec fn Sessions.is_first(self, party: Party, id: SessionId) -> Bool {
  @position_among(party, id) is some(first) and every other: SessionId {
    if @position_among(party, other) is some(position) { first <= position }
  }
}

fn Sessions.dismiss(edit self, id: SessionId, goodbye: Goodbye) {
  _ = @by_id.update(id, session => { session.goodbye = goodbye })
}

pub fn Sessions.close(edit self, id: SessionId) {
  claim every other: SessionId { other == id or @agrees_on(old self, other) }

  _ = @take_notices(id)
  @by_id.remove(id)
}

// This is for rules and claims. It has an answer even for a session that's over.
pub fn Sessions.party_of(self, id: SessionId) -> Party? { @by_id.get(id)?.party }

pub spec fn Sessions.goodbye_of(self, id: SessionId) -> Goodbye? { (try @by_id.row(id)).goodbye }

// Returns who signed in. That may be a guest who has since left, so ask `State.identify`.
pub fn Sessions.signed_in_as(self, id: SessionId) -> Party fails Goodbye {
  session = @by_id.get(id) else panic("a session is open for as long as its connection")
  if session.goodbye is some(goodbye) { fail goodbye }
  session.party
}

pub spec fn Sessions.has_same_parties(self, other: Sessions) -> Bool {
  every id: SessionId { @by_id.row(id)?.party == other.by_id.row(id)?.party }
}

// `State.rules` holds every change to this.
pub fn Sessions.changes_no_party(self, before: Sessions) -> Bool {
  @by_id.all_changes(before.by_id, (_, old_session, new_session) => {
    (some(was), some(session)) = (old_session, new_session) else return true
    session.party == was.party
  })
}

// ## Notices

// This session is the same in both, and has the same notices waiting.
pub spec fn Sessions.agrees_on(self, other: Sessions, id: SessionId) -> Bool {
  @by_id.row(id) == other.by_id.row(id)
    and @unread.count_in(:under(id)) == other.unread.count_in(:under(id))
    and every position: Int {
      @unread.row((id, position)) == other.unread.row((id, position))
    }
}

// This notice has joined the end of the session's queue, or else has overflowed it.
pub spec fn Sessions.has_told(self, before: Sessions, id: SessionId, notice: Notice) -> Bool {
  count = before.unread.count_in(:under(id))
  fits = count < max_unread_notices
  @unread.count_in(:under(id)) == (if fits { count + 1 } else { count })
    and @by_id.row(id)
      == (if not fits and before.by_id.row(id) is some(session) {
        Session { ..session, goodbye: :too_slow }
      } else {
        before.by_id.row(id)
      })
    and every position: Int {
      @unread.row((id, position))
        == if fits and position == count { notice } else { before.unread.row((id, position)) }
    }
}

pub fn Sessions.tell(edit self, id: SessionId, notice: Notice) {
  claim @has_told(old self, id, notice) and @has_same_parties(old self)
  claim every other: SessionId { other == id or @agrees_on(old self, other) }

  position = @unread_count(id)
  if position >= max_unread_notices { return @dismiss(id, :too_slow) }
  @unread.insert((id, position), notice)
}

pub fn Sessions.tell_party(edit self, party: Party, notice: Notice) {
  claim @has_same_parties(old self)

  // Nobody else's device hears it.
  claim every id: SessionId { (old self).party_of(id) == party or @agrees_on(old self, id) }

  for id in @held_by(party) { @tell(id, notice) }
}

pub fn Sessions.unread_count(self, id: SessionId) -> Int { @unread.count_under(id) }

pub fn Sessions.take_notices(edit self, id: SessionId) -> List<Notice> {
  claim every other: SessionId { other == id or @agrees_on(old self, other) }
  claim every notice in result {
    any position: Int { (old self).unread.row((id, position)) == notice }
  }

  var notices = List<Notice>()
  for (key, notice) in @unread.all().under(id).to_list() {
    invariant every other: SessionId { other == id or @agrees_on(old self, other) }
    invariant every taken in notices {
      any position: Int { (old self).unread.row((id, position)) == taken }
    }

    prove key.0 == id
    @unread.remove(key)
    notices.push(notice)
  }

  notices
}
