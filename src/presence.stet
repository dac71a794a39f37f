// Ends each session once its connection has closed, even if the store is failing at the time.
import server/rules
import ./relay
import ./sessions { SessionId }
import ./state { database }

// However a connection ends, even in a panic, its Presence is dropped, and that ends its session.
pub unique type Presence { session: SessionId } cleanup leave(session)

pub fn Presence.new(session: SessionId) -> Presence { Presence { session } }

// The sessions that the store has refused to end so far. They can't be listed in the store itself.
shared port Leftovers = SessionQueue { add, take_oldest }

default Leftovers = SessionQueue {}

type SessionQueue { sessions: Deque<SessionId> = Deque() }

fn SessionQueue.add(edit self, session: SessionId) { @sessions.push_back(session) }

fn SessionQueue.take_oldest(edit self) -> SessionId? { @sessions.pop_front() }

// Returns false if it has to be tried again. Ending a session twice does no harm.
fn leave(session: SessionId) -> ignorable Bool {
  database.change(rules.no_caller(), (state, tx) => {
    tx.allow_when_full()
    relay.leave(edit state, session)
  }) catch e {
    Log.line("can't end a session yet: {e}")
    Leftovers.add(session)
    return false
  }

  true
}

pub fn end_leftover_sessions() {
  while Leftovers.take_oldest() is some(session) {
    if not leave(session) { return }
  }
}
