// Acts on time limits as they pass, and finishes what a failing store has left undone.
import tasks
import server/rules
import ./presence
import ./state { database, State }
import ./switchboard
import ./visits

const interval = 1s

// Calls get a change of their own. They aren't saved, so a full disk doesn't hold them up.
pub fn run() {
  while tasks.sleep(interval) is :woke {
    presence.end_leftover_sessions()
    sweep((state, now) => switchboard.time_out_calls(edit state, now))
    sweep((state, now) => state.stays.remove_ended(now))
    sweep((state, now) => state.invitations.remove_ended(state.stays, now))
    sweep((state, now) => visits.remove_ended(edit state.visits, now))
  }
}

fn sweep(expire: pure fn(edit State, Moment) uses nothing) {
  database.change(rules.no_caller(), (state, tx) => {
    tx.allow_when_full()
    expire(edit state, tx.now)
  }) catch e {
    Log.line("can't act on a time limit: {e}")
  }
}
