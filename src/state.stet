// The state that all connections share.
import server/saved_state
import server/store
import ./stays { Stays }

pub data State { stays: Stays = Stays() }
pub State is store.Tables

pub const database = saved_state.Database<State>.new()

pub State is saved_state.Stored {
  // Each part keeps its tables private, and enforces its own rules.
  fn rules(_before: State, _after: State, edit _tx: saved_state.Tx) {}
}
