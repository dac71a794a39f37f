// Who is staying in each apartment.
import server/store
import ./names { Name }
import ./refusal { Refusal }
import ./secrets { Hash }

// The holder of one stay. No two stays have the same number, so an apartment's next guest is never
// taken for its last.
pub data Guest { apartment: Name, stay_number: Int }

data Stay { number: Int, token_hash: Hash, until: Moment }

pub type Stays { by_apartment: store.Table<Name, Stay> = store.Table(), last_number: Int = 0 }
pub Stays is store.Tables

pub fn Stays.new() -> Stays { Stays {} }

// A stay is over at `until`, whether or not its row has been removed yet.
pub fn Stays.occupant(self, apartment: Name, now: Moment) -> Guest? {
  stay = try @by_apartment.get(apartment)
  if now < stay.until { Guest { apartment, stay_number: stay.number } } else { none }
}

pub fn Stays.check_in(edit self, apartment: Name, token_hash: Hash, until: Moment, now: Moment) {
  if @occupant(apartment, now) is not none { fail Refusal.occupied }
  if until <= now { fail Refusal.past }
  @last_number += 1
  @by_apartment.put(apartment, Stay { number: @last_number, token_hash, until })
}
