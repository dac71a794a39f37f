// Who is staying in each apartment.
import server/store
import ./names { Name }
import ./refusal { Refusal }
import ./secrets { Hash }

// The holder of one stay. An apartment's stays are numbered, so its next guest is never taken for
// its last.
pub data Guest { apartment: Name, stay_number: Int }

data Stay { number: Int, token_hash: Hash, until: Moment }

data StayIndexes { token_hash: store.Index<Hash> }

StayIndexes is store.Indexes<Name, Stay> {
  fn add_keys(edit self, _apartment: Name, stay: Stay) { @token_hash.add_unique(stay.token_hash) }
}

pub type Stays {
  by_apartment: store.Table<Name, Stay, store.InMemory, StayIndexes> = store.Table(),

  // One counter for the building would wake every connection at each check-in.
  last_numbers: store.Table<Name, Int> = store.Table(),
}

pub Stays is store.Tables

pub fn Stays.new() -> Stays {
  claim result.is_numbered()

  Stays {}
}

fn Stays.last_number(self, apartment: Name) -> Int { @last_numbers.get(apartment) else 0 }

pub spec fn Stays.has_left(self, guest: Guest) -> Bool {
  guest.stay_number <= @last_number(guest.apartment)
    and @by_apartment.row(guest.apartment)?.number != guest.stay_number
}

// No stay has a number that's yet to be given out.
pub spec fn Stays.is_numbered(self) -> Bool {
  every apartment: Name {
    if @by_apartment.row(apartment) is some(stay) { stay.number <= @last_number(apartment) }
  }
}

// A guest who has left is gone for good. `State.rules` holds every change to this.
pub spec fn readmits_nobody(before: Stays, after: Stays) -> Bool {
  (if before.is_numbered() { after.is_numbered() }) and every guest: Guest {
    if before.has_left(guest) { after.has_left(guest) }
  }
}

// Only a new guest can start to be staying. This also covers a stay that has run out, but whose row
// hasn't been removed yet.
pub spec fn revives_nobody(before: Stays, after: Stays, now: Moment) -> Bool {
  every guest: Guest {
    if after.is_staying(guest, now) {
      before.is_staying(guest, now) or guest.stay_number > before.last_number(guest.apartment)
    }
  }
}

// A stay is over at `until`, whether or not its row has been removed yet.
fn Stays.current(self, apartment: Name, now: Moment) -> Stay? {
  stay = try @by_apartment.get(apartment)
  if now < stay.until { stay } else { none }
}

pub fn Stays.is_staying(self, guest: Guest, now: Moment) -> Bool {
  claim if @has_left(guest) { not result }
  claim result
    == (@by_apartment.row(guest.apartment) is some(stay)
      and stay.number == guest.stay_number
      and now < stay.until)

  @current(guest.apartment, now)?.number == guest.stay_number
}

// Returns the guest that an apartment has, even if their time is up.
pub fn Stays.guest_in(self, apartment: Name) -> Guest? {
  Guest { apartment, stay_number: (try @by_apartment.get(apartment)).number }
}

pub fn Stays.holder_of(self, token_hash: Hash) -> Guest? {
  claim if result is some(guest) {
    @by_apartment.row(guest.apartment) is some(stay)
      and stay.number == guest.stay_number
      and stay.token_hash == token_hash
  }

  (apartment, stay) = try @by_apartment.find(it => it.token_hash, token_hash)
  Guest { apartment, stay_number: stay.number }
}

pub fn Stays.check_in(edit self, apartment: Name, token_hash: Hash, until: Moment, now: Moment) {
  claim readmits_nobody(old self, self)
  claim if succeeds {
    @is_staying(Guest { apartment, stay_number: @last_number(apartment) }, now)
  }

  if @current(apartment, now) is not none { fail Refusal.occupied }
  if until <= now { fail Refusal.past }
  number = @last_number(apartment) + 1
  @last_numbers.put(apartment, number)
  @by_apartment.put(apartment, Stay { number, token_hash, until })
}

pub fn Stays.check_out(edit self, apartment: Name, now: Moment) {
  claim readmits_nobody(old self, self)

  // The apartment's guest has left for good, even if the clock is later set back.
  claim if succeeds {
    every guest: Guest, time: Moment {
      guest.apartment != apartment or not @is_staying(guest, time)
    }
  }

  claim if succeeds and (old self).is_numbered() {
    every guest: Guest {
      if guest.apartment == apartment and (old self).is_staying(guest, now) { @has_left(guest) }
    }
  }

  if @current(apartment, now) is none { fail Refusal.vacant }
  @by_apartment.remove(apartment)
}

// Makes a stay longer or shorter.
pub fn Stays.move_end(edit self, apartment: Name, until: Moment, now: Moment) {
  claim readmits_nobody(old self, self)

  stay = @current(apartment, now) else fail Refusal.vacant
  if until <= now { fail Refusal.past }
  @by_apartment.put(apartment, Stay { ..stay, until })
}

// This makes their ends final, even if the clock is later set back.
pub fn Stays.remove_ended(edit self, now: Moment) {
  claim readmits_nobody(old self, self)
  claim every apartment: Name {
    @by_apartment.row(apartment) == (old self).current(apartment, now)
  }

  for (apartment, stay) in @by_apartment.all().to_list() {
    if stay.until <= now { @by_apartment.remove(apartment) }
  }
}

// Returns each occupied apartment, and when its stay ends.
pub fn Stays.list(self, now: Moment) -> List<(Name, Moment)> {
  @by_apartment.all().to_list().filter_map(((apartment, stay)) => if now < stay.until {
    (apartment, stay.until)
  } else {
    none
  })
}

// ## Rules for every change

// A stay keeps its number and its token, unless it's replaced by one with a new number.
pub fn Stays.reuses_no_number(self, before: Stays) -> Bool {
  @last_numbers.all_changes(before.last_numbers, (_, was, last) => (last else 0) >= (was else 0))
    and @by_apartment.all_changes(before.by_apartment, (apartment, old_stay, new_stay) => {
      stay = new_stay else return true
      (old_stay is some(was) and was.number == stay.number and was.token_hash == stay.token_hash)
        or before.last_number(apartment) < stay.number <= @last_number(apartment)
    })
}

pub fn Stays.edits_no_ended_stay(self, before: Stays, now: Moment) -> Bool {
  @by_apartment.all_changes(before.by_apartment, (apartment, old_stay, new_stay) => {
    (some(was), some(stay)) = (old_stay, new_stay) else return true
    now < was.until or stay.number > before.last_number(apartment)
  })
}
