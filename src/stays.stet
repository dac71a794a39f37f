// Who is staying in each apartment.
import server/store
import ./names { Name }
import ./refusal { Refusal }
import ./secrets { Hash }

// The holder of one stay. An apartment's stays are numbered, so its next guest is never taken for
// its last.
pub data Guest { apartment: Name, stay_number: Int }

data Stay { number: Int, token_hash: Hash, until: Moment }

data StayIndexes { token_hash: store.Index<Hash> }

StayIndexes is store.Indexes<Name, Stay> {
  fn add_keys(edit self, _apartment: Name, stay: Stay) { @token_hash.add_unique(stay.token_hash) }
}

pub type Stays {
  by_apartment: store.Table<Name, Stay, store.InMemory, StayIndexes> = store.Table(),

  // One counter for the building would wake every connection at each check-in.
  last_numbers: store.Table<Name, Int> = store.Table(),
}

pub Stays is store.Tables

pub fn Stays.new() -> Stays {
  claim result.is_numbered()

  Stays {}
}

fn Stays.last_number(self, apartment: Name) -> Int { @last_numbers.get(apartment) else 0 }

pub spec fn Stays.has_left(self, guest: Guest) -> Bool {
  guest.stay_number <= @last_number(guest.apartment)
    and @by_apartment.row(guest.apartment)?.number != guest.stay_number
}

// No stay has a number that's yet to be given out.
spec fn Stays.is_numbered(self) -> Bool {
  every apartment: Name {
    if @by_apartment.row(apartment) is some(stay) { stay.number <= @last_number(apartment) }
  }
}

// Every method that edits the stays claims this, so nothing brings back a guest who has left.
spec fn readmits_nobody(before: Stays, after: Stays) -> Bool {
  (if before.is_numbered() { after.is_numbered() }) and every guest: Guest {
    if before.has_left(guest) { after.has_left(guest) }
  }
}

// A stay is over at `until`, whether or not its row has been removed yet.
fn Stays.current(self, apartment: Name, now: Moment) -> Stay? {
  stay = try @by_apartment.get(apartment)
  if now < stay.until { stay } else { none }
}

pub fn Stays.is_staying(self, guest: Guest, now: Moment) -> Bool {
  claim if @has_left(guest) { not result }
  claim result
    == (@by_apartment.row(guest.apartment) is some(stay)
      and stay.number == guest.stay_number
      and now < stay.until)

  @current(guest.apartment, now)?.number == guest.stay_number
}

pub fn Stays.holder_of(self, token_hash: Hash) -> Guest? {
  (apartment, stay) = try @by_apartment.find(it => it.token_hash, token_hash)
  Guest { apartment, stay_number: stay.number }
}

pub fn Stays.check_in(edit self, apartment: Name, token_hash: Hash, until: Moment, now: Moment) {
  claim readmits_nobody(old self, self)
  claim if succeeds {
    @is_staying(Guest { apartment, stay_number: @last_number(apartment) }, now)
  }

  if @current(apartment, now) is not none { fail Refusal.occupied }
  if until <= now { fail Refusal.past }
  number = @last_number(apartment) + 1
  @last_numbers.put(apartment, number)
  @by_apartment.put(apartment, Stay { number, token_hash, until })
}

pub fn Stays.check_out(edit self, apartment: Name, now: Moment) {
  claim readmits_nobody(old self, self)

  // The apartment's guest has left for good, even if the clock is later set back.
  claim if succeeds {
    every guest: Guest, time: Moment {
      guest.apartment != apartment or not @is_staying(guest, time)
    }
  }

  claim if succeeds and (old self).is_numbered() {
    every guest: Guest {
      if guest.apartment == apartment and (old self).is_staying(guest, now) { @has_left(guest) }
    }
  }

  if @current(apartment, now) is none { fail Refusal.vacant }
  @by_apartment.remove(apartment)
}

// Makes a stay longer or shorter.
pub fn Stays.move_end(edit self, apartment: Name, until: Moment, now: Moment) {
  claim readmits_nobody(old self, self)

  stay = @current(apartment, now) else fail Refusal.vacant
  if until <= now { fail Refusal.past }
  @by_apartment.put(apartment, Stay { ..stay, until })
}

// This makes their ends final, even if the clock is later set back.
pub fn Stays.remove_ended(edit self, now: Moment) {
  claim readmits_nobody(old self, self)

  for (apartment, stay) in @by_apartment.all().to_list() {
    if stay.until <= now { @by_apartment.remove(apartment) }
  }
}

// Returns each occupied apartment, and when its stay ends.
pub fn Stays.list(self, now: Moment) -> List<(Name, Moment)> {
  @by_apartment.all().to_list().filter_map(((apartment, stay)) => if now < stay.until {
    (apartment, stay.until)
  } else {
    none
  })
}
