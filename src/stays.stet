// Who is staying in each apartment.
import server/store
import ./names { Name }
import ./refusal { Refusal }
import ./secrets { Hash }
import ./sweeps

// The holder of one stay. The stays that begin in an apartment are numbered, so its next guest is
// never taken for its last. A move changes neither field, and only `Stays.apartment_of` says where
// a guest is now.
pub data Guest { first_apartment: Name, stay_number: Int }

pub Guest is store.Row { first_apartment as "apartment" }

pub fn Guest.key(self) -> (Name, Int) { (@first_apartment, @stay_number) }

data Stay {
  number: Int,
  token_hash: Hash,
  until: Moment,

  // Stays were saved before there were moves, and those rows have no apartment but their key. So
  // this has to be optional. Read it through `guest`.
  first_apartment_if_moved: Name? = none,
}

Stay is store.Row { first_apartment_if_moved as "first_apartment" }

// Returns the holder of this stay, which is in `apartment`.
fn Stay.guest(self, apartment: Name) -> Guest {
  Guest { first_apartment: @first_apartment_if_moved else apartment, stay_number: @number }
}

// A row has one guest, and a guest has one row, since their key is unique.
data StayIndexes { token_hash: store.Index<Hash>, guest: store.Index<(Name, Int)> }

StayIndexes is store.Indexes<Name, Stay> {
  fn add_keys(edit self, apartment: Name, stay: Stay) {
    @token_hash.add_unique(stay.token_hash)
    @guest.add_unique(stay.guest(apartment).key())
  }
}

pub type Stays {
  by_apartment: store.Table<Name, Stay, store.InMemory, StayIndexes> = store.Table(),

  // One counter for the building would wake every connection at each check-in.
  last_numbers: store.Table<Name, Int> = store.Table(),
}

pub Stays is store.Tables

pub fn Stays.new() -> Stays {
  claim result.is_numbered()

  Stays {}
}

fn Stays.last_number(self, apartment: Name) -> Int { @last_numbers.get(apartment) else 0 }

// Whether this guest's number is yet to be given out.
fn Stays.is_to_come(self, guest: Guest) -> Bool {
  guest.stay_number > @last_number(guest.first_apartment)
}

// This is `is_staying` for claims, with no index.
pub spec fn Stays.has_stay(self, guest: Guest, now: Moment) -> Bool {
  any apartment: Name {
    @by_apartment.row(apartment) is some(stay)
      and stay.guest(apartment) == guest
      and now < stay.until
  }
}

// And this is `apartment_of`.
pub spec fn Stays.home_of(self, guest: Guest) -> Name? {
  opaque

  claim if result is some(apartment) {
    @guest_in(apartment) == guest
  } else {
    every apartment: Name { @guest_in(apartment) != guest }
  }

  (try @by_apartment.entries().first_where(row => row.1.guest(row.0) == guest)).0
}

pub spec fn Stays.has_left(self, guest: Guest) -> Bool {
  guest.stay_number <= @last_number(guest.first_apartment)
    and every apartment: Name { @guest_in(apartment) != guest }
}

// No stay has a number that's yet to be given out.
pub spec fn Stays.is_numbered(self) -> Bool {
  every apartment: Name {
    if @guest_in(apartment) is some(guest) {
      guest.stay_number <= @last_number(guest.first_apartment)
    }
  }
}

// A guest who has left is gone for good. `State.rules` holds every change to this.
pub spec fn readmits_nobody(before: Stays, after: Stays) -> Bool {
  (if before.is_numbered() { after.is_numbered() }) and every guest: Guest {
    if before.has_left(guest) { after.has_left(guest) }
  }
}

// Only a new guest can start to be staying. This also covers a stay that has run out, but whose row
// hasn't been removed yet.
pub spec fn revives_nobody(before: Stays, after: Stays, now: Moment) -> Bool {
  every guest: Guest {
    if after.has_stay(guest, now) { before.has_stay(guest, now) or before.is_to_come(guest) }
  }
}

pub spec fn Stays.is_occupied(self, apartment: Name, now: Moment) -> Bool {
  @by_apartment.row(apartment) is some(stay) and now < stay.until
}

// The guest of `from` is in `to` instead, with the same token and end. No other apartment changes.
pub spec fn has_moved(before: Stays, after: Stays, from: Name, to: Name) -> Bool {
  before.by_apartment.row(from) is some(was)
    and after.by_apartment.row(from) is none
    and after.by_apartment.row(to) is some(stay)
    and (stay.guest(to), stay.token_hash, stay.until)
      == (was.guest(from), was.token_hash, was.until)
    and every other: Name {
      other == from
        or other == to
        or after.by_apartment.row(other) == before.by_apartment.row(other)
    }
}

// Nobody gains or loses a moment of the time that they have left.
pub spec fn keeps_every_stay(before: Stays, after: Stays, now: Moment) -> Bool {
  every guest: Guest, time: Moment {
    if now <= time { after.has_stay(guest, time) == before.has_stay(guest, time) }
  }
}

// A stay is over at `until`, whether or not its row has been removed yet.
fn Stays.current(self, apartment: Name, now: Moment) -> Stay? {
  stay = try @by_apartment.get(apartment)
  if now < stay.until { stay } else { none }
}

// Returns a guest's apartment and stay, even if their time is up.
fn Stays.find(self, guest: Guest) -> (Name, Stay)? {
  claim if result is some((apartment, stay)) {
    @by_apartment.row(apartment) == stay and stay.guest(apartment) == guest
  }

  claim every apartment: Name {
    if @guest_in(apartment) == guest { result is some((found, _)) and found == apartment }
  }

  @by_apartment.find(it => it.guest, guest.key())
}

pub fn Stays.apartment_of(self, guest: Guest) -> Name? {
  claim result == @home_of(guest)

  (try @find(guest)).0
}

pub fn Stays.is_staying(self, guest: Guest, now: Moment) -> Bool {
  claim if @has_left(guest) { not result }
  claim result == @has_stay(guest, now)

  // The timer asks this for every invitation, and most guests are found faster without the index.
  first = guest.first_apartment
  if @current(first, now)?.guest(first) == guest { return true }
  @find(guest) is some((_, stay)) and now < stay.until
}

// Returns the guest that an apartment has, even if their time is up.
pub fn Stays.guest_in(self, apartment: Name) -> Guest? {
  @by_apartment.get(apartment)?.guest(apartment)
}

pub fn Stays.holder_of(self, token_hash: Hash) -> Guest? {
  claim if result is some(guest) {
    any apartment: Name {
      @guest_in(apartment) == guest and @by_apartment.row(apartment)?.token_hash == token_hash
    }
  }

  (apartment, stay) = try @by_apartment.find(it => it.token_hash, token_hash)
  stay.guest(apartment)
}

pub fn Stays.check_in(edit self, apartment: Name, token_hash: Hash, until: Moment, now: Moment) {
  claim readmits_nobody(old self, self)
  claim if succeeds {
    @has_stay(Guest { first_apartment: apartment, stay_number: @last_number(apartment) }, now)
  }

  if @current(apartment, now) is not none { fail Refusal.occupied }
  if until <= now { fail Refusal.past }
  number = @last_number(apartment) + 1
  @last_numbers.put(apartment, number)
  @by_apartment.put(apartment, Stay { number, token_hash, until })
}

pub fn Stays.check_out(edit self, apartment: Name, now: Moment) {
  claim readmits_nobody(old self, self)

  // The apartment's guest has left for good, even if the clock is later set back.
  claim if succeeds {
    every guest: Guest, time: Moment {
      (old self).apartment_of(guest) != apartment or not @has_stay(guest, time)
    }
  }

  claim if succeeds and (old self).is_numbered() {
    every guest: Guest {
      if (old self).apartment_of(guest) == apartment and (old self).has_stay(guest, now) {
        @has_left(guest)
      }
    }
  }

  if @current(apartment, now) is none { fail Refusal.vacant }
  @by_apartment.remove(apartment)
}

// Makes a stay longer or shorter.
pub fn Stays.change_end(edit self, apartment: Name, until: Moment, now: Moment) {
  claim readmits_nobody(old self, self)

  stay = @current(apartment, now) else fail Refusal.vacant
  if until <= now { fail Refusal.past }
  @by_apartment.put(apartment, Stay { ..stay, until })
}

// Gives a guest another apartment, for the rest of the same stay.
pub fn Stays.move_guest(edit self, from: Name, to: Name, now: Moment) -> Guest {
  claim readmits_nobody(old self, self)
  claim if succeeds {
    has_moved(old self, self, from, to) and @guest_in(to) == result
  }

  claim if succeeds { keeps_every_stay(old self, self, now) }

  stay = @current(from, now) else fail Refusal.vacant
  if @current(to, now) is not none { fail Refusal.occupied }
  guest = stay.guest(from)
  @by_apartment.remove(from)
  @by_apartment.put(to, Stay { ..stay, first_apartment_if_moved: guest.first_apartment })
  guest
}

pub fn Stays.remove_ended(edit self, now: Moment) {
  claim readmits_nobody(old self, self)
  claim every apartment: Name {
    @by_apartment.row(apartment) == (old self).current(apartment, now)
  }

  sweeps.remove_where(edit @by_apartment, stay => stay.until <= now)
}

// Returns each occupied apartment, and when its stay ends.
pub fn Stays.list(self, now: Moment) -> List<(Name, Moment)> {
  @by_apartment.all().to_list().filter_map(((apartment, stay)) => if now < stay.until {
    (apartment, stay.until)
  } else {
    none
  })
}

// ## Rules for every change

// A stay keeps its number and its token wherever it goes, and a new one has a new number.
pub fn Stays.reuses_no_number(self, before: Stays) -> Bool {
  @last_numbers.all_changes(before.last_numbers, (_, was, last) => (last else 0) >= (was else 0))
    and @by_apartment.all_changes(before.by_apartment, (apartment, _, new_stay) => {
      stay = new_stay else return true
      guest = stay.guest(apartment)
      (before.find(guest) is some((_, was)) and was.token_hash == stay.token_hash)
        or (before.is_to_come(guest) and not @is_to_come(guest))
    })
}

pub fn Stays.edits_no_ended_stay(self, before: Stays, now: Moment) -> Bool {
  @by_apartment.all_changes(before.by_apartment, (apartment, _, new_stay) => {
    guest = new_stay?.guest(apartment) else return true
    before.is_staying(guest, now) or before.is_to_come(guest)
  })
}

pub fn Stays.displaces_nobody(self, before: Stays, now: Moment) -> Bool {
  @by_apartment.all_changes(before.by_apartment, (apartment, old_stay, new_stay) => {
    (some(was), some(stay)) = (old_stay, new_stay) else return true
    was.until <= now or stay.guest(apartment) == was.guest(apartment)
  })
}

pub fn Stays.moves_keep_ends(self, before: Stays) -> Bool {
  @by_apartment.all_changes(before.by_apartment, (apartment, _, new_stay) => {
    stay = new_stay else return true
    guest = stay.guest(apartment)
    (from, was) = before.find(guest) else return true
    from == apartment or stay.until == was.until or before.is_to_come(guest)
  })
}
