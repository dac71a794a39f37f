import ./helpers
import ./state { State }

const noon = Moment.epoch() + 12h
const ann = Guest { first_apartment: "201", stay_number: 1 }

fn ann_until_noon() -> Stays {
  var stays = Stays()
  stays.check_in("201", secrets.hash("ann"), noon, noon - 5h)
  stays
}

test "a stay ends exactly on time, and can't be extended after that" {
  var stays = ann_until_noon()
  expect stays.is_staying(ann, noon - 1ms) and stays.list(noon - 1ms) == [("201", noon)]
  expect not stays.is_staying(ann, noon) and stays.list(noon).is_empty()
  expect stays.change_end("201", noon + 1h, noon) fails :vacant
  expect stays.check_out("201", noon) fails :vacant
}

test "an apartment has one stay at a time, and its next guest isn't its last" {
  var stays = ann_until_noon()
  expect stays.check_in("201", secrets.hash("bo"), noon + 24h, noon - 1ms) fails :occupied
  stays.check_in("201", secrets.hash("bo"), noon + 24h, noon)
  expect not stays.is_staying(ann, each(noon - 1h, noon))
}

test "a stay's end can move either way, but not into the past" {
  var stays = ann_until_noon()
  stays.change_end("201", noon + 2h, noon - 2h)
  expect stays.is_staying(ann, noon + 1h)
  stays.change_end("201", noon - 1h, noon - 2h)
  expect not stays.is_staying(ann, noon - 1h)
  expect stays.change_end("201", noon - 2h, noon - 2h) fails :past
  expect stays.check_in("202", secrets.hash("bo"), noon, noon) fails :past
}

test "a guest who is moved keeps their token and their end, and isn't the next guest of either" {
  var stays = ann_until_noon()
  now = noon - 1h
  stays.check_in("202", secrets.hash("bo"), noon, now)
  stays.check_out("202", now)
  expect stays.move_guest("201", "202", now) == ann
  stays.check_in("201", secrets.hash("cy"), noon + 24h, now)

  expect stays.apartment_of(ann) == "202" and stays.holder_of(secrets.hash("ann")) == ann
  expect stays.is_staying(ann, noon - 1ms) and not stays.is_staying(ann, noon)
  expect not stays.is_staying(Guest { first_apartment: "202", stay_number: 1 }, now)
  stays.check_out("202", now)
  expect not stays.is_staying(ann, now) and stays.list(now) == [("201", noon + 24h)]
}

test "a stay that has run out can't be moved, and is in nobody's way" {
  var stays = ann_until_noon()
  stays.check_in("202", secrets.hash("bo"), noon + 24h, noon - 1h)
  expect stays.move_guest("202", "201", noon - 1ms) fails :occupied
  expect stays.move_guest("201", "203", noon) fails :vacant
  _ = stays.move_guest("202", "201", noon)
  expect not stays.is_staying(ann, noon - 1h) and stays.holder_of(secrets.hash("ann")) is none
}

// ## The store's rules, which no real change breaks

fn rule_broken_by(now: Moment, change: fn(edit Stays)) -> Text? {
  helpers.rule_broken_by(State { stays: ann_until_noon() }, now, state => change(edit state.stays))
}

fn Stays.overwrite(edit self, apartment: Name, number: Int, token: Str) {
  @by_apartment.put(apartment, Stay { number, token_hash: secrets.hash(token), until: noon + 24h })
}

test "the store refuses a change that could mistake one guest for another" {
  (now, rule) = (noon - 1h, "no stay's number is used again")
  expect rule_broken_by(now, stays => stays.last_numbers.remove("201")) == rule
  expect rule_broken_by(now, stays => stays.overwrite("201", 1, "bo")) == rule
  expect rule_broken_by(now, stays => stays.overwrite("201", 0, "ann")) == rule
  expect rule_broken_by(now, stays => stays.overwrite("202", 1, "bo")) == rule
}

test "the store refuses to extend a stay that has run out" {
  expect rule_broken_by(noon - 1ms, stays => stays.overwrite("201", 1, "ann")) is none
  expect rule_broken_by(noon, stays => stays.overwrite("201", 1, "ann"))
    == "a stay that has run out isn't edited"
}

// Moves Ann's row to 202, whatever is there.
fn Stays.force_move(edit self, token: Str, until: Moment) {
  @by_apartment.remove("201")
  stay = Stay { number: 1, token_hash: secrets.hash(token), until, first_apartment_if_moved: "201" }
  @by_apartment.put("202", stay)
}

test "the store refuses a move that changes a token or an end, or revives or displaces a guest" {
  now = noon - 1h
  expect rule_broken_by(now, stays => stays.force_move("ann", noon)) is none
  expect rule_broken_by(now, stays => stays.force_move("bo", noon))
    == "no stay's number is used again"
  expect rule_broken_by(now, stays => stays.force_move("ann", noon + each(-1ms, 1ms)))
    == "a stay that's moved keeps its end"
  expect rule_broken_by(noon, stays => stays.force_move("ann", noon))
    == "a stay that has run out isn't edited"

  var before = State { stays: ann_until_noon() }
  before.stays.check_in("202", secrets.hash("bo"), noon, now)
  expect helpers.rule_broken_by(before, now, state => state.stays.force_move("ann", noon))
    == "nobody is given an apartment that has a guest"
}

test "the store's index refuses a guest in two apartments, even with another token" {
  twin = Stay {
    number: 1,
    token_hash: secrets.hash("bo"),
    until: noon,
    first_apartment_if_moved: "201",
  }

  expect ann_until_noon().by_apartment.has_conflict("202", twin)
}
