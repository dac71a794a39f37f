// The front desk's own commands.
import ./building { Building }
import ./protocol { Management, listing }
import ./refusal { Refusal }
import ./secrets
import ./state { State }
import ./switchboard

// Returns the reply.
pub fn run(edit state: State, building: Building, request: Management, now: Moment) -> Text {
  claim if succeeds { not result.starts_with("OPEN") }

  match request {
    :check_in(apartment, until) => {
      if building.area_of_apartment(apartment) is none { fail Refusal.no_such_apartment }
      token = secrets.generate()
      state.stays.check_in(apartment, secrets.hash(token), until, now)
      "OK {token}"
    }
    :check_out(apartment) => {
      state.stays.check_out(apartment, now)
      "OK"
    }
    :change_end(apartment, until) => {
      state.stays.change_end(apartment, until, now)
      "OK"
    }
    :move_guest(from, to) => {
      if building.area_of_apartment(to) is none { fail Refusal.no_such_apartment }
      guest = state.stays.move_guest(from, to, now)
      switchboard.announce_move(edit state, guest, from, to)
      "OK"
    }
    :list_stays =>
      listing("OK", state.stays.list(now).map(((apartment, until)) => "{apartment}={until}"))
    :close(place) => {
      if not building.has_place(place) { fail Refusal.no_such_place }
      if not state.closures.has(place) { state.closures.insert(place, now) }
      "OK"
    }
    :reopen(place) => {
      // A place that's closed may since have been taken out of the plan.
      if not building.has_place(place) and not state.closures.has(place) {
        fail Refusal.no_such_place
      }

      state.closures.remove(place)
      "OK"
    }
    :list_closures => listing("OK", state.closures.all().map(row => "{row.key()}={row.value()}"))
  }
}
