// Carries out requests. Each one edits a draft of the State, which is dropped if it's refused.
import ./protocol { Request }
import ./secrets
import ./state { State }

// Returns the reply.
pub fn run(edit state: State, request: Request, now: Moment) -> Text {
  match request {
    :check_in(apartment, until) => {
      token = secrets.generate()
      state.stays.check_in(apartment, secrets.hash(token), until, now)
      "OK {token}"
    }
  }
}
