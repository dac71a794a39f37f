// Compares invitations and their passes with a model written from PROTOCOL.md and NOTES.md.
import clock { FakeRandom }
import ../bench { Bench, Invited }
import ../helpers { Choice, Minutes, codes_in, pick }
import ../visits

// Without this, random numbers are generated like any other input, and so repeat.
with Random = FakeRandom.new()

type InvitationStep =
  | invite(opens_in: Minutes, length: Minutes, uses: Choice, step_free: Bool)
  | enter(invitation: Choice, step_free: Bool)
  | withdraw(invitation: Choice, by_neighbor: Bool)
  | revoke(visit: Choice)
  | walk_on(visit: Choice)
  | toggle_gate
  | change_guests
  | wait(Minutes)
  | sweep

// Nothing is ever removed from the model.
data ModelInvitation {
  invited: Invited,
  host: Int,
  from: Moment,
  until: Moment,
  left: Int,
  step_free: Bool,
  is_withdrawn: Bool = false,
}

data ModelVisit { id: Text, invitation: Int, passes: List<(Text, Text)>, deadline: Moment }

data InvitationModel {
  bench: Bench,
  guest: Int = 0,  // Each guest in 101 has the next number.
  is_gate_closed: Bool = false,
  invitations: List<ModelInvitation> = [],
  visits: List<ModelVisit> = [],
}

fn InvitationModel.is_live(self, invitation: ModelInvitation) -> Bool {
  invitation.host == @guest
    and not invitation.is_withdrawn
    and invitation.left > 0
    and @bench.now < invitation.until
}

fn InvitationModel.is_under_way(self, visit: ModelVisit) -> Bool {
  invitation = @invitations[visit.invitation]
  invitation.host == @guest
    and not invitation.is_withdrawn
    and not visit.passes.is_empty()
    and @bench.now < visit.deadline
}

fn InvitationModel.invite(edit self, from: Moment, until: Moment, uses: Int, step_free: Bool) {
  terms = "{from} {until} {uses}{if step_free { " step-free" } else { "" }}"
  refusal: Text? = if from >= until or uses == 0 {
    "bad_arguments"
  } else if until <= @bench.now {
    "past"
  } else if @invitations.count(invitation => @is_live(invitation)) == 20 {
    "too_many"
  } else {
    none
  }

  if refusal is some(reason) {
    expect @bench.send("guest", "INVITE {terms}") == "ERR {reason}"
    return
  }

  invited = @bench.invite("guest", terms)
  @invitations.push(ModelInvitation { invited, host: @guest, from, until, left: uses, step_free })
}

fn InvitationModel.enter(edit self, number: Int, step_free: Bool) {
  invitation = @invitations[number]
  reply = @bench.send(
    "gate",
    "ENTER {invitation.invited.code}{if step_free { " step-free" } else { "" }}",
  )
  is_good = @is_live(invitation) and invitation.from <= @bench.now
  if not is_good or @is_gate_closed {
    expect reply == if is_good { "ERR no_route" } else { "ERR denied" }
    return
  }

  id = reply.words().list()[1]
  passes = codes_in(reply).map((door, code) => (door, code))
  expect passes.map(pass => pass.0).join(" ")
    == if step_free or invitation.step_free { "gate entrance elevator-1" } else { "gate stairs" }
  expect @bench.hears("guest") == "ARRIVED {invitation.invited.id} {id} gate"
  @invitations[number].left -= 1
  @visits.push(ModelVisit { id, invitation: number, passes, deadline: @bench.now + 3m })
}

fn InvitationModel.withdraw(edit self, number: Int, by_neighbor: Bool) {
  works = not by_neighbor
    and (@is_live(@invitations[number])
      or @visits.any(visit => visit.invitation == number and @is_under_way(visit)))
  device = if by_neighbor { "neighbor" } else { "guest" }
  expect @bench.send(device, "UNINVITE {@invitations[number].invited.id}")
    == if works { "OK" } else { "ERR no_such_invitation" }
  if works { @invitations[number].is_withdrawn = true }
}

fn InvitationModel.revoke(edit self, number: Int) {
  if not @is_under_way(@visits[number]) { return }
  @bench.ask("guest", "REVOKE {@visits[number].id}")
  @visits[number].deadline = @bench.now
}

fn InvitationModel.walk_on(edit self, number: Int) {
  (door, code) = @visits[number].passes.first() else return
  reply = @bench.send(@bench.building.doors[door].panel_name(), "PASS {code}")
  if not @is_under_way(@visits[number]) {
    expect reply == "ERR denied"
  } else if door == "gate" and @is_gate_closed {
    expect reply == "ERR no_route"
  } else {
    expect reply == "OPEN {door}"
    _ = @visits[number].passes.remove(0)
    @visits[number].deadline = @bench.now + 3m
  }
}

fn InvitationModel.take_step(edit self, step: InvitationStep) {
  now = @bench.now
  match step {
    :invite(opens_in, length, uses, step_free) => {
      from = now + 1m * (opens_in - 1)
      @invite(from, from + 1m * length, uses, step_free)
    }
    :enter(choice, step_free) => @enter(pick(choice, @invitations.size), step_free)
    :withdraw(choice, by_neighbor) => @withdraw(pick(choice, @invitations.size), by_neighbor)
    :revoke(choice) => @revoke(pick(choice, @visits.size))
    :walk_on(choice) => @walk_on(pick(choice, @visits.size))
    :toggle_gate => {
      @bench.ask("desk", if @is_gate_closed { "REOPEN gate" } else { "CLOSE gate" })
      @is_gate_closed = not @is_gate_closed
    }
    :change_guests => {
      _ = @bench.send("desk", "CHECKOUT 101")
      @bench.check_in("guest", "101", 1000h)
      @guest += 1
    }
    :wait(minutes) => @bench.wait(1m * minutes)
    :sweep => {
      @bench.state.invitations.remove_ended(@bench.state.stays, now)
      visits.remove_ended(edit @bench.state.visits, now)
    }
  }
}

fn ModelInvitation.as_listed(self) -> Text {
  " {@invited.id}={@from},{@until},{@left}{if @step_free { ",step-free" } else { "" }}"
}

test "invitations and their passes keep to their terms, through any withdrawals and checkouts" (
  steps: List<InvitationStep>,
) {
  set_time_limit(120s)
  var model = InvitationModel { bench: Bench() }
  model.bench.check_in("neighbor", "203", 1000h)
  for step in [
    InvitationStep.change_guests,
    InvitationStep.invite(1, 3, 3, false),
    InvitationStep.enter(0, false),
  ] + steps {
    model.take_step(step)
    live = model.invitations.filter(invitation => model.is_live(invitation))
    expect model.bench.send("guest", "INVITES") == "OK" + live.map(it => it.as_listed()).join("")
    for device in ["guest", "neighbor", "desk", "gate"] { expect model.bench.hears(device) == "" }
  }

  for number in 0..model.visits.size { model.walk_on(number) }
}
