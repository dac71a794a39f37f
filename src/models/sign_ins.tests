// Compares which connections are replaced with a model written from NOTES.md.
import clock { FakeRandom }
import ../bench { Bench }
import ../helpers
import ../relay { is_over, leave }
import ../sessions { Party, SessionId }
import ../stays { Guest }

// Without this, random numbers are generated like any other input, and so repeat.
with Random = FakeRandom.new()

table Owner | limit: Int {
  ann       | 8
  bo        | 8
  desk      | 32
  panel     | 1
}

type ClockStep = Int where -100 <= it <= 100

type SignInStep = connect(Owner) | disconnect(Owner, which: u8) | move_clock(ClockStep)

// Each owner's connections are listed in the order that they signed in.
data SignInModel { bench: Bench, connected: Map<Text, List<SessionId>> = Map() }

fn Owner.party(self) -> Party {
  match self {
    :ann => :guest(Guest { first_apartment: "101", stay_number: 1 })
    :bo => :guest(Guest { first_apartment: "203", stay_number: 1 })
    :desk => :desk
    :panel => :panel("gate")
  }
}

fn SignInModel.connect(edit self, owner: Owner) {
  @bench.connect(owner.name, owner.party())
  edit sessions = @connected.get_or_insert(owner.name, [])
  sessions.push(@bench.devices[owner.name])
  if sessions.size > owner.limit {
    oldest = sessions.remove(0)
    expect @bench.state.identify(oldest, @bench.now) fails :replaced
  }
}

test "only an owner's first connection is replaced, and only at their limit, whatever the clock says" (
  steps: List<SignInStep>,
) {
  set_time_limit(120s)
  var model = SignInModel { bench: Bench { building: helpers.example_building() } }
  model.connect(:desk)
  for apartment in ["101", "203"] {
    model.bench.ask("desk", "CHECKIN {apartment} 2099-01-01T11:00:00Z")
  }

  // Everyone begins one short of their limit, or few runs would reach it.
  for owner in Owner.all {
    for _ in 1..owner.limit { model.connect(owner) }
  }

  for step in steps {
    match step {
      :connect(owner) => model.connect(owner)
      :disconnect(owner, which) => {
        edit sessions = model.connected.get_or_insert(owner.name, [])
        if sessions.is_empty() { continue }
        leave(edit model.bench.state, sessions.remove(Int(which) % sessions.size))
      }
      :move_clock(minutes) => model.bench.wait(1m * minutes)
    }

    for _, sessions in model.connected {
      expect sessions.all(session => not is_over(model.bench.state, session, model.bench.now))
    }
  }
}
