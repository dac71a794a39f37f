// One approved or invited visit, with the passes that it has left.
import server/store
import ./building { Door }
import ./invitations { InvitationId }
import ./names { Name }
import ./routes { Goal }
import ./secrets { Hash }
import ./sessions { Party }
import ./stays { Guest }
import ./sweeps
import ./timing

// How long a visitor has to reach each door.
const pass_time = 3m

// A visit that was approved takes its call's id, and one that was invited gets a new one.
pub type VisitId = Text

// Who approved a visit, or gave out its invitation.
pub type Host = guest(Guest) | desk

pub fn Host.party(self) -> Party {
  match self {
    :guest(guest) => :guest(guest)
    :desk => :desk
  }
}

// A pass as its visitor gets it.
pub data Pass { door: Name, code: Text }

pub spec fn doors_of(passes: [Pass]) -> [Name] { passes.map(pass => pass.door) }

// A pass as the relay keeps it.
pub data Stub { door: Name, code_hash: Hash }

pub fn issue_passes(route: [Door]) -> List<Pass> {
  // There's one pass for each door of the route, in order, and none for any other.
  claim result.size == route.size and every i in 0..route.size { result[i].door == route[i].name }

  // A code is drawn for each, and none comes from anywhere else.
  claim secrets.generate.calls.size == result.size
  claim every pass in result { secrets.generate returned pass.code }

  var passes = List<Pass>()
  for door in route {
    passes.push(Pass { door: door.name, code: secrets.generate() })
  }

  passes
}

pub type Visit {
  pub readonly host: Host,
  pub readonly goal: Goal,
  pub readonly stubs: List<Stub>,  // For the doors that are still ahead, in order.
  pub readonly since: Moment,  // When the passes were issued, or the last one was used.
  pub readonly invitation: InvitationId? = none,  // The one that it came from, which may be gone.

  // Visits were saved before there were moves, so none has to mean the guest's first apartment.
  // Only `new` and `issued_for` need to know that.
  other_apartment: Name? = none,
}

pub Visit is store.Row { other_apartment as "moved_to" }

// `apartment` is where the host is now, if they're a guest.
pub fn Visit.new(
  host: Host,
  take apartment: Name?,
  goal: Goal,
  take invitation: InvitationId?,
  passes: [Pass],
  now: Moment,
) -> Visit {
  claim result.has_just(passes)

  // It's saved as every earlier build would have saved it.
  claim match host {
    :guest(guest) if apartment != guest.first_apartment => result.other_apartment == apartment
    else => result.other_apartment is none
  }

  stubs = passes.map(pass => Stub { door: pass.door, code_hash: secrets.hash(pass.code) })
  is_elsewhere = host is :guest(guest) and apartment != guest.first_apartment
  other_apartment = if is_elsewhere { apartment } else { none }
  Visit { host, goal, stubs, since: now, invitation, other_apartment }
}

// Returns the apartment that these passes were issued for. The desk's visits have none.
pub fn Visit.issued_for(self) -> Name? {
  :guest(guest) = @host else return none
  @other_apartment else guest.first_apartment
}

pub spec fn Visit.doors(self) -> [Name] { @stubs.map(stub => stub.door) }

// The visit has these passes, in this order, and no others.
pub spec fn Visit.has_just(self, passes: [Pass]) -> Bool {
  @stubs.size == passes.size and every i, pass in passes {
    @stubs[i].door == pass.door and @stubs[i].code_hash == secrets.hash(pass.code)
  }
}

pub fn Visit.has_expired(self, now: Moment) -> Bool { not timing.is_within(pass_time, @since, now) }

// Returns the door that this code is good for now.
pub fn Visit.door_for(self, code_hash: Hash, now: Moment) -> Name? {
  next = try @stubs.first()
  if next.code_hash == code_hash and not @has_expired(now) { next.door } else { none }
}

pub fn Visit.use_up(edit self, code_hash: Hash, now: Moment) {
  @stubs.retain(stub => stub.code_hash != code_hash)
  @since = now
}

// ## All of the visits

pub data VisitIndexes { next_code: store.Index<Hash>, invitation: store.Index<InvitationId> }

pub VisitIndexes is store.Indexes<VisitId, Visit> {
  fn add_keys(edit self, _id: VisitId, visit: Visit) {
    if visit.stubs.first() is some(next) { @next_code.add_unique(next.code_hash) }
    if visit.invitation is some(invitation) { @invitation.add(invitation) }
  }
}

pub type Visits = store.Table<VisitId, Visit, store.InMemory, VisitIndexes>

// A visit that has no passes left has no row.
pub fn save(edit visits: Visits, id: VisitId, take visit: Visit) {
  if visit.stubs.is_empty() { visits.remove(id) } else { visits.put(id, visit) }
}

pub fn remove_ended(edit visits: Visits, now: Moment) {
  claim every id: VisitId {
    if (old visits).row(id) is some(visit) and visit.since <= now < visit.since + 3m {
      visits.row(id) == visit
    } else {
      visits.row(id) is none
    }
  }

  sweeps.remove_where(edit visits, visit => visit.has_expired(now))
}
