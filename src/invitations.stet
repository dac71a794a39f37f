// The invitations that guests have given out. One is kept until it's withdrawn, used up or over.
import server/store
import ./names { Name }
import ./refusal { Refusal }
import ./secrets { Hash }
import ./stays { Guest, Stays }
import ./sweeps

const max_live_per_stay = 20

pub type InvitationId = Text

pub type Uses = Int where 1 <= it <= 100

// What a guest allows. The window includes `from`, and excludes `until`.
pub data Terms { from: Moment, until: Moment, uses: Uses, step_free: Bool }

pub data Invitation {
  guest: Guest,
  position: Int,  // This orders a stay's invitations, since times can tie or go back.
  code_hash: Hash,
  terms: Terms,  // `uses` is how many are left.
}

data InvitationIndexes { code_hash: store.Index<Hash>, stay: store.Index<(Name, Int)> }

InvitationIndexes is store.Indexes<InvitationId, Invitation> {
  fn add_keys(edit self, _id: InvitationId, invitation: Invitation) {
    @code_hash.add_unique(invitation.code_hash)
    @stay.add(invitation.guest.key())
  }
}

pub type Invitations {
  by_id: store.Table<InvitationId, Invitation, store.InMemory, InvitationIndexes> = store.Table(),
}

pub Invitations is store.Tables

pub fn Invitations.new() -> Invitations { Invitations {} }

// An invitation is over at `until`, whether or not its row has been removed yet.
fn Invitation.is_live(self, now: Moment) -> Bool { now < @terms.until }

pub fn Invitation.admits(self, stays: Stays, now: Moment) -> Bool {
  @terms.from <= now and @is_live(now) and stays.is_staying(@guest, now)
}

// Returns what's left of it after one use.
pub fn Invitation.after_use(self) -> Invitation? {
  Invitation { ..self, terms: Terms { ..@terms, uses: try Uses.of(@terms.uses - 1) } }
}

pub spec fn Invitations.row(self, id: InvitationId) -> Invitation? { @by_id.row(id) }

pub spec fn Invitations.differ_only_at(self, other: Invitations, id: InvitationId) -> Bool {
  @by_id.differs_only_at(other.by_id, id)
}

pub fn Invitations.get(self, id: InvitationId) -> Invitation? { @by_id.get(id) }

pub fn Invitations.with_code(self, code_hash: Hash) -> (InvitationId, Invitation)? {
  @by_id.find(it => it.code_hash, code_hash)
}

// Returns a stay's live invitations, oldest first.
pub fn Invitations.list(self, guest: Guest, now: Moment) -> List<(InvitationId, Invitation)> {
  claim every listed in result {
    @row(listed.0) == listed.1 and listed.1.guest == guest and now < listed.1.terms.until
  }

  rows = @by_id.all_with_key(it => it.stay, guest.key()).to_list()
  rows.filter(row => row.1.is_live(now)).sorted_by(row => row.1.position)
}

pub fn Invitations.add(
  edit self,
  guest: Guest,
  terms: Terms,
  code_hash: Hash,
  now: Moment,
) -> InvitationId {
  claim if terms.until <= now { fails Refusal.past } else { succeeds or fails Refusal.too_many }
  claim if succeeds {
    (old self).row(result) is none
      and @row(result) is some(made)
      and (made.guest, made.terms, made.code_hash) == (guest, terms, code_hash)
      and @differ_only_at(old self, result)
  }

  if terms.until <= now { fail Refusal.past }
  live = @list(guest, now)
  if live.size >= max_live_per_stay { fail Refusal.too_many }

  id = secrets.new_id()
  position = if live.last() is some((_, newest)) { newest.position + 1 } else { 0 }
  @by_id.insert(id, Invitation { guest, position, code_hash, terms })
  id
}

pub fn Invitations.spend_use(edit self, id: InvitationId) {
  invitation = @by_id.get(id) else panic("it has just been looked up")
  if invitation.after_use() is some(left) { @by_id.put(id, left) } else { @by_id.remove(id) }
}

// Removes an invitation if it's this guest's, and returns whether it was still live.
pub fn Invitations.remove(edit self, guest: Guest, id: InvitationId, now: Moment) -> Bool {
  invitation = @by_id.get(id) else return false
  if invitation.guest != guest { return false }
  @by_id.remove(id)
  invitation.is_live(now)
}

pub fn Invitations.remove_ended(edit self, stays: Stays, now: Moment) {
  claim every id: InvitationId {
    if (old self).row(id) is some(was)
        and now < was.terms.until
        and stays.has_stay(was.guest, now) {
      @row(id) == was
    } else {
      @row(id) is none
    }
  }

  sweeps.remove_where(
    edit @by_id,
    invitation => not invitation.is_live(now) or not stays.is_staying(invitation.guest, now),
  )
}

// ## Rules for every change

// An invitation is made for a guest who is staying, and after that it only ever loses a use.
pub fn Invitations.only_lose_uses(self, before: Invitations, stays: Stays, now: Moment) -> Bool {
  @by_id.all_changes(before.by_id, (_, old_invitation, new_invitation) => {
    invitation = new_invitation else return true
    was = old_invitation else return stays.is_staying(invitation.guest, now)
    was.after_use() == invitation
  })
}
