# Notes

## Rules that must always hold
These go by the machine's clock and the saved data. README.md says what a wrong clock, or older or
damaged data, does to them.

1. Once I've checked out, or my stay has run out, I never get a call.
2. Once a guest has checked out, they open no door, not even by a pass that they approved earlier.
3. A pass opens only the next door on its route, only once, and only for a short time.
4. A visitor can't tell an empty apartment from one where nobody picks up.
5. Only its guest can let a visitor up to an apartment, by approving a call or by an invitation, and
   only the doors on the way there open.
6. I'm never let into a closed corridor, or sent up steps when I asked for a step-free route.
7. Only the front desk changes stays and closures.
8. My invitation admits people only within its window, only toward my apartment, and never more
   often than I allowed, even if two panels show it at once or the relay crashes.
9. Once I've withdrawn it, or my stay is over, neither it nor its passes ever open a door, even if I
   check in again.
10. A refused invitation tells a visitor nothing about whether the apartment is empty, except that
    a good one with no route gets `ERR no_route`. Whoever holds it may learn from this that the stay
    goes on.
11. A move never costs me my token, my invitations or any of my stay, and never gives me more time
    or more uses.
12. I'm in exactly one apartment during my stay, and it has no other guest, even if two desks act at
    once or the relay crashes.
13. Only my own handsets can approve a call that I've picked up, and only while my stay lasts.
14. My newer connection is never replaced while an older one of mine stays.

## Other rules
- An apartment has one stay at a time, which starts at check-in or is moved there. There are no
  advance bookings.
- A stay that has run out can't be extended. That guest checks in again and gets a new token, and so
  does one who has lost theirs.
- `CHECKOUT`, `UNTIL` and `MOVE` name the apartment, so one that's repeated after the next guest has
  come acts on that guest.
- Up to 8 handsets share a stay's token, and up to 32 desks can be signed in. They ring together,
  the first to answer gets the call, and one that declines does so for all.
- One more than that, or a second connection from a panel, replaces the oldest. That's the one that
  signed in first, however quickly the others followed and whatever the clock said.
- A handset that signs in while its apartment is being called starts to ring.
- A call that has been picked up still has just two ends. The stay's other handsets can approve it,
  but can't speak on it or hang it up, and aren't told of it or of its end.
- A panel has one call at a time. A call ends if either end disconnects, is replaced or checks out.
  If that device has stopped reading, this takes up to a second, and it's cut off with no `BYE`.
- Dialing an apartment that isn't in the plan is refused, since the plan is no secret.
- A declined call seems to ring on, and goes to the desk when an unanswered one would.
- A panel may redial as fast as it likes, though timing many calls shows if handsets are connected.
- A call carries lines of text, which the relay passes on unread. Devices may encode sound in them.
- The desk's approval leads to the desk and no further, whichever apartment was dialed.
- Guests open doors for themselves as visitors do, by their own invitation or by approving their own
  call.
- An approval that finds no route is refused, and the call goes on.
- Routes may use a door whose panel is offline or has no token, until the desk closes that door.
- A former guest's passes get the same `ERR denied` as a pass that was revoked.
- A visitor may be let out of a closed area, but never into one.
- A detour cancels the old passes and opens nothing. If there's no detour, the old passes stay good
  for their usual time, in case the way reopens.
- If a restart takes a later door of a visit out of the plan, the visitor gets a detour. If it's
  their next door, their pass is denied and they have to call again.
- Closures and visits go by the names that they were made with. So a closed place that a new plan
  renames is open again, and a visit under way still leads to where its apartment used to be, unless
  its host is moved.
- After a write fails, every request and sign-in is refused until the store has recovered, and a
  device that's due a notice then is disconnected. That includes calls.
- A door stays shut if the use of its pass can't be saved. If a panel misses its `OPEN`, the pass is
  spent all the same, and the visitor has to call again.
- Speech can't hold control characters or marks that change the text's direction, and is refused
  while its hearer has 256 unread notices. A device with over 4,096 is disconnected.
- A new connection is closed after 10 s of silence. One that has signed in may stay silent.

### Invitations
- `ENTER` goes by the plan of that moment. If that has no such apartment, a good code gets
  `ERR no_route`.
- An `ENTER` that needs no doors spends a use, and its visit is over at once. So is the use spent if
  a panel misses its `OK`.
- A visit is under way until its last pass is used, it's revoked, or its three minutes are up. After
  a detour it still belongs to its invitation.
- `ARRIVED` isn't kept for a handset that connects later.
- "Oldest" is the order in which they were made, whatever the clock said.
- `uses` is written in digits alone. A malformed request gets `ERR bad_arguments` whoever sends it.

### Moves
- `MOVE` is refused with the first of these that applies: `bad_arguments`, `not_allowed`,
  `no_such_apartment` (for `to` alone), `vacant`, `occupied`. Closures don't stop it.
- `MOVED` goes to that stay's connected handsets alone, and isn't kept for one that connects later.
- A ringing call stays with the apartment that was dialed, even if it has a new guest.
- After `MOVED`, the handsets get `QUIET` for each call that's ringing the old apartment, and `RING`
  for each that's ringing the new one. The visitors notice nothing.
- A call that the guest has picked up goes on, and their approval leads to the new apartment.
- While a guest is in another apartment than a visit's passes were issued for, that visit leads to
  where they are, by the plan of that moment. Unless its passes end there anyway, the next one
  that's shown gets a detour, or `ERR no_route`. That spends no use, and the guest can still revoke
  the visit.
- The visitor may learn of the move from that detour. If there's no route, nobody else is told, and
  no use comes back.
- A visitor who is already outside the new apartment gets a `DETOUR` with no passes, and their visit
  is over.
