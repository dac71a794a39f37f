# Notes

## Open questions
- **May the front desk send a visitor up to an apartment?** The spec gives that only to the guest.
  So the desk's approval leads to the desk and no further, whichever apartment was dialed.
- **Should a visitor hear that a guest declined?** That would show that somebody is staying there.
  So a declined call seems to ring on, and goes to the desk when an unanswered one would.
- **May a denied pass hint that its host has left?** A former guest's passes have to stop working,
  and their visitor will notice. So they get the same `ERR denied` as for a pass that was revoked.
- **Should a panel be limited in how fast it redials?** It isn't. So someone with a panel's token
  can tell by timing that a guest has handsets connected: 1,000 calls took 0.2 s to an empty
  apartment, 0.25 s to one handset and 0.8 s to eight. Each of those calls rings the guest.
- **Should calls go on while the disk is failing?** They share a store with the stays. After a write
  fails, every request and sign-in is refused until the store has recovered, and a device that's
  due a notice then is disconnected.
- **Should routes avoid a door whose panel is offline, or has no token?** They don't, so a visitor
  can be sent to a door that won't open. The desk can `CLOSE` it.
- **Should closures and visits follow a new plan?** They go by the old names. So a closed corridor
  that's renamed is open again, and a visit under way still leads to where its apartment used to be.
- **Should `CHECKOUT` and `UNTIL` name the stay?** They name the apartment. So one that's repeated
  after the next guest has checked in acts on that guest.
- **Do guests open doors for themselves through the relay?** The spec only describes visitors.
  So a guest opens doors only by approving a call, which may be their own.
- **What does a call carry?** The spec names no audio format. The relay passes lines of text on
  unread, and the devices may put encoded sound in them.

## Rules that must always hold
1. Once I've checked out, or my stay has run out, I never get a call.
2. Once a guest has checked out, they open no door, not even by a pass that they approved earlier.
3. A pass opens only the next door on its route, only once, and only for a short time.
4. A visitor can't tell an empty apartment from one where nobody picks up.
5. Only the guest who was rung can let a visitor up to their apartment, and only the doors on the
   way there open.
6. I'm never let into a closed corridor, or sent up steps when I asked for a step-free route.
7. Only the front desk changes stays and closures.

## Other rules
- An apartment has one stay at a time, which starts at check-in. There are no advance bookings.
- A stay that has run out can't be extended. That guest checks in again and gets a new token, and so
  does one who has lost theirs.
- Up to 8 handsets share a stay's token, and up to 32 desks can be signed in. They ring together,
  the first to answer gets the call, and one that declines does so for all.
- One more than that, or a second connection from a panel, replaces the oldest.
- A handset that signs in while its apartment is being called starts to ring.
- A panel has one call at a time. A call ends if either end disconnects, is replaced or checks out.
  If that device has stopped reading, this takes up to a second, and it's cut off with no `BYE`.
- Dialing an apartment that isn't in the plan is refused, since the plan is no secret.
- An approval that finds no route is refused, and the call goes on.
- A visitor may be let out of a closed area, but never into one.
- A detour cancels the old passes and opens nothing. If there's no detour, the old passes stay good
  for their usual time, in case the way reopens.
- If a restart takes a later door of a visit out of the plan, the visitor gets a detour. If it's
  their next door, their pass is denied and they have to call again.
- A door stays shut if the use of its pass can't be saved. If a panel misses its `OPEN`, the pass is
  spent all the same, and the visitor has to call again.
- Speech can't hold control characters or marks that change the text's direction, and is refused
  while its hearer has 256 unread notices. A device with over 4,096 is disconnected.
- A new connection is closed after 10 s of silence. One that has signed in may stay silent.
