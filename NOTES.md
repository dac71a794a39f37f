# Notes

## Rules that must always hold
These go by the machine's clock and the saved data. README.md says what a wrong clock, or older or
damaged data, does to them.

1. Once I've checked out, or my stay has run out, I never get a call.
2. Once my stay is over, none of my invitations or my visitors' passes opens a door, even if I check
   in again. Each gets the same `ERR denied` as one that I took back.
3. A pass opens only the next door on its route, only once, and only for a short time.
4. A visitor can't tell an empty apartment from one where nobody picks up, by a call or by a refused
   invitation. But a good invitation with no route gets `ERR no_route`, which shows that its stay
   goes on.
5. Only its guest can let a visitor up to an apartment, by approving a call or by an invitation, and
   only the doors on the way there open.
6. I'm never let into a closed corridor, or sent up steps when I asked for a step-free route.
7. Only the front desk changes stays and closures.
8. My invitation admits people only within its window, only toward my apartment, and never more
   often than I allowed, even if two panels show it at once or the relay crashes.
9. Once I've withdrawn an invitation, neither it nor its passes ever open a door.
10. A move never costs me my token, my invitations or any of my stay, and never gives me more time
    or more uses.
11. I'm in exactly one apartment during my stay, and it has no other guest, even if two desks act at
    once or the relay crashes.
12. Only my own handsets can approve a call that I've picked up, and only while my stay lasts.
13. My newer connection is never replaced while an older one of mine stays.

## Other rules

### Connections
- A stay can have 8 handsets signed in, and a panel one connection. There can be 32 desks. One more
  replaces the one that signed in first, whatever the clock said.
- A new connection that has sent nothing is closed after 10 s. One that has signed in may stay
  silent. Any connection that has sent part of a line is closed after 30 s. Neither gets a `BYE`.
- A device with over 4,096 unread notices is disconnected.
- A malformed request gets `ERR bad_arguments` whoever sends it. `uses` is written in digits alone.
- `ARRIVED` and `MOVED` go to the stay's connected handsets, and aren't kept for later ones.
- After a write fails, every request and sign-in is refused until the store has recovered, even a
  call. A device that's due a notice then is disconnected.

### Stays
- There are no advance bookings. A stay starts at check-in.
- A guest whose stay has run out, or who has lost their token, checks in again and gets a new one.
- `CHECKOUT`, `UNTIL` and `MOVE` name the apartment, so one that's repeated after the next guest has
  come acts on that guest.

### Calls
- A stay's handsets ring together, and so do the desks. The first to answer gets the call, and one
  that declines does so for all. Once the ringing has stopped, the others hear no more of the call.
- While a call rings, it rings whoever is at the place that it's for. So a device starts to ring if
  it signs in or is moved there, and stops if it's moved away. That notice comes after `MOVED`.
- A panel has one call at a time. Dialing an apartment that isn't in the plan is refused, since the
  plan is no secret.
- A call ends if either end disconnects, is replaced or checks out. If that device has stopped
  reading, this takes up to a second, and it's cut off with no `BYE`. A move, or an approval that
  finds no route, doesn't end it.
- Speech is passed on unread, so devices may encode sound in it. It can't hold control characters or
  marks that change the text's direction, and is refused while its hearer has 256 unread notices.

### Visits
- Guests open doors for themselves by their own invitation, or by approving their own call.
- A route goes by the plan of the moment when it's found. If that no longer has the host's
  apartment, there's no route.
- A visitor may be let out of a closed area.
- A visit is under way until its last pass is used, it's revoked, or its three minutes are up. One
  that needs no doors, or no more after a detour, gets no passes and is over at once.
- The next pass gets a detour if a door ahead has closed or left the plan, or if its host has been
  moved and the passes don't end in the new area. A detour opens nothing and spends no use. If
  there's no route, the old passes stay good for their usual time, nobody else is told, and no use
  comes back.
- If the next door itself has left the plan, its pass is denied, and the visitor has to call again.
- A door stays shut if the use of its pass can't be saved. But a pass or an invitation's use is
  spent even if the panel misses the reply.
- `INVITES` lists invitations in the order that they were made, whatever the clock said.
