# Lobby intercom for short stays

A relay that rings whoever is staying in an apartment today and, on their approval, opens only the
doors along the visitor's way. Guests can also invite people ahead of time. Door panels, guests'
handsets and the front desk connect to it over TCP. It has no encryption of its own, so run it on a
private network or behind a TLS proxy.

## Running it

    stet build
    export DESK_TOKENS=desk:example-desk-token
    export PANEL_TOKENS=gate:example-gate-token,stairs:example-stairs-token
    tmp/main --listen 127.0.0.1:7400 --building example/building.json --data data

Each variable lists `name:token` pairs. In a real building, write 16 random bytes in hex for each.
Stays, closures, invitations and passes are saved in the data folder. A restart drops the calls in
progress. Older data opens as it is. But once an invitation has been made, or a guest moved, a build
from before that feature won't start on the data.

To try it, open four connections, as with `nc 127.0.0.1 7400`. Use the values that you get in place
of the words in angle brackets.

    desk   > DESK example-desk-token
    desk   < OK desk
    desk   > CHECKIN 101 2099-01-01T11:00:00Z
    desk   < OK <token>
    guest  > GUEST <token>
    guest  < OK 101
    gate   > PANEL example-gate-token
    gate   < OK gate
    gate   > CALL 101
    gate   < OK <id>
    guest  < RING <id> gate 101
    guest  > APPROVE <id>
    guest  < OK gate stairs
    gate   < PASSES <id> gate=<first> stairs=<second>
    gate   < ENDED <id>
    gate   > PASS <first>
    gate   < OPEN gate
    gate   > PASS <first>
    gate   < ERR denied
    stairs > PANEL example-stairs-token
    stairs < OK stairs
    stairs > PASS <second>
    stairs < OPEN stairs

An invitation lets someone in with no call.

    guest  > INVITE 2020-01-01T00:00:00Z 2098-01-01T00:00:00Z 2
    guest  < OK <invitation> <code>
    gate   > ENTER <code>
    gate   < OK <visit> gate=<first> stairs=<second>
    guest  < ARRIVED <invitation> <visit> gate

### Keep the clock right

Every time limit goes by the machine's clock, and the relay can't tell when that's wrong. So keep it
synchronized, as with NTP, and see that it's right before the relay starts. A jump takes effect
within a second, the desk isn't told, and **putting the clock right doesn't bring back what it
ended.**

- **A jump forward ends for good every stay and invitation whose end it passes.** Those guests get
  `BYE checked_out`, and their tokens, invitations and visitors' passes stop working. Other passes
  and calls run out early, and an invitation can admit people before its window.
- **A jump back cancels passes for good,** if it goes back to before they were issued or their last
  door was opened. An invitation's use that was spent on them isn't given back. A call that's
  ringing a guest can go to the desk early, and any other can end. Whatever isn't canceled lasts
  longer, so a guest can still open doors after their stay should have ended. An invitation is
  denied while the clock is before its window. While the relay runs, a step back of up to a minute
  cancels nothing, and its time just stands still until the clock has caught up.

To recover:

1. Put the clock right. That's a jump too, so do it first.
2. Have the desk compare `STAYS` with its bookings, `CHECKIN` each guest who is missing, and give
   them their new token.
3. Have guests look at `INVITES`, make again any that they still need, and send out the new codes.
4. A visitor whose pass is denied calls again, or shows an invitation that has a use left.

### Restoring a backup

**Stop the relay before you restore a backup,** or replace anything in the data folder. If the
folder is swapped while it runs, a change can get `OK` and still be lost, even a `CHECKOUT`.

The relay believes the data that it starts on, so older data undoes all that was done since. So does
damaged data: if its end was cut off after a crash, the relay starts without the last changes, and
at most logs that it dropped some bytes. Nothing tells the desk.

- **A guest who has since checked out is back,** until that stay's saved end. Their token signs in,
  they get the apartment's calls, and their approvals and invitations open doors.
- Invitations that were withdrawn, and uses that were spent, are back. So are passes that were used,
  replaced or revoked, if their three minutes aren't up.
- Moves, changes of dates, closures and reopenings are undone. Stays, tokens and invitations that
  were made since are gone.

Leave the relay stopped for three minutes, so that every saved pass has run out. As soon as it has
started on older data, or on data that may be damaged, have the desk:

1. Compare `STAYS` with its bookings, and `CHECKOUT` everyone who has left. The list doesn't name
   guests, so if it's in doubt whose a stay is, check it out. That cancels its token and its
   invitations.
2. Repeat each lost `MOVE` and `UNTIL`. Then `CHECKIN` each guest who is missing, and give them
   their new token.
3. Compare `CLOSURES` with the building, and `CLOSE` or `REOPEN` what differs.
4. Ask guests to look at `INVITES`, which the desk can't see. They should `UNINVITE` any that they
   had withdrawn or that has regained uses, and make again any that they still need.

## The building

[example/building.json](example/building.json) shows a plan. An *area* is as far as someone can walk
without passing a door, and each apartment is in one. A *door* leads one way, from one area to
another. It's worked by a *panel* of the same name, unless it names another: an elevator is a door
to each floor, all on one panel. Names are 1 to 32 lower-case letters, digits or hyphens.

Two jobs are left to the operator:

- **`CLOSE` a door whose panel is dead,** or has no token. Until then, visitors are sent to it.
- **`CLOSE` a place again after renaming it** in the plan. A closure goes by the old name, so the
  place is open until you do.

## The protocol

Each message is a line of UTF-8, with one space between words. A request has at most 2,048 bytes.
The first is `PANEL token`, `GUEST token` or `DESK token`. Each request gets one reply, in order,
which is `OK` unless the table says otherwise. It may instead be `ERR reason`, or `BYE reason` as
the relay closes the connection. [src/refusal.stet](src/refusal.stet) explains the reasons. A
refused request changes nothing, but after `ERR unavailable` it may or may not have been saved.

| From | Request | What it does |
|-|-|-|
| panel | `CALL apartment [step-free]` | Rings the guest for 30 s, and then the desk for 30 s. `CALL desk` rings just the desk. Replies `OK id` |
| panel | `PASS code` | Replies `OPEN door`, the only line that unlocks anything. If the way ahead has closed, or the host has been moved off it, it replies `DETOUR door=code …` with new passes, or `ERR no_route` |
| panel | `ENTER code [step-free]` | Spends one use of an invitation, even during a call. Replies `OK visit door=code …` with the passes that its guest's approval would give, or `ERR no_route`. Any code that isn't good now gets `ERR denied` |
| guest, desk | `ANSWER id` | Picks up, for at most 3 minutes |
| guest, desk | `DECLINE id` | Stops the ringing, without telling the visitor |
| guest, desk | `APPROVE id [step-free]` | Lets the visitor come to whoever approves, by the fewest doors, and ends the call. Replies `OK door …`. Once a guest has picked up, any handset of their stay may send it, whenever it signed in. Once a desk has, only that desk may |
| guest, desk | `REVOKE id` | Cancels the unused passes from their own approval, or of one visit from their invitation. It gives no use back |
| guest | `INVITE from until uses [step-free]` | Makes an invitation for 1 to 100 visits, from `from` until just before `until`, while the stay lasts. Replies `OK id code`, and never gives the code again. A stay may have 20 that aren't withdrawn, used up or over |
| guest | `INVITES` | Lists those, oldest first, as `OK id=from,until,left[,step-free] …` |
| guest | `UNINVITE id` | Withdraws an invitation, and cancels the unused passes of its visits, even if it's used up or over |
| either end | `SAY id text` | Passes the text to the other end |
| either end | `HANGUP id` | Ends the call |
| desk | `CHECKIN apartment time` | Starts a stay that ends at that RFC 3339 time. Replies `OK token`, for the guest's handsets |
| desk | `UNTIL apartment time` | Moves the end of a stay |
| desk | `MOVE from to` | Moves a guest to a vacant apartment. The stay keeps its token, its end, its invitations and its handsets |
| desk | `CHECKOUT apartment` | Ends a stay now |
| desk | `CLOSE place`, `REOPEN place` | Closes or reopens a door or an area |
| desk | `STAYS`, `CLOSURES` | Replies `OK apartment=until …` or `OK place=since …` |
| anyone | `PING` | Nothing |

Notices can arrive at any time, including just before a reply.

| To | Notice | Meaning |
|-|-|-|
| guest, desk | `RING id panel dialed [step-free]` | Start ringing |
| guest, desk | `QUIET id` | Stop ringing |
| guest | `ARRIVED id visit panel` | Someone has used that invitation |
| guest | `MOVED apartment` | The desk has moved them there |
| panel | `TRANSFERRED id`, `ANSWERED id` | The call has gone to the desk, or been picked up |
| panel | `PASSES id door=code …` | Give these to the visitor, for example as QR codes. They have 3 minutes to reach each door |
| either end | `HEAR id text`, `ENDED id` | The other end spoke, or the call is over |

## What's proved

The proofs are about the functions that carry out requests and act on time limits, for calls that
don't panic. They rely on the store's own guarantees. They stop short of the connection: that a line
is parsed correctly, run for the right device at the right time, and answered with just what those
functions return, is only tested. So is how passes and notices are written out. Any request can also
get `ERR unavailable`, if the disk is full or failing. Times go by the machine's clock,
[even when it's wrong](#keep-the-clock-right).

A *visit* is the passes from one approval or one `ENTER`. Its *host* is the guest or desk that
approved or invited it. A rule that begins "No change to the store" also binds code written later.

**Former guests**

- Once a guest has checked out or their time is up, their handset can't sign in, can do nothing and
  is handed no notice. Their invitations and their visitors' passes are denied. A line that was
  already on its way to a device isn't called back.
- No change to the store brings back a guest who has checked out, or extends a stay that has run
  out. That assumes that the saved data is as the relay last left it, and not
  [older or damaged](#restoring-a-backup). Once the timer has removed a stay that has run out,
  setting the clock back doesn't revive it.

**Passes**

- A call can be approved only by whoever it's ringing, by any handset of the stay that picked it up,
  or by the one desk that did. Their approval is refused only with `ERR no_route`, so long as
  they're still signed in and staying.
- An approval saves one newly drawn pass for each door of an open route from the calling panel to
  that host's own area, and no others. Those are the passes that are queued for that panel. The
  route has no steps if either end asked for that.
- The only reply that begins with `OPEN` is to the next pass of a visit, shown at that door's panel
  within three minutes. Its host must still be staying, and the whole way ahead must be open and
  lead to the visit's destination. That uses the pass up, and leaves other visits alone.
- The destination is the host's area when the passes were issued, even if a new plan has since put
  the apartment elsewhere. But while the host is in another apartment, it's that one's area.
- Every pass that meets those conditions opens its door. That a panel's `PASS` reaches the code that
  decides this is only tested.
- No door opens if it's closed, leads into a closed area, or has steps on a step-free visit.
- A detour replaces all of a visit's passes with newly drawn ones, from that panel to the
  destination.
- Only its own host can revoke a visit, and that removes all of its passes. The timer removes just
  the visits that have expired. No request but `APPROVE`, `PASS`, `REVOKE`, `ENTER` and `UNINVITE`
  touches a pass.
- No change to the store begins a visit, except as it ends a call that this host had, or spends a
  use of their invitation within its window. None edits a visit that has expired or whose host has
  left, or gives one another host or invitation. None changes its destination unless its host has
  been moved.

**Invitations**

- `INVITE` saves one invitation, for its sender's stay and on the terms asked for, with the newly
  drawn code that's in the reply. After that, no change to the store edits it except to take away a
  use. No request but `INVITE`, `ENTER` and `UNINVITE` touches one.
- `ENTER` is answered `OK` only for an invitation's code, within its window, while its guest is
  still staying. That spends exactly one use, and the last use removes the invitation.
- It begins one visit, with newly drawn passes for an open route from that panel to the guest's own
  area. The route has no steps if either end asked for that. Those are the passes in the reply, and
  all that's said of passes above holds for them. Nothing is queued for any device but that
  guest's handsets.
- Every other code gets `ERR denied`, whatever is closed, and no good one does. A refusal spends no
  use.
- An `UNINVITE` that's answered `OK` has removed its sender's invitation and all of their visits
  from it, and no others. It's accepted just when that invitation is live, or one of those visits is
  under way. That every `UNINVITE` reaches the code that decides this is only tested.
- The timer removes just the invitations that are over, or whose stay is.

**Moves**

- The desk's `MOVE` is refused just when `to` isn't in the plan, `from` is vacant or `to` is
  occupied, with the first of those reasons.
- Otherwise the same guest is in `to`, with the same token and end, `from` is vacant, and no other
  apartment changes. Nobody gains or loses any of the time that they have left. No invitation or
  pass is touched, and nothing is queued for any device but that guest's handsets.
- No change to the store gives anyone an apartment whose guest is still staying, changes a stay's
  token, or changes its end while moving it.
- Approvals and invitations lead to where the guest is now. A pass from before the move opens its
  door only if its route ends in the new apartment's area, and any detour leads there. There may be
  no route from where the visitor has got to.

**Who may do what**

- A command is refused unless it's from a kind of device that the table above gives it to. No
  request but the desk's changes a stay or a closure, and none but `REOPEN` lifts a closure.
- A call is only ever for the desk, or for whoever is now in the apartment that was dialed. After a
  move or a checkout, that can be the next guest. Only whoever it's for can pick it up or decline
  it, and only its two ends can speak on it or hang it up. That nobody else's handset rings, or
  hears what's said, is only tested.
- A connection never comes to speak for anyone but whoever signed in on it.
- A sign-in counts as newer than every other connection of the same stay, the same panel or the
  desks, and replaces none but the oldest of those. That they keep that order between sign-ins, and
  that one is replaced just when there are too many, is only tested.

**Whether an apartment is empty** ([src/privacy.stet](src/privacy.stet))

- The reply to a panel's request doesn't depend on who is staying, which handsets are connected, or
  who has declined. Nor does what the request does to its call. So a pass or an invitation whose
  host has left is denied like any other bad one.
- That leaves out a call that has been picked up, a good pass and a good invitation. Those two show
  that their host is still staying, even if they get `ERR no_route`. They can also show that the
  host has been moved, and so that the old apartment may be empty.
- A panel's call that hasn't been picked up is transferred or ended on the same tick of the timer,
  with the same notice, whether the apartment is empty, or its guest ignores or declines it.
- A check-in, a checkout, a move, a change of dates, a closure, a decline, a revocation, and making,
  using or withdrawing an invitation queue nothing for any panel, and change no call in a way that
  it can see. Nor does a handset that signs in, reads its notices, or disconnects outside a call.
  But a call that a handset has picked up ends when a checkout or a newer handset disconnects it,
  and the visitor sees that as a hang-up.

Each of those is about one step. Whole runs, with the desk answering and approving, are only tested.

**Checked at run time, and not proved:**

- On every search, that the route is unbroken, open, and ends at the destination. The proofs about
  routes above rest on this check.
- On every change, that a visit only loses its next pass, or has them all replaced by other codes.
- On every change, that no guest is in two apartments. The store's unique index does that.

**Only tested:**

- That the panels are sent the same lines for an empty apartment as for one where nobody picks up,
  over whole runs with passes, closures and step-free calls. They aren't sent at quite the same
  speed. Someone with a panel's token can tell that handsets are ringing, by timing many calls.
- That a rightful sign-in, check-in or invitation is accepted, and that a route with the fewest
  doors is found if any is.
- The limit of 20 invitations, what `INVITES` replies, that the guest's handsets get `ARRIVED`, and
  that a good invitation's reply doesn't show whether they're connected. A model of invitations is
  compared with the relay over whole runs.
- Reading the plan, making and checking tokens and codes, parsing, and that every notice that's due
  is sent, in order.
- That a call ends when one of its ends is cut off, even if that device has stopped reading. If the
  disk is failing, it ends once the disk works again.
- That a checkout, or a pass that was used, replaced or revoked, stays that way through a power
  failure. Checkouts and used passes are also tested through crashes, and approvals against a
  checkout that races them.
- That invitations, spent uses and withdrawals outlast crashes and power failures, that panels which
  race for a use don't both get it, and arrivals against a withdrawal or a checkout that races them.
- That a moved guest's handsets stay signed in, get `MOVED`, and ring for the new apartment's calls
  and not the old one's, and that a later one gets `OK to`. That moves outlast crashes and power
  failures, and desks that race. A model of moves is compared with the relay over whole runs.
- That a jump of the clock ends stays, passes and calls for good, and a small step back doesn't.
- That a restored backup brings back a former guest, until the desk checks them out again.
- A tower of 2,000 handsets, 202 panels and 40,000 invitations, in which every guest but one is
  moved, on the built program (test/run.py).

**Assumed:** that nobody can guess a random 128-bit code or token, and that no code, token or
id is drawn twice.

## The code

talk.stet runs each connection, and makes each request one change to the store, by way of
relay.stet. switchboard.stet handles calls, admission.stet doors and arrivals, and desk.stet the
desk's commands. stays.stet knows who is in which apartment, and invitations.stet keeps the
invitations. presence.stet ends a session when its connection closes, and timers.stet acts on time
limits once a second. state.stet has the rules that every change to the store is held to, and
privacy.stet is only proofs.
