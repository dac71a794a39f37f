# Lobby intercom for short stays

This relay is the intercom of a building whose guests change daily. A visitor calls an apartment
from a door panel, and the relay rings whoever is staying there today, and then the front desk. If
they approve, the visitor gets a one-time *pass* for each door on the way to them, and for no other.
Guests can also invite people ahead of time.

The passes from one approval, or from one use of an invitation, are a *visit*. Its *host* is the
guest or desk that allowed it.

Panels, guests' handsets and desks connect over TCP. The relay has no encryption of its own, so run
it on a private network or behind a TLS proxy.

## Let a visitor in

Build the relay, and start it on the example building.

    stet build
    export DESK_TOKENS=desk:example-desk-token
    export PANEL_TOKENS=gate:example-gate-token,stairs:example-stairs-token
    tmp/main --listen 127.0.0.1:7400 --building example/building.json --data data

It's ready when it prints `listening on 127.0.0.1:7400`. It also prints some messages about its
data, which you can ignore in this example.

- **`DATA_THERE`:** the data folder was empty, so the relay has started with no stays. After the
  first start in a real building, set `DATA_THERE=1`. The relay then refuses to start if its data is
  missing, as when the path is mistyped.
- **`BACKUP_SENT`:** the relay knows of no backup on another machine. `stet deploy backup` writes a
  program, out/backup, that makes and sends one. Set `BACKUP_SENT` to the folder where that leaves
  its receipt, or to `none` if you need no backup.

Now play the desk, a guest and two panels, each on a connection of its own, as with
`nc 127.0.0.1 7400`. Type the lines marked `>`, with the values that you get in place of the words
in angle brackets. You have 10 seconds to sign in after connecting, 30 seconds to approve the call,
and 3 minutes to show each pass.

    desk   > DESK example-desk-token
    desk   < OK desk
    desk   > CHECKIN 101 2099-01-01T11:00:00Z
    desk   < OK <token>
    guest  > GUEST <token>
    guest  < OK 101
    gate   > PANEL example-gate-token
    gate   < OK gate
    gate   > CALL 101
    gate   < OK <id>
    guest  < RING <id> gate 101
    guest  > APPROVE <id>
    guest  < OK gate stairs
    guest  < QUIET <id>
    gate   < PASSES <id> gate=<first> stairs=<second>
    gate   < ENDED <id>
    gate   > PASS <first>
    gate   < OPEN gate
    gate   > PASS <first>
    gate   < ERR denied
    stairs > PANEL example-stairs-token
    stairs < OK stairs
    stairs > PASS <second>
    stairs < OPEN stairs

An invitation lets someone in with no call. This one is good for two visits.

    guest  > INVITE 2020-01-01T00:00:00Z 2098-01-01T00:00:00Z 2
    guest  < OK <invitation> <code>
    gate   > ENTER <code>
    gate   < OK <visit> gate=<third> stairs=<fourth>
    guest  < ARRIVED <invitation> <visit> gate

[PROTOCOL.md](PROTOCOL.md) has every request and notice, and [NOTES.md](NOTES.md) the finer rules.

## The building

[example/building.json](example/building.json) shows a plan. An *area* is as far as someone can walk
without passing a door, and each apartment is in one. A *door* leads one way, from one area to
another. It's worked by a *panel* of the same name, unless it names another: an elevator is a door
to each floor, all on one panel. Names are 1 to 32 lower-case letters, digits or hyphens.

## Running it in a real building

- **Make each token from 16 random bytes,** in hex. `DESK_TOKENS` and `PANEL_TOKENS` list
  `name:token` pairs.
- **A restart drops the calls in progress.** Stays, closures, invitations and passes are saved.
- **After `ERR unavailable`, a change may or may not have been saved.** Any request can get that
  reply if the disk is full or failing.
- **An old build may refuse newer data.** Once an invitation has been made, or a guest moved, a
  build from before that feature won't start. A new build opens older data as it is.
- **`CLOSE` a door whose panel is dead,** or has no token. Until then, visitors are sent to it.
- **`CLOSE` a place again after renaming it** in the plan. A closure goes by the old name, so the
  place is open until you do.

### Keep the clock right

Every time limit goes by the machine's clock, and the relay can't tell when that's wrong. So keep it
synchronized, as with NTP, and see that it's right before the relay starts. A jump takes effect
within a second, the desk isn't told, and **putting the clock right doesn't bring back what it
ended.**

- **A jump forward ends for good every stay and invitation whose end it passes.** Those guests get
  `BYE checked_out`, and their tokens, invitations and visitors' passes stop working. Other passes
  and calls run out early, and an invitation can admit people before its window.
- **A jump back cancels passes for good,** if it goes back to before they were issued or their last
  door was opened. An invitation's use that was spent on them isn't given back. A call that's
  ringing a guest can go to the desk early, and any other can end. Whatever isn't canceled lasts
  longer, so a guest can still open doors after their stay should have ended. An invitation is
  denied while the clock is before its window. While the relay runs, a step back of up to a minute
  cancels nothing, and its time just stands still until the clock has caught up.

To recover:

1. Put the clock right. That's a jump too, so do it first.
2. Have the desk compare `STAYS` with its bookings, `CHECKIN` each guest who is missing, and give
   them their new token.
3. Have guests look at `INVITES`, make again any that they still need, and send out the new codes.
4. A visitor whose pass is denied calls again, or shows an invitation that has a use left.

### Restoring a backup

**Stop the relay before you restore a backup,** or replace anything in the data folder. If the
folder is swapped while it runs, a change can get `OK` and still be lost, even a `CHECKOUT`.

The relay believes the data that it starts on, so older data undoes all that was done since. So does
damaged data: if its end was cut off after a crash, the relay starts without the last changes, and
at most logs that it dropped some bytes. Nothing tells the desk.

- **A guest who has since checked out is back,** until that stay's saved end. Their token signs in,
  they get the apartment's calls, and their approvals and invitations open doors.
- Invitations that were withdrawn, and uses that were spent, are back. So are passes that were used,
  replaced or revoked, if their three minutes aren't up.
- Moves, changes of dates, closures and reopenings are undone. Stays, tokens and invitations that
  were made since are gone.

Leave the relay stopped for three minutes, so that every saved pass has run out. As soon as it has
started on older data, or on data that may be damaged, have the desk:

1. Compare `STAYS` with its bookings, and `CHECKOUT` everyone who has left. The list doesn't name
   guests, so if it's in doubt whose a stay is, check it out. That cancels its token and its
   invitations.
2. Repeat each lost `MOVE` and `UNTIL`. Then `CHECKIN` each guest who is missing, and give them
   their new token.
3. Compare `CLOSURES` with the building, and `CLOSE` or `REOPEN` what differs.
4. Ask guests to look at `INVITES`, which the desk can't see. They should `UNINVITE` any that they
   had withdrawn or that has regained uses, and make again any that they still need.

## What's proved

Within the limits below, it's proved that a former guest gets no calls and opens no doors, that a
pass opens only the next door on its route, and that the answers to a call don't show whether an
apartment is empty. `stet prove` checks the proofs, and `stet test --scripts` runs the
tests.

Each rule below names the functions whose claims prove it. `relay.run` has its claims under these
same headings, and `State.rules` binds every change to the store, even in code that's written later.

### Limits of all the proofs

- They cover the functions that carry out a request or act on a time limit, if those don't panic.
- They stop short of the connection. It's only tested that a line is parsed correctly, run for the
  right device at the right time, and answered with just what those functions return. So are reading
  the plan, making and checking tokens and codes, writing out passes and notices, and sending every
  notice that's due, in order.
- They rely on the store's own guarantees, on [the clock](#keep-the-clock-right), and on saved data
  that isn't [older or damaged](#restoring-a-backup).
- They assume that nobody can guess a random 128-bit code or token, and that no code, token or id is
  drawn twice.
- That a route is unbroken, open and ends at its destination is checked on every search, and the
  proofs rest on that check. It's only tested that a route with the fewest doors is found if any is.

### Former guests

- Once a stay is over, its handsets can't sign in, can do nothing and are handed no notice, though
  a line that's already on its way isn't called back (`relay.join`, `relay.run`,
  `relay.collect_news`).
- Its invitations and its visitors' passes are denied (`arrivals.enter`, `doorkeeper.show_pass`).
- Nothing brings back a guest who has checked out, or extends a stay that has run out. Once the
  timer has removed it, nor does setting the clock back (`State.rules`, `Stays.remove_ended`).

### Who may do what

- A command is refused unless PROTOCOL.md gives it to that kind of device (`relay.run`).
- A call is for the desk, or for whoever is now in the apartment that was dialed, even if that's its
  next guest. Only they can pick it up or decline it, and only its two ends can speak on it or hang
  it up (`Call`, `relay.run`).
- A connection only ever speaks for whoever signed in on it (`State.rules`).
- A sign-in counts as the newest of its stay, its panel or the desks, and replaces none but the
  oldest of those (`Sessions.open`).

It's only tested that a rightful sign-in is accepted, that connections keep their order between
sign-ins, and that one is replaced just when there are too many. It's also only tested that nobody
else's handset rings or hears a call, and that a call ends when one end is cut off, even if that end
has stopped reading. If the disk is failing, it ends once the disk works again.

### Passes

- A call can be approved only by whoever it's ringing, by any handset of the stay that picked it up,
  or by the one desk that did. While they're signed in and staying, only a lack of a route stops
  them (`relay.run`).
- An approval saves a newly drawn pass for each door of an open route from that panel to its host's
  area, and queues just those for the panel. The route has no steps if either end asked for that
  (`switchboard.approve`, `admission.admit`).
- A door opens just when a visit's next pass is shown at its panel within three minutes, the host is
  still staying, and the whole way to the destination is open and has no unwanted steps. That uses
  the pass up, and leaves other visits alone. A detour replaces all of the visit's passes with newly
  drawn ones that lead there (`relay.run`, `doorkeeper.show_pass`).
- The destination is the host's area when the passes were issued, even if a new plan has since put
  the apartment elsewhere. But while the host is in another apartment, it's that one's area
  (`doorkeeper.show_pass`).
- Only its host can revoke a visit, which removes all of its passes. No request but `APPROVE`,
  `PASS`, `REVOKE`, `ENTER` and `UNINVITE` touches a pass, and the timer removes just those that
  have expired (`relay.run`, `visits.remove_ended`).
- A visit begins only as its host's call ends, or as their invitation loses a use within its window.
  It keeps its host and its invitation, changes its destination only after a move, and isn't edited
  once it has expired or its host has left (`State.rules`).

That a visit only loses its next pass, or has them all replaced by other codes, is checked on every
change. That every `PASS` from a panel reaches `doorkeeper.show_pass` is only tested.

### Invitations

- `INVITE` saves one invitation, for its sender's stay and on their terms, with the newly drawn code
  that's in the reply. After that, it only ever loses a use (`relay.run`, `State.rules`).
- `ENTER` is denied just when its code is unknown, outside its window or from a stay that's over,
  whatever is closed. A refusal spends no use. An `OK` spends exactly one, and the last use removes
  the invitation (`relay.run`, `arrivals.enter`).
- That `OK` begins one visit and lists its passes, which are like those of the guest's approval.
  Only that guest's handsets can be told of it (`relay.run`, `arrivals.enter`).
- `UNINVITE` removes its sender's invitation and all of their visits from it, and no others. It's
  accepted just when that invitation is live, or one of those visits is under way (`relay.run`,
  `cancellations.withdraw`).
- No other request touches an invitation, and the timer removes just those that are over, or whose
  stay is (`relay.run`, `Invitations.remove_ended`).

It's only tested that a rightful `INVITE` is accepted, up to the limit of 20, and that every
`UNINVITE` reaches `cancellations.withdraw`. So are what `INVITES` replies, and that handsets get
`ARRIVED`.

### Stays, moves and closures

- Only the desk's requests change a stay or a closure, and only `REOPEN` lifts a closure
  (`relay.run`).
- `MOVE` is refused just when `to` isn't in the plan, `from` is vacant or `to` is occupied, with the
  first of those reasons. Otherwise the guest is in `to` with the same token and end, `from` is
  vacant, and no other stay, invitation or pass changes. Only their handsets can be told
  (`relay.run`).
- Nothing gives away an apartment whose guest is still staying, changes a stay's token, or changes
  its end while moving it (`State.rules`).
- Approvals, invitations and detours lead to where the guest is now, and an older pass opens its
  door only if its route ends there. There may be no route from where the visitor has got to
  (`admission.admit`, `doorkeeper.show_pass`).

That no guest is in two apartments is checked on every change, by a unique index. It's only tested
that a rightful check-in is accepted, and that a moved guest's handsets stay signed in, learn the
new apartment, and ring for its calls and not the old one's.

### Whether an apartment is empty

- The reply to a panel's request, and what that does to its call, don't depend on who is staying,
  which handsets are connected, or who has declined (`privacy.replies_agree`).
- A call that isn't picked up is transferred or ended on the same tick, with the same notice,
  whether the apartment is empty, or its guest ignores or declines it (`privacy.ticks_agree`).
- Panels see nothing of any request but `CALL`, `ANSWER`, `SAY`, `HANGUP` and `APPROVE`, beyond
  their own replies. Nor do they see a handset sign in, read its notices, or disconnect outside a
  call (`relay.run`, `relay.join`, `relay.collect_news`, `relay.leave`).

Those proofs have limits of their own.

- They leave out a call that has been picked up. If a checkout or a newer handset disconnects its
  guest, the visitor sees a hang-up.
- They leave out a good pass and a good invitation. Those show that their host is still staying,
  even by `ERR no_route`. They can also show a move, and so that the old apartment may be empty.
  It's only tested that a good invitation's reply doesn't show whether handsets are connected.
- Each is about one step. Whole runs, with the desk, passes and closures, are only tested.
- They say nothing of speed. A panel may redial as fast as it likes, so someone with its token can
  tell that handsets are ringing, by timing many calls.

### What else is only tested

- Checkouts, moves, invitations, spent uses, withdrawals and used passes outlast crashes and power
  failures. Detours and revocations outlast power failures.
- An approval that races a checkout opens nothing, and nor does an arrival that races a checkout or
  a withdrawal. Two panels can't both get an invitation's last use, and two desks can't both move a
  guest or fill an apartment.
- Passes, invitations, moves and sign-ins agree with simple models over whole runs.
- A jump of the clock ends stays, passes and calls for good, and a small step back doesn't.
- A restored backup brings back a former guest, until the desk checks them out again.
- The built relay serves 2,000 handsets, 202 panels and 40,000 invitations, and moves all but one of
  those guests.

## The code

| In src/ | What it does |
|-|-|
| talk.stet, relay.stet | Run each connection, and make each request one change to the store |
| switchboard.stet | Handles calls, and decides who may approve one |
| admission.stet, arrivals.stet | Begin a visit, and take an invitation that's shown |
| doorkeeper.stet | Decides whether a pass opens its door |
| cancellations.stet | Revokes visits and withdraws invitations |
| desk.stet | Carries out the desk's commands |
| stays.stet, invitations.stet, visits.stet | Keep what's saved |
| state.stet | Has the rules for every change to the store |
| presence.stet, timers.stet, sweeps.stet | End closed sessions, and act on time limits each second |
| privacy.stet | Has only proofs |
| scenes/, models/ | Test the real main on a simulated machine, and the rules against models |

Spec functions, the store's rules and the tests' models may look like copies of the code. Keep them
separate from it, or one slip would change both.
