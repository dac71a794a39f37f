# Lobby intercom for short stays

A relay that rings whoever is staying in an apartment today and, on their approval, opens only the
doors along the visitor's way. Door panels, guests' handsets and the front desk connect to it over
TCP. It has no encryption of its own, so run it on a private network or behind a TLS proxy.

## Running it

    stet build
    export DESK_TOKENS=desk:example-desk-token
    export PANEL_TOKENS=gate:example-gate-token,stairs:example-stairs-token
    tmp/main --listen 127.0.0.1:7400 --building example/building.json --data data

Each variable lists `name:token` pairs. In a real building, make each token from 16 random bytes.
Stays, closures and passes are saved in the data folder. A restart drops the calls in progress.

To try it, open four connections, as with `nc 127.0.0.1 7400`. Use the values that you get in place
of the words in angle brackets.

    desk   > DESK example-desk-token
    desk   < OK desk
    desk   > CHECKIN 101 2099-01-01T11:00:00Z
    desk   < OK <token>
    guest  > GUEST <token>
    guest  < OK 101
    gate   > PANEL example-gate-token
    gate   < OK gate
    gate   > CALL 101
    gate   < OK <id>
    guest  < RING <id> gate 101
    guest  > APPROVE <id>
    guest  < OK gate stairs
    gate   < PASSES <id> gate=<first> stairs=<second>
    gate   < ENDED <id>
    gate   > PASS <first>
    gate   < OPEN gate
    gate   > PASS <first>
    gate   < ERR denied
    stairs > PANEL example-stairs-token
    stairs < OK stairs
    stairs > PASS <second>
    stairs < OPEN stairs

## The building

[example/building.json](example/building.json) shows a plan. An *area* is as far as someone can walk
without passing a door, and each apartment is in one. A *door* leads one way, from one area to
another. It's worked by a *panel* of the same name, unless it names another: an elevator is a door
to each floor, all on one panel. Names are 1 to 32 lower-case letters, digits or hyphens.

## The protocol

Each message is a line of UTF-8, with one space between words. A request has at most 2,048 bytes.
The first is `PANEL token`, `GUEST token` or `DESK token`. Each request gets one reply, in order,
which is `OK` unless the table says otherwise. It may instead be `ERR reason`, or `BYE reason` as
the relay closes the connection. [src/refusal.stet](src/refusal.stet) explains the reasons. A
refused request changes nothing, but after `ERR unavailable` it may or may not have been saved.

| From | Request | What it does |
|-|-|-|
| panel | `CALL apartment [step-free]` | Rings the guest for 30 s, and then the desk for 30 s. `CALL desk` rings just the desk. Replies `OK id` |
| panel | `PASS code` | Replies `OPEN door`, the only line that unlocks anything. If the way ahead has closed, it replies `DETOUR door=code …` with new passes, or `ERR no_route` |
| guest, desk | `ANSWER id` | Picks up, for at most 3 minutes |
| guest, desk | `DECLINE id` | Stops the ringing, without telling the visitor |
| guest, desk | `APPROVE id [step-free]` | Lets the visitor come to whoever approves, by the fewest doors, and ends the call. Replies `OK door …` |
| guest, desk | `REVOKE id` | Cancels the unused passes from their own approval |
| either end | `SAY id text` | Passes the text to the other end |
| either end | `HANGUP id` | Ends the call |
| desk | `CHECKIN apartment time` | Starts a stay that ends at that RFC 3339 time. Replies `OK token`, for the guest's handsets |
| desk | `UNTIL apartment time` | Moves the end of a stay |
| desk | `CHECKOUT apartment` | Ends a stay now |
| desk | `CLOSE place`, `REOPEN place` | Closes or reopens a door or an area |
| desk | `STAYS`, `CLOSURES` | Replies `OK apartment=until …` or `OK place=since …` |
| anyone | `PING` | Nothing |

Notices can arrive at any time, including just before a reply.

| To | Notice | Meaning |
|-|-|-|
| guest, desk | `RING id panel dialed [step-free]` | Start ringing |
| guest, desk | `QUIET id` | Stop ringing |
| panel | `TRANSFERRED id`, `ANSWERED id` | The call has gone to the desk, or been picked up |
| panel | `PASSES id door=code …` | Give these to the visitor, for example as QR codes. They have 3 minutes to reach each door |
| either end | `HEAR id text`, `ENDED id` | The other end spoke, or the call is over |

## What's proved

These are about the functions that carry out requests, and rely on the store's own guarantees.

- Once a guest has checked out or their time is up, their handset can do nothing and is handed no
  notice. No later check-in or change of dates brings back a guest who was checked out.
- A code opens a door only if it's the next of its visit, it's shown at that door's panel within
  three minutes, and the guest who approved it is still staying. Opening the door takes that code
  out of the visit.
- No door opens if it's closed, leads into a closed area, or has steps on a step-free visit.
- A call can be approved only from the apartment or desk that it's ringing, or by the device that
  answered. The visit's destination is that host's own area, and a detour doesn't change it.
- Declining changes neither the progress that a call shows its visitor, nor when it goes to the desk.

**Checked on every search:** that the route is unbroken, open, and ends at the destination.

**Only tested:**

- That a panel is sent the same lines for an empty apartment as for one where nobody picks up, and
  is transferred on the same tick. The relay doesn't run in constant time, so someone who could
  time a panel's own connection to within a millisecond might see it working to ring a handset.
- That a good pass does open its door, and that a route with the fewest doors is found if any is.
- Signing in, parsing, who may send which command, and that notices reach the right devices.
- That a checkout or a used pass stays that way through crashes, power failures and races.
- A tower of 2,000 handsets and 202 panels, on the built program (test/run.py).

## The code

talk.stet runs each connection, and makes each request one change to the store, by way of
relay.stet. switchboard.stet handles calls, admission.stet doors, and desk.stet the desk's commands.
timers.stet acts on time limits once a second.
