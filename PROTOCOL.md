# The protocol

Each message is a line of UTF-8, with one space between words. A request has at most 2,048 bytes.
The first is `PANEL token`, `GUEST token` or `DESK token`. Each request gets one reply, in order,
which is `OK` unless the table says otherwise. It may instead be `ERR reason`, or `BYE reason` as
the relay closes the connection. [src/refusal.stet](src/refusal.stet) explains the reasons, and
[NOTES.md](NOTES.md) has the finer rules.

A refused request changes nothing. But any request can get `ERR unavailable` if the disk is full or
failing, and then it may or may not have been saved.

| From | Request | What it does |
|-|-|-|
| panel | `CALL apartment [step-free]` | Rings the guest for 30 s, and then the desk for 30 s. `CALL desk` rings just the desk. Replies `OK id` |
| panel | `PASS code` | Replies `OPEN door`, the only line that unlocks anything. If the way ahead has closed, or the host has been moved off it, it replies `DETOUR door=code …` with new passes, or `ERR no_route` |
| panel | `ENTER code [step-free]` | Spends one use of an invitation, even during a call. Replies `OK visit door=code …` with the passes that its guest's approval would give, or `ERR no_route`. Any code that isn't good now gets `ERR denied` |
| guest, desk | `ANSWER id` | Picks up, for at most 3 minutes |
| guest, desk | `DECLINE id` | Stops the ringing, without telling the visitor |
| guest, desk | `APPROVE id [step-free]` | Lets the visitor come to whoever approves, by the fewest doors, and ends the call. Replies `OK door …`. Once a guest has picked up, any handset of their stay may send it, whenever it signed in. Once a desk has, only that desk may |
| guest, desk | `REVOKE id` | Cancels the unused passes of a visit that they host. The desks count as one host. It gives no use back |
| guest | `INVITE from until uses [step-free]` | Makes an invitation for 1 to 100 visits, from `from` until just before `until`, while the stay lasts. Replies `OK id code`, and never gives the code again. A stay may have 20 that aren't withdrawn, used up or over |
| guest | `INVITES` | Lists those, oldest first, as `OK id=from,until,left[,step-free] …` |
| guest | `UNINVITE id` | Withdraws an invitation, and cancels the unused passes of its visits, even if it's used up or over |
| either end | `SAY id text` | Passes the text to the other end |
| either end | `HANGUP id` | Ends the call |
| desk | `CHECKIN apartment time` | Starts a stay that ends at that RFC 3339 time. Replies `OK token`, for the guest's handsets |
| desk | `UNTIL apartment time` | Changes when a stay ends |
| desk | `MOVE from to` | Moves a guest to a vacant apartment. The stay keeps its token, its end, its invitations and its handsets |
| desk | `CHECKOUT apartment` | Ends a stay now |
| desk | `CLOSE place`, `REOPEN place` | Closes or reopens a door or an area |
| desk | `STAYS`, `CLOSURES` | Replies `OK apartment=until …` or `OK place=since …` |
| anyone | `PING` | Nothing |

Notices can arrive at any time, including just before a reply.

| To | Notice | Meaning |
|-|-|-|
| guest, desk | `RING id panel dialed [step-free]` | Start ringing |
| guest, desk | `QUIET id` | Stop ringing |
| guest | `ARRIVED id visit panel` | Someone has used that invitation |
| guest | `MOVED apartment` | The desk has moved them there |
| panel | `TRANSFERRED id`, `ANSWERED id` | The call has gone to the desk, or been picked up |
| panel | `PASSES id door=code …` | Give these to the visitor, for example as QR codes. They have 3 minutes to reach each door |
| either end | `HEAR id text`, `ENDED id` | The other end spoke, or the call is over |
