# Reviews

## 2027-01-08, at 817a216, after moves

**No bug found.**

### What was tried

All on the built program, but for the full disk and the clock, which were simulated.

- 50,000 random steps against a separate model, on 100 random buildings, with moves, calls, passes,
  invitations, closures, crashes and changes of plan. Every reply and notice matched.
- Six desks moving two guests while two panels raced for an invitation, with crashes in the middle.
- The 30 s and 3 minute limits across a move, a moved guest's stay running out, a handset that has
  stopped reading, and a clock that's set back.
- Strangers, tokens of the wrong kind, malformed moves, odd times and speech, lines at the limit or
  cut short, and plans with a repeated key.
- Data from the two earlier releases, and going back to them. Data that's cut short, damaged,
  removed, replaced, linked or opened twice. A failing disk and a full one.
- 2,000 guests with 8,000 handsets and 40,000 invitations, all moved, and all running out at once.

### For the owner to decide

Each was seen in the example building, and could hurt someone. README.md or NOTES.md allows it.

1. **A ringing call goes to the apartment's next guest.** The gate sends `CALL 101`, and the desk
   `MOVE 101 202` and `CHECKIN 101 …`. The guest who was called gets `QUIET`, and can't approve. The
   new one gets `RING`, and can let that visitor up. Should the call follow its guest?
2. **A repeated `MOVE` moves the next guest.** Send `MOVE 101 202` again once 101 has been let and
   202 is free, and the wrong person is moved, with `OK`. `CHECKOUT` and `UNTIL` name the apartment
   too. Should they name the stay?
3. **A move can strand a visitor, with their use spent.** A visitor to 201 on a one-use invitation
   has passed `elevator-2` when the desk sends `MOVE 201 101`. Their next pass gets `ERR no_route`,
   and so does the desk's approval of a call from there. Back at the gate, their code gets
   `ERR denied`. Neither the guest nor the desk is told. Should someone be, or the use come back?
4. **A visitor can learn that an apartment has just been vacated.** After `MOVE 202 201`, a pass
   that was issued for 202 gets a `DETOUR` that ends at `east-door`. SPEC.md says that visitors are
   never told whether an apartment is empty. Is that acceptable for one who has been let in?

These were settled earlier, and still happen:

- After a restart on a plan that puts 202 in another area, its visitor's passes still open the doors
  to the old one. That holds even if its guest is moved out and back.
- A closed area that a new plan renames is open, though `CLOSURES` still lists its old name.
- Routes go through doors whose panels are offline.
- A panel that misses the reply to `ENTER` has spent the use.
- 1,000 calls take 0.15 s to a guest with two handsets, and 0.1 s to an empty apartment.
- While the store can't recover from a failed write, nobody can call or sign in.

### Limits of the store

Both lose a confirmed checkout, and both take damage to the data folder from outside.

- If the log's end is cut off after a crash, the relay logs that and starts without those changes.
- If the folder is swapped for a copy while the relay runs, it notices and refuses to save. But a
  `CHECKOUT` sent at once, just after another write, got `OK`, and that token signed in after a
  restart. Half a second later it was refused. So stop the relay before restoring a backup.

## 2027-01-08, at cef9d1b, where the last review didn't look

**One minor bug found.** It loses no data, and opens no door.

### Bug: a ninth handset can replace a newer one, and leave the oldest

NOTES.md says that one handset more than 8 "replaces the oldest". So in both of these, the handsets
should get `BYE replaced` in the order in which they signed in.

- **The clock is set back** (simulated). Sign in 8 handsets with one token, set the clock back an
  hour, and sign in a ninth and a tenth. The ninth replaces the first. But the tenth replaces the
  ninth, a second after it signed in, and the second to eighth stay. So the handset that the guest
  has just connected is the one that stops ringing.
- **They sign in quickly** (built program). Sign in 9, each as soon as the last has had `OK 101`. In
  22 of 100 runs the first stayed, and the second, third or fourth got `BYE replaced`. With 3 ms
  between them, it was the first in all 100.

### What else was tried

All on the built program, but for the clock, the slow disk and the silence, which were simulated.

- CR LF, a byte at a time, a notice in the middle of a request, a half-closed connection, a bad line
  after 1,000 queued requests, and 5,000 queued `SAY`s. IPv6, and a month of silence.
- Panels and handsets that flood the relay, reading or not. Others were answered within 5 ms, the
  call was transferred on time, and SIGTERM took under 4 s. 600 strangers against 160 slots
  displaced no device, and a guest could still sign in.
- Empty, repeated, swapped and odd tokens in the settings. Plans with loops, parallel doors, missing
  fields, a route of 1,500 doors, and 90,000 doors.
- 32,000 rounds of a call, a visit, a check-in, a move and a checkout. Memory, open files and the
  data folder didn't grow.
- 40 kills as the store began to rewrite its log, among 1.8 million check-ins and checkouts from ten
  desks. Every confirmed stay signed in afterward, and none of the last 200 checked out did.
- A second relay taking over the data, a disk that takes 2 to 40 s to sync, and full memory. With
  memory full, calls were refused for an empty apartment as for a guest's, and `CHECKOUT` worked.
- 400,000 visits at once. When they all ran out while the relay was down, it answered nobody for
  13 s after it started, and then went on. No real building would have that many.

### For the owner to decide

Each was seen, and could hurt someone. README.md or NOTES.md allows it.

1. **A clock that's briefly fast ends stays for good.** With the clock two days ahead for 3 s, a
   guest who was staying until tomorrow got `BYE checked_out`. Once it was put right, `STAYS` was
   empty. Every such guest needs a new check-in, token and invitations, and the desk isn't told.
   Should the relay distrust a large jump?
2. **Setting the clock back can cancel a pass.** After a step back of 2 minutes, a visitor who had
   just spent an invitation's only use got `ERR denied`, even once the clock was put right. A step
   of 50 s did no harm. README.md only warns that a pass may last longer.
3. **A guest who loses their connection during a call can't get back to it.** While the relay still
   holds the old connection, their new one gets no `RING`, and `APPROVE` gets `ERR no_such_call`.
   Unless the visitor hangs up, they wait up to 3 minutes, and the call never goes to the desk.
   Should the stay's other handsets be able to take it?
