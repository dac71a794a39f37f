# Reviews

## 2027-01-08, at 817a216, after moves

**No bug found.**

### What was tried

All on the built program, but for the full disk and the clock, which were simulated.

- 50,000 random steps against a separate model, on 100 random buildings, with moves, calls, passes,
  invitations, closures, crashes and changes of plan. Every reply and notice matched.
- Six desks moving two guests while two panels raced for an invitation, with crashes in the middle.
- The 30 s and 3 minute limits across a move, a moved guest's stay running out, a handset that has
  stopped reading, and a clock that's set back.
- Strangers, tokens of the wrong kind, malformed moves, odd times and speech, lines at the limit or
  cut short, and plans with a repeated key.
- Data from the two earlier releases, and going back to them. Data that's cut short, damaged,
  removed, replaced, linked or opened twice. A failing disk and a full one.
- 2,000 guests with 8,000 handsets and 40,000 invitations, all moved, and all running out at once.

### For the owner to decide

Each was seen in the example building, and could hurt someone. README.md or NOTES.md allows it.

1. **A ringing call goes to the apartment's next guest.** The gate sends `CALL 101`, and the desk
   `MOVE 101 202` and `CHECKIN 101 …`. The guest who was called gets `QUIET`, and can't approve. The
   new one gets `RING`, and can let that visitor up. Should the call follow its guest?
2. **A repeated `MOVE` moves the next guest.** Send `MOVE 101 202` again once 101 has been let and
   202 is free, and the wrong person is moved, with `OK`. `CHECKOUT` and `UNTIL` name the apartment
   too. Should they name the stay?
3. **A move can strand a visitor, with their use spent.** A visitor to 201 on a one-use invitation
   has passed `elevator-2` when the desk sends `MOVE 201 101`. Their next pass gets `ERR no_route`,
   and so does the desk's approval of a call from there. Back at the gate, their code gets
   `ERR denied`. Neither the guest nor the desk is told. Should someone be, or the use come back?
4. **A visitor can learn that an apartment has just been vacated.** After `MOVE 202 201`, a pass
   that was issued for 202 gets a `DETOUR` that ends at `east-door`. SPEC.md says that visitors are
   never told whether an apartment is empty. Is that acceptable for one who has been let in?

These were settled earlier, and still happen:

- After a restart on a plan that puts 202 in another area, its visitor's passes still open the doors
  to the old one. That holds even if its guest is moved out and back.
- A closed area that a new plan renames is open, though `CLOSURES` still lists its old name.
- Routes go through doors whose panels are offline.
- A panel that misses the reply to `ENTER` has spent the use.
- 1,000 calls take 0.15 s to a guest with two handsets, and 0.1 s to an empty apartment.
- While the store can't recover from a failed write, nobody can call or sign in.

### Limits of the store

Both lose a confirmed checkout, and both take damage to the data folder from outside.

- If the log's end is cut off after a crash, the relay logs that and starts without those changes.
- If the folder is swapped for a copy while the relay runs, it notices and refuses to save. But a
  `CHECKOUT` sent at once, just after another write, got `OK`, and that token signed in after a
  restart. Half a second later it was refused. So stop the relay before restoring a backup.
