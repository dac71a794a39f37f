# Notes

## Open questions
- **May the front desk send a visitor up to an apartment?** The spec gives that only to the guest.
  So the desk's approval leads to the desk and no further, whichever apartment was dialed.
- **Should a visitor hear that a guest declined?** That would show that somebody is staying there.
  So a declined call seems to ring on, and goes to the desk when an unanswered one would.
- **Do guests open doors for themselves through the relay?** The spec only describes visitors.
  So a guest opens doors only by approving a call, which may be their own.
- **What does a call carry?** The spec names no audio format. The relay passes lines of text on
  unread, and the devices may put encoded sound in them.

## Rules that must always hold
1. Once I've checked out, or my stay has run out, I never get a call.
2. Once a guest has checked out, they open no door, not even by a pass that they approved earlier.
3. A pass opens only the next door on its route, only once, and only for a short time.
4. A visitor can't tell an empty apartment from one where nobody picks up.
5. Only the guest who was rung can let a visitor up to their apartment, and only the doors on the
   way there open.
6. I'm never let into a closed corridor, or sent up steps when I asked for a step-free route.
