// Why a request was refused. The client gets "ERR" and the case's name.
pub type Refusal =
  | bad_arguments       // An argument is missing, extra or malformed.
  | not_allowed         // The command is for another kind of device.
  | no_such_apartment   // The plan has no such apartment.
  | no_such_place       // The plan has no such door or area.
  | in_a_call           // The panel has a call already.
  | no_such_call        // The call is over, or is somebody else's.
  | no_such_visit       // The visit has no passes left, or is somebody else's.
  | no_such_invitation  // There's nothing left of it to withdraw, or it's another stay's.
  | not_answered        // Nobody has picked up yet.
  | congested           // The other end hasn't read what was said before.
  | no_route            // Every way there is closed, or has steps that the visitor can't take.
  | denied              // The pass or the invitation isn't good at this panel now.
  | occupied            // The apartment already has a guest.
  | vacant              // The apartment has no guest.
  | past                // The stay or the invitation would already be over.
  | too_many            // The stay has as many live invitations as it may.

// Why the relay closes a connection. The client gets "BYE" and the case's name.
pub type Goodbye =
  | bad_token        // The first line didn't sign anyone in.
  | unknown_command  // The client may be speaking another protocol, so its later lines mustn't run.
  | too_long         // A line was over the limit.
  | checked_out      // The guest's stay is over.
  | replaced         // A newer connection has taken this one's place.
  | too_slow         // The client has left too many notices unread.
  | unavailable      // The relay is full, shutting down or failing.
