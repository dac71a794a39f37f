// Why a request was refused. The client gets "ERR" and the case's name.
pub type Refusal =
  | unknown_command    // The line isn't a command.
  | bad_arguments      // An argument is missing, extra or malformed.
  | no_such_apartment  // The plan has no such apartment.
  | occupied           // The apartment already has a guest.
  | vacant             // The apartment has no guest.
  | past               // The stay would already be over.
