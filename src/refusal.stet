// Why a request was refused. The client gets "ERR" and the case's name.
pub type Refusal =
  | unknown        // There's no such command.
  | bad            // An argument is missing, extra, malformed or out of range.
  | denied         // The token is wrong.
  | try_later      // This address has sent too many wrong tokens.
  | no_such_phone  // The village has no phone with that number.
