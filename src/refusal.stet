// Why a request was refused. The client gets "ERR" and the case's name.
pub type Refusal =
  | unknown             // There's no such command.
  | bad                 // An argument is missing, extra, malformed or out of range.
  | denied              // The token is wrong.
  | try_later           // This address has sent too many wrong tokens.
  | no_such_phone       // The village has no phone with that number.
  | in_call             // The member is in a call already.
  | pot_low             // The pot has too little.
  | pot_promised        // The pot has enough, but calls hold it for their warning time.
  | allowance_low       // The family's allowance is too small.
  | allowance_promised  // The family's calls hold too much of it for their warning time.
  | forbidden           // The command isn't for this kind of client.
  | no_such_family      // The association has no family of that name.
  | reference_used      // A different payment, or another treasurer's, has that reference.
  | busy                // The phone is in another call, or it's someone else's turn.
  | no_call             // There's no call to answer, end or speak in.
  | offline             // The phone isn't signed in.
  | congested           // The other end isn't keeping up, so this speech was dropped.
  | down                // The books can't be saved at present, so nothing was done.
  | unsaved             // A change is in effect, but isn't on disk yet.
  | waiting             // The member is in another phone's waiting line.
  | not_waiting         // The member is in no waiting line.
