// Why a request was rejected. The client gets "ERR" and the case's name.
pub type Rejection =
  | bad         // The request can't be parsed.
  | denied      // The connection didn't begin with a valid token.
  | generation  // The block or the manifest is from the wrong generation.
  | checksum    // The block doesn't match its recorded checksum.
  | missing     // There's no such grid, drive, copy or finished scrub.
  | inventory   // The drive has to send its inventory first.
  | unwanted    // The drive has no such job, or no longer has it.
  | full        // A quota has been reached.

// After these, what follows on the connection can't be trusted to be a request.
pub fn Rejection.ends_connection(self) -> Bool { self is :bad | :denied }
