// Why a request was rejected. The client gets "ERR" and the case's name.
pub type Rejection =
  | unknown  // There's no such command.
  | args     // It has the wrong number of arguments.
  | bad      // An argument is malformed or out of range.
  | spacing  // The sensors are too few, too many, too close together or out of order.
  | missing  // There's no such string.
  | exists   // A string with that name already has readings.
  | empty    // The string has no reading from that time or before.
  | full     // There's no room for another string, mark, retirement or probe.
