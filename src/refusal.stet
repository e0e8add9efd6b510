// Why a request was refused. The caller gets "ERR" and the case's name.
pub type Refusal =
  | unknown           // There's no such command.
  | arguments         // It has the wrong number of arguments.
  | bad_value         // An argument is malformed or out of range.
  | stale             // No train is in that formation now.
  | no_such_vehicle   // No vehicle has that name.
  | name_taken        // Another vehicle has that name.
  | yard_full         // There's no room for another vehicle.
  | no_such_position  // The train has no vehicle there, or none behind it to split off.
  | same_train        // A train can't be coupled to itself.
  | moving            // The train isn't at a standstill.
