// Why a request was refused. The caller gets "ERR" and the case's name.
pub type Refusal =
  | unknown           // There's no such command.
  | arguments         // It has the wrong number of arguments.
  | bad_value         // An argument is malformed or out of range.
  | stale             // No train is in that formation now.
  | no_such_vehicle   // No vehicle has that name.
  | no_such_part      // That kind of vehicle doesn't have that part.
  | name_taken        // Another vehicle has that name.
  | yard_full         // There's no room for another vehicle.
  | no_such_position  // The train has no vehicle there, or none behind it to split off.
  | same_train        // A train can't be coupled to itself.
  | moving            // The train isn't at a standstill.
  | not_a_coach       // The vehicle at that position is a locomotive.
  | doors_released    // The doors have to be locked first.
  | no_platform       // The train isn't known to be at a platform.
  | wrong_side        // The platform is on the other side.
  | off_platform      // None of the coaches that were asked for is wholly alongside the platform.
  | door_fault        // Each of those that is alongside has a failed door on the platform's side.
