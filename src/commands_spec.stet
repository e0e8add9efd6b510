// Terms for claims: which commands come too late for their formation.
import ./protocol { Command }
import ./yard { Yard }

// Whether a command names an id that no train has.
pub spec fn is_stale(yard: Yard, command: Command) -> Bool {
  match command {
    :remove(id) | :split(id, _) | :reverse(id) | :turn(id, _) | :control(id, _) =>
      not yard.trains.has(id)
    :couple(id, _, other_id, _) => not yard.trains.has(id) or not yard.trains.has(other_id)
    :add(_, _, _) | :set_condition(_, _, _) | :advance(_) => false
  }
}
