// Terms for claims: where each coach is bound.
import ./train { Train }
import ./vehicle { Destination }

pub spec fn is_bound_for(train: Train, index: Int, place: Destination) -> Bool {
  train.vehicles.get(index)?.kind is some(:coach(coach)) and coach.destination == place
}
