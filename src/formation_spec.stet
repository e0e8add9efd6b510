// Terms for claims: when a train may change its formation, and what the result has to be.
import ./door_spec { lies_along, looks_onto, span, stands_locked }
import ./platform { Platform }
import ./train { End, Train }
import ./vehicle { Vehicle }

// How many of a train's vehicles have a name.
pub spec fn appearances(train: Train, name: Text) -> Int {
  train.vehicles.count(each => each.name == name)
}

// Whether both lists have the same vehicles in the same positions, facing the same ways.
pub spec fn is_same_order(a: [Vehicle], b: [Vehicle]) -> Bool {
  a.size == b.size
    and every i in 0..a.size { a[i].name == b[i].name and a[i].facing == b[i].facing }
}

// Whether one list is the other, as it's seen from the opposite end. A released door is kept by the
// vehicle's own side, so only the facing differs.
spec fn is_opposite_order(a: [Vehicle], b: [Vehicle]) -> Bool {
  a.size == b.size and every i in 0..a.size {
    was = b[b.size - 1 - i]
    a[i].facing != was.facing and a[i] == Vehicle { ..was, facing: a[i].facing }
  }
}

// Whether `whole` is `own`, with `other_end` of `other` attached to its `end`.
spec fn is_joined(
  whole: [Vehicle],
  own: [Vehicle],
  end: End,
  other: [Vehicle],
  other_end: End,
) -> Bool {
  if whole.size != own.size + other.size { return false }
  match (end, other_end) {
    (:rear, :front) => whole == own + other
    (:rear, :rear) => whole[..own.size] == own and is_opposite_order(whole[own.size..], other)
    (:front, :rear) => whole == other + own
    (:front, :front) => is_opposite_order(whole[..other.size], other) and whole[other.size..] == own
  }
}

// Whether a renumbered vehicle has the platform outside the same doors as it had.
spec fn stands_as_before(now: Train, index: Int, was: Train, old_index: Int) -> Bool {
  vehicle = now.vehicles.get(index) else return false
  old_vehicle = was.vehicles.get(old_index) else return false
  platform = now.platform else return was.platform is none
  old_platform = was.platform else return false
  looks_onto(vehicle, :left, platform) == looks_onto(old_vehicle, :left, old_platform)
    and lies_along(now.vehicles, index, platform)
      == lies_along(was.vehicles, old_index, old_platform)
}

// Whether a platform's ends are where they were, for a front that's `moved` further back.
spec fn is_measured_from(now: Platform?, was: Platform?, moved: Int) -> Bool {
  old_platform = was else return now is none
  now is some(platform)
    and platform.from + moved == old_platform.from
    and platform.to + moved == old_platform.to
}

// The same, for a train whose rear has become its front.
spec fn is_measured_from_rear(now: Platform?, was: Platform?, train_length: Int) -> Bool {
  old_platform = was else return now is none
  now is some(platform)
    and platform.from + old_platform.to == train_length
    and platform.to + old_platform.from == train_length
}

// Whether `now` is `was` with its other end leading, and nothing else has changed.
pub spec fn is_reversal(now: Train, was: Train) -> Bool {
  now.speed == 0
    and is_opposite_order(now.vehicles, was.vehicles)
    and is_measured_from_rear(now.platform, was.platform, span(was.vehicles))
    and every i in 0..was.vehicles.size { stands_as_before(now, i, was, was.vehicles.size - 1 - i) }
}

// Whether `now` is `was` with the vehicle at a position facing the other way, and nothing else has
// changed.
pub spec fn is_turn(now: Train, was: Train, position: Int) -> Bool {
  now.speed == was.speed
    and now.platform == was.platform
    and now.vehicles.size == was.vehicles.size
    and every i in 0..now.vehicles.size {
      if i == position - 1 {
        now.vehicles[i].facing != was.vehicles[i].facing
          and now.vehicles[i] == Vehicle { ..was.vehicles[i], facing: now.vehicles[i].facing }
      } else {
        now.vehicles[i] == was.vehicles[i]
      }
    }
}

// Whether `front` and `rear` are `was`, uncoupled behind a position, and nothing else has changed.
pub spec fn is_split(front: Train, rear: Train, was: Train, position: Int) -> Bool {
  front.speed == 0
    and rear.speed == 0
    and front.vehicles.size == position
    and front.vehicles + rear.vehicles == was.vehicles
    and front.platform == was.platform
    and is_measured_from(rear.platform, was.platform, span(front.vehicles))
    and every i in 0..position { stands_as_before(front, i, was, i) }
    and every i in position..was.vehicles.size { stands_as_before(rear, i - position, was, i) }
}

// Whether `now` is the standing train, at no platform, that's made by coupling those two ends.
pub spec fn is_coupling(now: Train, own: Train, end: End, other: Train, other_end: End) -> Bool {
  now.speed == 0
    and now.platform is none
    and is_joined(now.vehicles, own.vehicles, end, other.vehicles, other_end)
}

pub spec fn must_split(train: Train, position: Int) -> Bool {
  stands_locked(train) and 1 <= position < train.vehicles.size
}

pub spec fn must_turn(train: Train, position: Int) -> Bool {
  train.speed == 0
    and 1 <= position <= train.vehicles.size
    and train.vehicles[position - 1].released is none
}
