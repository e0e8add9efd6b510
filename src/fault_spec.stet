// Terms for claims: which parts a vehicle has, and which of them have failed.
import ./fault { Condition, Part }
import ./train { Train }
import ./vehicle { Vehicle }

pub spec fn is_failed(vehicle: Vehicle, part: Part) -> Bool {
  match part {
    :door_left => vehicle.conditions.door_left is :failed
    :door_right => vehicle.conditions.door_right is :failed
    :heater => vehicle.conditions.heater is :failed
    :battery => vehicle.conditions.battery is :failed
    :supply => vehicle.conditions.supply is :failed
    :line => vehicle.conditions.line is :failed
  }
}

spec fn is_fitted(vehicle: Vehicle, part: Part) -> Bool {
  match vehicle.kind {
    :locomotive(_) => part is :supply | :line
    :coach(_) => part is not :supply
  }
}

// Whether a train has a vehicle with that name and that part.
pub spec fn has_part(train: Train, name: Text, part: Part) -> Bool {
  any vehicle in train.vehicles { vehicle.name == name and is_fitted(vehicle, part) }
}

// How many of a train's vehicles have that name and that fault.
pub spec fn fault_count(train: Train, name: Text, part: Part) -> Int {
  train.vehicles.count(each => each.name == name and is_failed(each, part))
}

pub spec fn has_same_faults(a: Train, b: Train) -> Bool {
  every name: Text, part: Part { fault_count(a, name, part) == fault_count(b, name, part) }
}

// Whether the named vehicle's part is in that condition. Nothing else has changed, except that a
// door that fails is locked.
pub spec fn has_set_condition(
  now: Train,
  was: Train,
  name: Text,
  part: Part,
  condition: Condition,
) -> Bool {
  now.speed == was.speed
    and now.platform == was.platform
    and now.vehicles.size == was.vehicles.size
    and every i in 0..now.vehicles.size {
      if was.vehicles[i].name == name {
        is_same_but_for_part(now.vehicles[i], was.vehicles[i], part, condition)
      } else {
        now.vehicles[i] == was.vehicles[i]
      }
    }
}

spec fn is_same_but_for_part(now: Vehicle, was: Vehicle, part: Part, condition: Condition) -> Bool {
  must_lock = condition is :failed
    and (was.released, part) is (some(:left), :door_left) | (some(:right), :door_right)
  released = if must_lock { none } else { was.released }
  now == Vehicle { ..was, released, conditions: now.conditions }
    and is_failed(now, part) == (condition is :failed)
    and every other: Part {
      other == part or is_failed(now, other) == is_failed(was, other)
    }
}
