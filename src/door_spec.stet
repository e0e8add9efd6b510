// Terms for claims: where a door is, and whether it may be unlocked.
import ./fault_spec { is_failed }
import ./platform { Platform }
import ./train { Train }
import ./vehicle { OwnSide, Vehicle }

// These two say again where a door is, so that the claims don't rely on the code's own geometry.
pub spec fn looks_onto(vehicle: Vehicle, door: OwnSide, platform: Platform) -> Bool {
  is_on_trains_left = (door is :left) == (vehicle.facing is :forward)
  is_on_trains_left == (platform.side is :left)
}

pub spec fn lies_along(vehicles: [Vehicle], index: Int, platform: Platform) -> Bool {
  0 <= index < vehicles.size
    and platform.from <= span(vehicles[..index])
    and span(vehicles[..index]) + vehicles[index].length <= platform.to
}

pub spec fn span(vehicles: [Vehicle]) -> Int { vehicles.sum(each => each.length) }

pub spec fn door_has_failed(vehicle: Vehicle, door: OwnSide) -> Bool {
  is_failed(vehicle, if door is :left { :door_left } else { :door_right })
}

// Whether the door that looks onto the platform has failed.
pub spec fn is_barred(vehicle: Vehicle, platform: Platform) -> Bool {
  door_has_failed(vehicle, if looks_onto(vehicle, :left, platform) { :left } else { :right })
}

pub spec fn is_all_locked(train: Train) -> Bool {
  every vehicle in train.vehicles { vehicle.released is none }
}

pub spec fn stands_locked(train: Train) -> Bool { train.speed == 0 and is_all_locked(train) }
