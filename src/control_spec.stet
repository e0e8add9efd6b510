// Terms for claims: when a train has to obey a control, and all that it then does.
import ./door_spec { is_all_locked, is_barred, lies_along, looks_onto, stands_locked }
import ./platform { Platform }
import ./train { Control, Target, Train }
import ./vehicle { Coach, Vehicle }

// Whether the vehicle at an index is one of the coaches that a target means.
spec fn is_addressed(train: Train, target: Target, index: Int) -> Bool {
  train.vehicles.get(index)?.kind is some(:coach(_)) and match target {
    :all => true
    :position(position) => index == position - 1
  }
}

// Whether a train has to carry out a control. It has to refuse any other.
pub spec fn must_obey(train: Train, control: Control) -> Bool {
  match control {
    :set_speed(speed) => speed == 0 or is_all_locked(train)
    :set_platform(_) => stands_locked(train)
    :release(target, side) => train.speed == 0
      and train.platform is some(platform)
      and platform.side == side
      and any i in 0..train.vehicles.size {
        is_addressed(train, target, i)
          and lies_along(train.vehicles, i, platform)
          and not is_barred(train.vehicles[i], platform)
      }
    :lock(target) | :route(target, _) | :heat(target, _) => match target {
      :all => true
      :position(position) => is_addressed(train, target, position - 1)
    }
  }
}

// The positions of the coaches that a control would have released, but for a failed door.
pub spec fn failed_positions(train: Train, control: Control) -> [Int] {
  :release(target, _) = control else return []
  platform = train.platform else return []
  range_list(0, train.vehicles.size)
    .filter(i => is_held_shut(train, target, platform, i))
    .map(i => i + 1)
}

spec fn is_held_shut(train: Train, target: Target, platform: Platform, index: Int) -> Bool {
  is_addressed(train, target, index)
    and lies_along(train.vehicles, index, platform)
    and is_barred(train.vehicles[index], platform)
}

// Whether a train has done all that a control asked for, and nothing else.
pub spec fn has_obeyed(now: Train, was: Train, control: Control) -> Bool {
  is_recorded = match control {
    :set_speed(speed) => now.speed == speed
      and if speed == 0 { now.platform == was.platform } else { now.platform is none }
    :set_platform(platform) => now.speed == was.speed and now.platform == platform
    else => now.speed == was.speed and now.platform == was.platform
  }

  is_recorded
    and now.vehicles.size == was.vehicles.size
    and every i in 0..now.vehicles.size { vehicle_has_obeyed(now.vehicles[i], was, i, control) }
}

spec fn vehicle_has_obeyed(now: Vehicle, train: Train, index: Int, control: Control) -> Bool {
  was = train.vehicles.get(index) else return false
  :coach(coach) = was.kind else return now == was
  match control {
    :release(target, _) if is_addressed(train, target, index) => if train.platform is some(platform)
        and lies_along(train.vehicles, index, platform)
        and not is_barred(was, platform) {
      now.released is some(door)
        and looks_onto(was, door, platform)
        and now == Vehicle { ..was, released: door }
    } else {
      now == was
    }
    :lock(target) if is_addressed(train, target, index) => now == Vehicle { ..was, released: none }
    :route(target, destination) if is_addressed(train, target, index) => now
      == Vehicle { ..was, kind: :coach(Coach { ..coach, destination }) }
    :heat(target, heating) if is_addressed(train, target, index) => now
      == Vehicle { ..was, kind: :coach(Coach { ..coach, heating }) }
    else => now == was
  }
}
