// The terms that the claims about a train are written in. They call none of the code that they
// judge, so that one slip can't change both.
import ./fault { Condition, Part }
import ./platform { Platform }
import ./power { Load, is_fair, total_of }
import ./power_line { Section, strongest_supply }
import ./train { Control, End, Target, Train }
import ./vehicle { Coach, OwnSide, Vehicle }

// ## Doors

// These two say again where a door is, so that the claims don't rely on the code's own geometry.
pub spec fn looks_onto(vehicle: Vehicle, door: OwnSide, platform: Platform) -> Bool {
  is_on_trains_left = (door is :left) == (vehicle.facing is :forward)
  is_on_trains_left == (platform.side is :left)
}

pub spec fn lies_along(vehicles: [Vehicle], index: Int, platform: Platform) -> Bool {
  0 <= index < vehicles.size
    and platform.from <= span(vehicles[..index])
    and span(vehicles[..index]) + vehicles[index].length <= platform.to
}

pub spec fn span(vehicles: [Vehicle]) -> Int { vehicles.sum(each => each.length) }

pub spec fn door_has_failed(vehicle: Vehicle, door: OwnSide) -> Bool {
  is_failed(vehicle, if door is :left { :door_left } else { :door_right })
}

// Whether the door that looks onto the platform has failed.
pub spec fn is_barred(vehicle: Vehicle, platform: Platform) -> Bool {
  door_has_failed(vehicle, if looks_onto(vehicle, :left, platform) { :left } else { :right })
}

pub spec fn is_all_locked(train: Train) -> Bool {
  every vehicle in train.vehicles { vehicle.released is none }
}

pub spec fn stands_locked(train: Train) -> Bool { train.speed == 0 and is_all_locked(train) }

// ## Controls

// Whether the vehicle at an index is one of the coaches that a target means.
pub spec fn is_addressed(train: Train, target: Target, index: Int) -> Bool {
  train.vehicles.get(index)?.kind is some(:coach(_)) and match target {
    :all => true
    :position(position) => index == position - 1
  }
}

// Whether a train has to carry out a control. It has to refuse any other.
pub spec fn must_obey(train: Train, control: Control) -> Bool {
  match control {
    :set_speed(speed) => speed == 0 or is_all_locked(train)
    :set_platform(_) => stands_locked(train)
    :release(target, side) => train.speed == 0
      and train.platform is some(platform)
      and platform.side == side
      and any i in 0..train.vehicles.size {
        is_addressed(train, target, i)
          and lies_along(train.vehicles, i, platform)
          and not is_barred(train.vehicles[i], platform)
      }
    :lock(target) | :route(target, _) | :heat(target, _) => match target {
      :all => true
      :position(position) => is_addressed(train, target, position - 1)
    }
  }
}

// The positions of the coaches that a control would have released, but for a failed door.
pub spec fn failed_positions(train: Train, control: Control) -> [Int] {
  :release(target, _) = control else return []
  platform = train.platform else return []
  range_list(0, train.vehicles.size)
    .filter(i => is_held_shut(train, target, platform, i))
    .map(i => i + 1)
}

spec fn is_held_shut(train: Train, target: Target, platform: Platform, index: Int) -> Bool {
  is_addressed(train, target, index)
    and lies_along(train.vehicles, index, platform)
    and is_barred(train.vehicles[index], platform)
}

// Whether a train has done all that a control asked for, and nothing else.
pub spec fn has_obeyed(now: Train, was: Train, control: Control) -> Bool {
  is_recorded = match control {
    :set_speed(speed) => now.speed == speed
      and if speed == 0 { now.platform == was.platform } else { now.platform is none }
    :set_platform(platform) => now.speed == was.speed and now.platform == platform
    else => now.speed == was.speed and now.platform == was.platform
  }

  is_recorded
    and now.vehicles.size == was.vehicles.size
    and every i in 0..now.vehicles.size { vehicle_has_obeyed(now.vehicles[i], was, i, control) }
}

spec fn vehicle_has_obeyed(now: Vehicle, train: Train, index: Int, control: Control) -> Bool {
  was = train.vehicles.get(index) else return false
  :coach(coach) = was.kind else return now == was
  match control {
    :release(target, _) if is_addressed(train, target, index) => if train.platform is some(platform)
        and lies_along(train.vehicles, index, platform)
        and not is_barred(was, platform) {
      now.released is some(door)
        and looks_onto(was, door, platform)
        and now == Vehicle { ..was, released: door }
    } else {
      now == was
    }
    :lock(target) if is_addressed(train, target, index) => now == Vehicle { ..was, released: none }
    :route(target, destination) if is_addressed(train, target, index) => now
      == Vehicle { ..was, kind: :coach(Coach { ..coach, destination }) }
    :heat(target, heating) if is_addressed(train, target, index) => now
      == Vehicle { ..was, kind: :coach(Coach { ..coach, heating }) }
    else => now == was
  }
}

// ## Faults

pub spec fn is_failed(vehicle: Vehicle, part: Part) -> Bool {
  match part {
    :door_left => vehicle.conditions.door_left is :failed
    :door_right => vehicle.conditions.door_right is :failed
    :heater => vehicle.conditions.heater is :failed
    :battery => vehicle.conditions.battery is :failed
    :supply => vehicle.conditions.supply is :failed
    :line => vehicle.conditions.line is :failed
  }
}

spec fn is_fitted(vehicle: Vehicle, part: Part) -> Bool {
  match vehicle.kind {
    :locomotive(_) => part is :supply | :line
    :coach(_) => part is not :supply
  }
}

// Whether a train has a vehicle with that name and that part.
pub spec fn has_equipment(train: Train, name: Text, part: Part) -> Bool {
  any vehicle in train.vehicles { vehicle.name == name and is_fitted(vehicle, part) }
}

// Whether the named vehicle's part is in that condition. Nothing else has changed, except that a
// door that fails is locked.
pub spec fn has_set_condition(
  now: Train,
  was: Train,
  name: Text,
  part: Part,
  condition: Condition,
) -> Bool {
  now.speed == was.speed
    and now.platform == was.platform
    and now.vehicles.size == was.vehicles.size
    and every i in 0..now.vehicles.size {
      if was.vehicles[i].name == name {
        is_same_but_for_part(now.vehicles[i], was.vehicles[i], part, condition)
      } else {
        now.vehicles[i] == was.vehicles[i]
      }
    }
}

spec fn is_same_but_for_part(now: Vehicle, was: Vehicle, part: Part, condition: Condition) -> Bool {
  must_lock = condition is :failed
    and (was.released, part) is (some(:left), :door_left) | (some(:right), :door_right)
  released = if must_lock { none } else { was.released }
  now == Vehicle { ..was, released, conditions: now.conditions }
    and is_failed(now, part) == (condition is :failed)
    and every other: Part {
      other == part or is_failed(now, other) == is_failed(was, other)
    }
}

// ## Power

// What a vehicle could use during the next minute.
pub spec fn wanted_by(vehicle: Vehicle) -> Load {
  :coach(coach) = vehicle.kind else return Load {}
  room = coach.battery.capacity * 60 - coach.battery.charge
  Load {
    essentials: 2_000,
    heating: if coach.heating is :off or is_failed(vehicle, :heater) { 0 } else { coach.heater },
    charging: if is_failed(vehicle, :battery) { 0 } else { min(5_000, room) },
  }
}

// Whether those vehicles are a run with sound lines, which can't be made longer at either end.
pub spec fn is_section(vehicles: [Vehicle], section: Section) -> Bool {
  section.from < section.to <= vehicles.size
    and (section.from == 0 or is_failed(vehicles[section.from - 1], :line))
    and (section.to == vehicles.size or is_failed(vehicles[section.to], :line))
    and every i in section.from..section.to { not is_failed(vehicles[i], :line) }
}

// Whether a vehicle with a broken line gets nothing, nobody gets more than they want, and each
// section shares out its own supply.
pub spec fn is_fed_by_sections(shares: [Load], vehicles: [Vehicle]) -> Bool {
  shares.size == vehicles.size
    and every i in 0..vehicles.size {
      if is_failed(vehicles[i], :line) { shares[i] == Load {} }
    }
    and every i in 0..vehicles.size { is_wanted(shares[i], vehicles[i]) }
    and every section: Section {
      if is_section(vehicles, section) { is_section_fed(shares, vehicles, section) }
    }
}

// The claims on `strongest_supply` fix what it returns.
pub spec fn is_section_fed(shares: [Load], vehicles: [Vehicle], section: Section) -> Bool {
  if not (section.from <= section.to <= min(shares.size, vehicles.size)) { return false }
  members = vehicles[section.from..section.to]
  is_shared_out(shares[section.from..section.to], members, strongest_supply(members))
}

spec fn is_wanted(share: Load, vehicle: Vehicle) -> Bool {
  wanted = wanted_by(vehicle)
  share.essentials <= wanted.essentials
    and share.heating <= wanted.heating
    and share.charging <= wanted.charging
}

// Whether one section's vehicles have their right shares of a supply.
pub spec fn is_shared_out(shares: [Load], vehicles: [Vehicle], supply: Int) -> Bool {
  opaque

  demands = vehicles.map(each => wanted_by(each))
  shares.size == vehicles.size
    and total_of(shares) <= supply
    and every i in 0..vehicles.size { is_wanted(shares[i], vehicles[i]) }
    // Nobody goes short while there's power to spare, apart from what's lost to rounding.
    and (shares == demands
      or (total_of(demands) > supply and total_of(shares) > supply - vehicles.size))
    // A shortage falls on every coach alike, wherever it is in the section.
    and every i in 0..vehicles.size { is_fair(shares[i], demands[i], demands, supply) }
    and puts_essentials_first(shares, vehicles)
    and heats_before_charging(shares, vehicles)
}

// No coach has to run on its battery while another is heated or charged.
spec fn puts_essentials_first(shares: [Load], vehicles: [Vehicle]) -> Bool {
  require shares.size == vehicles.size

  not shares.any(share => share.heating > 0 or share.charging > 0)
    or every i in 0..vehicles.size { shares[i].essentials == wanted_by(vehicles[i]).essentials }
}

// Nobody with a sound heater goes cold while a battery is charging.
spec fn heats_before_charging(shares: [Load], vehicles: [Vehicle]) -> Bool {
  require shares.size == vehicles.size

  not shares.any(share => share.charging > 0) or every i in 0..vehicles.size {
    if vehicles[i].kind is :coach(coach)
        and coach.heating is :on
        and not is_failed(vehicles[i], :heater) {
      shares[i].heating == coach.heater
    }
  }
}

// In watt-minutes.
pub spec fn charge_of(vehicle: Vehicle) -> Int {
  if vehicle.kind is :coach(coach) { coach.battery.charge } else { 0 }
}

// ## Time

// Whether nothing about a train has changed but the charge in its batteries.
pub spec fn has_waited(now: Train, was: Train) -> Bool {
  now.speed == was.speed
    and now.platform == was.platform
    and now.vehicles.size == was.vehicles.size
    and every i in 0..now.vehicles.size { is_same_but_for_charge(now.vehicles[i], was.vehicles[i]) }
}

// Whether `now` is what that many minutes make of `was`.
pub spec fn is_later(now: Train, was: Train, minutes: Int) -> Bool {
  if minutes <= 0 { return now == was }
  any earlier: Train {
    is_a_minute_later(now, earlier) and is_later(earlier, was, minutes - 1)
  }
}

pub spec fn is_a_minute_later(now: Train, was: Train) -> Bool {
  has_waited(now, was) and any shares: List<Load> {
    is_fed_by_sections(shares, was.vehicles) and every i in 0..was.vehicles.size {
      charge_of(now.vehicles[i]) == charge_after_a_minute(was.vehicles[i], shares[i])
    }
  }
}

// A sound battery gains its share of the charging, and loses what its coach's essentials lack.
spec fn charge_after_a_minute(vehicle: Vehicle, share: Load) -> Int {
  if is_failed(vehicle, :battery) { return charge_of(vehicle) }
  lack = wanted_by(vehicle).essentials - share.essentials
  max(0, charge_of(vehicle) + share.charging - lack)
}

spec fn is_same_but_for_charge(now: Vehicle, was: Vehicle) -> Bool {
  (:coach(coach), :coach(old_coach)) = (now.kind, was.kind) else return now == was
  coach.battery.capacity == old_coach.battery.capacity
    and now == Vehicle { ..was, kind: :coach(Coach { ..old_coach, battery: coach.battery }) }
}

// ## Changes of formation

// Whether both lists have the same vehicles in the same positions, facing the same ways.
pub spec fn is_same_order(a: [Vehicle], b: [Vehicle]) -> Bool {
  a.size == b.size
    and every i in 0..a.size { a[i].name == b[i].name and a[i].facing == b[i].facing }
}

// Whether one list is the other, as it's seen from the opposite end. A released door is kept by the
// vehicle's own side, so only the facing differs.
spec fn is_opposite_order(a: [Vehicle], b: [Vehicle]) -> Bool {
  a.size == b.size and every i in 0..a.size {
    was = b[b.size - 1 - i]
    a[i].facing != was.facing and a[i] == Vehicle { ..was, facing: a[i].facing }
  }
}

// Whether `whole` is `own`, with `other_end` of `other` attached to its `end`.
spec fn is_joined(
  whole: [Vehicle],
  own: [Vehicle],
  end: End,
  other: [Vehicle],
  other_end: End,
) -> Bool {
  if whole.size != own.size + other.size { return false }
  match (end, other_end) {
    (:rear, :front) => whole == own + other
    (:rear, :rear) => whole[..own.size] == own and is_opposite_order(whole[own.size..], other)
    (:front, :rear) => whole == other + own
    (:front, :front) => is_opposite_order(whole[..other.size], other) and whole[other.size..] == own
  }
}

// Whether a renumbered vehicle has the platform outside the same doors as it had.
spec fn stands_as_before(now: Train, index: Int, was: Train, old_index: Int) -> Bool {
  vehicle = now.vehicles.get(index) else return false
  old_vehicle = was.vehicles.get(old_index) else return false
  platform = now.platform else return was.platform is none
  old_platform = was.platform else return false
  looks_onto(vehicle, :left, platform) == looks_onto(old_vehicle, :left, old_platform)
    and lies_along(now.vehicles, index, platform)
      == lies_along(was.vehicles, old_index, old_platform)
}

// Whether a platform's ends are where they were, for a front that's `moved` further back.
spec fn is_measured_from(now: Platform?, was: Platform?, moved: Int) -> Bool {
  old_platform = was else return now is none
  now is some(platform)
    and platform.from + moved == old_platform.from
    and platform.to + moved == old_platform.to
}

// The same, for a train whose rear has become its front.
spec fn is_measured_from_rear(now: Platform?, was: Platform?, train_length: Int) -> Bool {
  old_platform = was else return now is none
  now is some(platform)
    and platform.from + old_platform.to == train_length
    and platform.to + old_platform.from == train_length
}

// Whether `now` is `was` with its other end leading, and nothing else has changed.
pub spec fn is_reversal(now: Train, was: Train) -> Bool {
  now.speed == 0
    and is_opposite_order(now.vehicles, was.vehicles)
    and is_measured_from_rear(now.platform, was.platform, span(was.vehicles))
    and every i in 0..was.vehicles.size { stands_as_before(now, i, was, was.vehicles.size - 1 - i) }
}

// Whether `now` is `was` with the vehicle at a position facing the other way, and nothing else has
// changed.
pub spec fn is_turn(now: Train, was: Train, position: Int) -> Bool {
  now.speed == was.speed
    and now.platform == was.platform
    and now.vehicles.size == was.vehicles.size
    and every i in 0..now.vehicles.size {
      if i == position - 1 {
        now.vehicles[i].facing != was.vehicles[i].facing
          and now.vehicles[i] == Vehicle { ..was.vehicles[i], facing: now.vehicles[i].facing }
      } else {
        now.vehicles[i] == was.vehicles[i]
      }
    }
}

// Whether `front` and `rear` are `was`, uncoupled behind a position, and nothing else has changed.
pub spec fn is_split(front: Train, rear: Train, was: Train, position: Int) -> Bool {
  front.speed == 0
    and rear.speed == 0
    and front.vehicles.size == position
    and front.vehicles + rear.vehicles == was.vehicles
    and front.platform == was.platform
    and is_measured_from(rear.platform, was.platform, span(front.vehicles))
    and every i in 0..position { stands_as_before(front, i, was, i) }
    and every i in position..was.vehicles.size { stands_as_before(rear, i - position, was, i) }
}

// Whether `now` is the standing train, at no platform, that's made by coupling those two ends.
pub spec fn is_coupling(now: Train, own: Train, end: End, other: Train, other_end: End) -> Bool {
  now.speed == 0
    and now.platform is none
    and is_joined(now.vehicles, own.vehicles, end, other.vehicles, other_end)
}

pub spec fn can_split(train: Train, position: Int) -> Bool {
  stands_locked(train) and 1 <= position < train.vehicles.size
}

pub spec fn can_turn(train: Train, position: Int) -> Bool {
  train.speed == 0
    and 1 <= position <= train.vehicles.size
    and train.vehicles[position - 1].released is none
}
