// One train, and the rules for changing it. Other modules can't write its fields.
//
// The claims that count names or faults (`appearances`, `fault_count` and `has_same_faults`) follow
// from the wider claim beside each. They stay for the yard's proofs, which add those counts up over
// all of the trains, and fail or search for longer without them.
import ./control_spec { failed_positions, has_obeyed, must_obey }
import ./destination_spec { is_bound_for }
import ./door_spec { door_has_failed, is_all_locked, lies_along, looks_onto, span, stands_locked }
import ./fault { Condition, Part }
import ./fault_spec { fault_count, has_part, has_same_faults, has_set_condition }
import ./formation_spec {
  appearances, is_coupling, is_reversal, is_split, is_turn, must_split, must_turn,
}
import ./platform { Platform, Side }
import ./power { Load }
import ./power_line
import ./power_spec { is_fed_by_sections }
import ./refusal { Refusal }
import ./time_spec { is_a_minute_later, is_later }
import ./vehicle { Centimeters, Coach, Destination, Kind, Name, Switch, Vehicle, own_side }

// A train's front is its leading end.
pub type End = front | rear

pub type Speed = Int where 0 <= it <= 1_000  // In km/h.

// The vehicles are listed from the leading end. A vehicle's position is its index plus one, so any
// change to the list renumbers them.
pub type Train {
  pub readonly vehicles: List<Vehicle>,
  pub readonly speed: Speed = 0,
  pub readonly platform: Platform? = none,
}
  // A train doesn't take a platform with it to its next stop.
  claim @speed == 0 or @platform is none
  // Whoever steps out of an unlocked door steps from a standing train onto the platform.
  claim every i in 0..@vehicles.size {
    if @vehicles[i].released is some(door) {
      @speed == 0
        and @platform is some(platform)
        and looks_onto(@vehicles[i], door, platform)
        and lies_along(@vehicles, i, platform)
    }
  }
  // A failed door is never unlocked.
  claim every vehicle in @vehicles {
    if vehicle.released is some(door) { not door_has_failed(vehicle, door) }
  }
  // DOORS lists only coaches, so an unlocked door on a locomotive would go unseen.
  claim every vehicle in @vehicles { vehicle.released is none or vehicle.kind is :coach(_) }

// Returns a train of one new vehicle.
pub fn Train.new(name: Name, length: Centimeters, kind: Kind) -> Train {
  Train { vehicles: [Vehicle { name, length, kind }] }
}

fn length_of(vehicles: [Vehicle]) -> Int { vehicles.sum(each => each.length) }

pub fn Train.length(self) -> Int { length_of(@vehicles) }

pub fn Train.has(self, name: Name) -> Bool { @vehicles.any(each => each.name == name) }

// ## Controls

// Which coaches a command is for.
pub type Target = all | position(Int)

// The commands that leave a train's formation as it is.
pub type Control =
  | set_speed(Speed)
  | set_platform(Platform)
  | release(target: Target, side: Side)
  | lock(Target)
  | route(target: Target, destination: Destination)
  | heat(target: Target, switch: Switch)

// Returns the positions of the coaches that a failed door kept from obeying.
pub fn Train.apply(edit self, control: Control) -> List<Int> {
  claim succeeds == must_obey(old self, control)
  claim if succeeds { has_obeyed(self, old self, control) } else { self == old self }
  claim if succeeds { result == failed_positions(old self, control) }
  claim never fails Refusal.stale
  claim has_same_faults(self, old self)

  // The crew is told `door_fault` exactly when failed doors are all that's in the way.
  claim (fails Refusal.door_fault)
    == (control is :release(_, side)
      and (old @platform)?.side == side
      and not must_obey(old self, control)
      and failed_positions(old self, control).size > 0)

  // Whatever state a train is in, its crew can stop it and lock it.
  claim if control is :set_speed(0) { succeeds and @speed == 0 }
  claim if control is :lock(:all) { succeeds and is_all_locked(self) }

  // A driver who is allowed to move off has no unlocked door behind them.
  claim if succeeds and control is :set_speed(speed) and speed > 0 { is_all_locked(self) }

  match control {
    :set_speed(speed) => @set_speed(speed)
    :set_platform(platform) => @set_platform(platform)
    :release(target, side) => return @release(target, side)
    :lock(target) => @lock(target)
    :route(target, destination) =>
      @edit_coaches(target, coach => { coach.destination = destination })
    :heat(target, switch) => @edit_coaches(target, coach => { coach.heating = switch })
  }

  []
}

fn Target.includes(self, index: Size) -> Bool {
  match self {
    :all => true
    :position(position) => position == index + 1
  }
}

fn Train.check_target(self, target: Target) {
  :position(position) = target else return
  if not (1 <= position <= @vehicles.size) { fail Refusal.no_such_position }
  if @vehicles[position - 1].kind is not :coach(_) { fail Refusal.not_a_coach }
}

fn Train.edit_coaches(edit self, target: Target, make_edit: fn(edit Coach)) {
  @check_target(target)
  for index, edit vehicle in @vehicles {
    if target.includes(index) and edit vehicle.kind is :coach(coach) { make_edit(edit coach) }
  }
}

// ## Running and stopping

fn Train.check_standing(self) {
  if @speed > 0 { fail Refusal.moving }
}

fn Train.set_speed(edit self, speed: Speed) {
  if speed > 0 {
    @check_locked()
    @platform = none  // Once the train has moved, it's no longer known where any platform is.
  }

  @speed = speed
}

fn Train.set_platform(edit self, platform: Platform) {
  @check_standing()
  @check_locked()
  @platform = platform
}

// ## Doors

fn Train.is_locked(self) -> Bool { @vehicles.all(each => each.released is none) }

fn Train.check_locked(self) {
  if not @is_locked() { fail Refusal.doors_released }
}

// Whether the whole of a vehicle is alongside the platform.
pub fn Train.is_alongside(self, index: Size) -> Bool {
  require index < @vehicles.size

  @platform is some(platform)
    and platform.covers(length_of(@vehicles[..index]), @vehicles[index].length)
}

// Unlocks one side of those of the target's coaches that are alongside the platform. Returns the
// positions of any whose door there has failed, and so stays locked.
fn Train.release(edit self, target: Target, side: Side) -> List<Int> {
  @check_target(target)
  @check_standing()
  platform = @platform else fail Refusal.no_platform
  if side != platform.side { fail Refusal.wrong_side }

  wanted = List.filled_by(@vehicles.size, index => {
    target.includes(index) and @vehicles[index].kind is :coach(_) and @is_alongside(index)
  })

  if not wanted.has(true) { fail Refusal.off_platform }
  opens = List.filled_by(
    @vehicles.size,
    index => wanted[index] and not @vehicles[index].has_failed_door(side),
  )
  if not opens.has(true) { fail Refusal.door_fault }

  var failed = List<Int>()
  for index, edit vehicle in @vehicles {
    if opens[index] {
      vehicle.released = own_side(vehicle.facing, side)
    } else if wanted[index] {
      failed.push(index + 1)
    }
  }

  failed
}

fn Train.lock(edit self, target: Target) {
  @check_target(target)
  for index, edit vehicle in @vehicles {
    if target.includes(index) { vehicle.released = none }
  }
}

// ## Faults

// Fails or repairs a part of the vehicle with that name.
pub fn Train.set_condition(edit self, name: Name, part: Part, condition: Condition) {
  proved require appearances(self, name) == 1
  claim succeeds == has_part(old self, name, part)
  claim if succeeds {
    has_set_condition(self, old self, name, part, condition)
  } else {
    fails Refusal.no_such_part and self == old self
  }

  claim every other: Text { appearances(self, other) == appearances(old self, other) }
  claim every any_name: Text, any_part: Part {
    gained = fault_count(self, any_name, any_part) - fault_count(old self, any_name, any_part)
    gained == 0
      or (any_name == name and any_part == part and (gained > 0) == (condition is :failed))
  }

  index = @vehicles.find_where(each => each.name == name) else panic("it's in another train")
  if not @vehicles[index].has_part(part) { fail Refusal.no_such_part }
  @vehicles[index].set_condition(part, condition)
}

// ## Destinations

// Returns the indexes of the coaches that are bound for each destination, from the leading end.
pub fn Train.destinations(self) -> Map<Destination, List<Int>> {
  claim every place: Destination {
    (result.get(place) else [])
      == range_list(0, @vehicles.size).filter(i => is_bound_for(self, i, place))
  }

  claim every _, indexes in result { not indexes.is_empty() }

  var found = Map<Destination, List<Int>>()
  for index, vehicle in @vehicles {
    if vehicle.kind is :coach(coach) { found.get_or_insert(coach.destination, []).push(index) }
  }

  found
}

// ## Power

pub fn Train.supply(self) -> Int { power_line.total_supply(@vehicles) }

// Returns the power that each vehicle gets. It's worked out afresh, so it can't be out of date.
pub fn Train.shares(self) -> List<Load> {
  claim is_fed_by_sections(result, @vehicles)

  power_line.feed(@vehicles)
}

// The power is shared again each minute, since a battery that fills leaves more for the others.
pub fn Train.advance(edit self, minutes: Int) {
  claim is_later(self, old self, minutes)
  claim has_same_faults(self, old self)
  claim every name: Text { appearances(self, name) == appearances(old self, name) }

  for minute in 0..minutes {
    invariant is_later(self, old self, minute)

    @pass_a_minute()
  }
}

fn Train.pass_a_minute(edit self) {
  claim is_a_minute_later(self, old self)

  shares = @shares()
  for index, edit vehicle in @vehicles {
    if vehicle.has_failed(:battery) { continue }  // It's isolated, so it keeps its charge.
    if edit vehicle.kind is :coach(coach) { coach.pass_a_minute(shares[index]) }
  }
}

// ## Changes of formation

// Returns the same train with its other end leading. Nothing moves, so doors may stay released.
pub fn Train.reversed(self) -> Train {
  claim succeeds == (@speed == 0)
  claim if succeeds { is_reversal(result, self) }
  claim if succeeds { has_same_faults(result, self) }
  claim if succeeds {
    every name: Text { appearances(result, name) == appearances(self, name) }
  }

  @check_standing()
  vehicles = @vehicles.reversed().map(each => each.turned())

  // A vehicle's distances from the two ends, with its own length, make up the whole train.
  prove every i in 0..vehicles.size {
    span(vehicles[..i]) + vehicles[i].length + span(@vehicles[..vehicles.size - 1 - i])
      == span(@vehicles)
  }

  Train { vehicles, platform: @platform?.seen_from_rear(@length()) }
}

// Returns the same train with the vehicle at a position facing the other way.
pub fn Train.with_turned(self, position: Int) -> Train {
  claim succeeds == must_turn(self, position)
  claim if succeeds { is_turn(result, self, position) }
  claim if succeeds { has_same_faults(result, self) }
  claim if succeeds {
    every name: Text { appearances(result, name) == appearances(self, name) }
  }

  @check_standing()
  if not (1 <= position <= @vehicles.size) { fail Refusal.no_such_position }
  vehicle = @vehicles[position - 1]

  // Its unlocked door would end up facing away from the platform.
  if vehicle.released is not none { fail Refusal.doors_released }

  var vehicles = @vehicles
  vehicles[position - 1] = vehicle.turned()
  Train { vehicles, platform: @platform }
}

// Returns the train that's made by coupling one of this train's ends to one of another's. This
// train's vehicles keep their facing. It takes a move to couple, so the result is at no platform.
pub fn Train.coupled(self, end: End, other: Train, other_end: End) -> Train {
  claim succeeds == (stands_locked(self) and stands_locked(other))
  claim succeeds or fails Refusal.moving or fails Refusal.doors_released
  claim if succeeds { is_coupling(result, self, end, other, other_end) }
  claim if succeeds {
    every name: Text {
      appearances(result, name) == appearances(self, name) + appearances(other, name)
    }
  }

  claim if succeeds {
    every name: Text, part: Part {
      fault_count(result, name, part)
        == fault_count(self, name, part) + fault_count(other, name, part)
    }
  }

  @check_standing()
  other.check_standing()
  @check_locked()
  other.check_locked()

  // Trains that meet front to front or rear to rear point opposite ways.
  aligned = if end == other_end { other.reversed() } else { other }
  match end {
    :front => Train { vehicles: aligned.vehicles + @vehicles }
    :rear => Train { vehicles: @vehicles + aligned.vehicles }
  }
}

// Returns the front and rear portions that are left by uncoupling behind a position.
pub fn Train.split(self, position: Int) -> (Train, Train) {
  claim succeeds == must_split(self, position)
  claim if succeeds { is_split(result.0, result.1, self, position) }
  claim if succeeds {
    every name: Text, part: Part {
      fault_count(result.0, name, part) + fault_count(result.1, name, part)
        == fault_count(self, name, part)
    }
  }

  @check_standing()
  @check_locked()
  if not (1 <= position < @vehicles.size) { fail Refusal.no_such_position }
  front = Train { vehicles: @vehicles[..position], platform: @platform }
  rear = Train { vehicles: @vehicles[position..], platform: @platform?.seen_from(front.length()) }
  (front, rear)
}
