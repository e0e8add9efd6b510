// One train, and the rules for changing it. Other modules can't write its fields.
import ./platform { Platform }
import ./refusal { Refusal }
import ./vehicle { Centimeters, Kind, Name, Vehicle }

// A train's front is its leading end.
pub type End = front | rear

pub type Speed = Int where 0 <= it <= 1_000  // In km/h.

// The vehicles are listed from the leading end. A vehicle's position is its index plus one, so any
// change to the list renumbers them.
pub type Train {
  pub readonly vehicles: List<Vehicle>,
  pub readonly speed: Speed = 0,
  pub readonly platform: Platform? = none,
}

// Returns a train of one new vehicle.
pub fn Train.new(name: Name, length: Centimeters, kind: Kind) -> Train {
  Train { vehicles: [Vehicle { name, length, kind }] }
}

fn length_of(vehicles: [Vehicle]) -> Int { vehicles.sum(each => each.length) }

pub fn Train.length(self) -> Int { length_of(@vehicles) }

pub fn Train.has(self, name: Name) -> Bool { @vehicles.any(each => each.name == name) }

// How many of the train's vehicles have a name.
pub spec fn Train.appearances(self, name: Text) -> Int {
  @vehicles.count(each => each.name == name)
}

// Whether both lists have the same vehicles in the same positions, facing the same ways.
pub spec fn is_same_order(a: [Vehicle], b: [Vehicle]) -> Bool {
  a.size == b.size
    and every i in 0..a.size { a[i].name == b[i].name and a[i].facing == b[i].facing }
}

// Whether one list is the other, as it's seen from the opposite end.
pub spec fn is_opposite_order(a: [Vehicle], b: [Vehicle]) -> Bool {
  a.size == b.size and every i in 0..a.size {
    a[i].name == b[b.size - 1 - i].name and a[i].facing != b[b.size - 1 - i].facing
  }
}

// Whether `whole` is `own`, with `other_end` of `other` attached to its `end`.
pub spec fn is_joined(
  whole: [Vehicle],
  own: [Vehicle],
  end: End,
  other: [Vehicle],
  other_end: End,
) -> Bool {
  if whole.size != own.size + other.size { return false }
  match (end, other_end) {
    (:rear, :front) =>
      is_same_order(whole[..own.size], own) and is_same_order(whole[own.size..], other)
    (:rear, :rear) =>
      is_same_order(whole[..own.size], own) and is_opposite_order(whole[own.size..], other)
    (:front, :rear) =>
      is_same_order(whole[..other.size], other) and is_same_order(whole[other.size..], own)
    (:front, :front) =>
      is_opposite_order(whole[..other.size], other) and is_same_order(whole[other.size..], own)
  }
}

// ## Controls

// The commands that leave a train's formation as it is.
pub type Control = set_speed(Speed) | set_platform(Platform)

pub fn Train.apply(edit self, control: Control) {
  match control {
    :set_speed(speed) => @set_speed(speed)
    :set_platform(platform) => @set_platform(platform)
  }
}

// ## Running and stopping

fn Train.check_standing(self) {
  if @speed > 0 { fail Refusal.moving }
}

fn Train.set_speed(edit self, speed: Speed) {
  // Once the train has moved, it's no longer known where any platform is.
  if speed > 0 { @platform = none }
  @speed = speed
}

fn Train.set_platform(edit self, platform: Platform) {
  @check_standing()
  @platform = platform
}

// ## Changes of formation

// Returns the same train with its other end leading. Nothing moves.
pub fn Train.reversed(self) -> Train {
  claim succeeds == (@speed == 0)
  claim if succeeds { is_opposite_order(result.vehicles, @vehicles) }
  claim if succeeds {
    every name: Text { result.appearances(name) == @appearances(name) }
  }

  @check_standing()
  Train {
    vehicles: @vehicles.reversed().map(each => each.turned()),
    platform: @platform?.seen_from_rear(@length()),
  }
}

// Returns the train that's made by coupling one of this train's ends to one of another's. This
// train's vehicles keep their facing. It takes a move to couple, so the result is at no platform.
pub fn Train.coupled(self, end: End, other: Train, other_end: End) -> Train {
  claim if succeeds {
    is_joined(result.vehicles, @vehicles, end, other.vehicles, other_end)
  }

  claim if succeeds {
    every name: Text {
      result.appearances(name) == @appearances(name) + other.appearances(name)
    }
  }

  @check_standing()
  other.check_standing()

  // Trains that meet front to front or rear to rear point opposite ways.
  aligned = if end == other_end { other.reversed() } else { other }
  match end {
    :front => Train { vehicles: aligned.vehicles + @vehicles }
    :rear => Train { vehicles: @vehicles + aligned.vehicles }
  }
}

// Returns the front and rear portions that are left by uncoupling behind a position.
pub fn Train.split(self, position: Int) -> (Train, Train) {
  claim if succeeds { result.0.vehicles + result.1.vehicles == @vehicles }

  @check_standing()
  if not (1 <= position < @vehicles.size) { fail Refusal.no_such_position }
  front = Train { vehicles: @vehicles[..position], platform: @platform }
  rear = Train { vehicles: @vehicles[position..], platform: @platform?.seen_from(front.length()) }
  (front, rear)
}
