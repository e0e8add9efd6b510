// One train, and the rules for changing it. Other modules can't write its fields.
import ./refusal { Refusal }
import ./vehicle { Centimeters, Kind, Name, Vehicle }

// A train's front is its leading end.
pub type End = front | rear

// The vehicles are listed from the leading end. A vehicle's position is its index plus one, so any
// change to the list renumbers them.
pub type Train { pub readonly vehicles: List<Vehicle> }

// Returns a train of one new vehicle.
pub fn Train.new(name: Name, length: Centimeters, kind: Kind) -> Train {
  Train { vehicles: [Vehicle { name, length, kind }] }
}

pub fn Train.length(self) -> Int { @vehicles.sum(each => each.length) }

pub fn Train.has(self, name: Name) -> Bool { @vehicles.any(each => each.name == name) }

// How many of the train's vehicles have a name.
pub spec fn Train.appearances(self, name: Text) -> Int {
  @vehicles.count(each => each.name == name)
}

// Whether both lists have the same vehicles in the same positions, facing the same ways.
pub spec fn is_same_order(a: [Vehicle], b: [Vehicle]) -> Bool {
  a.size == b.size
    and every i in 0..a.size { a[i].name == b[i].name and a[i].facing == b[i].facing }
}

// Whether one list is the other, as it's seen from the opposite end.
pub spec fn is_opposite_order(a: [Vehicle], b: [Vehicle]) -> Bool {
  a.size == b.size and every i in 0..a.size {
    a[i].name == b[b.size - 1 - i].name and a[i].facing != b[b.size - 1 - i].facing
  }
}

// Whether `whole` is `own`, with `other_end` of `other` attached to its `end`.
pub spec fn is_joined(
  whole: [Vehicle],
  own: [Vehicle],
  end: End,
  other: [Vehicle],
  other_end: End,
) -> Bool {
  if whole.size != own.size + other.size { return false }
  match (end, other_end) {
    (:rear, :front) =>
      is_same_order(whole[..own.size], own) and is_same_order(whole[own.size..], other)
    (:rear, :rear) =>
      is_same_order(whole[..own.size], own) and is_opposite_order(whole[own.size..], other)
    (:front, :rear) =>
      is_same_order(whole[..other.size], other) and is_same_order(whole[other.size..], own)
    (:front, :front) =>
      is_opposite_order(whole[..other.size], other) and is_same_order(whole[other.size..], own)
  }
}

// ## Changes of formation

// Returns the same train with its other end leading. Nothing moves.
pub fn Train.reversed(self) -> Train {
  claim is_opposite_order(result.vehicles, @vehicles)
  claim every name: Text { result.appearances(name) == @appearances(name) }

  Train { vehicles: @vehicles.reversed().map(each => each.turned()) }
}

// Returns the train that's made by coupling one of this train's ends to one of another's. This
// train's vehicles keep their facing.
pub fn Train.coupled(self, end: End, other: Train, other_end: End) -> Train {
  claim is_joined(result.vehicles, @vehicles, end, other.vehicles, other_end)
  claim every name: Text {
    result.appearances(name) == @appearances(name) + other.appearances(name)
  }

  // Trains that meet front to front or rear to rear point opposite ways.
  aligned = if end == other_end { other.reversed() } else { other }
  match end {
    :front => Train { vehicles: aligned.vehicles + @vehicles }
    :rear => Train { vehicles: @vehicles + aligned.vehicles }
  }
}

// Returns the front and rear portions that are left by uncoupling behind a position.
pub fn Train.split(self, position: Int) -> (Train, Train) {
  claim if succeeds { result.0.vehicles + result.1.vehicles == @vehicles }

  if not (1 <= position < @vehicles.size) { fail Refusal.no_such_position }
  (Train { vehicles: @vehicles[..position] }, Train { vehicles: @vehicles[position..] })
}
