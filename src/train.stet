// One train, and the rules for changing it. Other modules can't write its fields.
import ./refusal { Refusal }
import ./vehicle { Centimeters, Kind, Name, Vehicle }

// A train's front is its leading end.
pub type End = front | rear

// The vehicles are listed from the leading end. A vehicle's position is its index plus one, so any
// change to the list renumbers them.
pub type Train { pub readonly vehicles: List<Vehicle> }

// Returns a train of one new vehicle.
pub fn Train.new(name: Name, length: Centimeters, kind: Kind) -> Train {
  Train { vehicles: [Vehicle { name, length, kind }] }
}

pub fn Train.length(self) -> Int { @vehicles.sum(each => each.length) }

pub fn Train.has(self, name: Name) -> Bool { @vehicles.any(each => each.name == name) }

// ## Changes of formation

// Returns the same train with its other end leading. Nothing moves.
pub fn Train.reversed(self) -> Train {
  Train { vehicles: @vehicles.reversed().map(each => each.turned()) }
}

// Returns the train that's made by coupling one of this train's ends to one of another's. This
// train's vehicles keep their facing.
pub fn Train.coupled(self, end: End, other: Train, other_end: End) -> Train {
  // Trains that meet front to front or rear to rear point opposite ways.
  aligned = if end == other_end { other.reversed() } else { other }
  match end {
    :front => Train { vehicles: aligned.vehicles + @vehicles }
    :rear => Train { vehicles: @vehicles + aligned.vehicles }
  }
}

// Returns the front and rear portions that are left by uncoupling behind a position.
pub fn Train.split(self, position: Int) -> (Train, Train) {
  if not (1 <= position < @vehicles.size) { fail Refusal.no_such_position }
  (Train { vehicles: @vehicles[..position] }, Train { vehicles: @vehicles[position..] })
}
