// One train, and the rules for changing it. Other modules can't write its fields.
import ./vehicle { Centimeters, Kind, Name, Vehicle }

// The vehicles are listed from the leading end.
pub type Train { pub readonly vehicles: List<Vehicle> }

// Returns a train of one new vehicle.
pub fn Train.new(name: Name, length: Centimeters, kind: Kind) -> Train {
  Train { vehicles: [Vehicle { name, length, kind }] }
}

pub fn Train.length(self) -> Int { @vehicles.sum(each => each.length) }

pub fn Train.has(self, name: Name) -> Bool { @vehicles.any(each => each.name == name) }
