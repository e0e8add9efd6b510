// The equipment that can fail.

pub table Part | word: Str {
  heater       | "heater"
  battery      | "battery"
  supply       | "supply"
}

pub fn Part.read(word: Str) -> Part? { Part.all.first_where(part => part.word == word) }

pub type Condition = sound | failed

// The condition of each of a vehicle's parts. One that the vehicle lacks counts as sound.
pub data Conditions {
  heater: Condition = :sound,
  battery: Condition = :sound,
  supply: Condition = :sound,
}

pub fn Conditions.get(self, part: Part) -> Condition {
  match part {
    :heater => @heater
    :battery => @battery
    :supply => @supply
  }
}

pub fn Conditions.set(edit self, part: Part, condition: Condition) {
  match part {
    :heater => @heater = condition
    :battery => @battery = condition
    :supply => @supply = condition
  }
}
