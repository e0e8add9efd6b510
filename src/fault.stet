// The equipment that can fail.

// A door is named by its coach's own side. FAULTS lists a vehicle's parts in this order.
pub table Part | word: Str {
  door_left    | "door-left"
  door_right   | "door-right"
  heater       | "heater"
  battery      | "battery"
  supply       | "supply"
  line         | "line"
}

pub fn Part.read(word: Str) -> Part? { Part.all.first_where(part => part.word == word) }

pub type Condition = sound | failed

// The condition of each of a vehicle's parts. One that the vehicle lacks counts as sound.
pub data Conditions {
  door_left: Condition = :sound,
  door_right: Condition = :sound,
  heater: Condition = :sound,
  battery: Condition = :sound,
  supply: Condition = :sound,
  line: Condition = :sound,
}

pub fn Conditions.get(self, part: Part) -> Condition {
  match part {
    :door_left => @door_left
    :door_right => @door_right
    :heater => @heater
    :battery => @battery
    :supply => @supply
    :line => @line
  }
}

pub fn Conditions.set(edit self, part: Part, condition: Condition) {
  match part {
    :door_left => @door_left = condition
    :door_right => @door_right = condition
    :heater => @heater = condition
    :battery => @battery = condition
    :supply => @supply = condition
    :line => @line = condition
  }
}
