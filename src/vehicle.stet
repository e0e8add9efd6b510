// One locomotive or coach. The ranges are generous for any real one.
import ./battery { Battery }
import ./fault { Condition, Conditions, Part }
import ./platform { Side }
import ./power { Load, Watts }

const essential_watts = 2_000  // What any coach needs for its lights and controls.

pub type Name = Text where is_word(it)
pub type Centimeters = Int where 1 <= it <= 100_000

fn is_word(text: Str) -> Bool {
  1 <= text.size <= 64 and text.bytes.all(c => c is 'A'..='Z' | 'a'..='z' | '0'..='9' | '-' | '_')
}

// A place may be spelled in any alphabet, as Zürich and Kraków need.
pub type Destination = Text where is_place(it)

fn is_place(text: Str) -> Bool {
  1 <= text.size <= 128
    and text.char_list().all(c => not c.is_space() and not c.is_unsafe_to_print())
}

// A vehicle faces forward if its own front points to its train's leading end.
pub type Facing = forward | backward

// A side of a vehicle, for someone who faces the vehicle's own front. It's a different type from
// the train's Side, so that no command can reach a door without being translated.
pub type OwnSide = left | right

pub table own_side(facing: Facing, side: Side) -> OwnSide {
  :forward  | :left  => :left
  :forward  | :right => :right
  :backward | :left  => :right
  :backward | :right => :left
}

pub fn train_side(facing: Facing, own: OwnSide) -> Side {
  if own_side(facing, :left) == own { :left } else { :right }
}

pub fn OwnSide.door(self) -> Part {
  if self is :left { :door_left } else { :door_right }
}

pub type Switch = on | off

pub data Coach { destination: Destination, heater: Watts, battery: Battery, heating: Switch = :on }

// The battery makes up whatever the coach's share lacks for its essentials. It never heats.
pub fn Coach.pass_a_minute(edit self, share: Load) {
  proved require share.charging <= @battery.demand(), share.essentials <= essential_watts

  @battery.charge_for_a_minute(share.charging)
  @battery.drain_for_a_minute(essential_watts - share.essentials)
}

pub type Kind = locomotive(supply: Watts) | coach(Coach)

pub data Vehicle {
  name: Name,
  length: Centimeters,
  kind: Kind,
  facing: Facing = :forward,
  released: OwnSide? = none,  // The side whose passenger doors are unlocked.
  conditions: Conditions = Conditions {},
}

// Returns the same vehicle facing the other way, which is also how its train's other end sees it.
pub fn Vehicle.turned(self) -> Vehicle {
  Vehicle { ..self, facing: if @facing is :forward { :backward } else { :forward } }
}

pub fn Vehicle.has_part(self, part: Part) -> Bool {
  match part {
    :door_left | :door_right | :heater | :battery => @kind is :coach(_)
    :supply => @kind is :locomotive(_)
    :line => true
  }
}

pub fn Vehicle.has_failed(self, part: Part) -> Bool { @conditions.get(part) is :failed }

pub fn Vehicle.has_failed_door(self, side: Side) -> Bool {
  @has_failed(own_side(@facing, side).door())
}

// A door that fails locks at once, and its repair doesn't release it again.
pub fn Vehicle.set_condition(edit self, part: Part, condition: Condition) {
  @conditions.set(part, condition)
  if @released is some(side) and @has_failed(side.door()) { @released = none }
}

pub fn Vehicle.supply(self) -> Watts {
  match @kind {
    :locomotive(supply) => if @has_failed(:supply) { 0 } else { supply }
    :coach(_) => 0
  }
}

pub fn Vehicle.demand(self) -> Load {
  :coach(coach) = @kind else return Load {}
  Load {
    essentials: essential_watts,
    heating: if coach.heating is :on and not @has_failed(:heater) { coach.heater } else { 0 },
    charging: if @has_failed(:battery) { 0 } else { coach.battery.demand() },
  }
}
