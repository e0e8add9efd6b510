// One locomotive or coach. The ranges are generous for any real one.

pub type Name = Text where is_word(it)
pub type Centimeters = Int where 1 <= it <= 100_000
pub type Watts = Int where 0 <= it <= 10_000_000
pub type WattHours = Int where 1 <= it <= 10_000_000

fn is_word(text: Str) -> Bool {
  1 <= text.size <= 64 and text.bytes.all(c => c is 'A'..='Z' | 'a'..='z' | '0'..='9' | '-' | '_')
}

// A place may be spelled in any alphabet, as Zürich and Kraków need.
pub type Destination = Text where is_place(it)

fn is_place(text: Str) -> Bool {
  1 <= text.size <= 128
    and text.char_list().all(c => not c.is_space() and not c.is_unsafe_to_print())
}

// A vehicle faces forward if its own front points to its train's leading end.
pub type Facing = forward | backward

pub data Coach { destination: Destination, heater: Watts, capacity: WattHours }
pub type Kind = locomotive(supply: Watts) | coach(Coach)
pub data Vehicle { name: Name, length: Centimeters, kind: Kind, facing: Facing = :forward }

// Returns the same vehicle, as it's seen from its train's other end.
pub fn Vehicle.turned(self) -> Vehicle {
  Vehicle { ..self, facing: if @facing is :forward { :backward } else { :forward } }
}
