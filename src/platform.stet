// Where a platform is, as it's seen from the train that stands at it.

// A side of the train, for someone who faces its leading end.
pub type Side = left | right

pub fn Side.opposite(self) -> Side {
  if self is :left { :right } else { :left }
}

// `from` and `to` are in centimeters behind the train's front, so `from` is negative if the
// platform goes on ahead of the train.
pub data Platform { side: Side, from: Int, to: Int }

// Returns the same platform, as it's seen from the train's other end.
pub fn Platform.seen_from_rear(self, train_length: Int) -> Platform {
  Platform { side: @side.opposite(), from: train_length - @to, to: train_length - @from }
}

// Returns the same platform, as it's seen from further back along the train.
pub fn Platform.seen_from(self, offset: Int) -> Platform {
  Platform { side: @side, from: @from - offset, to: @to - offset }
}

// Whether the platform runs along the whole of a vehicle that begins at `offset`.
pub fn Platform.covers(self, offset: Int, length: Int) -> Bool {
  @from <= offset and offset + length <= @to
}
