// The values that power is worked out in. power_line.stet divides a train into sections, and
// power_share.stet shares out each section's supply.

pub type Watts = Int where 0 <= it <= 10_000_000

// What a vehicle asks for or is given, in order of priority. Essentials are its lights and
// controls.
pub data Load { essentials: Watts = 0, heating: Watts = 0, charging: Watts = 0 }

pub fn Load.total(self) -> Int { @essentials + @heating + @charging }

// The vehicles at the indexes `from..to`.
pub data Section { from: Size, to: Size }
