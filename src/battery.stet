// A coach's battery. Time passes a minute at a time, so its charge is kept in watt-minutes, and
// nothing is lost to rounding.
import ./power { Watts }

const charger_watts = 5_000
const minutes_per_hour = 60

pub type WattHours = Int where 1 <= it <= 10_000_000

pub type Battery { pub readonly capacity: WattHours, pub readonly charge: Int }
  claim 0 <= @charge <= @capacity * minutes_per_hour

// Returns a full battery.
pub fn Battery.new(capacity: WattHours) -> Battery {
  Battery { capacity, charge: capacity * minutes_per_hour }
}

pub fn Battery.watt_hours(self) -> Int {
  claim 0 <= result <= @capacity

  @charge / minutes_per_hour
}

fn Battery.room(self) -> Int { @capacity * minutes_per_hour - @charge }

// The power that the charger can use during the next minute.
pub fn Battery.demand(self) -> Watts { min(charger_watts, @room()) }

pub fn Battery.charge_for_a_minute(edit self, watts: Watts) {
  proved require watts <= @demand()

  @charge += watts
}

// Once the battery is flat, the load goes without.
pub fn Battery.drain_for_a_minute(edit self, watts: Watts) { @charge -= min(watts, @charge) }
