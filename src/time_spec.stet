// Terms for claims: what the passing minutes do to a train.
import ./fault_spec { is_failed }
import ./power { Load }
import ./power_spec { is_fed_by_sections, wanted_by }
import ./train { Train }
import ./vehicle { Coach, Vehicle }

// Whether nothing about a train has changed but the charge in its batteries.
spec fn has_waited(now: Train, was: Train) -> Bool {
  now.speed == was.speed
    and now.platform == was.platform
    and now.vehicles.size == was.vehicles.size
    and every i in 0..now.vehicles.size { is_same_but_for_charge(now.vehicles[i], was.vehicles[i]) }
}

// Whether `now` is what that many minutes make of `was`. None of them changes anything but charge.
pub spec fn is_later(now: Train, was: Train, minutes: Int) -> Bool {
  if minutes <= 0 { return now == was }
  any earlier: Train {
    is_a_minute_later(now, earlier) and is_later(earlier, was, minutes - 1)
  }
}

pub spec fn is_a_minute_later(now: Train, was: Train) -> Bool {
  has_waited(now, was) and any shares: List<Load> {
    is_fed_by_sections(shares, was.vehicles) and every i in 0..was.vehicles.size {
      charge_of(now.vehicles[i]) == charge_after_a_minute(was.vehicles[i], shares[i])
    }
  }
}

// In watt-minutes.
spec fn charge_of(vehicle: Vehicle) -> Int {
  if vehicle.kind is :coach(coach) { coach.battery.charge } else { 0 }
}

// A sound battery gains its share of the charging, and loses what its coach's essentials lack.
spec fn charge_after_a_minute(vehicle: Vehicle, share: Load) -> Int {
  if is_failed(vehicle, :battery) { return charge_of(vehicle) }
  lack = wanted_by(vehicle).essentials - share.essentials
  max(0, charge_of(vehicle) + share.charging - lack)
}

spec fn is_same_but_for_charge(now: Vehicle, was: Vehicle) -> Bool {
  (:coach(coach), :coach(old_coach)) = (now.kind, was.kind) else return now == was
  coach.battery.capacity == old_coach.battery.capacity
    and now == Vehicle { ..was, kind: :coach(Coach { ..old_coach, battery: coach.battery }) }
}
