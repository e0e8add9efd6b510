// Terms for claims: what each vehicle wants, and what its section has to give it.
import ./fault_spec { is_failed }
import ./power { Load, Section }
import ./vehicle { Vehicle }

// What a vehicle could use during the next minute.
pub spec fn wanted_by(vehicle: Vehicle) -> Load {
  :coach(coach) = vehicle.kind else return Load {}
  room = coach.battery.capacity * 60 - coach.battery.charge
  Load {
    essentials: 2_000,
    heating: if coach.heating is :off or is_failed(vehicle, :heater) { 0 } else { coach.heater },
    charging: if is_failed(vehicle, :battery) { 0 } else { min(5_000, room) },
  }
}

// What the strongest of the locomotives with a sound supply gives, or 0 if there's none.
pub spec fn supply_of(vehicles: [Vehicle]) -> Int {
  vehicles.map(each => offered_by(each)).max() else 0
}

spec fn offered_by(vehicle: Vehicle) -> Int {
  if vehicle.kind is :locomotive(watts) and not is_failed(vehicle, :supply) { watts } else { 0 }
}

// ## Sections

// Whether those vehicles are a run with sound lines, which can't be made longer at either end.
pub spec fn is_section(vehicles: [Vehicle], section: Section) -> Bool {
  section.from < section.to <= vehicles.size
    and (section.from == 0 or is_failed(vehicles[section.from - 1], :line))
    and (section.to == vehicles.size or is_failed(vehicles[section.to], :line))
    and every i in section.from..section.to { not is_failed(vehicles[i], :line) }
}

// Whether a vehicle with a broken line gets nothing, nobody gets more than they want, and each
// section shares out its own supply.
pub spec fn is_fed_by_sections(shares: [Load], vehicles: [Vehicle]) -> Bool {
  shares.size == vehicles.size
    and every i in 0..vehicles.size {
      if is_failed(vehicles[i], :line) { shares[i] == Load {} }
    }
    and every i in 0..vehicles.size { is_wanted(shares[i], vehicles[i]) }
    and every section: Section {
      if is_section(vehicles, section) { is_section_fed(shares, vehicles, section) }
    }
}

pub spec fn is_section_fed(shares: [Load], vehicles: [Vehicle], section: Section) -> Bool {
  if not (section.from <= section.to <= min(shares.size, vehicles.size)) { return false }
  members = vehicles[section.from..section.to]
  is_shared_out(shares[section.from..section.to], members, supply_of(members))
}

// ## Sharing within a section

// Whether one section's vehicles have their right shares of a supply.
pub spec fn is_shared_out(shares: [Load], vehicles: [Vehicle], supply: Int) -> Bool {
  opaque

  demands = vehicles.map(each => wanted_by(each))
  shares.size == vehicles.size
    and total_of(shares) <= supply
    and every i in 0..vehicles.size { is_wanted(shares[i], vehicles[i]) }
    // Nobody goes short while there's power to spare, apart from what's lost to rounding.
    and (shares == demands
      or (total_of(demands) > supply and total_of(shares) > supply - vehicles.size))
    // A shortage falls on every coach alike, wherever it is in the section.
    and every i in 0..vehicles.size { is_fair(shares[i], demands[i], demands, supply) }
    and puts_essentials_first(shares, vehicles)
    and heats_before_charging(shares, vehicles)
}

spec fn is_wanted(share: Load, vehicle: Vehicle) -> Bool {
  wanted = wanted_by(vehicle)
  share.essentials <= wanted.essentials
    and share.heating <= wanted.heating
    and share.charging <= wanted.charging
}

pub spec fn total_of(loads: [Load]) -> Int {
  loads.sum(load => load.essentials + load.heating + load.charging)
}

// Whether a vehicle has the same fraction of each kind of load as every other has, rounded down.
pub spec fn is_fair(got: Load, wanted: Load, demands: [Load], supply: Int) -> Bool {
  essentials = demands.sum(load => load.essentials)
  heating = demands.sum(load => load.heating)
  charging = demands.sum(load => load.charging)
  got.essentials == part_of(supply, wanted.essentials, essentials)
    and got.heating == part_of(max(0, supply - essentials), wanted.heating, heating)
    and got.charging == part_of(max(0, supply - essentials - heating), wanted.charging, charging)
}

pub spec fn part_of(available: Int, wanted: Int, total: Int) -> Int {
  if total <= max(0, available) { wanted } else { wanted * available / total }
}

// No coach has to run on its battery while another is heated or charged.
spec fn puts_essentials_first(shares: [Load], vehicles: [Vehicle]) -> Bool {
  require shares.size == vehicles.size

  not shares.any(share => share.heating > 0 or share.charging > 0)
    or every i in 0..vehicles.size { shares[i].essentials == wanted_by(vehicles[i]).essentials }
}

// Nobody with a sound heater goes cold while a battery is charging.
spec fn heats_before_charging(shares: [Load], vehicles: [Vehicle]) -> Bool {
  require shares.size == vehicles.size

  not shares.any(share => share.charging > 0) or every i in 0..vehicles.size {
    if vehicles[i].kind is :coach(coach)
        and coach.heating is :on
        and not is_failed(vehicles[i], :heater) {
      shares[i].heating == coach.heater
    }
  }
}
