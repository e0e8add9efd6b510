// A train's power line. Breaks divide it into sections, and each is fed on its own.
import ./fault_spec { is_failed }
import ./power { Load, Section, Watts }
import ./power_share
import ./power_spec {
  is_fed_by_sections, is_section, is_section_fed, is_shared_out, supply_of, total_of,
}
import ./vehicle { Vehicle }

// Returns each longest run of vehicles with sound lines, once, from the leading end.
fn sections(vehicles: [Vehicle]) -> List<Section> {
  claim every section in result { is_section(vehicles, section) }
  claim every section: Section {
    if is_section(vehicles, section) { result.has(section) }
  }

  claim every i in 1..result.size { result[i - 1].to < result[i].to }

  var found = List<Section>(), from: Size = 0
  for index, vehicle in vehicles {
    invariant from <= index and (from == 0 or is_failed(vehicles[from - 1], :line))
    invariant every i in from..index { not is_failed(vehicles[i], :line) }

    // Those found so far are just the sections that end before this vehicle.
    invariant every section in found { is_section(vehicles, section) and section.to <= index }
    invariant every section: Section {
      if is_section(vehicles, section) and section.to <= index { found.has(section) }
    }

    next = index + 1
    if vehicle.has_failed(:line) {
      from = next
    } else if next == vehicles.size or vehicles[next].has_failed(:line) {
      found.push(Section { from, to: next })
    }
  }

  found
}

// Only the strongest working locomotive feeds a section.
fn strongest_supply(vehicles: [Vehicle]) -> Watts {
  claim result == supply_of(vehicles)
  claim result == 0
    or vehicles.any(each => each.kind == :locomotive(result) and not is_failed(each, :supply))
  claim every vehicle in vehicles {
    if vehicle.kind is :locomotive(watts) and not is_failed(vehicle, :supply) { watts <= result }
  }

  var strongest: Watts = 0
  for vehicle in vehicles { strongest = max(strongest, vehicle.supply()) }

  strongest
}

pub fn total_supply(vehicles: [Vehicle]) -> Int {
  sections(vehicles).sum(section => strongest_supply(vehicles[section.from..section.to]))
}

// Returns the power that each of a train's vehicles gets.
pub fn feed(vehicles: [Vehicle]) -> List<Load> {
  claim is_fed_by_sections(result, vehicles)

  // No power crosses a break, so a section has only what one of its own locomotives can give.
  claim every section: Section {
    if is_section(vehicles, section) {
      drawn = total_of(result[section.from..section.to])
      drawn == 0 or any vehicle in vehicles[section.from..section.to] {
        vehicle.kind is :locomotive(watts) and not is_failed(vehicle, :supply) and drawn <= watts
      }
    }
  }

  // ADVANCE comes here for every train each minute, so the usual case skips the work of dividing.
  if not vehicles.any(each => each.has_failed(:line)) { return feed_section(vehicles) }

  var shares = List.filled(vehicles.size, Load {})
  found = sections(vehicles)
  for at, section in found {
    invariant every done in found[..at] { is_section_fed(shares, vehicles, done) }

    fed = feed_section(vehicles[section.from..section.to])
    shares[section.from..section.to].copy_from(fed)
  }

  shares
}

fn feed_section(vehicles: [Vehicle]) -> List<Load> {
  claim is_shared_out(result, vehicles, supply_of(vehicles))

  power_share.share(strongest_supply(vehicles), vehicles.map(each => each.demand()))
}
