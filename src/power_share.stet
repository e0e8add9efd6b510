// Shares a limited supply among a section's vehicles.
import ./power { Load, Watts }
import ./power_spec { is_fair, part_of, total_of }

// Returns what each vehicle gets. A kind of load is only served once every vehicle has all that it
// asked for of the kinds before it.
pub fn share(supply: Watts, demands: [Load]) -> List<Load> {
  claim result.size == demands.size
  claim total_of(result) <= supply
  claim if total_of(demands) <= supply { result == demands }

  // When power is short, rounding wastes less than a watt for each vehicle.
  claim if total_of(demands) > supply { total_of(result) > supply - demands.size }
  claim every i in 0..demands.size {
    result[i].essentials <= demands[i].essentials
      and result[i].heating <= demands[i].heating
      and result[i].charging <= demands[i].charging
  }

  claim if result.any(load => load.heating > 0 or load.charging > 0) {
    every i in 0..demands.size { result[i].essentials == demands[i].essentials }
  }

  claim if result.any(load => load.charging > 0) {
    every i in 0..demands.size { result[i].heating == demands[i].heating }
  }

  claim every i in 0..demands.size { is_fair(result[i], demands[i], demands, supply) }

  var remaining: Watts = supply
  essentials = ration(edit remaining, demands.map(demand => demand.essentials))
  heating = ration(edit remaining, demands.map(demand => demand.heating))
  charging = ration(edit remaining, demands.map(demand => demand.charging))
  shares = List.filled_by(demands.size, i => Load {
    essentials: essentials[i],
    heating: heating[i],
    charging: charging[i],
  })

  proof adds_up_by_kind(shares, essentials, heating, charging)
  proof adds_up_by_kind(
    demands,
    demands.map(demand => demand.essentials),
    demands.map(demand => demand.heating),
    demands.map(demand => demand.charging),
  )
  shares
}

proof fn adds_up_by_kind(loads: [Load], essentials: [Watts], heating: [Watts], charging: [Watts]) {
  require essentials.size == loads.size, heating.size == loads.size, charging.size == loads.size
  require every i in 0..loads.size {
    loads[i] == Load { essentials: essentials[i], heating: heating[i], charging: charging[i] }
  }

  claim total_of(loads) == essentials.sum() + heating.sum() + charging.sum()

  if loads.size > 0 {
    adds_up_by_kind(loads[1..], essentials[1..], heating[1..], charging[1..])
  }
}

// Serves one kind of load from what remains. If that isn't enough, everyone gets the same fraction.
// The odd watts go unused, since handing them out would favor one end of the train.
fn ration(edit remaining: Watts, wanted: [Watts]) -> List<Watts> {
  claim result.size == wanted.size and every i in 0..wanted.size { result[i] <= wanted[i] }
  claim if old remaining == 0 {
    result.sum() == 0 and every watts in result { watts == 0 }
  }

  claim if wanted.sum() <= old remaining {
    result == wanted and remaining == old remaining - wanted.sum()
  } else {
    remaining == 0 and old remaining - wanted.size < result.sum() <= old remaining
  }

  claim every i in 0..wanted.size { result[i] == part_of(old remaining, wanted[i], wanted.sum()) }

  total = wanted.sum(watts => watts)
  if total <= remaining {
    remaining -= total
    return wanted
  }

  available = replace(edit remaining, 0)
  wanted.map(watts => watts * available / total)
}
