// Shares a limited supply among a train's vehicles.

pub type Watts = Int where 0 <= it <= 10_000_000

// What a vehicle asks for or is given, in order of priority. Essentials are its lights and
// controls.
pub data Load { essentials: Watts = 0, heating: Watts = 0, charging: Watts = 0 }

pub fn Load.total(self) -> Int { @essentials + @heating + @charging }

// Returns what each vehicle gets. A kind of load is only served once every vehicle has all that it
// asked for of the kinds before it.
pub fn share(supply: Watts, demands: [Load]) -> List<Load> {
  var remaining: Watts = supply
  essentials = ration(edit remaining, demands.map(demand => demand.essentials))
  heating = ration(edit remaining, demands.map(demand => demand.heating))
  charging = ration(edit remaining, demands.map(demand => demand.charging))
  List.filled_by(demands.size, i => Load {
    essentials: essentials[i],
    heating: heating[i],
    charging: charging[i],
  })
}

// Serves one kind of load from what remains. If that isn't enough, everyone gets the same fraction.
// The odd watts go unused, since handing them out would favor one end of the train.
fn ration(edit remaining: Watts, wanted: [Watts]) -> List<Watts> {
  total = wanted.sum(watts => watts)
  if total <= remaining {
    remaining -= total
    return wanted
  }

  available = replace(edit remaining, 0)
  wanted.map(watts => watts * available / total)
}
