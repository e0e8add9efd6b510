// All of the trains, each under the id of its present formation. A method that fails may have made
// some of its edits, so call it on a draft.
import ./formation { Formation }
import ./refusal { Refusal }
import ./train { End, Train }
import ./vehicle { Centimeters, Kind, Name }

// Every change works on a copy of the yard, and this quota keeps that quick.
const max_vehicles = 1_000

pub type Yard {
  run: Name,
  last_serial: Int = 0,
  pub readonly trains: Map<Formation, Train> = Map(),
}

pub fn Yard.new(run: Name) -> Yard { Yard { run } }

pub fn Yard.train(self, id: Formation) -> read Train { @trains.get(id) else fail Refusal.stale }

pub fn Yard.formation_with(self, name: Name) -> Formation? {
  for id, train in @trains {
    if train.has(name) { return id }
  }

  none
}

// Adds a vehicle as a train of its own.
pub fn Yard.add(edit self, name: Name, length: Centimeters, kind: Kind) -> Formation {
  if @formation_with(name) is not none { fail Refusal.name_taken }
  if @trains.map((_, train) => train.vehicles.size).sum() >= max_vehicles { fail Refusal.yard_full }
  @register(Train(name, length, kind))
}

// Takes a whole train out of the yard.
pub fn Yard.remove(edit self, id: Formation) -> Train {
  @trains.swap_remove(id) else fail Refusal.stale
}

pub fn Yard.couple(
  edit self,
  id: Formation,
  end: End,
  other_id: Formation,
  other_end: End,
) -> Formation {
  train = @remove(id)
  if other_id == id { fail Refusal.same_train }
  other = @remove(other_id)
  @register(train.coupled(end, other, other_end))
}

// Returns the front portion's id, and then the rear's.
pub fn Yard.split(edit self, id: Formation, position: Int) -> (Formation, Formation) {
  (front, rear) = @remove(id).split(position)
  (@register(front), @register(rear))
}

pub fn Yard.reverse(edit self, id: Formation) -> Formation { @register(@remove(id).reversed()) }

// Puts a train in the yard, under an id that has never been used.
fn Yard.register(edit self, take train: Train) -> Formation {
  @last_serial += 1
  id = Formation { run: @run, serial: @last_serial }
  @trains[id] = train
  id
}
