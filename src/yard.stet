// All of the trains, each under the id of its present formation. A method that fails may have made
// some of its edits, so call it on a draft.
import ./formation { Formation }
import ./refusal { Refusal }
import ./train { Control, End, Train }
import ./train_spec { has_obeyed, is_coupling, is_reversal, is_same_order, is_split, must_obey }
import ./vehicle { Centimeters, Kind, Name }

// Every change works on a copy of the yard, and this quota keeps that quick.
const max_vehicles = 1_000

// Other callers wait while time is advanced, so one request covers a day at most.
pub type Minutes = Int where 1 <= it <= 24 * 60

pub type Yard {
  run: Name,
  last_serial: Int = 0,
  pub readonly trains: Map<Formation, Train> = Map(),
}
  // No vehicle is in two places.
  claim every name: Text { appearances(@trains, name) <= 1 }
  claim every id, _ in @trains { id.serial <= @last_serial }
  // An id that has been given out either means the same vehicles in the same order and facing, or
  // is stale for good.
  claim every method {
    @last_serial >= old @last_serial and every id, train in @trains {
      id.serial > old @last_serial
        or ((old @trains).get(id) is some(was) and is_same_order(train.vehicles, was.vehicles))
    }
  }

spec fn appearances(trains: Map<Formation, Train>, name: Text) -> Int {
  trains.values().sum(train => train.appearances(name))
}

pub fn Yard.new(run: Name) -> Yard { Yard { run } }

pub fn Yard.train(self, id: Formation) -> read Train {
  claim succeeds == @trains.has(id)

  @trains.get(id) else fail Refusal.stale
}

pub fn Yard.formation_with(self, name: Name) -> Formation? {
  claim if result is some(id) {
    @trains.get(id) is some(train) and train.has(name)
  } else {
    appearances(@trains, name) == 0
  }

  for id, train in @trains {
    if train.has(name) { return id }
  }

  none
}

// Adds a vehicle as a train of its own.
pub fn Yard.add(edit self, name: Name, length: Centimeters, kind: Kind) -> Formation {
  claim if succeeds { appearances(@trains, name) == 1 }
  claim every other: Text {
    other == name or appearances(@trains, other) == appearances(old @trains, other)
  }

  if @formation_with(name) is not none { fail Refusal.name_taken }
  if @trains.map((_, train) => train.vehicles.size).sum() >= max_vehicles { fail Refusal.yard_full }
  @register(Train(name, length, kind))
}

// Takes a whole train out of the yard.
pub fn Yard.remove(edit self, id: Formation) -> Train {
  claim succeeds == (old @trains).has(id) and not @trains.has(id)

  @trains.swap_remove(id) else fail Refusal.stale
}

pub fn Yard.apply(edit self, id: Formation, control: Control) {
  claim if not (old @trains).has(id) { fails Refusal.stale }
  claim succeeds == ((old @trains).get(id) is some(was) and must_obey(was, control))
  claim if succeeds { has_obeyed(@trains[id], (old @trains)[id], control) }
  claim every other: Formation {
    other == id or @trains.get(other) == (old @trains).get(other)
  }

  edit train = @trains.get(id) else fail Refusal.stale
  train.apply(control)
}

// Lets time pass for every train.
pub fn Yard.advance(edit self, minutes: Minutes) {
  for _, edit train in @trains { train.advance(minutes) }
}

// ## Changes of formation

spec fn is_retired(id: Formation, before: Yard, after: Yard) -> Bool {
  before.trains.has(id) and not after.trains.has(id)
}

spec fn has_same_vehicles(a: Yard, b: Yard) -> Bool {
  every name: Text { appearances(a.trains, name) == appearances(b.trains, name) }
}

pub fn Yard.couple(
  edit self,
  id: Formation,
  end: End,
  other_id: Formation,
  other_end: End,
) -> Formation {
  claim if succeeds {
    is_retired(id, old self, self) and is_retired(other_id, old self, self)
  }

  claim if succeeds { has_same_vehicles(self, old self) }
  claim if succeeds {
    is_coupling(@trains[result], (old @trains)[id], end, (old @trains)[other_id], other_end)
  }

  train = @remove(id)
  if other_id == id { fail Refusal.same_train }
  other = @remove(other_id)
  @register(train.coupled(end, other, other_end))
}

// Returns the front portion's id, and then the rear's.
pub fn Yard.split(edit self, id: Formation, position: Int) -> (Formation, Formation) {
  claim if succeeds {
    is_retired(id, old self, self) and has_same_vehicles(self, old self)
  }

  claim if succeeds {
    is_split(@trains[result.0], @trains[result.1], (old @trains)[id], position)
  }

  (front, rear) = @remove(id).split(position)
  (@register(front), @register(rear))
}

pub fn Yard.reverse(edit self, id: Formation) -> Formation {
  claim if succeeds {
    is_retired(id, old self, self) and has_same_vehicles(self, old self)
  }

  claim if succeeds { is_reversal(@trains[result], (old @trains)[id]) }

  @register(@remove(id).reversed())
}

// Puts a train in the yard, under an id that has never been used.
fn Yard.register(edit self, take train: Train) -> Formation {
  proved require every name: Text { appearances(@trains, name) + train.appearances(name) <= 1 }

  @last_serial += 1
  id = Formation { run: @run, serial: @last_serial }
  @trains[id] = train
  id
}
