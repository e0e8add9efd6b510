// All of the trains, each under the id of its present formation.
import ./control_spec { failed_positions }
import ./fault { Condition, Part }
import ./fault_spec
import ./formation { Formation, Serial }
import ./formation_spec { is_same_order }
import ./refusal { Refusal }
import ./train { Control, End, Train }
import ./vehicle { Centimeters, Kind, Name }
import ./yard_spec {
  appearances, fault_count, has_added, has_advanced, has_coupled, has_obeyed, has_part,
  has_replaced, has_reversed, has_set_condition, has_split, has_turned, must_add, must_couple,
  must_obey, must_reverse, must_split, must_turn,
}

// Every change works on a copy of the yard, and this quota keeps that quick.
const max_vehicles = 1_000

// Other callers wait while time is advanced, so one request covers a day at most.
pub type Minutes = Int where 1 <= it <= 24 * 60

pub type Yard {
  run: Name,
  pub readonly last_serial: Serial = 0,
  pub readonly trains: Map<Formation, Train> = Map(),
}
  // No vehicle is in two places.
  claim every name: Text { appearances(@trains, name) <= 1 }
  claim every id, _ in @trains { id.serial <= @last_serial }
  // An id that has been given out either means the same vehicles in the same order and facing, or
  // is stale for good.
  claim every method {
    @last_serial >= old @last_serial and every id, train in @trains {
      id.serial > old @last_serial
        or ((old @trains).get(id) is some(was) and is_same_order(train.vehicles, was.vehicles))
    }
  }
  // A refusal changes nothing, so each method makes its checks before its first edit.
  claim every method { succeeds or identical(self, old self) }
  // A fault stays with its vehicle, for as long as that's in the yard and isn't repaired.
  claim every method except [set_condition, remove, register] {
    every name: Text, part: Part {
      fault_count(self, name, part) == fault_count(old self, name, part)
    }
  }

pub fn Yard.new(run: Name) -> Yard { Yard { run } }

pub fn Yard.train(self, id: Formation) -> read Train {
  claim if @trains.get(id) is some(train) {
    succeeds and result == train
  } else {
    fails Refusal.stale
  }

  @trains.get(id) else fail Refusal.stale
}

pub fn Yard.formation_with(self, name: Name) -> Formation? {
  claim if result is some(id) {
    @trains.get(id) is some(train) and train.has(name)
  } else {
    appearances(@trains, name) == 0
  }

  for id, train in @trains {
    if train.has(name) { return id }
  }

  none
}

// Adds a vehicle as a train of its own.
pub fn Yard.add(edit self, name: Name, length: Centimeters, kind: Kind) -> Formation {
  claim succeeds == must_add(old self, name)
  claim if succeeds { has_added(self, old self, name, length, kind, result) }
  claim if succeeds { appearances(@trains, name) == 1 }
  claim every other: Text {
    other == name or appearances(@trains, other) == appearances(old @trains, other)
  }

  if @formation_with(name) is not none { fail Refusal.name_taken }
  if @trains.map((_, train) => train.vehicles.size).sum() >= max_vehicles { fail Refusal.yard_full }
  @register(Train(name, length, kind))
}

// Takes a whole train out of the yard.
pub fn Yard.remove(edit self, id: Formation) -> Train {
  claim succeeds == (old @trains).has(id) and not @trains.has(id)
  claim if succeeds { has_replaced(self, old self, [id], []) }

  @trains.swap_remove(id) else fail Refusal.stale
}

// Returns the positions of the coaches that a failed door kept from obeying.
pub fn Yard.apply(edit self, id: Formation, control: Control) -> List<Int> {
  claim if not (old @trains).has(id) { fails Refusal.stale }
  claim succeeds == must_obey(old self, id, control)
  claim if succeeds { has_obeyed(self, old self, id, control) }
  claim if succeeds { result == failed_positions((old @trains)[id], control) }

  edit train = @trains.get(id) else fail Refusal.stale
  train.apply(control)
}

// Fails or repairs a vehicle's part, in whichever train it is.
pub fn Yard.set_condition(edit self, name: Name, part: Part, condition: Condition) {
  claim succeeds == has_part(old self, name, part)
  claim if succeeds { has_set_condition(self, old self, name, part, condition) }
  claim if appearances(old @trains, name) == 0 {
    fails Refusal.no_such_vehicle
  } else {
    succeeds or fails Refusal.no_such_part
  }

  claim every any_name: Text, any_part: Part {
    gained = fault_count(self, any_name, any_part) - fault_count(old self, any_name, any_part)
    gained == 0
      or (any_name == name and any_part == part and (gained > 0) == (condition is :failed))
  }

  id = @formation_with(name) else fail Refusal.no_such_vehicle

  // Names are unique, so no other train has the vehicle.
  prove appearances(@trains, name) <= 1
  prove every other, train in @trains {
    other == id or every vehicle in train.vehicles { vehicle.name != name }
  }

  @trains[id].set_condition(name, part, condition)
}

// Lets time pass for every train.
pub fn Yard.advance(edit self, minutes: Minutes) {
  claim has_advanced(self, old self, minutes)

  for _, edit train in @trains { train.advance(minutes) }
}

// ## Changes of formation

pub fn Yard.couple(
  edit self,
  id: Formation,
  end: End,
  other_id: Formation,
  other_end: End,
) -> Formation {
  claim succeeds == must_couple(old self, id, other_id)
  claim (fails Refusal.stale) == not ((old @trains).has(id) and (old @trains).has(other_id))
  claim if succeeds {
    has_coupled(self, old self, id, end, other_id, other_end, result)
  }

  train = @train(id)
  if other_id == id { fail Refusal.same_train }
  whole = train.coupled(end, @train(other_id), other_end)
  _ = @remove(id)
  _ = @remove(other_id)

  // Each vehicle that was taken out is in the new train. Saying so shortens the prover's search.
  prove every name: Text {
    appearances(@trains, name) + formation_spec.appearances(whole, name)
      == appearances(old @trains, name)
  }

  // The same goes for each fault.
  prove every name: Text, part: Part {
    fault_count(self, name, part) + fault_spec.fault_count(whole, name, part)
      == fault_count(old self, name, part)
  }

  @register(whole)
}

// Returns the front portion's id, and then the rear's.
pub fn Yard.split(edit self, id: Formation, position: Int) -> (Formation, Formation) {
  claim succeeds == must_split(old self, id, position)
  claim if succeeds { has_split(self, old self, id, position, result) }

  (front, rear) = @train(id).split(position)
  _ = @remove(id)
  (@register(front), @register(rear))
}

pub fn Yard.reverse(edit self, id: Formation) -> Formation {
  claim succeeds == must_reverse(old self, id)
  claim if succeeds { has_reversed(self, old self, id, result) }

  reversed = @train(id).reversed()
  _ = @remove(id)
  @register(reversed)
}

pub fn Yard.turn(edit self, id: Formation, position: Int) -> Formation {
  claim succeeds == must_turn(old self, id, position)
  claim if succeeds { has_turned(self, old self, id, position, result) }

  turned = @train(id).with_turned(position)
  _ = @remove(id)
  @register(turned)
}

// Puts a train in the yard, under an id that has never been used.
fn Yard.register(edit self, take train: Train) -> Formation {
  proved require every name: Text {
    appearances(@trains, name) + formation_spec.appearances(train, name) <= 1
  }

  @last_serial += 1
  id = Formation { run: @run, serial: @last_serial }
  @trains[id] = train
  id
}
