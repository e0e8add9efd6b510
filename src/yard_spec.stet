// Terms for claims: when the yard has to accept each command, and all that it then does. The rules
// for one train are in the other _spec files, and a term that only applies one of those to the yard
// has the same name.
import ./control_spec
import ./door_spec { stands_locked }
import ./fault { Condition, Part }
import ./fault_spec
import ./formation { Formation }
import ./formation_spec { is_coupling, is_reversal, is_split, is_turn }
import ./time_spec { is_later }
import ./train { Control, End, Train }
import ./vehicle { Centimeters, Kind, Name, Vehicle }
import ./yard { Yard }

// How many of the yard's vehicles have a name.
pub spec fn appearances(trains: Map<Formation, Train>, name: Text) -> Int {
  trains.values().sum(train => formation_spec.appearances(train, name))
}

// Whether just those ids were retired, just those were given out, and no other train has changed.
pub spec fn has_replaced(now: Yard, was: Yard, retired: [Formation], made: [Formation]) -> Bool {
  every id in retired { was.trains.has(id) and not now.trains.has(id) }
    and every id in made { now.trains.has(id) and not was.trains.has(id) }
    and every id: Formation {
      retired.has(id) or made.has(id) or now.trains.get(id) == was.trains.get(id)
    }
}

// Whether no train has that id, and the numbering has passed it.
pub spec fn is_retired(yard: Yard, id: Formation) -> Bool {
  not yard.trains.has(id) and id.serial <= yard.last_serial
}

// ## LOCO and COACH

pub spec fn must_add(yard: Yard, name: Name) -> Bool {
  yard.trains.values().sum(train => train.vehicles.size) < 1_000 and every _, train in yard.trains {
    every vehicle in train.vehicles { vehicle.name != name }
  }
}

pub spec fn has_added(
  now: Yard,
  was: Yard,
  name: Name,
  length: Centimeters,
  kind: Kind,
  made: Formation,
) -> Bool {
  train = now.trains.get(made) else return false
  has_replaced(now, was, [], [made])
    and train.vehicles == [Vehicle { name, length, kind, facing: :forward, released: none }]
    and train.speed == 0
    and train.platform is none
}

// ## SPEED, PLATFORM, RELEASE, LOCK, ROUTE and HEAT

pub spec fn must_obey(yard: Yard, id: Formation, control: Control) -> Bool {
  yard.trains.get(id) is some(train) and control_spec.must_obey(train, control)
}

pub spec fn has_obeyed(now: Yard, was: Yard, id: Formation, control: Control) -> Bool {
  train = now.trains.get(id) else return false
  old_train = was.trains.get(id) else return false
  control_spec.has_obeyed(train, old_train, control) and every other: Formation {
    other == id or now.trains.get(other) == was.trains.get(other)
  }
}

// ## FAULT and REPAIR

pub spec fn has_part(yard: Yard, name: Name, part: Part) -> Bool {
  any _, train in yard.trains { fault_spec.has_part(train, name, part) }
}

// This is 1 if the vehicle with that name has that fault, and otherwise 0, since names are unique.
pub spec fn fault_count(yard: Yard, name: Text, part: Part) -> Int {
  yard.trains.values().sum(train => fault_spec.fault_count(train, name, part))
}

// Every train keeps its id, and one without that vehicle is as it was.
pub spec fn has_set_condition(
  now: Yard,
  was: Yard,
  name: Name,
  part: Part,
  condition: Condition,
) -> Bool {
  every id: Formation {
    if was.trains.get(id) is some(old_train) {
      now.trains.get(id) is some(train)
        and fault_spec.has_set_condition(train, old_train, name, part, condition)
    } else {
      not now.trains.has(id)
    }
  }
}

// ## ADVANCE

pub spec fn has_advanced(now: Yard, was: Yard, minutes: Int) -> Bool {
  every id: Formation {
    if was.trains.get(id) is some(old_train) {
      now.trains.get(id) is some(train) and is_later(train, old_train, minutes)
    } else {
      not now.trains.has(id)
    }
  }
}

// ## COUPLE

pub spec fn must_couple(yard: Yard, id: Formation, other_id: Formation) -> Bool {
  own = yard.trains.get(id) else return false
  other = yard.trains.get(other_id) else return false
  id != other_id and stands_locked(own) and stands_locked(other)
}

pub spec fn has_coupled(
  now: Yard,
  was: Yard,
  id: Formation,
  end: End,
  other_id: Formation,
  other_end: End,
  made: Formation,
) -> Bool {
  own = was.trains.get(id) else return false
  other = was.trains.get(other_id) else return false
  whole = now.trains.get(made) else return false
  has_replaced(now, was, [id, other_id], [made]) and is_coupling(whole, own, end, other, other_end)
}

// ## SPLIT

pub spec fn must_split(yard: Yard, id: Formation, position: Int) -> Bool {
  yard.trains.get(id) is some(train) and formation_spec.must_split(train, position)
}

pub spec fn has_split(
  now: Yard,
  was: Yard,
  id: Formation,
  position: Int,
  made: (Formation, Formation),
) -> Bool {
  whole = was.trains.get(id) else return false
  front = now.trains.get(made.0) else return false
  rear = now.trains.get(made.1) else return false
  has_replaced(now, was, [id], [made.0, made.1]) and is_split(front, rear, whole, position)
}

// ## REVERSE

pub spec fn must_reverse(yard: Yard, id: Formation) -> Bool {
  yard.trains.get(id) is some(train) and train.speed == 0
}

pub spec fn has_reversed(now: Yard, was: Yard, id: Formation, made: Formation) -> Bool {
  old_train = was.trains.get(id) else return false
  train = now.trains.get(made) else return false
  has_replaced(now, was, [id], [made]) and is_reversal(train, old_train)
}

// ## TURN

pub spec fn must_turn(yard: Yard, id: Formation, position: Int) -> Bool {
  yard.trains.get(id) is some(train) and formation_spec.must_turn(train, position)
}

pub spec fn has_turned(
  now: Yard,
  was: Yard,
  id: Formation,
  position: Int,
  made: Formation,
) -> Bool {
  old_train = was.trains.get(id) else return false
  train = now.trains.get(made) else return false
  has_replaced(now, was, [id], [made]) and is_turn(train, old_train, position)
}
