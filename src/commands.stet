// The requests that change the yard.
import ./commands_spec { is_stale }
import ./control_spec { failed_positions }
import ./fault { Part }
import ./formation { Formation }
import ./formation_spec
import ./protocol { Command }
import ./protocol_spec { spells_control_reply }
import ./refusal { Refusal }
import ./yard { Yard }
import ./yard_spec {
  fault_count, has_added, has_advanced, has_coupled, has_obeyed, has_part, has_replaced,
  has_reversed, has_set_condition, has_split, has_turned, is_retired, must_add, must_couple,
  must_obey, must_reverse, must_split, must_turn,
}

// Returns the reply.
pub fn run(edit yard: Yard, command: Command) -> Text {
  claim if fails { identical(yard, old yard) }
  claim succeeds == match command {
    :add(name, _, _) => must_add(old yard, name)
    :remove(id) => (old yard).trains.has(id)
    :couple(id, _, other_id, _) => must_couple(old yard, id, other_id)
    :split(id, position) => must_split(old yard, id, position)
    :reverse(id) => must_reverse(old yard, id)
    :turn(id, position) => must_turn(old yard, id, position)
    :control(id, control) => must_obey(old yard, id, control)
    :set_condition(name, part, _) => has_part(old yard, name, part)
    :advance(_) => true
  }

  // The command does what it asked for, and the reply has the ids of the trains that it made.
  claim if succeeds {
    match command {
      :add(name, length, kind) => any made: Formation {
        result == "OK {made}" and has_added(yard, old yard, name, length, kind, made)
      }
      :remove(id) => result == "OK" and has_replaced(yard, old yard, [id], [])
      :couple(id, end, other_id, other_end) => any made: Formation {
        result == "OK {made}" and has_coupled(yard, old yard, id, end, other_id, other_end, made)
      }
      :split(id, position) => any made: (Formation, Formation) {
        result == "OK {made.0} {made.1}" and has_split(yard, old yard, id, position, made)
      }
      :reverse(id) => any made: Formation {
        result == "OK {made}" and has_reversed(yard, old yard, id, made)
      }
      :turn(id, position) => any made: Formation {
        result == "OK {made}" and has_turned(yard, old yard, id, position, made)
      }
      :control(id, control) => has_obeyed(yard, old yard, id, control)
        and spells_control_reply(result, failed_positions((old yard).trains[id], control))
      :set_condition(name, part, condition) =>
        result == "OK" and has_set_condition(yard, old yard, name, part, condition)
      :advance(minutes) => result == "OK" and has_advanced(yard, old yard, minutes)
    }
  }

  // Only FAULT gives a vehicle a fault.
  claim every name: Text, part: Part {
    if fault_count(yard, name, part) > fault_count(old yard, name, part) {
      command is :set_condition(its_name, its_part, :failed)
        and its_name == name
        and its_part == part
    }
  }

  // Only REPAIR takes one away, unless the vehicle itself is removed.
  claim every name: Text, part: Part {
    if fault_count(yard, name, part) < fault_count(old yard, name, part) {
      (command is :set_condition(its_name, its_part, :sound)
          and its_name == name
          and its_part == part)
        or (command is :remove(id)
          and (old yard).trains.get(id) is some(train)
          and formation_spec.appearances(train, name) > 0)
    }
  }

  // An id that leaves the yard is retired, and stays so. This covers a command that replaces the
  // whole yard, which the claims on Yard's methods don't.
  claim every id: Formation {
    has_left = (old yard).trains.has(id) and not yard.trains.has(id)
    if has_left or is_retired(old yard, id) { is_retired(yard, id) }
  }

  // An app is told `stale` exactly when it has to look its train up again.
  claim (fails Refusal.stale) == is_stale(old yard, command)

  match command {
    :add(name, length, kind) => "OK {yard.add(name, length, kind)}"
    :remove(id) => {
      _ = yard.remove(id)
      "OK"
    }
    :couple(id, end, other_id, other_end) => "OK {yard.couple(id, end, other_id, other_end)}"
    :split(id, position) => {
      (front, rear) = yard.split(id, position)
      "OK {front} {rear}"
    }
    :reverse(id) => "OK {yard.reverse(id)}"
    :turn(id, position) => "OK {yard.turn(id, position)}"
    :control(id, control) => control_reply(yard.apply(id, control))
    :set_condition(name, part, condition) => {
      yard.set_condition(name, part, condition)
      "OK"
    }
    :advance(minutes) => {
      yard.advance(minutes)
      "OK"
    }
  }
}

fn control_reply(failed: [Int]) -> Text {
  claim spells_control_reply(result, failed)

  if failed.is_empty() { return "OK" }
  "OK failed={failed.map(position => "{position}").join(",")}"
}
