// The requests that only read the yard.
import ./fault { Part }
import ./formation_spec
import ./protocol { Query }
import ./refusal { Refusal }
import ./train { Train }
import ./vehicle { Vehicle, train_side }
import ./yard { Yard }

// Returns the reply.
pub fn run(yard: Yard, query: Query) -> Text {
  claim match query {
    :trains => succeeds
    :find(name) => succeeds
      == any _, train in yard.trains { formation_spec.appearances(train, name) > 0 }
    :train(id) | :doors(id) | :destinations(id) | :power(id) | :faults(id) => {
      is_current = yard.trains.has(id)
      if is_current { succeeds } else { fails Refusal.stale }
    }
  }

  match query {
    :trains => list_trains(yard)
    :find(name) => "OK {yard.formation_with(name) else fail Refusal.no_such_vehicle}"
    :train(id) => list_vehicles(yard.train(id))
    :doors(id) => list_doors(yard.train(id))
    :destinations(id) => list_destinations(yard.train(id))
    :power(id) => list_power(yard.train(id))
    :faults(id) => list_faults(yard.train(id))
  }
}

// A listing's first line has the number of rows, and then any facts about the whole.
fn listing(rows: [Text], facts: [Text] = []) -> Text {
  var reply = "OK {rows.size}"
  for fact in facts { reply.add(" {fact}") }
  for row in rows { reply.add("\n{row}") }

  reply
}

// Returns a row for each vehicle that `describe` has something to say about. It's given the
// vehicle's index, and the row begins with its position and name.
fn vehicle_rows(train: Train, describe: fn(Int, Vehicle) -> Text?) -> List<Text> {
  var rows = List<Text>()
  for index, vehicle in train.vehicles {
    if describe(index, vehicle) is some(facts) { rows.push("{index + 1} {vehicle.name} {facts}") }
  }

  rows
}

fn list_trains(yard: Yard) -> Text {
  ids = yard.trains.keys().sorted_by(id => id.serial)
  listing(ids.map(id => "{id} {yard.trains[id].vehicles.map(each => each.name).join(" ")}"))
}

fn list_vehicles(train: Train) -> Text {
  rows = vehicle_rows(train, (_, vehicle) => {
    kind = match vehicle.kind {
      :locomotive(_) => "loco"
      :coach(_) => "coach"
    }

    "kind={kind} facing={vehicle.facing.name} length={vehicle.length}"
  })

  platform = train.platform.map(it => "{it.side.name},{it.from},{it.to}") else "none"
  listing(rows, ["length={train.length()}", "speed={train.speed}", "platform={platform}"])
}

fn list_doors(train: Train) -> Text {
  rows = vehicle_rows(train, (index, vehicle) => {
    if vehicle.kind is not :coach(_) { return none }
    alongside = if train.is_alongside(index) { "yes" } else { "no" }
    own = vehicle.released else return "alongside={alongside} released=none own_side=none"
    "alongside={alongside} released={train_side(vehicle.facing, own).name} own_side={own.name}"
  })

  listing(rows)
}

fn list_destinations(train: Train) -> Text {
  rows = train.destinations().map((destination, indexes) => {
    coaches = indexes.map(index => "{index + 1}:{train.vehicles[index].name}")
    "{destination} {coaches.join(" ")}"
  })

  listing(rows)
}

fn list_power(train: Train) -> Text {
  shares = train.shares()
  rows = vehicle_rows(train, (index, vehicle) => {
    :coach(coach) = vehicle.kind else return none
    share = shares[index]
    watts = "essentials={share.essentials} heating={share.heating} charging={share.charging}"
    battery = "battery={coach.battery.watt_hours()} capacity={coach.battery.capacity}"
    "heater={coach.heating.name} {watts} {battery}"
  })

  wanted = train.vehicles.sum(vehicle => vehicle.demand().total())
  used = shares.sum(share => share.total())
  listing(rows, ["supply={train.supply()}", "wanted={wanted}", "used={used}"])
}

fn list_faults(train: Train) -> Text {
  var rows = List<Text>()
  for index, vehicle in train.vehicles {
    for part in Part.all {
      if not vehicle.has_failed(part) { continue }
      side = match part {
        :door_left => " side={train_side(vehicle.facing, :left).name}"
        :door_right => " side={train_side(vehicle.facing, :right).name}"
        else => ""
      }

      rows.push("{index + 1} {vehicle.name} {part.word}{side}")
    }
  }

  listing(rows)
}
