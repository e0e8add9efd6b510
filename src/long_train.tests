// Examples that need three coaches. Each starts from t-7, which is 98 m long and stands at no
// platform. Every battery is full, and holds 10,000 Wh.
//
//     1 taurus     2,000 cm  forward   supplies 60,000 W
//     2 sleeper    2,600 cm  forward   heats with 30,000 W  to Zürich
//     3 couchette  2,600 cm  backward  heats with 20,000 W  to Venezia
//     4 seats      2,600 cm  forward   heats with 25,000 W  to Zürich
import shared_state
import ./talk { SharedYard, ask, ask_lines, heading, readings, set_up }
import ./yard { Yard }

with SharedYard = shared_state.new(Yard("t"))

fn set_up_long_train() {
  set_up([
    "LOCO taurus 2000 60000",
    "COACH sleeper 2600 Zürich 30000 10000",
    "COACH couchette 2600 Venezia 20000 10000",
    "COACH seats 2600 Zürich 25000 10000",
    "COUPLE t-1 rear t-2 front",
    "COUPLE t-5 rear t-3 rear",
    "COUPLE t-6 rear t-4 front",
  ])
}

// Lists a train's vehicles, each with an arrow toward its own front, as in "<taurus couchette>".
fn sketch(id: Str) -> Text {
  vehicles = ask_lines("TRAIN {id}")[1..].map(row => {
    name = row.words().list()[1]
    if row.contains("facing=forward") { "<{name}" } else { "{name}>" }
  })

  vehicles.join(" ")
}

// Names the coaches that have unlocked doors.
fn released(id: Str) -> Text {
  rows = ask_lines("DOORS {id}")[1..].filter(row => not row.contains("released=none"))
  rows.map(row => "{row.words().list()[1]}").join(" ")
}

// ## Formations

test "vehicles are numbered from the leading end, and again when it changes" {
  set_up_long_train()
  expect sketch("t-7") == "<taurus <sleeper couchette> <seats"
  expect ask("REVERSE t-7") == "OK t-8"
  expect ask_lines("TRAIN t-8")[1..] == [
    "1 seats kind=coach facing=backward length=2600",
    "2 couchette kind=coach facing=forward length=2600",
    "3 sleeper kind=coach facing=backward length=2600",
    "4 taurus kind=loco facing=backward length=2000",
  ]
}

test "any end of a train couples to any end of another" {
  set_up_long_train()
  expect ask("SPLIT t-7 2") == "OK t-8 t-9"
  expect sketch("t-8") == "<taurus <sleeper"
  expect sketch("t-9") == "couchette> <seats"

  (ends, expected) = each(
    ("t-8 rear t-9 front", "<taurus <sleeper couchette> <seats"),
    ("t-8 rear t-9 rear", "<taurus <sleeper seats> <couchette"),
    ("t-8 front t-9 rear", "couchette> <seats <taurus <sleeper"),
    ("t-8 front t-9 front", "seats> <couchette <taurus <sleeper"),
  )
  expect ask("COUPLE {ends}") == "OK t-10"
  expect sketch("t-10") == expected
  expect ask("FIND couchette") == "OK t-10"
}

test "a refused coupling or split changes nothing" {
  set_up_long_train()
  expect ask("COUPLE t-7 front t-7 rear") == "ERR same_train"
  expect ask("COUPLE t-7 rear t-6 front") == "ERR stale"
  expect ask("SPLIT t-7 {each(-1, 0, 4, 5)}") == "ERR no_such_position"
  expect ask_lines("TRAINS") == ["OK 1", "t-7 taurus sleeper couchette seats"]
}

test "an earlier formation stays stale, even when the train is put back as it was" {
  set_up_long_train()
  set_up(
    each(
      ["REVERSE t-7", "REVERSE t-8"],
      ["SPLIT t-7 2", "COUPLE t-8 rear t-9 front"],
      ["TURN t-7 2", "TURN t-8 2"],
    )
  )
  for line in [
    "TRAIN t-7",
    "REMOVE t-7",
    "SPLIT t-7 1",
    "REVERSE t-7",
    "TURN t-7 1",
    "SPEED t-7 0",
    "PLATFORM t-7 left 0 9800",
    "RELEASE t-7 all left",
    "LOCK t-7 all",
    "DOORS t-7",
    "ROUTE t-7 2 Wien",
    "DESTINATIONS t-7",
    "HEAT t-7 2 off",
    "POWER t-7",
    "FAULTS t-7",
  ] {
    expect (line, ask(line)) == (line, "ERR stale")
  }
}

// ## Running and stopping

test "a moving train can't be coupled, split, reversed or put at a platform" {
  set_up_long_train()
  set_up(["LOCO vectron 1900 80000", "SPEED t-7 1"])
  line = each(
    "COUPLE t-7 rear t-8 front",
    "COUPLE t-8 rear t-7 front",
    "SPLIT t-7 1",
    "REVERSE t-7",
    "PLATFORM t-7 left 0 9800",
  )
  expect ask(line) == "ERR moving"
  set_up(["SPEED t-7 0", line])
}

test "a platform stays where it is through a split or a change of leading end" {
  set_up_long_train()
  set_up(["PLATFORM t-7 left -500 8000", "SPEED t-7 0", "REVERSE t-7"])
  expect heading("TRAIN t-8") == "OK 4 length=9800 speed=0 platform=right,1800,10300"
  expect ask("SPLIT t-8 1") == "OK t-9 t-10"
  expect heading("TRAIN t-9") == "OK 1 length=2600 speed=0 platform=right,1800,10300"
  expect heading("TRAIN t-10") == "OK 3 length=7200 speed=0 platform=right,-800,7700"
}

test "a train forgets its platform when it moves or is coupled" {
  set_up_long_train()
  set_up(["PLATFORM t-7 left 0 9800", "SPEED t-7 160"])
  expect heading("TRAIN t-7") == "OK 4 length=9800 speed=160 platform=none"

  set_up(["SPEED t-7 0", "PLATFORM t-7 left 0 9800", "SPLIT t-7 2", "COUPLE t-8 rear t-9 front"])
  expect heading("TRAIN t-10") == "OK 4 length=9800 speed=0 platform=none"
}

// ## Doors

test "a coach that faces backward opens its other side, and one past the platform stays locked" {
  set_up_long_train()
  set_up(["PLATFORM t-7 left -500 8000", "RELEASE t-7 all left"])
  expect ask_lines("DOORS t-7") == [
    "OK 3",
    "2 sleeper alongside=yes released=left own_side=left",
    "3 couchette alongside=yes released=left own_side=right",
    "4 seats alongside=no released=none own_side=none",
  ]

  // The same doors are on the train's right once its other end leads.
  set_up(["REVERSE t-7"])
  expect ask_lines("DOORS t-8") == [
    "OK 3",
    "1 seats alongside=no released=none own_side=none",
    "2 couchette alongside=yes released=right own_side=right",
    "3 sleeper alongside=yes released=right own_side=left",
  ]
}

test "a coach that overhangs by a centimeter stays locked" {
  set_up_long_train()
  (span, expected) =
    each(("2000 7200", "sleeper couchette"), ("2001 7200", "couchette"), ("2000 7199", "sleeper"))
  set_up(["PLATFORM t-7 right {span}", "RELEASE t-7 all right"])
  expect released("t-7") == expected
}

test "a release that's refused is told why" {
  set_up_long_train()
  set_up(["PLATFORM t-7 left 0 9800", "SPEED t-7 1"])
  expect ask("RELEASE t-7 all left") == "ERR moving"
  set_up(["SPEED t-7 0"])
  expect ask("RELEASE t-7 all left") == "ERR no_platform"

  set_up(["PLATFORM t-7 left 0 5000"])
  expect ask("RELEASE t-7 all right") == "ERR wrong_side"
  expect ask("RELEASE t-7 1 left") == "ERR not_a_coach"
  expect ask("RELEASE t-7 3 left") == "ERR off_platform"
  expect ask("RELEASE t-7 {each(Int.min_value(), 0, 5)} left") == "ERR no_such_position"

  set_up(["PLATFORM t-7 left 0 3000"])
  expect ask("RELEASE t-7 all left") == "ERR off_platform"
  expect released("t-7") == ""
}

test "one coach can be released or locked without the others" {
  set_up_long_train()
  set_up(["PLATFORM t-7 left 0 9800", "RELEASE t-7 4 left", "RELEASE t-7 2 left"])
  expect released("t-7") == "sleeper seats"
  set_up(["LOCK t-7 4"])
  expect released("t-7") == "sleeper"
}

test "nothing moves the train or its platform while a door is released" {
  set_up_long_train()
  set_up(["LOCO vectron 1900 80000", "PLATFORM t-7 left 0 9800", "RELEASE t-7 3 left"])
  line = each(
    "SPEED t-7 1",
    "PLATFORM t-7 right 0 9800",
    "SPLIT t-7 1",
    "COUPLE t-7 rear t-8 front",
    "COUPLE t-8 rear t-7 front",
  )
  expect ask(line) == "ERR doors_released"
  set_up(["LOCK t-7 all", line])
}

// ## Destinations

test "each coach is listed under its destination, at its present position" {
  set_up_long_train()
  expect ask_lines("DESTINATIONS t-7")
    == ["OK 2", "Zürich 2:sleeper 4:seats", "Venezia 3:couchette"]

  set_up(["REVERSE t-7", "ROUTE t-8 1 Venezia"])
  expect ask_lines("DESTINATIONS t-8")
    == ["OK 2", "Venezia 1:seats 2:couchette", "Zürich 3:sleeper"]

  set_up(["SPLIT t-8 2", "ROUTE t-9 all Kraków"])
  expect ask_lines("DESTINATIONS t-9") == ["OK 1", "Kraków 1:seats 2:couchette"]
  expect ask_lines("DESTINATIONS t-10") == ["OK 1", "Zürich 1:sleeper"]
}

// ## Power

test "when power is short, every heater is cut by the same fraction" {
  set_up_long_train()
  expect heading("POWER t-7") == "OK 3 supply=60000 wanted=81000 used=60000"
  expect readings("t-7", "essentials") == [2000, 2000, 2000]
  expect readings("t-7", "heating") == [21600, 14400, 18000]
}

test "switching one heater off leaves more for the others" {
  set_up_long_train()
  set_up(["REVERSE t-7", "HEAT t-8 3 off"])
  expect heading("POWER t-8") == "OK 3 supply=60000 wanted=51000 used=51000"
  expect readings("t-8", "heating") == [25000, 20000, 0]
  expect ask_lines("POWER t-8")[3].starts_with("3 sleeper heater=off")
}

test "a portion has only its own locomotive's power, and the essentials come first" {
  set_up_long_train()
  set_up(["SPLIT t-7 2"])
  expect readings("t-8", "heating") == [30000]
  expect heading("POWER t-9") == "OK 2 supply=0 wanted=49000 used=0"

  set_up(["LOCO shunter 1000 3001", "COUPLE t-9 rear t-10 front"])
  expect readings("t-11", "essentials") == [1500, 1500]
  expect readings("t-11", "heating") == [0, 0]
}

test "the strongest of two locomotives feeds the train" {
  set_up_long_train()
  (second, expected) = each((50000, 60000), (60000, 60000), (70000, 70000))
  set_up(["LOCO vectron 1900 {second}", "COUPLE t-7 rear t-8 front"])
  expect heading("POWER t-9").starts_with("OK 3 supply={expected} ")
}

// ## Batteries

test "a coach without a locomotive runs its battery down until it's flat" {
  set_up_long_train()
  set_up(["SPLIT t-7 2", "ADVANCE 90"])
  expect readings("t-8", "battery") == [10000]
  expect readings("t-9", "battery") == [7000, 7000]

  set_up(["ADVANCE 1440"])
  expect readings("t-9", "battery") == [0, 0]
}

test "batteries charge from what the heaters leave, and stop when they're full" {
  set_up_long_train()
  set_up(["SPLIT t-7 2", "ADVANCE 180", "COUPLE t-8 rear t-9 front", "ADVANCE 60"])
  expect readings("t-10", "battery") == [10000, 4000, 4000]

  set_up(["HEAT t-10 4 off", "ADVANCE 60"])
  expect ask_lines("POWER t-10") == [
    "OK 3 supply=60000 wanted=66000 used=60000",
    "2 sleeper heater=on essentials=2000 heating=30000 charging=0 battery=10000 capacity=10000",
    "3 couchette heater=on essentials=2000 heating=20000 charging=2000 battery=6000 capacity=10000",
    "4 seats heater=off essentials=2000 heating=0 charging=2000 battery=6000 capacity=10000",
  ]

  set_up(["HEAT t-10 all off", "ADVANCE 12"])
  expect readings("t-10", "battery") == [10000, 7000, 7000]

  set_up(["ADVANCE 1440"])
  expect readings("t-10", "battery") == [10000, 10000, 10000]
  expect readings("t-10", "charging") == [0, 0, 0]
}

// ## Faults

test "a failed heater's switch can be set, and counts again after the repair" {
  set_up_long_train()
  set_up(["HEAT t-7 2 off", "FAULT sleeper heater", "FAULT seats heater"])
  set_up(["HEAT t-7 2 on", "HEAT t-7 4 off"])
  expect readings("t-7", "heating") == [0, 20000, 0]
  set_up(["REPAIR sleeper heater", "REPAIR seats heater"])
  expect readings("t-7", "heating") == [30000, 20000, 0]
}

test "a release names the failed doors, in order, and opens the others" {
  set_up_long_train()
  set_up(["FAULT seats door-left", "FAULT couchette door-right", "FAULT sleeper door-right"])
  set_up(["PLATFORM t-7 left 0 9800"])
  expect ask("RELEASE t-7 2 left") == "OK"
  expect ask("RELEASE t-7 all left") == "OK failed=3,4"
  expect released("t-7") == "sleeper"

  set_up(["REVERSE t-7", "REPAIR couchette door-right"])
  expect ask("RELEASE t-8 all right") == "OK failed=1"
  expect released("t-8") == "couchette sleeper"
}

test "repairing a sound door leaves it released" {
  set_up_long_train()
  set_up(["PLATFORM t-7 left 0 9800", "RELEASE t-7 2 left", "REPAIR sleeper door-left"])
  expect released("t-7") == "sleeper"
}

test "a locomotive whose line is broken feeds nobody, and one with a failed supply passes power on" {
  set_up_long_train()
  set_up(["LOCO vectron 1900 3000", "COUPLE t-7 front t-8 rear"])
  (faults, supply, used) = each(
    (["FAULT taurus supply", "REPAIR taurus line"], 3000, 3000),
    (["FAULT taurus line", "REPAIR taurus supply"], 3000, 0),
    (["FAULT taurus line", "FAULT vectron line"], 0, 0),
    (["FAULT taurus line", "REPAIR taurus line"], 60000, 60000),
  )
  set_up(faults)
  expect heading("POWER t-9") == "OK 3 supply={supply} wanted=81000 used={used}"
}

test "a coach behind a broken line goes cold, while one ahead of it charges" {
  set_up_long_train()
  set_up(["FAULT taurus line", "ADVANCE 60", "REPAIR taurus line", "FAULT couchette line"])
  expect readings("t-7", "heating") == [30000, 0, 0]
  expect readings("t-7", "charging") == [5000, 0, 0]
  set_up(["HEAT t-7 3 off", "ADVANCE 12"])
  expect readings("t-7", "battery") == [9000, 7600, 7600]
}

// ## Turning a vehicle

test "no vehicle is turned at a position that's far out of range" {
  set_up_long_train()
  expect ask("TURN t-7 {each(Int.min_value(), -1, Int.max_value())}") == "ERR no_such_position"
}
