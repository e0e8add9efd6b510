// Examples of each request, from the line that's sent to the reply that comes back.
import ./model { Model }

with SharedYard = shared_state.new(Yard("t"))

fn ask(line: Str) -> Text {
  respond(line) catch refusal { "ERR {refusal.name}" }
}

fn ask_lines(line: Str) -> List<Text> { ask(line).lines().map(each => "{each}") }

fn set_up(lines: [Str]) {
  for line in lines { expect ask(line).starts_with("OK") }
}

// ## Vehicles

test "a new vehicle is a train of its own" {
  expect ask("TRAINS") == "OK 0"
  expect ask("LOCO taurus 2000 60000") == "OK t-1"
  expect ask("COACH sleeper 2600 Zürich 30000 10000") == "OK t-2"
  expect ask_lines("TRAINS") == ["OK 2", "t-1 taurus", "t-2 sleeper"]
  expect ask("FIND sleeper") == "OK t-2"
  expect ask_lines("TRAIN t-2")
    == ["OK 1 length=2600 speed=0 platform=none", "1 sleeper kind=coach facing=forward length=2600"]
}

test "a name is taken until its train is removed, and an id is never used again" {
  set_up(["LOCO taurus 2000 60000"])
  expect ask("COACH taurus 2600 Wien 30000 10000") == "ERR name_taken"
  expect ask("REMOVE t-1") == "OK"
  expect ask("FIND taurus") == "ERR no_such_vehicle"
  expect ask("LOCO taurus 2000 60000") == "OK t-2"
  expect ask(each("TRAIN t-1", "REMOVE t-1", "TRAIN t-3", "TRAIN other-2")) == "ERR stale"
}

test "an id stays retired after the yard has been empty" {
  set_up(["LOCO taurus 1928 44000", "REMOVE t-1", "ADVANCE 1"])
  expect ask("LOCO vectron 1900 80000") == "OK t-2"
  expect ask("SPEED t-1 80") == "ERR stale"
}

test "an id with a padded number doesn't reach the train" {
  set_up(["LOCO taurus 2000 60000"])
  expect ask(each("REMOVE t-01", "TRAIN t-0001")) == "ERR bad_value"
  expect ask("FIND taurus") == "OK t-1"
}

test "a malformed request is told what's wrong" {
  for (line, refusal) in [
    ("# tidy up", "unknown"),
    ("trains", "unknown"),
    ("TRAINS t-1", "arguments"),
    ("LOCO taurus 2000", "arguments"),
    ("LOCO tau=rus 2000 1", "bad_value"),
    ("LOCO taurus 0 1", "bad_value"),
    ("LOCO taurus 100001 1", "bad_value"),
    ("LOCO taurus 2000 -1", "bad_value"),
    ("LOCO taurus 2000 99999999999999999999", "bad_value"),
    ("COACH sleeper 2600 Wien 10000001 1", "bad_value"),
    ("COACH sleeper 2600 Wien 1 0", "bad_value"),
    ("COACH sleeper 2600 Wi\u{1b}en 1 1", "bad_value"),
    ("COACH sleeper 2600 Wi\u{2028}en 1 1", "bad_value"),
    ("COACH sleeper 2600 Wi\u{a0}en 1 1", "bad_value"),
    ("TRAIN 1", "bad_value"),
    ("COUPLE t-1 middle t-2 front", "bad_value"),
    ("SPEED t-1 -1", "bad_value"),
    ("PLATFORM t-1 both 0 100", "bad_value"),
    ("PLATFORM t-1 left 100 100", "bad_value"),
    ("PLATFORM t-1 left -100000001 0", "bad_value"),
    ("RELEASE t-1 left", "arguments"),
    ("RELEASE t-1 left all", "bad_value"),
    ("HEAT t-1 all warm", "bad_value"),
    ("FAULT sleeper", "arguments"),
    ("FAULT slee=per heater", "bad_value"),
    ("REPAIR sleeper Heater", "bad_value"),
    ("ADVANCE 0", "bad_value"),
    ("ADVANCE 1441", "bad_value"),
  ] {
    expect (line, ask(line)) == (line, "ERR {refusal}")
  }
}

test "a line that isn't UTF-8 isn't a request" {
  expect respond(concat(["FIND tau", [0xff]])) fails :unknown
}

test "every verb is still known when it has too many words" {
  verbs = "LOCO COACH REMOVE COUPLE SPLIT REVERSE SPEED PLATFORM RELEASE LOCK HEAT ROUTE ADVANCE"
    + " FAULT REPAIR FIND TRAINS TRAIN DOORS POWER DESTINATIONS FAULTS TURN"
  for verb in verbs.words() {
    expect (verb, ask("{verb} 1 2 3 4 5 6")) == (verb, "ERR arguments")
  }
}

// The parser's claims take these limits from the types, so they wouldn't notice if one moved.
test "a value is accepted at its limit, and refused just past it" {
  set_up(["COACH sleeper 2600 Wien 30000 10000"])
  (line, limit, past) = each(
    ("LOCO ? 1 0", "a".repeat(64), "a".repeat(65)),
    ("LOCO taurus ? 0", "100000", "100001"),
    ("LOCO taurus 1 ?", "10000000", "10000001"),
    ("COACH seats 1 Wien 0 ?", "10000000", "10000001"),
    ("ROUTE t-1 1 ?", "ü".repeat(64), "ü".repeat(64) + "a"),
    ("SPEED t-1 ?", "1000", "1001"),
    ("ADVANCE ?", "1440", "1441"),
  )
  expect ask(line.replace("?", past)) == "ERR bad_value"
  set_up([line.replace("?", limit)])
}

// ## Formations

// Makes t-7, which is 98 m long: a locomotive and three coaches, of which the couchette faces
// backward.
fn set_up_night_train() {
  set_up([
    "LOCO taurus 2000 60000",
    "COACH sleeper 2600 Zürich 30000 10000",
    "COACH couchette 2600 Venezia 20000 10000",
    "COACH seats 2600 Zürich 25000 10000",
    "COUPLE t-1 rear t-2 front",
    "COUPLE t-5 rear t-3 rear",
    "COUPLE t-6 rear t-4 front",
  ])
}

// Lists a train's vehicles, each with an arrow toward its own front, as in "<taurus couchette>".
fn sketch(id: Str) -> Text {
  vehicles = ask_lines("TRAIN {id}")[1..].map(row => {
    name = row.words().list()[1]
    if row.contains("facing=forward") { "<{name}" } else { "{name}>" }
  })

  vehicles.join(" ")
}

test "vehicles are numbered from the leading end, and again when it changes" {
  set_up_night_train()
  expect sketch("t-7") == "<taurus <sleeper couchette> <seats"
  expect ask("REVERSE t-7") == "OK t-8"
  expect ask_lines("TRAIN t-8")[1..] == [
    "1 seats kind=coach facing=backward length=2600",
    "2 couchette kind=coach facing=forward length=2600",
    "3 sleeper kind=coach facing=backward length=2600",
    "4 taurus kind=loco facing=backward length=2000",
  ]
}

test "any end of a train couples to any end of another" {
  set_up_night_train()
  expect ask("SPLIT t-7 2") == "OK t-8 t-9"
  expect sketch("t-8") == "<taurus <sleeper"
  expect sketch("t-9") == "couchette> <seats"

  (ends, expected) = each(
    ("t-8 rear t-9 front", "<taurus <sleeper couchette> <seats"),
    ("t-8 rear t-9 rear", "<taurus <sleeper seats> <couchette"),
    ("t-8 front t-9 rear", "couchette> <seats <taurus <sleeper"),
    ("t-8 front t-9 front", "seats> <couchette <taurus <sleeper"),
  )
  expect ask("COUPLE {ends}") == "OK t-10"
  expect sketch("t-10") == expected
  expect ask("FIND couchette") == "OK t-10"
}

test "a refused coupling or split changes nothing" {
  set_up_night_train()
  expect ask("COUPLE t-7 front t-7 rear") == "ERR same_train"
  expect ask("COUPLE t-7 rear t-6 front") == "ERR stale"
  expect ask("SPLIT t-7 {each(-1, 0, 4, 5)}") == "ERR no_such_position"
  expect ask_lines("TRAINS") == ["OK 1", "t-7 taurus sleeper couchette seats"]
}

test "an earlier formation stays stale, even when the train is put back as it was" {
  set_up_night_train()
  set_up(
    each(
      ["REVERSE t-7", "REVERSE t-8"],
      ["SPLIT t-7 2", "COUPLE t-8 rear t-9 front"],
      ["TURN t-7 2", "TURN t-8 2"],
    )
  )
  for line in [
    "TRAIN t-7",
    "REMOVE t-7",
    "SPLIT t-7 1",
    "REVERSE t-7",
    "TURN t-7 1",
    "SPEED t-7 0",
    "PLATFORM t-7 left 0 9800",
    "RELEASE t-7 all left",
    "LOCK t-7 all",
    "DOORS t-7",
    "ROUTE t-7 2 Wien",
    "DESTINATIONS t-7",
    "HEAT t-7 2 off",
    "POWER t-7",
    "FAULTS t-7",
  ] {
    expect (line, ask(line)) == (line, "ERR stale")
  }
}

// ## Running and stopping

fn heading(line: Str) -> Text { ask_lines(line)[0] }

test "a moving train can't be coupled, split, reversed or put at a platform" {
  set_up_night_train()
  set_up(["LOCO vectron 1900 80000", "SPEED t-7 1"])
  line = each(
    "COUPLE t-7 rear t-8 front",
    "COUPLE t-8 rear t-7 front",
    "SPLIT t-7 1",
    "REVERSE t-7",
    "PLATFORM t-7 left 0 9800",
  )
  expect ask(line) == "ERR moving"
  set_up(["SPEED t-7 0", line])
}

test "a platform stays where it is through a split or a change of leading end" {
  set_up_night_train()
  set_up(["PLATFORM t-7 left -500 8000", "SPEED t-7 0", "REVERSE t-7"])
  expect heading("TRAIN t-8") == "OK 4 length=9800 speed=0 platform=right,1800,10300"
  expect ask("SPLIT t-8 1") == "OK t-9 t-10"
  expect heading("TRAIN t-9") == "OK 1 length=2600 speed=0 platform=right,1800,10300"
  expect heading("TRAIN t-10") == "OK 3 length=7200 speed=0 platform=right,-800,7700"
}

test "a reversal or a split can show a platform's end beyond what may be sent" {
  set_up(["COACH sleeper 2640 Wien 30000 10000", "PLATFORM t-1 left -100000000 100000000"])
  expect ask("REVERSE t-1") == "OK t-2"
  expect ask_lines("TRAIN t-2") == [
    "OK 1 length=2640 speed=0 platform=right,-99997360,100002640",
    "1 sleeper kind=coach facing=backward length=2640",
  ]
  expect ask("PLATFORM t-2 right -99997360 100002640") == "ERR bad_value"

  set_up(["LOCO taurus 1928 44000", "COUPLE t-2 rear t-3 front"])
  set_up(["PLATFORM t-4 left -100000000 100000000", "SPLIT t-4 1"])
  expect heading("TRAIN t-6") == "OK 1 length=1928 speed=0 platform=left,-100002640,99997360"
}

test "a train forgets its platform when it moves or is coupled" {
  set_up_night_train()
  set_up(["PLATFORM t-7 left 0 9800", "SPEED t-7 160"])
  expect heading("TRAIN t-7") == "OK 4 length=9800 speed=160 platform=none"

  set_up(["SPEED t-7 0", "PLATFORM t-7 left 0 9800", "SPLIT t-7 2", "COUPLE t-8 rear t-9 front"])
  expect heading("TRAIN t-10") == "OK 4 length=9800 speed=0 platform=none"
}

// ## Doors

// Names the coaches that have unlocked doors.
fn released(id: Str) -> Text {
  rows = ask_lines("DOORS {id}")[1..].filter(row => not row.contains("released=none"))
  rows.map(row => "{row.words().list()[1]}").join(" ")
}

test "a coach that faces backward opens its other side, and one past the platform stays locked" {
  set_up_night_train()
  set_up(["PLATFORM t-7 left -500 8000", "RELEASE t-7 all left"])
  expect ask_lines("DOORS t-7") == [
    "OK 3",
    "2 sleeper alongside=yes released=left own_side=left",
    "3 couchette alongside=yes released=left own_side=right",
    "4 seats alongside=no released=none own_side=none",
  ]

  // The same doors are on the train's right once its other end leads.
  set_up(["REVERSE t-7"])
  expect ask_lines("DOORS t-8") == [
    "OK 3",
    "1 seats alongside=no released=none own_side=none",
    "2 couchette alongside=yes released=right own_side=right",
    "3 sleeper alongside=yes released=right own_side=left",
  ]
}

test "a coach that overhangs by a centimeter stays locked" {
  set_up_night_train()
  (span, expected) =
    each(("2000 7200", "sleeper couchette"), ("2001 7200", "couchette"), ("2000 7199", "sleeper"))
  set_up(["PLATFORM t-7 right {span}", "RELEASE t-7 all right"])
  expect released("t-7") == expected
}

test "a release that's refused is told why" {
  set_up_night_train()
  set_up(["PLATFORM t-7 left 0 9800", "SPEED t-7 1"])
  expect ask("RELEASE t-7 all left") == "ERR moving"
  set_up(["SPEED t-7 0"])
  expect ask("RELEASE t-7 all left") == "ERR no_platform"

  set_up(["PLATFORM t-7 left 0 5000"])
  expect ask("RELEASE t-7 all right") == "ERR wrong_side"
  expect ask("RELEASE t-7 1 left") == "ERR not_a_coach"
  expect ask("RELEASE t-7 3 left") == "ERR off_platform"
  expect ask("RELEASE t-7 {each(Int.min_value(), 0, 5)} left") == "ERR no_such_position"

  set_up(["PLATFORM t-7 left 0 3000"])
  expect ask("RELEASE t-7 all left") == "ERR off_platform"
  expect released("t-7") == ""
}

test "one coach can be released or locked without the others" {
  set_up_night_train()
  set_up(["PLATFORM t-7 left 0 9800", "RELEASE t-7 4 left", "RELEASE t-7 2 left"])
  expect released("t-7") == "sleeper seats"
  set_up(["LOCK t-7 4"])
  expect released("t-7") == "sleeper"
}

test "nothing moves the train or its platform while a door is released" {
  set_up_night_train()
  set_up(["LOCO vectron 1900 80000", "PLATFORM t-7 left 0 9800", "RELEASE t-7 3 left"])
  line = each(
    "SPEED t-7 1",
    "PLATFORM t-7 right 0 9800",
    "SPLIT t-7 1",
    "COUPLE t-7 rear t-8 front",
    "COUPLE t-8 rear t-7 front",
  )
  expect ask(line) == "ERR doors_released"
  set_up(["LOCK t-7 all", line])
}

// ## Destinations

test "each coach is listed under its destination, at its present position" {
  set_up_night_train()
  expect ask_lines("DESTINATIONS t-7")
    == ["OK 2", "Zürich 2:sleeper 4:seats", "Venezia 3:couchette"]

  set_up(["REVERSE t-7", "ROUTE t-8 1 Venezia"])
  expect ask_lines("DESTINATIONS t-8")
    == ["OK 2", "Venezia 1:seats 2:couchette", "Zürich 3:sleeper"]

  set_up(["SPLIT t-8 2", "ROUTE t-9 all Kraków"])
  expect ask_lines("DESTINATIONS t-9") == ["OK 1", "Kraków 1:seats 2:couchette"]
  expect ask_lines("DESTINATIONS t-10") == ["OK 1", "Zürich 1:sleeper"]
}

test "a locomotive has no destination" {
  set_up(["LOCO taurus 2000 60000", "ROUTE t-1 all Wien"])
  expect ask("ROUTE t-1 1 Wien") == "ERR not_a_coach"
  expect ask("DESTINATIONS t-1") == "OK 0"
}

// ## Power

// Returns one of the numbers in the power report, for each coach.
fn readings(id: Str, key: Str) -> List<Int> {
  ask("POWER {id}").words().filter_map(word => word.strip_prefix("{key}=")?.to_int())
}

test "when power is short, every heater is cut by the same fraction" {
  set_up_night_train()
  expect heading("POWER t-7") == "OK 3 supply=60000 wanted=81000 used=60000"
  expect readings("t-7", "essentials") == [2000, 2000, 2000]
  expect readings("t-7", "heating") == [21600, 14400, 18000]
}

test "switching one heater off leaves more for the others" {
  set_up_night_train()
  set_up(["REVERSE t-7", "HEAT t-8 3 off"])
  expect heading("POWER t-8") == "OK 3 supply=60000 wanted=51000 used=51000"
  expect readings("t-8", "heating") == [25000, 20000, 0]
  expect ask_lines("POWER t-8")[3].starts_with("3 sleeper heater=off")
}

test "a portion has only its own locomotive's power, and the essentials come first" {
  set_up_night_train()
  set_up(["SPLIT t-7 2"])
  expect readings("t-8", "heating") == [30000]
  expect heading("POWER t-9") == "OK 2 supply=0 wanted=49000 used=0"

  set_up(["LOCO shunter 1000 3001", "COUPLE t-9 rear t-10 front"])
  expect readings("t-11", "essentials") == [1500, 1500]
  expect readings("t-11", "heating") == [0, 0]
}

test "the strongest of two locomotives feeds the train" {
  set_up_night_train()
  (second, expected) = each((50000, 60000), (60000, 60000), (70000, 70000))
  set_up(["LOCO vectron 1900 {second}", "COUPLE t-7 rear t-8 front"])
  expect heading("POWER t-9").starts_with("OK 3 supply={expected} ")
}

// ## Batteries

test "a coach without a locomotive runs its battery down until it's flat" {
  set_up_night_train()
  set_up(["SPLIT t-7 2", "ADVANCE 90"])
  expect readings("t-8", "battery") == [10000]
  expect readings("t-9", "battery") == [7000, 7000]

  set_up(["ADVANCE 1440"])
  expect readings("t-9", "battery") == [0, 0]
}

test "a battery makes up only what a weak locomotive lacks" {
  set_up(["LOCO shunter 1000 1500", "COACH sleeper 2600 Wien 30000 10000"])
  set_up(["COUPLE t-1 rear t-2 front", "ADVANCE 60"])
  expect readings("t-3", "battery") == [9500]
}

test "batteries charge from what the heaters leave, and stop when they're full" {
  set_up_night_train()
  set_up(["SPLIT t-7 2", "ADVANCE 180", "COUPLE t-8 rear t-9 front", "ADVANCE 60"])
  expect readings("t-10", "battery") == [10000, 4000, 4000]

  set_up(["HEAT t-10 4 off", "ADVANCE 60"])
  expect ask_lines("POWER t-10") == [
    "OK 3 supply=60000 wanted=66000 used=60000",
    "2 sleeper heater=on essentials=2000 heating=30000 charging=0 battery=10000 capacity=10000",
    "3 couchette heater=on essentials=2000 heating=20000 charging=2000 battery=6000 capacity=10000",
    "4 seats heater=off essentials=2000 heating=0 charging=2000 battery=6000 capacity=10000",
  ]

  set_up(["HEAT t-10 all off", "ADVANCE 12"])
  expect readings("t-10", "battery") == [10000, 7000, 7000]

  set_up(["ADVANCE 1440"])
  expect readings("t-10", "battery") == [10000, 10000, 10000]
  expect readings("t-10", "charging") == [0, 0, 0]
}

// ## Faults

// Plays a conversation in a yard of its own, where demo-5 is a locomotive, a sleeper and a
// couchette that faces backward. A request is marked ">", and gets "OK" unless a reply follows it.
fn play(conversation: Str) {
  with SharedYard = shared_state.new(Yard("demo")) {
    set_up([
      "LOCO taurus 1928 44000",
      "COACH sleeper 2640 Zürich 30000 10000",
      "COACH couchette 2640 Venezia 20000 10000",
      "COUPLE demo-1 rear demo-2 front",
      "COUPLE demo-4 rear demo-3 rear",
    ])
    for exchange in conversation.trim_prefix(">").split('>') {
      (request, reply) = exchange.trim().cut('\n')
      expect (request, ask(request)) == (request, reply else "OK")
    }
  }
}

test "a failed heater leaves its power to the other coach" {
  play("""
    > FAULT sleeper heater
    > POWER demo-5
    OK 2 supply=44000 wanted=24000 used=24000
    2 sleeper heater=on essentials=2000 heating=0 charging=0 battery=10000 capacity=10000
    3 couchette heater=on essentials=2000 heating=20000 charging=0 battery=10000 capacity=10000
    """)
}

test "a failed heater's switch can be set, and counts again after the repair" {
  set_up_night_train()
  set_up(["HEAT t-7 2 off", "FAULT sleeper heater", "FAULT seats heater"])
  set_up(["HEAT t-7 2 on", "HEAT t-7 4 off"])
  expect readings("t-7", "heating") == [0, 20000, 0]
  set_up(["REPAIR sleeper heater", "REPAIR seats heater"])
  expect readings("t-7", "heating") == [30000, 20000, 0]
}

test "a locomotive fails at speed, and an isolated battery neither drains nor charges" {
  play("""
    > SPEED demo-5 160
    > FAULT taurus supply
    > ADVANCE 30
    > FAULT sleeper battery
    > ADVANCE 60
    > REPAIR taurus supply
    > HEAT demo-5 all off
    > POWER demo-5
    OK 2 supply=44000 wanted=9000 used=9000
    2 sleeper heater=off essentials=2000 heating=0 charging=0 battery=9000 capacity=10000
    3 couchette heater=off essentials=2000 heating=0 charging=5000 battery=7000 capacity=10000
    """)
}

test "a door that fails locks, and stays locked after its repair" {
  play("""
    > PLATFORM demo-5 left -1000 8000
    > RELEASE demo-5 all left
    > FAULT couchette door-left
    > FAULT sleeper door-left
    > REPAIR sleeper door-left
    > DOORS demo-5
    OK 2
    2 sleeper alongside=yes released=none own_side=none
    3 couchette alongside=yes released=left own_side=right
    """)
}

test "a failed door counts only if its coach is alongside" {
  play("""
    > PLATFORM demo-5 left 0 5000
    > FAULT couchette door-right
    > RELEASE demo-5 3 left
    ERR off_platform
    > RELEASE demo-5 all left
    > FAULT sleeper door-left
    > RELEASE demo-5 all right
    ERR wrong_side
    > RELEASE demo-5 all left
    ERR door_fault
    > SPEED demo-5 80
    """)
}

test "a release names the failed doors, in order, and opens the others" {
  set_up_night_train()
  set_up(["FAULT seats door-left", "FAULT couchette door-right", "FAULT sleeper door-right"])
  set_up(["PLATFORM t-7 left 0 9800"])
  expect ask("RELEASE t-7 2 left") == "OK"
  expect ask("RELEASE t-7 all left") == "OK failed=3,4"
  expect released("t-7") == "sleeper"

  set_up(["REVERSE t-7", "REPAIR couchette door-right"])
  expect ask("RELEASE t-8 all right") == "OK failed=1"
  expect released("t-8") == "couchette sleeper"
}

test "repairing a sound door leaves it released" {
  set_up_night_train()
  set_up(["PLATFORM t-7 left 0 9800", "RELEASE t-7 2 left", "REPAIR sleeper door-left"])
  expect released("t-7") == "sleeper"
}

test "a failed door in a backward coach stays locked, and follows a reversal" {
  play("""
    > PLATFORM demo-5 left -1000 8000
    > FAULT couchette door-right
    > RELEASE demo-5 3 left
    ERR door_fault
    > RELEASE demo-5 all left
    OK failed=3
    > DOORS demo-5
    OK 2
    2 sleeper alongside=yes released=left own_side=left
    3 couchette alongside=yes released=none own_side=none
    > REVERSE demo-5
    OK demo-6
    > FAULTS demo-6
    OK 1
    1 couchette door-right side=right
    > FAULTS demo-5
    ERR stale
    """)
}

test "a refused fault, and the repair of a sound part, change nothing" {
  play("""
    > FAULT nobody wheel
    ERR bad_value
    > FAULT nobody heater
    ERR no_such_vehicle
    > FAULT taurus heater
    ERR no_such_part
    > REPAIR sleeper supply
    ERR no_such_part
    > REPAIR sleeper heater
    > FAULTS demo-5
    OK 0
    """)
}

test "a weaker locomotive takes over from a failed one, and behind a broken line" {
  play("""
    > LOCO vectron 1898 12000
    OK demo-6
    > COUPLE demo-5 rear demo-6 front
    OK demo-7
    > FAULT taurus supply
    > POWER demo-7
    OK 2 supply=12000 wanted=54000 used=12000
    2 sleeper heater=on essentials=2000 heating=4800 charging=0 battery=10000 capacity=10000
    3 couchette heater=on essentials=2000 heating=3200 charging=0 battery=10000 capacity=10000
    > REPAIR taurus supply
    > FAULT sleeper line
    > ADVANCE 90
    > POWER demo-7
    OK 2 supply=56000 wanted=59000 used=12000
    2 sleeper heater=on essentials=0 heating=0 charging=0 battery=7000 capacity=10000
    3 couchette heater=on essentials=2000 heating=10000 charging=0 battery=10000 capacity=10000
    """)
}

test "faults are listed in order, once each, and stay with their vehicles at a split" {
  play("""
    > FAULT couchette line
    > FAULT couchette door-left
    > FAULT couchette line
    > FAULT taurus supply
    > FAULTS demo-5
    OK 3
    1 taurus supply
    3 couchette door-left side=right
    3 couchette line
    > SPLIT demo-5 2
    OK demo-6 demo-7
    > FAULTS demo-7
    OK 2
    1 couchette door-left side=right
    1 couchette line
    """)
}

test "a locomotive whose line is broken feeds nobody, and one with a failed supply passes power on" {
  set_up_night_train()
  set_up(["LOCO vectron 1900 3000", "COUPLE t-7 front t-8 rear"])
  (faults, supply, used) = each(
    (["FAULT taurus supply", "REPAIR taurus line"], 3000, 3000),
    (["FAULT taurus line", "REPAIR taurus supply"], 3000, 0),
    (["FAULT taurus line", "FAULT vectron line"], 0, 0),
    (["FAULT taurus line", "REPAIR taurus line"], 60000, 60000),
  )
  set_up(faults)
  expect heading("POWER t-9") == "OK 3 supply={supply} wanted=81000 used={used}"
}

test "a coach behind a broken line goes cold, while one ahead of it charges" {
  set_up_night_train()
  set_up(["FAULT taurus line", "ADVANCE 60", "REPAIR taurus line", "FAULT couchette line"])
  expect readings("t-7", "heating") == [30000, 0, 0]
  expect readings("t-7", "charging") == [5000, 0, 0]
  set_up(["HEAT t-7 3 off", "ADVANCE 12"])
  expect readings("t-7", "battery") == [9000, 7600, 7600]
}

// ## Turning a vehicle

test "a coach is turned and turned back, and each turn gives a new id" {
  play("""
    > TURN demo-5 2
    OK demo-6
    > TRAIN demo-6
    OK 3 length=7208 speed=0 platform=none
    1 taurus kind=loco facing=forward length=1928
    2 sleeper kind=coach facing=backward length=2640
    3 couchette kind=coach facing=backward length=2640
    > TURN demo-6 2
    OK demo-7
    > TRAIN demo-7
    OK 3 length=7208 speed=0 platform=none
    1 taurus kind=loco facing=forward length=1928
    2 sleeper kind=coach facing=forward length=2640
    3 couchette kind=coach facing=backward length=2640
    > TRAIN demo-5
    ERR stale
    > FIND sleeper
    OK demo-7
    """)
}

test "a turned coach's failed door is on the train's other side" {
  play("""
    > PLATFORM demo-5 left -1000 8000
    > FAULT couchette door-right
    > RELEASE demo-5 3 left
    ERR door_fault
    > TURN demo-5 3
    OK demo-6
    > FAULTS demo-6
    OK 1
    3 couchette door-right side=right
    > RELEASE demo-6 all left
    > DOORS demo-6
    OK 2
    2 sleeper alongside=yes released=left own_side=left
    3 couchette alongside=yes released=left own_side=left
    """)
}

test "the locomotive is turned during a stop, and the coaches are as they were" {
  play("""
    > PLATFORM demo-5 left 0 5000
    > RELEASE demo-5 all left
    > TURN demo-5 1
    OK demo-6
    > TRAIN demo-6
    OK 3 length=7208 speed=0 platform=left,0,5000
    1 taurus kind=loco facing=backward length=1928
    2 sleeper kind=coach facing=forward length=2640
    3 couchette kind=coach facing=backward length=2640
    > DOORS demo-6
    OK 2
    2 sleeper alongside=yes released=left own_side=left
    3 couchette alongside=no released=none own_side=none
    """)
}

test "a turned coach keeps its destination, heating, battery and broken line" {
  play("""
    > ROUTE demo-5 3 Milano
    > HEAT demo-5 3 off
    > FAULT couchette line
    > ADVANCE 90
    > TURN demo-5 3
    OK demo-6
    > DESTINATIONS demo-6
    OK 2
    Zürich 2:sleeper
    Milano 3:couchette
    > POWER demo-6
    OK 2 supply=44000 wanted=39000 used=32000
    2 sleeper heater=on essentials=2000 heating=30000 charging=0 battery=10000 capacity=10000
    3 couchette heater=off essentials=0 heating=0 charging=0 battery=7000 capacity=10000
    """)
}

test "turning a coach on its own leaves the platform's side and distances alone" {
  play("""
    > COACH diner 2640 Wien 10000 10000
    OK demo-6
    > PLATFORM demo-6 right -500 9000
    > TURN demo-6 1
    OK demo-7
    > TRAIN demo-7
    OK 1 length=2640 speed=0 platform=right,-500,9000
    1 diner kind=coach facing=backward length=2640
    """)
}

test "a turn's refusals come in order, and use up no id" {
  play("""
    > TURN demo-5
    ERR arguments
    > TURN demo-4 all
    ERR bad_value
    > TURN demo-4 9
    ERR stale
    > SPEED demo-5 80
    > TURN demo-5 9
    ERR moving
    > SPEED demo-5 0
    > TURN demo-5 0
    ERR no_such_position
    > TURN demo-5 4
    ERR no_such_position
    > TURN demo-5 3
    OK demo-6
    """)
}

test "a coach isn't turned until its own door is locked, though others may stay released" {
  play("""
    > PLATFORM demo-5 left -1000 8000
    > RELEASE demo-5 all left
    > TURN demo-5 4
    ERR no_such_position
    > TURN demo-5 3
    ERR doors_released
    > DOORS demo-5
    OK 2
    2 sleeper alongside=yes released=left own_side=left
    3 couchette alongside=yes released=left own_side=right
    > LOCK demo-5 3
    > TURN demo-5 3
    OK demo-6
    > DOORS demo-6
    OK 2
    2 sleeper alongside=yes released=left own_side=left
    3 couchette alongside=yes released=none own_side=none
    """)
}

test "a failed door that's turned to the platform stays locked" {
  play("""
    > PLATFORM demo-5 left -1000 8000
    > FAULT sleeper door-right
    > TURN demo-5 2
    OK demo-6
    > RELEASE demo-6 all left
    OK failed=2
    """)
}

test "no vehicle is turned at a position that's far out of range" {
  set_up_night_train()
  expect ask("TURN t-7 {each(Int.min_value(), -1, Int.max_value())}") == "ERR no_such_position"
}

// ## Everything together

test "every reply and report agrees with a model that sees the yard from the ground" (seed: u64) {
  var model = Model(seed)
  for _ in 0..125 {
    command = model.step()
    for exchange in [command] + model.reports() {
      expect (exchange.request, ask(exchange.request)) == (exchange.request, exchange.reply)
    }
  }
}
