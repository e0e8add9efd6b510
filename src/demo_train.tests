// Examples that start from README.md's train, written as its conversations are. That's demo-5,
// which is 7,208 cm long and stands at no platform. Every battery is full, and holds 10,000 Wh.
//
//     1 taurus     1,928 cm  forward   supplies 44,000 W
//     2 sleeper    2,640 cm  forward   heats with 30,000 W  to Zürich
//     3 couchette  2,640 cm  backward  heats with 20,000 W  to Venezia
import shared_state
import ./talk { SharedYard, ask, set_up }
import ./yard { Yard }

with SharedYard = shared_state.new(Yard("demo"))

const readme: Str = embed "../README.md"

// Checks a conversation. A request is marked ">", and gets "OK" unless a reply follows it.
fn converse(conversation: Str) {
  for exchange in conversation.trim_prefix(">").split('>') {
    (request, reply) = exchange.trim().cut('\n')
    expect (request, ask(request)) == (request, reply else "OK")
  }
}

// Makes demo-5, and then checks a conversation.
fn play(conversation: Str) {
  set_up([
    "LOCO taurus 1928 44000",
    "COACH sleeper 2640 Zürich 30000 10000",
    "COACH couchette 2640 Venezia 20000 10000",
    "COUPLE demo-1 rear demo-2 front",
    "COUPLE demo-4 rear demo-3 rear",
  ])
  converse(conversation)
}

// The night makes demo-5 itself.
test "README.md's night runs as shown" {
  rest = readme.cut_text("## A night's run").1 else panic("the section is missing")
  lines = rest.cut_text("\n## ").0.lines()
  converse(lines.filter_map(line => line.strip_prefix("    ")).join("\n"))
}

// ## Requests

test "a number may have a sign or leading zeros, and is shown without them" {
  play("""
    > LOCO vectron +1900 080000
    OK demo-6
    > TURN demo-6 +01
    OK demo-7
    > TRAIN demo-7
    OK 1 length=1900 speed=0 platform=none
    1 vectron kind=loco facing=backward length=1900
    > POWER demo-7
    OK 0 supply=80000 wanted=0 used=0
    """)
}

test "names and destinations that differ only in their capitals are different" {
  play("""
    > COACH Sleeper 2640 zürich 30000 10000
    OK demo-6
    > COUPLE demo-5 rear demo-6 front
    OK demo-7
    > DESTINATIONS demo-7
    OK 3
    Zürich 2:sleeper
    Venezia 3:couchette
    zürich 4:Sleeper
    > FIND SLEEPER
    ERR no_such_vehicle
    """)
}

test "a split's and a release's refusals come in order, and a malformed word comes first" {
  play("""
    > PLATFORM demo-5 left -1000 8000
    > RELEASE demo-5 all left
    > SPLIT demo-5 9
    ERR doors_released
    > LOCK demo-5 all
    > SPEED demo-5 80
    > SPLIT demo-5 9
    ERR moving
    > RELEASE demo-5 9 left
    ERR no_such_position
    > RELEASE demo-5 1 left
    ERR not_a_coach
    > RELEASE demo-4 all up
    ERR bad_value
    """)
}

// ## Doors

test "a locomotive on its own has no door to release, but accepts LOCK and HEAT for all" {
  play("""
    > SPLIT demo-5 1
    OK demo-6 demo-7
    > PLATFORM demo-6 left -1000 8000
    > RELEASE demo-6 all left
    ERR off_platform
    > LOCK demo-6 all
    > HEAT demo-6 all off
    > DOORS demo-6
    OK 0
    """)
}

// ## Batteries

test "a battery's charge is shown rounded down, but no part of a watt-hour is lost" {
  play("""
    > SPLIT demo-5 2
    OK demo-6 demo-7
    > ADVANCE 1
    > POWER demo-7
    OK 1 supply=0 wanted=24000 used=0
    1 couchette heater=on essentials=0 heating=0 charging=0 battery=9966 capacity=10000
    > ADVANCE 2
    > POWER demo-7
    OK 1 supply=0 wanted=27000 used=0
    1 couchette heater=on essentials=0 heating=0 charging=0 battery=9900 capacity=10000
    """)
}

// ## Faults

test "a failed heater leaves its power to the other coach" {
  play("""
    > FAULT sleeper heater
    > POWER demo-5
    OK 2 supply=44000 wanted=24000 used=24000
    2 sleeper heater=on essentials=2000 heating=0 charging=0 battery=10000 capacity=10000
    3 couchette heater=on essentials=2000 heating=20000 charging=0 battery=10000 capacity=10000
    """)
}

test "a locomotive fails at speed, and an isolated battery neither drains nor charges" {
  play("""
    > SPEED demo-5 160
    > FAULT taurus supply
    > ADVANCE 30
    > FAULT sleeper battery
    > ADVANCE 60
    > REPAIR taurus supply
    > HEAT demo-5 all off
    > POWER demo-5
    OK 2 supply=44000 wanted=9000 used=9000
    2 sleeper heater=off essentials=2000 heating=0 charging=0 battery=9000 capacity=10000
    3 couchette heater=off essentials=2000 heating=0 charging=5000 battery=7000 capacity=10000
    """)
}

test "a door that fails locks, and stays locked after its repair" {
  play("""
    > PLATFORM demo-5 left -1000 8000
    > RELEASE demo-5 all left
    > FAULT couchette door-left
    > FAULT sleeper door-left
    > REPAIR sleeper door-left
    > DOORS demo-5
    OK 2
    2 sleeper alongside=yes released=none own_side=none
    3 couchette alongside=yes released=left own_side=right
    """)
}

test "a failed door counts only if its coach is alongside" {
  play("""
    > PLATFORM demo-5 left 0 5000
    > FAULT couchette door-right
    > RELEASE demo-5 3 left
    ERR off_platform
    > RELEASE demo-5 all left
    > FAULT sleeper door-left
    > RELEASE demo-5 all right
    ERR wrong_side
    > RELEASE demo-5 all left
    ERR door_fault
    > SPEED demo-5 80
    """)
}

test "a failed door in a backward coach stays locked, and follows a reversal" {
  play("""
    > PLATFORM demo-5 left -1000 8000
    > FAULT couchette door-right
    > RELEASE demo-5 3 left
    ERR door_fault
    > RELEASE demo-5 all left
    OK failed=3
    > DOORS demo-5
    OK 2
    2 sleeper alongside=yes released=left own_side=left
    3 couchette alongside=yes released=none own_side=none
    > REVERSE demo-5
    OK demo-6
    > FAULTS demo-6
    OK 1
    1 couchette door-right side=right
    > FAULTS demo-5
    ERR stale
    """)
}

test "a refused fault, and the repair of a sound part, change nothing" {
  play("""
    > FAULT nobody wheel
    ERR bad_value
    > FAULT nobody heater
    ERR no_such_vehicle
    > FAULT taurus heater
    ERR no_such_part
    > REPAIR sleeper supply
    ERR no_such_part
    > REPAIR sleeper heater
    > FAULTS demo-5
    OK 0
    """)
}

test "a weaker locomotive takes over from a failed one, and behind a broken line" {
  play("""
    > LOCO vectron 1898 12000
    OK demo-6
    > COUPLE demo-5 rear demo-6 front
    OK demo-7
    > FAULT taurus supply
    > POWER demo-7
    OK 2 supply=12000 wanted=54000 used=12000
    2 sleeper heater=on essentials=2000 heating=4800 charging=0 battery=10000 capacity=10000
    3 couchette heater=on essentials=2000 heating=3200 charging=0 battery=10000 capacity=10000
    > REPAIR taurus supply
    > FAULT sleeper line
    > ADVANCE 90
    > POWER demo-7
    OK 2 supply=56000 wanted=59000 used=12000
    2 sleeper heater=on essentials=0 heating=0 charging=0 battery=7000 capacity=10000
    3 couchette heater=on essentials=2000 heating=10000 charging=0 battery=10000 capacity=10000
    """)
}

test "faults are listed in order, once each, and stay with their vehicles at a split" {
  play("""
    > FAULT couchette line
    > FAULT couchette door-left
    > FAULT couchette line
    > FAULT taurus supply
    > FAULTS demo-5
    OK 3
    1 taurus supply
    3 couchette door-left side=right
    3 couchette line
    > SPLIT demo-5 2
    OK demo-6 demo-7
    > FAULTS demo-7
    OK 2
    1 couchette door-left side=right
    1 couchette line
    """)
}

test "a moving train can be removed, and a new coach that takes a name from it is sound" {
  play("""
    > FAULT sleeper heater
    > SPEED demo-5 160
    > REMOVE demo-5
    > COACH sleeper 2640 Wien 30000 10000
    OK demo-6
    > FAULTS demo-6
    OK 0
    """)
}

test "a coach with no locomotive, a broken line and a flat battery still moves and releases" {
  play("""
    > SPLIT demo-5 2
    OK demo-6 demo-7
    > FAULT couchette line
    > ADVANCE 300
    > POWER demo-7
    OK 1 supply=0 wanted=27000 used=0
    1 couchette heater=on essentials=0 heating=0 charging=0 battery=0 capacity=10000
    > SPEED demo-7 20
    > SPEED demo-7 0
    > PLATFORM demo-7 left 0 2640
    > RELEASE demo-7 1 left
    > DOORS demo-7
    OK 1
    1 couchette alongside=yes released=left own_side=right
    """)
}

// ## Turning a vehicle

test "a coach is turned and turned back, and each turn gives a new id" {
  play("""
    > TURN demo-5 2
    OK demo-6
    > TRAIN demo-6
    OK 3 length=7208 speed=0 platform=none
    1 taurus kind=loco facing=forward length=1928
    2 sleeper kind=coach facing=backward length=2640
    3 couchette kind=coach facing=backward length=2640
    > TURN demo-6 2
    OK demo-7
    > TRAIN demo-7
    OK 3 length=7208 speed=0 platform=none
    1 taurus kind=loco facing=forward length=1928
    2 sleeper kind=coach facing=forward length=2640
    3 couchette kind=coach facing=backward length=2640
    > TRAIN demo-5
    ERR stale
    > FIND sleeper
    OK demo-7
    """)
}

test "a turned coach's failed door is on the train's other side" {
  play("""
    > PLATFORM demo-5 left -1000 8000
    > FAULT couchette door-right
    > RELEASE demo-5 3 left
    ERR door_fault
    > TURN demo-5 3
    OK demo-6
    > FAULTS demo-6
    OK 1
    3 couchette door-right side=right
    > RELEASE demo-6 all left
    > DOORS demo-6
    OK 2
    2 sleeper alongside=yes released=left own_side=left
    3 couchette alongside=yes released=left own_side=left
    """)
}

test "the locomotive is turned during a stop, and the coaches are as they were" {
  play("""
    > PLATFORM demo-5 left 0 5000
    > RELEASE demo-5 all left
    > TURN demo-5 1
    OK demo-6
    > TRAIN demo-6
    OK 3 length=7208 speed=0 platform=left,0,5000
    1 taurus kind=loco facing=backward length=1928
    2 sleeper kind=coach facing=forward length=2640
    3 couchette kind=coach facing=backward length=2640
    > DOORS demo-6
    OK 2
    2 sleeper alongside=yes released=left own_side=left
    3 couchette alongside=no released=none own_side=none
    """)
}

test "a turned coach keeps its destination, heating, battery and broken line" {
  play("""
    > ROUTE demo-5 3 Milano
    > HEAT demo-5 3 off
    > FAULT couchette line
    > ADVANCE 90
    > TURN demo-5 3
    OK demo-6
    > DESTINATIONS demo-6
    OK 2
    Zürich 2:sleeper
    Milano 3:couchette
    > POWER demo-6
    OK 2 supply=44000 wanted=39000 used=32000
    2 sleeper heater=on essentials=2000 heating=30000 charging=0 battery=10000 capacity=10000
    3 couchette heater=off essentials=0 heating=0 charging=0 battery=7000 capacity=10000
    """)
}

test "turning a coach on its own leaves the platform's side and distances alone" {
  play("""
    > COACH diner 2640 Wien 10000 10000
    OK demo-6
    > PLATFORM demo-6 right -500 9000
    > TURN demo-6 1
    OK demo-7
    > TRAIN demo-7
    OK 1 length=2640 speed=0 platform=right,-500,9000
    1 diner kind=coach facing=backward length=2640
    """)
}

test "a turn's refusals come in order, and use up no id" {
  play("""
    > TURN demo-5
    ERR arguments
    > TURN demo-4 all
    ERR bad_value
    > TURN demo-4 9
    ERR stale
    > SPEED demo-5 80
    > TURN demo-5 9
    ERR moving
    > SPEED demo-5 0
    > TURN demo-5 0
    ERR no_such_position
    > TURN demo-5 4
    ERR no_such_position
    > TURN demo-5 3
    OK demo-6
    """)
}

test "a coach isn't turned until its own door is locked, though others may stay released" {
  play("""
    > PLATFORM demo-5 left -1000 8000
    > RELEASE demo-5 all left
    > TURN demo-5 4
    ERR no_such_position
    > TURN demo-5 3
    ERR doors_released
    > DOORS demo-5
    OK 2
    2 sleeper alongside=yes released=left own_side=left
    3 couchette alongside=yes released=left own_side=right
    > LOCK demo-5 3
    > TURN demo-5 3
    OK demo-6
    > DOORS demo-6
    OK 2
    2 sleeper alongside=yes released=left own_side=left
    3 couchette alongside=yes released=none own_side=none
    """)
}

test "a failed door that's turned to the platform stays locked" {
  play("""
    > PLATFORM demo-5 left -1000 8000
    > FAULT sleeper door-right
    > TURN demo-5 2
    OK demo-6
    > RELEASE demo-6 all left
    OK failed=2
    """)
}
