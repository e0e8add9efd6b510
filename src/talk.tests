// Examples of each request, from the line that's sent to the reply that comes back. There's a file
// for each scene that they start from:
// - demo_train.tests starts from README.md's train of three vehicles. Add a new example there,
//   unless it needs one of the other two.
// - long_train.tests starts from a train with three coaches.
// - This file starts from an empty yard, and has the helpers that ask for a reply and read it.
import ./model { Model }

with SharedYard = shared_state.new(Yard("t"))

pub fn ask(line: Str) -> Text {
  respond(line) catch refusal { "ERR {refusal.name}" }
}

pub fn ask_lines(line: Str) -> List<Text> { ask(line).lines().map(each => "{each}") }

// Returns a reply's first line.
pub fn heading(line: Str) -> Text { ask_lines(line)[0] }

// Returns one of the numbers in the power report, for each coach.
pub fn readings(id: Str, key: Str) -> List<Int> {
  ask("POWER {id}").words().filter_map(word => word.strip_prefix("{key}=")?.to_int())
}

// Sends requests that all have to be accepted.
pub fn set_up(lines: [Str]) {
  for line in lines { expect ask(line).starts_with("OK") }
}

// ## Vehicles and ids

test "a new vehicle is a train of its own" {
  expect ask("TRAINS") == "OK 0"
  expect ask("LOCO taurus 2000 60000") == "OK t-1"
  expect ask("COACH sleeper 2600 Zürich 30000 10000") == "OK t-2"
  expect ask_lines("TRAINS") == ["OK 2", "t-1 taurus", "t-2 sleeper"]
  expect ask("FIND sleeper") == "OK t-2"
  expect ask_lines("TRAIN t-2")
    == ["OK 1 length=2600 speed=0 platform=none", "1 sleeper kind=coach facing=forward length=2600"]
}

test "a name is taken until its train is removed, and an id is never used again" {
  set_up(["LOCO taurus 2000 60000"])
  expect ask("COACH taurus 2600 Wien 30000 10000") == "ERR name_taken"
  expect ask("REMOVE t-1") == "OK"
  expect ask("FIND taurus") == "ERR no_such_vehicle"
  expect ask("LOCO taurus 2000 60000") == "OK t-2"
  expect ask(each("TRAIN t-1", "REMOVE t-1", "TRAIN t-3", "TRAIN other-2")) == "ERR stale"
}

test "an id stays retired after the yard has been empty" {
  set_up(["LOCO taurus 1928 44000", "REMOVE t-1", "ADVANCE 1"])
  expect ask("LOCO vectron 1900 80000") == "OK t-2"
  expect ask("SPEED t-1 80") == "ERR stale"
}

test "an id with a padded number doesn't reach the train" {
  set_up(["LOCO taurus 2000 60000"])
  expect ask(each("REMOVE t-01", "TRAIN t-0001")) == "ERR bad_value"
  expect ask("FIND taurus") == "OK t-1"
}

// ## Malformed requests

test "a malformed request is told what's wrong" {
  for (line, refusal) in [
    ("# tidy up", "unknown"),
    ("trains", "unknown"),
    ("TRAINS t-1", "arguments"),
    ("LOCO taurus 2000", "arguments"),
    ("LOCO tau=rus 2000 1", "bad_value"),
    ("LOCO taurus 0 1", "bad_value"),
    ("LOCO taurus 100001 1", "bad_value"),
    ("LOCO taurus 2000 -1", "bad_value"),
    ("LOCO taurus 2000 99999999999999999999", "bad_value"),
    ("COACH sleeper 2600 Wien 10000001 1", "bad_value"),
    ("COACH sleeper 2600 Wien 1 0", "bad_value"),
    ("COACH sleeper 2600 Wi\u{1b}en 1 1", "bad_value"),
    ("COACH sleeper 2600 Wi\u{2028}en 1 1", "bad_value"),
    ("COACH sleeper 2600 Wi\u{a0}en 1 1", "bad_value"),
    ("TRAIN 1", "bad_value"),
    ("COUPLE t-1 middle t-2 front", "bad_value"),
    ("SPEED t-1 -1", "bad_value"),
    ("PLATFORM t-1 both 0 100", "bad_value"),
    ("PLATFORM t-1 left 100 100", "bad_value"),
    ("PLATFORM t-1 left -100000001 0", "bad_value"),
    ("RELEASE t-1 left", "arguments"),
    ("RELEASE t-1 left all", "bad_value"),
    ("HEAT t-1 all warm", "bad_value"),
    ("FAULT sleeper", "arguments"),
    ("FAULT slee=per heater", "bad_value"),
    ("REPAIR sleeper Heater", "bad_value"),
    ("ADVANCE 0", "bad_value"),
    ("ADVANCE 1441", "bad_value"),
  ] {
    expect (line, ask(line)) == (line, "ERR {refusal}")
  }
}

test "a line that isn't UTF-8 isn't a request" {
  expect respond(concat(["FIND tau", [0xff]])) fails :unknown
}

test "every verb is still known when it has too many words" {
  verbs = "LOCO COACH REMOVE COUPLE SPLIT REVERSE SPEED PLATFORM RELEASE LOCK HEAT ROUTE ADVANCE"
    + " FAULT REPAIR FIND TRAINS TRAIN DOORS POWER DESTINATIONS FAULTS TURN"
  for verb in verbs.words() {
    expect (verb, ask("{verb} 1 2 3 4 5 6")) == (verb, "ERR arguments")
  }
}

// The parser's claims take these limits from the types, so they wouldn't notice if one moved.
test "a value is accepted at its limit, and refused just past it" {
  set_up(["COACH sleeper 2600 Wien 30000 10000"])
  (line, limit, past) = each(
    ("LOCO ? 1 0", "a".repeat(64), "a".repeat(65)),
    ("LOCO taurus ? 0", "100000", "100001"),
    ("LOCO taurus 1 ?", "10000000", "10000001"),
    ("COACH seats 1 Wien 0 ?", "10000000", "10000001"),
    ("ROUTE t-1 1 ?", "ü".repeat(64), "ü".repeat(64) + "a"),
    ("SPEED t-1 ?", "1000", "1001"),
    ("ADVANCE ?", "1440", "1441"),
  )
  expect ask(line.replace("?", past)) == "ERR bad_value"
  set_up([line.replace("?", limit)])
}

// ## Trains of one or two vehicles

test "a reversal or a split can show a platform's end beyond what may be sent" {
  set_up(["COACH sleeper 2640 Wien 30000 10000", "PLATFORM t-1 left -100000000 100000000"])
  expect ask("REVERSE t-1") == "OK t-2"
  expect ask_lines("TRAIN t-2") == [
    "OK 1 length=2640 speed=0 platform=right,-99997360,100002640",
    "1 sleeper kind=coach facing=backward length=2640",
  ]
  expect ask("PLATFORM t-2 right -99997360 100002640") == "ERR bad_value"

  set_up(["LOCO taurus 1928 44000", "COUPLE t-2 rear t-3 front"])
  set_up(["PLATFORM t-4 left -100000000 100000000", "SPLIT t-4 1"])
  expect heading("TRAIN t-6") == "OK 1 length=1928 speed=0 platform=left,-100002640,99997360"
}

test "a locomotive has no destination" {
  set_up(["LOCO taurus 2000 60000", "ROUTE t-1 all Wien"])
  expect ask("ROUTE t-1 1 Wien") == "ERR not_a_coach"
  expect ask("DESTINATIONS t-1") == "OK 0"
}

test "a battery makes up only what a weak locomotive lacks" {
  set_up(["LOCO shunter 1000 1500", "COACH sleeper 2600 Wien 30000 10000"])
  set_up(["COUPLE t-1 rear t-2 front", "ADVANCE 60"])
  expect readings("t-3", "battery") == [9500]
}

// ## Everything together

test "every reply and report agrees with a model that sees the yard from the ground" (seed: u64) {
  var model = Model(seed)
  for _ in 0..125 {
    command = model.step()
    for exchange in [command] + model.reports() {
      expect (exchange.request, ask(exchange.request)) == (exchange.request, exchange.reply)
    }
  }
}
