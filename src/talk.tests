// Examples of each request, from the line that's sent to the reply that comes back.

with SharedYard = shared_state.new(Yard("t"))

fn ask(line: Str) -> Text {
  respond(line) catch refusal { "ERR {refusal.name}" }
}

fn ask_lines(line: Str) -> List<Text> { ask(line).lines().map(each => "{each}") }

fn set_up(lines: [Str]) {
  for line in lines { expect ask(line).starts_with("OK") }
}

// ## Vehicles

test "a new vehicle is a train of its own" {
  expect ask("TRAINS") == "OK 0"
  expect ask("LOCO taurus 2000 60000") == "OK t-1"
  expect ask("COACH sleeper 2600 Zürich 30000 10000") == "OK t-2"
  expect ask_lines("TRAINS") == ["OK 2", "t-1 taurus", "t-2 sleeper"]
  expect ask("FIND sleeper") == "OK t-2"
  expect ask_lines("TRAIN t-2")
    == ["OK 1 length=2600", "1 sleeper kind=coach facing=forward length=2600"]
}

test "a name is taken until its train is removed, and an id is never used again" {
  set_up(["LOCO taurus 2000 60000"])
  expect ask("COACH taurus 2600 Wien 30000 10000") == "ERR name_taken"
  expect ask("REMOVE t-1") == "OK"
  expect ask("FIND taurus") == "ERR no_such_vehicle"
  expect ask("LOCO taurus 2000 60000") == "OK t-2"
  expect ask(each("TRAIN t-1", "REMOVE t-1", "TRAIN t-3", "TRAIN other-2")) == "ERR stale"
}

test "a malformed request is told what's wrong" {
  for (line, refusal) in [
    ("", "unknown"),
    ("trains", "unknown"),
    ("TRAINS t-1", "arguments"),
    ("LOCO taurus 2000", "arguments"),
    ("LOCO tau=rus 2000 1", "bad_value"),
    ("LOCO taurus 0 1", "bad_value"),
    ("LOCO taurus 100001 1", "bad_value"),
    ("LOCO taurus 2000 -1", "bad_value"),
    ("LOCO taurus 2000 99999999999999999999", "bad_value"),
    ("COACH sleeper 2600 Wien 10000001 1", "bad_value"),
    ("COACH sleeper 2600 Wien 1 0", "bad_value"),
    ("COACH sleeper 2600 Wi\u{1b}en 1 1", "bad_value"),
    ("COACH sleeper 2600 Wi\u{2028}en 1 1", "bad_value"),
    ("COACH sleeper 2600 Wi\u{a0}en 1 1", "bad_value"),
    ("TRAIN 1", "bad_value"),
  ] {
    expect (line, ask(line)) == (line, "ERR {refusal}")
  }
}
