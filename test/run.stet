// Tries the built server, for what a simulation can't show: real sockets and the largest sizes.
import ./harness { Caller, with_server }

fn main() {
  with_server(() => {
    var crew = Crew { caller: Caller() }
    vehicles = crew.fill_yard()
    train = crew.reverse(crew.couple_all(vehicles))
    crew.stop_at_platform(train)
    crew.break_everything(train)
    crew.run_to_next_stop(train)
    portion = crew.remove_rear_half(crew.turn_every_vehicle(train))
    race_to_reverse(portion, "OK {crew.next_id()}")
  })
}

// A caller that counts the ids that have been given out, so it knows which one each reply must
// have.
unique type Crew { caller: Caller, ids_given: Int = 0 }

fn Crew.next_id(edit self) -> Text {
  @ids_given += 1
  "demo-{@ids_given}"
}

// Sends a request that has to make one train, and returns its id.
fn Crew.make_train(edit self, request: Str) -> Text {
  id = @next_id()
  @caller.exchange(request, "OK {id}")
  id
}

// Checks a listing's first line, and reads past its rows.
fn Crew.skip_listing(edit self, request: Str, rows: Int, facts: Str = "") {
  @caller.exchange(request, "OK {rows}{facts}")
  for _ in 0..rows { _ = @caller.next_line() }
}

// Vehicle 1 is the locomotive, and the others are coaches.
fn longest_name(number: Int) -> Text { number.zero_pad(64) }

// Adds a locomotive and 999 coaches, with every value at its limit, and returns their ids.
fn Crew.fill_yard(edit self) -> List<Text> {
  var ids: List<Text> = [@make_train("LOCO {longest_name(1)} 100000 10000000")]
  for number in 2..=1000 {
    request = "COACH {longest_name(number)} 100000 {number.zero_pad(128)} 10000000 10000000"
    ids.push(@make_train(request))
  }

  @caller.exchange("LOCO one-too-many 2000 0", "ERR yard_full")
  @skip_listing("TRAINS", 1000)
  @caller.exchange("ADVANCE 1440")
  ids
}

// Couples the vehicles into one train, and returns its id.
fn Crew.couple_all(edit self, ids: [Text]) -> Text {
  var train = ids[0]
  for coach in ids[1..] { train = @make_train("COUPLE {train} rear {coach} rear") }

  train
}

// Puts the locomotive at the rear, and returns the new id.
fn Crew.reverse(edit self, train: Str) -> Text {
  reversed = @make_train("REVERSE {train}")
  @caller.exchange("FIND {longest_name(1)}", "OK {reversed}")
  reversed
}

// Leaves the train at the longest platform, with its doors released.
fn Crew.stop_at_platform(edit self, train: Str) {
  @caller.exchange("PLATFORM {train} left -100000000 100000000")
  @caller.exchange("RELEASE {train} all left")
  @caller.exchange("HEAT {train} all off")
  @caller.exchange("ADVANCE 1440")
  @caller.exchange("HEAT {train} all on")

  @skip_listing("TRAINS", 1)
  @skip_listing("DOORS {train}", 999)
  @skip_listing("DESTINATIONS {train}", 999)
  @skip_listing("POWER {train}", 999, " supply=10000000 wanted=9991998000 used=9999990")
}

// Gives the train the most sections that it can have, and then every fault. Only the locomotive's
// line is repaired again.
fn Crew.break_everything(edit self, train: Str) {
  for number in 2..=1000 by 2 { @caller.exchange("FAULT {longest_name(number)} line") }

  @caller.exchange("ADVANCE 1440")
  @skip_listing("POWER {train}", 999, " supply=10000000 wanted=9996993000 used=0")

  // The train has been reversed, so coach 2 is at position 999.
  for number in 3..=1000 { @break_coach(number) }
  positions = List.filled_by(998, index => "{index + 1}").join(",")
  @caller.exchange("RELEASE {train} all left", "OK failed={positions}")
  @break_coach(2)
  @caller.exchange("RELEASE {train} all left", "ERR door_fault")

  for part in ["supply", "line"] { @caller.exchange("FAULT {longest_name(1)} {part}") }

  @skip_listing("FAULTS {train}", 4997)
  @caller.exchange("REPAIR {longest_name(1)} line")
  @skip_listing("FAULTS {train}", 4996)
}

fn Crew.break_coach(edit self, number: Int) {
  for part in ["door-left", "door-right", "heater", "battery", "line"] {
    @caller.exchange("FAULT {longest_name(number)} {part}")
  }
}

fn Crew.run_to_next_stop(edit self, train: Str) {
  @caller.exchange("LOCK {train} all")
  @caller.exchange("ROUTE {train} all Wien")
  @caller.exchange("SPEED {train} 1000")
  @caller.exchange("SPEED {train} 0")
  @skip_listing("TRAIN {train}", 1000, " length=100000000 speed=0 platform=none")
}

// Returns the train's last id. It has to keep all of its faults.
fn Crew.turn_every_vehicle(edit self, take train: Text) -> Text {
  for position in 1..=1000 { train = @make_train("TURN {train} {position}") }

  @skip_listing("FAULTS {train}", 4996)
  train
}

// Returns the id of the half that's left.
fn Crew.remove_rear_half(edit self, train: Str) -> Text {
  front = @next_id()
  rear = @next_id()
  @caller.exchange("SPLIT {train} 500", "OK {front} {rear}")
  @caller.exchange("REMOVE {rear}")
  front
}

// A hundred callers reverse the same formation at once, and only one may succeed.
fn race_to_reverse(train: Str, winning_reply: Str) {
  var callers = List<Caller>(), replies = List<Text>()
  for _ in 0..100 { callers.push(Caller()) }
  for caller in callers { caller.send("REVERSE {train}\n") }
  for edit caller in callers { replies.push(caller.next_line()) }

  if replies.filter(reply => reply != "ERR stale") != [winning_reply] {
    panic("the race didn't have exactly one winner")
  }
}
