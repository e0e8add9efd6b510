// How each request is spelled, from the tables in README.md. It calls none of the parser's code.
import ./fault { Part }
import ./formation { Formation }
import ./platform { Side }
import ./protocol { Command, Query, Request }
import ./train { Control, End, Target }

// What a line says, which is all of it but one byte order mark at its very start.
pub spec fn content(line: [u8]) -> [u8] {
  if line.size >= 3 and line[..3] == [0xef, 0xbb, 0xbf] { line[3..] } else { line }
}

pub spec fn is_blank(line: [u8]) -> Bool {
  every byte in content(line) { byte == ' ' or byte == '\t' }
}

pub spec fn spells(line: [u8], request: Request) -> Bool {
  match request {
    :query(query) => spells_query(line.word_list(), query)
    :command(command) => spells_command(line.word_list(), command)
  }
}

spec fn spells_query(words: [[u8]], query: Query) -> Bool {
  match query {
    :trains => has_form(words, "TRAINS", 0)
    :find(name) => has_form(words, "FIND", 1) and words[1] == name
    :train(id) => has_form(words, "TRAIN", 1) and spells_id(words[1], id)
    :doors(id) => has_form(words, "DOORS", 1) and spells_id(words[1], id)
    :destinations(id) => has_form(words, "DESTINATIONS", 1) and spells_id(words[1], id)
    :power(id) => has_form(words, "POWER", 1) and spells_id(words[1], id)
    :faults(id) => has_form(words, "FAULTS", 1) and spells_id(words[1], id)
  }
}

spec fn spells_command(words: [[u8]], command: Command) -> Bool {
  match command {
    :add(name, length, :locomotive(supply)) => has_form(words, "LOCO", 3)
      and words[1] == name
      and parsed_int(words[2]) == length
      and parsed_int(words[3]) == supply
    :add(name, length, :coach(coach)) => has_form(words, "COACH", 5)
      and words[1] == name
      and parsed_int(words[2]) == length
      and words[3] == coach.destination
      and parsed_int(words[4]) == coach.heater
      and parsed_int(words[5]) == coach.battery.capacity
      and coach.battery.charge == coach.battery.capacity * 60
      and coach.heating is :on
    :remove(id) => has_form(words, "REMOVE", 1) and spells_id(words[1], id)
    :couple(id, end, other_id, other_end) => has_form(words, "COUPLE", 4)
      and spells_id(words[1], id)
      and spells_end(words[2], end)
      and spells_id(words[3], other_id)
      and spells_end(words[4], other_end)
    :split(id, position) =>
      has_form(words, "SPLIT", 2) and spells_id(words[1], id) and parsed_int(words[2]) == position
    :reverse(id) => has_form(words, "REVERSE", 1) and spells_id(words[1], id)
    :turn(id, position) =>
      has_form(words, "TURN", 2) and spells_id(words[1], id) and parsed_int(words[2]) == position
    :control(id, control) => spells_control(words, control) and spells_id(words[1], id)
    :set_condition(name, part, condition) => {
      verb = if condition is :failed { "FAULT" } else { "REPAIR" }
      has_form(words, verb, 2) and words[1] == name and spells_part(words[2], part)
    }
    :advance(minutes) => has_form(words, "ADVANCE", 1) and parsed_int(words[1]) == minutes
  }
}

spec fn spells_control(words: [[u8]], control: Control) -> Bool {
  match control {
    :set_speed(speed) => has_form(words, "SPEED", 2) and parsed_int(words[2]) == speed
    :set_platform(platform) => has_form(words, "PLATFORM", 4)
      and spells_side(words[2], platform.side)
      and parsed_int(words[3]) == platform.from
      and parsed_int(words[4]) == platform.to
      and -100_000_000 <= platform.from < platform.to <= 100_000_000
    :release(target, side) => has_form(words, "RELEASE", 3)
      and spells_target(words[2], target)
      and spells_side(words[3], side)
    :lock(target) => has_form(words, "LOCK", 2) and spells_target(words[2], target)
    :route(target, destination) =>
      has_form(words, "ROUTE", 3) and spells_target(words[2], target) and words[3] == destination
    :heat(target, switch) => has_form(words, "HEAT", 3)
      and spells_target(words[2], target)
      and words[3] == if switch is :on { "on" } else { "off" }
  }
}

spec fn has_form(words: [[u8]], verb: [u8], arguments: Size) -> Bool {
  words.size == 1 + arguments and words[0] == verb
}

// An id has just one spelling, which is the one that replies give it.
pub spec fn spells_id(word: [u8], id: Formation) -> Bool { word == "{id}" }

spec fn spells_end(word: [u8], end: End) -> Bool {
  word == if end is :front { "front" } else { "rear" }
}

spec fn spells_side(word: [u8], side: Side) -> Bool {
  word == if side is :left { "left" } else { "right" }
}

pub spec fn spells_part(word: [u8], part: Part) -> Bool {
  match part {
    :door_left => word == "door-left"
    :door_right => word == "door-right"
    :heater => word == "heater"
    :battery => word == "battery"
    :supply => word == "supply"
    :line => word == "line"
  }
}

spec fn spells_target(word: [u8], target: Target) -> Bool {
  match target {
    :all => word == "all"
    :position(position) => parsed_int(word) == position
  }
}

// The reply to a control that was accepted, given the positions whose doors had failed.
pub spec fn spells_control_reply(reply: [u8], failed: [Int]) -> Bool {
  if failed.size == 0 { reply == "OK" } else { reply == "OK failed=" + comma_separated(failed) }
}

spec fn comma_separated(numbers: [Int]) -> [u8] {
  numbers.map(number => signed_decimal(number)).join(",")
}
