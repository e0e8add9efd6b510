// Parses a line into a request. README.md lists them.
import ./battery { Battery, WattHours }
import ./fault { Condition, Part }
import ./formation { Formation }
import ./platform { Platform, Side }
import ./power { Watts }
import ./protocol_spec { spells, spells_id, spells_part }
import ./refusal { Refusal }
import ./train { Control, End, Speed, Target }
import ./vehicle { Centimeters, Coach, Destination, Kind, Name, Switch }
import ./yard { Minutes }

// How far from the train's front a caller may put a platform's end, which covers the longest train.
type Offset = Int where -100_000_000 <= it <= 100_000_000

const byte_order_mark = "\u{feff}"

// What HTTP allows in a method besides letters and digits (`tchar` in RFC 9110).
const http_method_punctuation = "!#$%&'*+-.^_`|~"

pub type Request = query(Query) | command(Command)

pub type Query =
  | trains
  | find(Name)
  | train(Formation)
  | doors(Formation)
  | destinations(Formation)
  | power(Formation)
  | faults(Formation)

pub type Command =
  | add(name: Name, length: Centimeters, kind: Kind)
  | remove(Formation)
  | couple(id: Formation, end: End, other_id: Formation, other_end: End)
  | split(id: Formation, position: Int)
  | reverse(Formation)
  | turn(id: Formation, position: Int)
  | control(id: Formation, control: Control)
  | set_condition(name: Name, part: Part, condition: Condition)
  | advance(Minutes)

// Removes one byte order mark, if the line begins with one.
pub fn remove_mark(edit line: List<u8>) {
  if line.starts_with(byte_order_mark) { line.remove_range(0, byte_order_mark.size) }
}

pub fn is_blank(text: [u8]) -> Bool { text.all(byte => byte is ' ' | '\t') }

// Whether the line is one that begins an HTTP request, such as "GET / HTTP/1.1". No well-formed
// request of ours has that form.
//
// This has to agree with the listener's own test, which isn't public, or a blank line before a
// script could change its replies. main.tests sends the same lines through both.
pub fn is_http(line: [u8]) -> Bool {
  [method, target, version] = line.cut('\r').0.split(' ').list()[..] else return false
  number = version.strip_prefix("HTTP/") else return false
  method.all(byte => byte.is_letter() or byte.is_digit() or http_method_punctuation.bytes.has(byte))
    and target.all(byte => byte > ' ')
    and number.all(byte => byte.is_digit() or byte == '.')
}

pub fn parse(line: [u8]) -> Request {
  // A line is read as the request that it spells, and is refused only if it spells none.
  claim if succeeds { spells(line, result) }
  claim if fails and line.utf8() is not none {
    every request: Request { not spells(line, request) }
  }

  text = line.utf8() else fail Refusal.unknown
  match text.words().list()[..] {
    ["LOCO", name, length, supply] =>
      :command(:add(parse_name(name), parse_length(length), :locomotive(parse_watts(supply))))
    ["COACH", name, length, destination, heater, capacity] => {
      coach = Coach {
        destination: parse_destination(destination),
        heater: parse_watts(heater),
        battery: Battery(valid(WattHours.of(parse_number(capacity)))),
      }

      :command(:add(parse_name(name), parse_length(length), :coach(coach)))
    }
    ["REMOVE", id] => :command(:remove(parse_id(id)))
    ["COUPLE", id, end, other_id, other_end] =>
      :command(:couple(parse_id(id), parse_end(end), parse_id(other_id), parse_end(other_end)))
    ["SPLIT", id, position] => :command(:split(parse_id(id), parse_number(position)))
    ["REVERSE", id] => :command(:reverse(parse_id(id)))
    ["TURN", id, position] => :command(:turn(parse_id(id), parse_number(position)))
    ["SPEED", id, speed] => to_train(id, :set_speed(valid(Speed.of(parse_number(speed)))))
    ["PLATFORM", id, side, from, to] => to_train(id, :set_platform(parse_platform(side, from, to)))
    ["RELEASE", id, target, side] => to_train(id, :release(parse_target(target), parse_side(side)))
    ["LOCK", id, target] => to_train(id, :lock(parse_target(target)))
    ["ROUTE", id, target, destination] =>
      to_train(id, :route(parse_target(target), parse_destination(destination)))
    ["HEAT", id, target, switch] => to_train(id, :heat(parse_target(target), parse_switch(switch)))
    ["FAULT", name, part] => :command(:set_condition(parse_name(name), parse_part(part), :failed))
    ["REPAIR", name, part] => :command(:set_condition(parse_name(name), parse_part(part), :sound))
    ["ADVANCE", minutes] => :command(:advance(valid(Minutes.of(parse_number(minutes)))))
    ["TRAINS"] => :query(:trains)
    ["FIND", name] => :query(:find(parse_name(name)))
    ["TRAIN", id] => :query(:train(parse_id(id)))
    ["DOORS", id] => :query(:doors(parse_id(id)))
    ["DESTINATIONS", id] => :query(:destinations(parse_id(id)))
    ["POWER", id] => :query(:power(parse_id(id)))
    ["FAULTS", id] => :query(:faults(parse_id(id)))
    [word, ..] if is_verb(word) => fail Refusal.arguments
    else => fail Refusal.unknown
  }
}

fn is_verb(word: Str) -> Bool {
  word is "LOCO" | "COACH" | "REMOVE" | "TRAINS" | "FIND" | "TRAIN" | "COUPLE" | "SPLIT" | "REVERSE"
    | "SPEED" | "PLATFORM" | "RELEASE" | "LOCK" | "DOORS" | "ROUTE" | "DESTINATIONS" | "HEAT"
    | "POWER" | "ADVANCE" | "FAULT" | "REPAIR" | "FAULTS" | "TURN"
}

fn to_train(id: Str, control: Control) -> Request { :command(:control(parse_id(id), control)) }

fn valid<T>(take parsed: T?) -> T { parsed else fail Refusal.bad_value }

fn parse_number(word: Str) -> Int { valid(word.to_int()) }
fn parse_name(word: Str) -> Name { valid(Name.of(word)) }
fn parse_destination(word: Str) -> Destination { valid(Destination.of(word)) }
fn parse_length(word: Str) -> Centimeters { valid(Centimeters.of(parse_number(word))) }
fn parse_watts(word: Str) -> Watts { valid(Watts.of(parse_number(word))) }
fn parse_end(word: Str) -> End { valid(End.from_name(word)) }
fn parse_side(word: Str) -> Side { valid(Side.from_name(word)) }
fn parse_switch(word: Str) -> Switch { valid(Switch.from_name(word)) }
fn parse_offset(word: Str) -> Offset { valid(Offset.of(parse_number(word))) }

fn parse_id(word: Str) -> Formation {
  // Every id that a reply gives is read back as itself, and no other word reaches its train.
  claim if succeeds { spells_id(word, result) }
  claim every id: Formation {
    if spells_id(word, id) { succeeds and result == id }
  }

  valid(Formation.read(word))
}

fn parse_part(word: Str) -> Part {
  claim if succeeds { spells_part(word, result) }
  claim every part: Part {
    if spells_part(word, part) { succeeds and result == part }
  }

  valid(Part.read(word))
}

fn parse_target(word: Str) -> Target {
  if word == "all" { :all } else { :position(parse_number(word)) }
}

fn parse_platform(side: Str, from: Str, to: Str) -> Platform {
  platform = Platform { side: parse_side(side), from: parse_offset(from), to: parse_offset(to) }
  if platform.from >= platform.to { fail Refusal.bad_value }
  platform
}
