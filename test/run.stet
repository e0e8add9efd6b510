// Tries the built server, for what a simulation can't show: real sockets and the largest sizes.
// It's run with the program's path in PROGRAM and a free port in PORT.
import exec
import net
import settings
import server/listener

fn main() {
  program = Env.get("PROGRAM") else panic("PROGRAM isn't set")
  port = settings.port("PORT") else panic("PORT isn't set")
  command = exec.any_program(program, ["--listen", "127.0.0.1:{port}", "--run", "t"])
  :started(server) = exec.start(command, exec.Start { output: :pipe, error: :inherit })
    else panic("the server didn't start")
  if Exec.stream(server, :output)?.next() is none { panic("the server didn't start") }

  socket = net.connect("127.0.0.1", port)
  var connection = listener.wrap_outgoing(socket.id(), 30s)
  fill_yard(edit connection)
  run_longest_train(edit connection)
  race_to_reverse(port, "t-3001", "OK t-3003")

  if exec.stop(server, :term, 10s) is not :exited(0) { panic("the server didn't stop cleanly") }
}

fn next_line(edit connection: listener.Connection) -> Text {
  connection.read_line(1 << 20).utf8_lossy()
}

// Sends a request, and panics unless the first line of its reply is `expected`.
fn exchange(edit connection: listener.Connection, request: Str, expected: Str) {
  connection.send("{request}\n")
  reply = next_line(edit connection)
  if reply != expected { panic("{request} got {reply}, and not {expected}") }
}

fn longest_name(number: Int) -> Text { number.zero_pad(64) }

// Adds a locomotive and 999 coaches, with every value at its limit.
fn fill_yard(edit connection: listener.Connection) {
  exchange(edit connection, "LOCO {longest_name(1)} 100000 10000000", "OK t-1")
  for number in 2..=1000 {
    request = "COACH {longest_name(number)} 100000 {number.zero_pad(128)} 10000000 10000000"
    exchange(edit connection, request, "OK t-{number}")
  }

  exchange(edit connection, "LOCO one-too-many 2000 0", "ERR yard_full")
}

// Couples the whole yard into one train, and sends it each kind of request.
fn run_longest_train(edit connection: listener.Connection) {
  skip_listing(edit connection, "TRAINS", 1000)
  exchange(edit connection, "ADVANCE 1440", "OK")

  var id = 1
  for coach in 2..=1000 {
    exchange(edit connection, "COUPLE t-{id} rear t-{coach} rear", "OK t-{coach + 999}")
    id = coach + 999
  }

  exchange(edit connection, "REVERSE t-1999", "OK t-2000")
  exchange(edit connection, "FIND {longest_name(1)}", "OK t-2000")
  for request in [
    "PLATFORM t-2000 left -100000000 100000000",
    "RELEASE t-2000 all left",
    "HEAT t-2000 all off",
    "ADVANCE 1440",
    "HEAT t-2000 all on",
  ] {
    exchange(edit connection, request, "OK")
  }

  skip_listing(edit connection, "TRAINS", 1)
  skip_listing(edit connection, "DOORS t-2000", 999)
  skip_listing(edit connection, "DESTINATIONS t-2000", 999)
  skip_listing(
    edit connection,
    "POWER t-2000",
    999,
    " supply=10000000 wanted=9991998000 used=9999990",
  )
  break_everything(edit connection)

  for request in [
    "LOCK t-2000 all",
    "ROUTE t-2000 all Wien",
    "SPEED t-2000 1000",
    "SPEED t-2000 0",
  ] {
    exchange(edit connection, request, "OK")
  }

  skip_listing(edit connection, "TRAIN t-2000", 1000, " length=100000000 speed=0 platform=none")
  for position in 1..=1000 {
    exchange(edit connection, "TURN t-{1999 + position} {position}", "OK t-{2000 + position}")
  }

  skip_listing(edit connection, "FAULTS t-3000", 4996)
  exchange(edit connection, "SPLIT t-3000 500", "OK t-3001 t-3002")
  exchange(edit connection, "REMOVE t-3002", "OK")
}

// Gives t-2000 the most sections that it can have, and then every fault.
fn break_everything(edit connection: listener.Connection) {
  for number in 2..=1000 by 2 {
    exchange(edit connection, "FAULT {longest_name(number)} line", "OK")
  }

  exchange(edit connection, "ADVANCE 1440", "OK")
  skip_listing(edit connection, "POWER t-2000", 999, " supply=10000000 wanted=9996993000 used=0")

  // The train has been reversed, so coach 2 is at position 999.
  for number in 3..=1000 { break_coach(edit connection, number) }
  positions = List.filled_by(998, index => "{index + 1}").join(",")
  exchange(edit connection, "RELEASE t-2000 all left", "OK failed={positions}")
  break_coach(edit connection, 2)
  exchange(edit connection, "RELEASE t-2000 all left", "ERR door_fault")

  for part in ["supply", "line"] {
    exchange(edit connection, "FAULT {longest_name(1)} {part}", "OK")
  }

  skip_listing(edit connection, "FAULTS t-2000", 4997)
  exchange(edit connection, "REPAIR {longest_name(1)} line", "OK")
  skip_listing(edit connection, "FAULTS t-2000", 4996)
}

fn break_coach(edit connection: listener.Connection, number: Int) {
  for part in ["door-left", "door-right", "heater", "battery", "line"] {
    exchange(edit connection, "FAULT {longest_name(number)} {part}", "OK")
  }
}

// Checks a listing's first line, and reads past its rows.
fn skip_listing(edit connection: listener.Connection, request: Str, rows: Int, facts: Str = "") {
  exchange(edit connection, request, "OK {rows}{facts}")
  for _ in 0..rows { _ = next_line(edit connection) }
}

// A hundred callers reverse the same formation at once, and only one may succeed.
fn race_to_reverse(port: net.Port, id: Str, winning_reply: Str) {
  var callers = List<net.Conn>()
  for _ in 0..100 { callers.push(net.connect("127.0.0.1", port)) }
  for caller in callers { caller.add("REVERSE {id}\n".bytes) }

  replies = callers.map(caller => {
    var connection = listener.wrap_outgoing(caller.id(), 30s)
    next_line(edit connection)
  })

  if replies.filter(reply => reply != "ERR stale") != [winning_reply] {
    panic("the race didn't have exactly one winner")
  }
}
