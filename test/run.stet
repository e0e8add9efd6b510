// Tries the built server, for what a simulation can't show: real sockets and the largest sizes.
// It's run with the program's path in PROGRAM and a free port in PORT.
import exec
import net
import settings
import server/listener

fn main() {
  program = Env.get("PROGRAM") else panic("PROGRAM isn't set")
  port = settings.port("PORT") else panic("PORT isn't set")
  command = exec.any_program(program, ["--listen", "127.0.0.1:{port}", "--run", "t"])
  :started(server) = exec.start(command, exec.Start { output: :pipe, error: :inherit })
    else panic("the server didn't start")
  if Exec.stream(server, :output)?.next() is none { panic("the server didn't start") }

  socket = net.connect("127.0.0.1", port)
  var connection = listener.wrap_outgoing(socket.id(), 30s)
  fill_yard(edit connection)

  if exec.stop(server, :term, 10s) is not :exited(0) { panic("the server didn't stop cleanly") }
}

fn next_line(edit connection: listener.Connection) -> Text {
  connection.read_line(1 << 20).utf8_lossy()
}

// Sends a request, and panics unless the first line of its reply is `expected`.
fn exchange(edit connection: listener.Connection, request: Str, expected: Str) {
  connection.send("{request}\n")
  reply = next_line(edit connection)
  if reply != expected { panic("{request} got {reply}, and not {expected}") }
}

fn longest_name(number: Int) -> Text { number.zero_pad(64) }

// Adds a locomotive and 999 coaches, with every value at its limit.
fn fill_yard(edit connection: listener.Connection) {
  exchange(edit connection, "LOCO {longest_name(1)} 100000 10000000", "OK t-1")
  for number in 2..=1000 {
    request = "COACH {longest_name(number)} 100000 {number.zero_pad(128)} 10000000 10000000"
    exchange(edit connection, request, "OK t-{number}")
  }

  exchange(edit connection, "LOCO one-too-many 2000 0", "ERR yard_full")
}
