// Tries the built server when it has too many callers, and when its address is taken.
// It's run with the program's path in PROGRAM and a free port in PORT.
import exec
import net
import settings
import tasks
import server/listener

// A server's memory sets how many callers it takes, and this leaves room for a few dozen.
const memory = "64M"
const too_many_callers = 200

fn main() {
  program = Env.get("PROGRAM") else panic("PROGRAM isn't set")
  port = settings.port("PORT") else panic("PORT isn't set")
  command = exec.any_program(program, ["--listen", "127.0.0.1:{port}", "--run", "t"])
  limit = exec.EnvVar { name: "STET_MEMORY", value: memory }
  :started(server) = exec.start(command, exec.Start { output: :pipe, settings: [limit] })
    else panic("the server didn't start")
  if Exec.stream(server, :output)?.next() is none { panic("the server didn't start") }

  :started(second) = exec.start(command, exec.Start {}) else panic("the second didn't start")
  if tasks.limit_waits(10s, () => exec.wait_for_end(second)) is not :exited(1) {
    panic("a taken address didn't end in exit code 1")
  }

  crowd_in(port)
  if exec.stop(server, :term, 10s) is not :exited(0) { panic("the server didn't stop cleanly") }
}

fn ask(caller: net.Conn, request: Str) -> Text {
  var connection = listener.wrap_outgoing(caller.id(), 30s)
  connection.send("{request}\n")
  connection.read_line(1 << 10).utf8_lossy()
}

// Each caller adds a locomotive and stays connected, until one is turned away.
fn crowd_in(port: net.Port) {
  var callers = List<net.Conn>()
  loop {
    if callers.size == too_many_callers { panic("nobody was turned away") }
    caller = net.connect("127.0.0.1", port)
    reply = ask(caller, "LOCO loco-{callers.size} 2000 0")
    if reply == "ERR busy" { break }
    if reply != "OK t-{callers.size + 1}" { panic("a caller got {reply}") }
    callers.push(caller)
  }

  if callers.is_empty() { panic("nobody was let in") }
  for caller in callers {
    reply = ask(caller, "FIND loco-{callers.size}")
    if reply != "ERR no_such_vehicle" { panic("the refused caller's locomotive got {reply}") }
  }
}
