// Sends whole scenes to the built server, and ends the connection in each way that a script might.
// It's run with the program's path in PROGRAM and a free port in PORT.
import error
import exec
import net
import settings
import tasks

fn main() {
  with_server(port => read_to_the_end(port, ""))
  with_server(port => read_to_the_end(port, "{" \t".repeat(512)}\r\n{"\n".repeat(1000)}\u{feff}"))
  with_server(port => hang_up(port, [coaches(300).join("")]))
  with_server(port => hang_up(port, coaches(30)))
}

fn with_server(scenario: fn(net.Port) fails error.Error) {
  program = Env.get("PROGRAM") else panic("PROGRAM isn't set")
  port = settings.port("PORT") else panic("PORT isn't set")
  command = exec.any_program(program, ["--listen", "127.0.0.1:{port}", "--run", "demo"])
  :started(server) =
    exec.start(command, exec.Start { output: :pipe }) else panic("the server didn't start")
  if Exec.stream(server, :output)?.next() is none { panic("the server didn't start") }

  scenario(port)
  if exec.stop(server, :term, 10s) is not :exited(0) { panic("the server didn't stop cleanly") }
}

// Returns what `line` gives for 1 to `count`, each with a newline.
fn numbered(count: Int, line: fn(Int) -> Text) -> List<Text> {
  List.filled_by(count, index => "{line(index + 1)}\n")
}

fn coaches(count: Int) -> List<Text> {
  numbered(count, number => "COACH coach-{number} 2640 Wien 30000 10000")
}

// Sends a script, closes the sending side, and returns all of the replies.
fn play(port: net.Port, script: Str) -> Text {
  caller = net.connect("127.0.0.1", port)
  caller.add(script.bytes)
  Net.shutdown(caller)

  var replies = List<u8>()
  while caller.next() is some(bytes) { replies.append(bytes) }

  replies.utf8_lossy()
}

// A caller that reads to the end has all of its requests run. Each is followed by `padding`.
fn read_to_the_end(port: net.Port, padding: Str) {
  replies = play(port, coaches(1000).map(line => line + padding).join(""))
  if replies != numbered(1000, number => "OK demo-{number}").join("") {
    panic("a full yard's scene got {replies}")
  }
}

// One that reads nothing may lose its last requests, but the others run whole and in order.
fn hang_up(port: net.Port, writes: [Text]) {
  caller = net.connect("127.0.0.1", port)
  for text in writes { caller.add(text.bytes) }
  Net.close(caller)

  // Nothing says when the server is done with it, but the rule holds at every moment.
  for _ in 0..10 {
    _ = tasks.sleep(50ms)
    trains = play(port, "TRAINS\n")
    count = trains.count("\n") - 1
    rows = numbered(count, number => "demo-{number} coach-{number}")
    if trains != "OK {count}\n{rows.join("")}" { panic("a hang-up left {trains}") }

    // A line that was cut short in its last word would have made a smaller battery.
    power = play(port, numbered(count, number => "POWER demo-{number}").join(""))
    if power.count(" capacity=10000\n") != count { panic("a hang-up left {power}") }
  }
}
