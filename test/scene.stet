// Sends whole scenes to the built server, and ends the connection in each way that a script might.
import tasks
import ./harness { Caller, play, with_server }

fn main() {
  with_server(() => read_to_the_end(""))
  with_server(() => read_to_the_end("{" \t".repeat(512)}\r\n{"\n".repeat(1000)}\u{feff}"))
  with_server(() => hang_up([coaches(300).join("")]))
  with_server(() => hang_up(coaches(30)))
}

// Returns what `line` gives for 1 to `count`, each with a newline.
fn numbered(count: Int, line: fn(Int) -> Text) -> List<Text> {
  List.filled_by(count, index => "{line(index + 1)}\n")
}

fn coaches(count: Int) -> List<Text> {
  numbered(count, number => "COACH coach-{number} 2640 Wien 30000 10000")
}

// A caller that reads to the end has all of its requests run. Each is followed by `padding`.
fn read_to_the_end(padding: Str) {
  replies = play(coaches(1000).map(line => line + padding).join(""))
  if replies != numbered(1000, number => "OK demo-{number}").join("") {
    panic("a full yard's scene got {replies}")
  }
}

// One that reads nothing may lose its last requests, but the others run whole and in order.
fn hang_up(writes: [Text]) {
  caller = Caller()
  for text in writes { caller.send(text) }
  caller.hang_up()

  // Nothing says when the server is done with it, but the rule holds at every moment.
  for _ in 0..10 {
    _ = tasks.sleep(50ms)
    trains = play("TRAINS\n")
    count = trains.count("\n") - 1
    rows = numbered(count, number => "demo-{number} coach-{number}")
    if trains != "OK {count}\n{rows.join("")}" { panic("a hang-up left {trains}") }

    // A line that was cut short in its last word would have made a smaller battery.
    power = play(numbered(count, number => "POWER demo-{number}").join(""))
    if power.count(" capacity=10000\n") != count { panic("a hang-up left {power}") }
  }
}
