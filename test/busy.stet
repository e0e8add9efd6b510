// Tries the built server when it has too many callers, and when its address is taken.
import exec
import tasks
import ./harness { Caller, with_server }

// A server's memory sets how many callers it takes, and this leaves room for a few dozen.
const memory = "64M"
const too_many_callers = 200

fn main() {
  with_server(variables: [exec.EnvVar { name: "STET_MEMORY", value: memory }], () => {
    start_at_same_address()
    crowd_in()
  })
}

fn start_at_same_address() {
  second = harness.start(exec.Start {})
  if tasks.limit_waits(10s, () => exec.wait_for_end(second)) is not :exited(1) {
    panic("a taken address didn't end in exit code 1")
  }
}

// Each caller adds a locomotive and stays connected, until one is turned away.
fn crowd_in() {
  var callers = List<Caller>()
  loop {
    if callers.size == too_many_callers { panic("nobody was turned away") }
    var caller = Caller()
    reply = caller.ask("LOCO loco-{callers.size} 2000 0")
    if reply == "ERR busy" { break }
    if reply != "OK demo-{callers.size + 1}" { panic("a caller got {reply}") }
    callers.push(caller)
  }

  if callers.is_empty() { panic("nobody was let in") }
  refused = "loco-{callers.size}"
  for edit caller in callers { caller.exchange("FIND {refused}", "ERR no_such_vehicle") }
}
