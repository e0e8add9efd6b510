// What the scripts in this folder share: starting and stopping the built server, and calling it.
// They're run with the program's path in PROGRAM and a free port in PORT.
import exec
import net
import settings
import server/listener

fn port() -> net.Port { settings.port("PORT") else panic("PORT isn't set") }

// Starts the program, without waiting for it to listen.
pub fn start(options: exec.Start) -> exec.Child {
  program = Env.get("PROGRAM") else panic("PROGRAM isn't set")
  command = exec.any_program(program, ["--listen", "127.0.0.1:{port()}", "--run", "demo"])
  :started(server) = exec.start(command, options) else panic("the server didn't start")
  server
}

// Runs a scenario against a new server, which then has to stop cleanly.
pub fn with_server<E>(variables: List<exec.EnvVar> = [], scenario: fn() fails E) {
  server = start(exec.Start { output: :pipe, error: :inherit, settings: variables })
  if Exec.stream(server, :output)?.next() is none { panic("the server didn't listen") }

  scenario()
  if exec.stop(server, :term, 10s) is not :exited(0) { panic("the server didn't stop cleanly") }
}

// A connection to the server. Dropping it hangs up.
pub unique type Caller { socket: net.Conn, replies: listener.Connection }

pub fn Caller.new() -> Caller {
  socket = net.connect("127.0.0.1", port())
  replies = listener.wrap_outgoing(socket.id(), 30s)
  Caller { socket, replies }
}

// Sends the text as it is, in one write.
pub fn Caller.send(self, text: Str) { @socket.add(text.bytes) }

pub fn Caller.next_line(edit self) -> Text { @replies.read_line(1 << 20).utf8_lossy() }

// Sends a request, and returns the first line of its reply.
pub fn Caller.ask(edit self, request: Str) -> Text {
  @send("{request}\n")
  @next_line()
}

// Sends a request, and panics unless the first line of its reply is `expected`.
pub fn Caller.exchange(edit self, request: Str, expected: Str = "OK") {
  reply = @ask(request)
  if reply != expected { panic("{request} got {reply}, and not {expected}") }
}

// Sends a script as a new caller, closes the sending side, and returns all of the replies.
pub fn play(script: Str) -> Text {
  caller = Caller()
  caller.send(script)
  Net.shutdown(caller.socket)

  var replies = List<u8>()
  while caller.socket.next() is some(bytes) { replies.append(bytes) }

  replies.utf8_lossy()
}

pub fn Caller.hang_up(take self) { Net.close(take @socket) }
