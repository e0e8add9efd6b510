// night-train --listen HOST:PORT [--run NAME]
//
// Plays a night train's control network. README.md describes the protocol.
import cli
import codec
import net
import shared_state
import tasks
import server/listener
import ./talk { SharedYard }
import ./vehicle { Name }
import ./yard { Yard }

// Nothing but a caller's request reaches the yard.
claim never uses talk.SharedYard except [talk.respond]

data Options is cli.Cli {
  listen: net.Address,  // where callers connect
  run: Name?,           // what formation ids begin with (random by default)
}

// The exit code is 2 for a bad option, and 1 for any other failure.
fn main() {
  Options { listen: address, run } = cli.read<Options>("night-train")
  with SharedYard = shared_state.new(Yard(run else codec.hex(Random.bytes(8)))) {
    has_listened = listener.serve(
      address.host,
      address.port,
      talk.options,
      port => Console.line("listening on {address.line_with_port(port)}"),
      connection => talk.handle_connection(edit connection),
      talk.send_goodbye,
    )
    if not has_listened { tasks.quit(1) }
  }
}
