// Handles one connection: it reads each line, carries it out and sends the reply.
import net
import shared_state { SharedState }
import server/listener
import ./commands
import ./protocol
import ./protocol_spec { content, is_blank, spells }
import ./refusal { Refusal }
import ./reports
import ./yard { Yard }

const max_line_size = 1_024

pub shared port SharedYard = SharedState<Yard>

pub const options: listener.Options = listener.Options {
  idle_timeout: 10m,  // A developer may be typing by hand.
  shutdown_timeout: 4s,
  files_per_connection: 0,
  memory_per_connection: 512 << 10,  // This covers a listing of a full yard.
}

// Answers a caller's requests in order, until the connection ends in one of these ways:
// - The first request is HTTP, which gets no reply.
// - A line isn't a request, which gets "ERR unknown".
// - A read or a send fails, and `send_goodbye` has the last word.
pub fn handle_connection(edit connection: listener.Connection) {
  // Only main makes a yard, since a new one would give out the same ids again.
  claim never uses Yard.new

  // What's run is the line that was just read, without its byte order mark, and is never blank.
  claim before respond(request) {
    last listener.Connection.read_line returned line
      and request == content(line)
      and not is_blank(line)
  }

  // No request is run after a line that was lost, or that wasn't a request.
  claim before respond(_) {
    listener.Connection.read_line never failed and respond never failed Refusal.unknown
  }

  // No request is skipped, since each is run before the next is read.
  claim before listener.Connection.read_line(_, _) {
    after listener.Connection.read_line returned line { is_blank(line) or respond called }
  }

  // Nothing else takes any input, so each line begins just where the one before it ended.
  claim before listener.Connection.read_line(now, _) {
    if listener.Connection.read_line never called {
      now.consumed == (old connection).consumed
    } else {
      last listener.Connection.read_line(left, _) returned _ and now.consumed == left.consumed
    }
  }

  // A blank line gets no reply.
  claim before listener.Connection.send(_, _) {
    last listener.Connection.read_line returned line and not is_blank(line)
  }

  // The listener closes a connection that begins as HTTP, but a blank line or a mark hides that.
  var request = read_request(edit connection)
  if protocol.is_http(request) { return }

  loop {
    // The request in hand is from the last line that was read, and nothing has been taken since.
    invariant last listener.Connection.read_line(left, _) returned line
      and connection.consumed == left.consumed
      and not is_blank(line)

    reply = respond(request) catch refusal {
      // The caller may be speaking another protocol, so its later lines mustn't run as commands.
      if refusal is :unknown { return connection.send("ERR unknown\n") }
      "ERR {refusal.name}"
    }

    connection.send("{reply}\n")
    request = read_request(edit connection)
  }
}

// Returns the next line that isn't blank, without its byte order mark.
fn read_request(edit connection: listener.Connection) -> List<u8> {
  loop {
    connection.mark_idle()  // A shutdown doesn't wait for a connection that is between requests.
    var line = connection.read_line(max_line_size)
    protocol.remove_mark(edit line)
    if not protocol.is_blank(line) { return line }
  }
}

// Each request is a single read or change, so no other caller can act between its checks and its
// edits.
fn respond(line: [u8]) -> Text {
  claim shared_state.read.calls.size + shared_state.change.calls.size <= 1
  claim before reports.run(_, query) { spells(line, :query(query)) }
  claim before commands.run(_, command) { spells(line, :command(command)) }

  // A request is never refused once its change has been made.
  claim if fails { shared_state.change never returned _ }

  // The caller gets the answer that the rules gave, and nothing else turns a request away.
  claim if succeeds {
    any reports.run returned reply { reply == result }
      or any commands.run returned reply { reply == result }
  }

  claim every refusal: Refusal {
    if fails refusal {
      protocol.parse failed refusal or reports.run failed refusal or commands.run failed refusal
    }
  }

  match protocol.parse(line) {
    :query(query) => shared_state.read(SharedYard, yard => {
      claim before reports.run(seen, _) { identical(seen, yard) }

      reports.run(yard, query)
    })
    :command(command) => shared_state.change(SharedYard, (yard, _) => {
      // The command runs once, on the yard as it stands, and what it leaves is what's kept.
      claim commands.run.calls.size == 1
      claim before commands.run(seen, _) { identical(seen, old yard) }
      claim if succeeds {
        every commands.run(left, _) returned _ { identical(left, yard) }
      }

      commands.run(edit yard, command)
    })
  }
}

pub fn send_goodbye(socket: net.Conn, reason: listener.EndReason) {
  match reason {
    :full => _ = Net.write(socket, "ERR busy\n")
    :too_long => _ = Net.write(socket, "ERR too_long\n")
    :draining | :idle | :stopped(_) | :closed | :aborted => {}
  }
}
