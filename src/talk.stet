// Handles one connection: it reads each line, carries it out and sends the reply.
import net
import shared_state { SharedState }
import server/listener
import ./commands
import ./protocol
import ./protocol_spec { content, is_blank, spells }
import ./refusal { Refusal }
import ./reports
import ./yard { Yard }

const max_line_size = 1_024

pub shared port SharedYard = SharedState<Yard>

pub const options: listener.Options = listener.Options {
  idle_timeout: 10m,  // A developer may be typing by hand.
  shutdown_timeout: 4s,
  files_per_connection: 0,
  memory_per_connection: 512 << 10,  // This covers a listing of a full yard.
}

pub fn handle_connection(edit connection: listener.Connection) {
  // Only main makes a yard, since a new one would give out the same ids again.
  claim never uses Yard.new

  // What's run is the line that was just read, without its byte order mark, and is never blank.
  claim before respond(request) {
    last listener.Connection.read_line returned line
      and request == content(line)
      and not is_blank(line)
  }

  // No request is skipped. Each is run before the next is read, and nothing else takes any input.
  claim before listener.Connection.read_line(_, _) {
    after listener.Connection.read_line returned line { is_blank(line) or respond called }
  }

  claim before listener.Connection.read_line(now, _) {
    if listener.Connection.read_line never called {
      now.consumed == (old connection).consumed
    } else {
      last listener.Connection.read_line(left, _) returned _ and now.consumed == left.consumed
    }
  }

  // A blank line gets no reply.
  claim before listener.Connection.send(_, _) {
    last listener.Connection.read_line returned line and not is_blank(line)
  }

  // No request is run after a line that was lost, or that wasn't a request.
  claim before respond(_) {
    listener.Connection.read_line never failed and respond never failed Refusal.unknown
  }

  var is_first = true
  loop {
    connection.mark_idle()  // A shutdown doesn't wait for a connection that is between requests.
    line = connection.read_line(max_line_size)
    request = protocol.request_text(line) else continue
    reply = respond(request) catch refusal {
      // A blank line or a mark hides an opening in HTTP from the listener, so it's closed here.
      if is_first and protocol.is_http(request) { return }

      // The caller may be speaking another protocol, so its later lines mustn't run as commands.
      if refusal is :unknown { return connection.send("ERR unknown\n") }
      "ERR {refusal.name}"
    }

    connection.send("{reply}\n")
    is_first = false
  }
}

// Each request is a single read or change, so no other caller can act between its checks and its
// edits.
fn respond(line: [u8]) -> Text {
  claim shared_state.read.calls.size + shared_state.change.calls.size <= 1
  claim before reports.run(_, query) { spells(line, :query(query)) }
  claim before commands.run(_, command) { spells(line, :command(command)) }

  // A request is never refused once its change has been made.
  claim if fails { shared_state.change never returned _ }

  // The caller gets the answer that the rules gave, and nothing else turns a request away.
  claim if succeeds {
    any reports.run returned reply { reply == result }
      or any commands.run returned reply { reply == result }
  }

  claim every refusal: Refusal {
    if fails refusal {
      protocol.parse failed refusal or reports.run failed refusal or commands.run failed refusal
    }
  }

  match protocol.parse(line) {
    :query(query) => shared_state.read(SharedYard, yard => {
      claim before reports.run(seen, _) { identical(seen, yard) }

      reports.run(yard, query)
    })
    :command(command) => shared_state.change(SharedYard, (yard, _) => {
      // The command runs once, on the yard as it stands, and what it leaves is what's kept.
      claim commands.run.calls.size == 1
      claim before commands.run(seen, _) { identical(seen, old yard) }
      claim if succeeds {
        every commands.run(left, _) returned _ { identical(left, yard) }
      }

      commands.run(edit yard, command)
    })
  }
}

pub fn send_goodbye(socket: net.Conn, reason: listener.EndReason) {
  match reason {
    :full => _ = Net.write(socket, "ERR busy\n")
    :too_long => _ = Net.write(socket, "ERR too_long\n")
    :draining | :idle | :stopped(_) | :closed | :aborted => {}
  }
}
