// These tests run the real main on a simulated network and clock.
import tasks
import server/scenarios { checkpoint, close, kill, send_sigterm, start, wait, write_bytes }

with scenarios

const mark = "\u{feff}"  // A byte order mark.

fn with_server(scenario: fn()) {
  scenarios.run(main, settings: ["--listen", "127.0.0.1:8090", "--run", "t"], scenario)
}

// Sends a request on the named connection, which stays open, and returns the reply.
fn send(connection: Str, request: Str) -> Text {
  write_bytes(connection, "{request}\n", 10s).bytes().utf8_lossy().trim_end()
}

// Sends a script, which has to get just those replies and then have its connection closed.
fn expect_closed_after(script: [u8], replies: Str) {
  reply = write_bytes("script", script, 1s)
  expect reply.bytes() == replies
  expect reply.is_closed()
}

// Starts a server with one locomotive, and sends `opening` with a line after it that would remove
// the locomotive. The connection has to close after `replies`, and the locomotive has to survive.
fn expect_to_end_script(opening: [u8], replies: Str) {
  with_server(() => {
    expect send("crew", "LOCO taurus 1928 44000") == "OK t-1"
    expect_closed_after(concat([opening, "REMOVE t-1\n"]), replies)
    expect send("crew", "FIND taurus") == "OK t-1"
  })
}

// ## Connections

test "callers share the yard, and a refusal leaves the connection open" {
  with_server(() => {
    expect send("a", "LOCO taurus 2000 60000\r\nTRAIN t-9\nFIND taurus")
      == "OK t-1\nERR stale\nOK t-1"
    expect send("b", "TRAINS") == "OK 1\nt-1 taurus"
  })
}

test "a line that isn't a request closes the connection, and the lines after it aren't run" {
  (line, refusal) = each(("HELLO", "unknown"), ("TRAINS".pad_end(1_025), "too_long"))
  with_server(() => {
    expect_closed_after("{line}\nLOCO taurus 2000 60000\n", "ERR {refusal}\n")
    expect send("crew", "TRAINS") == "OK 0"
  })
}

test "a line may be 1,024 bytes long, including any byte order mark" {
  line = each("TRAINS".pad_end(1_024), mark + "TRAINS".pad_end(1_021))
  with_server(() => { expect send("crew", line) == "OK 0" })
}

// What has arrived may be a valid request too, but for another train.
test "half a line is never run" {
  with_server(() => {
    expect send("crew", "LOCO taurus 2000 60000") == "OK t-1"
    expect write_bytes("slow", "REMOVE t-1", 1s).bytes().is_empty()
    if each(true, false) { close("slow") } else { expect send("slow", "2") == "ERR stale" }
    wait(1s)
    expect send("crew", "FIND taurus") == "OK t-1"
  })
}

test "a caller is disconnected after ten minutes of silence, and its trains stay" {
  with_server(() => {
    expect send("quiet", "LOCO taurus 2000 60000") == "OK t-1"
    expect not write_bytes("quiet", "", 595s).is_closed()
    expect write_bytes("quiet", "", 10s).is_closed()
    expect send("crew", "FIND taurus") == "OK t-1"
  })
}

test "an id from before a restart is refused" {
  scenarios.run(main, settings: ["--listen", "127.0.0.1:8090"], () => {
    earlier = send("before", "LOCO taurus 2000 60000").trim_prefix("OK ")
    kill()
    start([])
    later = send("after", "LOCO taurus 2000 60000").trim_prefix("OK ")
    expect send("after", "REMOVE {earlier}") == "ERR stale"
    expect send("after", "REMOVE {later}") == "OK"
  })
}

test "a shutdown doesn't wait for an idle caller" {
  with_server(() => {
    expect send("crew", "TRAINS") == "OK 0"
    since = checkpoint()
    send_sigterm()
    expect since.exit_codes() == [0]
    expect checkpoint().at - since.at < 1000
  })
}

// ## Scripts from files

test "a blank line gets no reply, and leaves the connection open" {
  with_server(() => {
    reply = write_bytes("crew", "\nLOCO taurus 1928 44000\n\n \t\n\r\nFIND taurus\r\n\n", 1s)
    expect reply.bytes().utf8_lossy() == "OK t-1\nOK t-1\n"
    expect not reply.is_closed()
    expect send("crew", "FIND vectron") == "ERR no_such_vehicle"
  })
}

test "a blank line doesn't count as silence" {
  with_server(() => {
    for _ in 0..2 { expect not write_bytes("quiet", "\n", 595s).is_closed() }
    expect write_bytes("quiet", "", 10s).is_closed()
  })
}

test "a byte order mark is ignored at the start of any line, and nowhere else" {
  with_server(() => {
    script = "{mark}LOCO taurus 1928 44000\r\n{mark}\r\n{mark}FIND taurus\nFIND {mark}taurus\n"
      + "{mark}{mark}FIND taurus\nREMOVE t-1\n"
    expect_closed_after(script, "OK t-1\nOK t-1\nERR bad_value\nERR unknown\n")
    expect send("crew", "FIND taurus") == "OK t-1"
  })
}

test "a line that isn't a request still ends the script, however blank it looks" {
  (lines, refusal) = each(
    ("\n# tidy up", "unknown"),
    ("\u{c}", "unknown"),
    ("\u{a0}", "unknown"),
    ("\r ", "unknown"),
    (" {mark}", "unknown"),
    ("{mark}{mark}", "unknown"),
    (mark + " ".repeat(1_022), "too_long"),
    (" ".repeat(1_025), "too_long"),
  )
  expect_to_end_script("{lines}\n", "ERR {refusal}\n")
}

test "a part of a byte order mark is bad UTF-8" {
  expect_to_end_script(concat([mark.bytes[..each(1, 2)], "TRAINS\n"]), "ERR unknown\n")
}

test "a byte order mark may arrive in pieces" {
  with_server(() => {
    for at in 0..3 {
      expect write_bytes("slow", mark.bytes[at..at + 1], 1s).bytes().is_empty()
    }

    expect send("slow", "TRAINS") == "OK 0"
  })
}

// With nothing before it, a line meets the listener's test for HTTP. Otherwise it meets `is_http`.
test "a script that begins as HTTP is closed with no reply, whatever is skipped before that" {
  method = each("POST", "FIND", "a1!#$%&'*+-.^_`|~")
  expect_to_end_script("{each("", "\n", mark)}{method} / HTTP/1.1\r\n\r\n", "")
}

test "a line that's only like HTTP, or isn't the first request, is answered as any other" {
  (script, replies) = each(
    ("FIND / HTTP/1.1 ", "ERR arguments"),
    ("FIND a\tb HTTP/1.1", "ERR arguments"),
    ("FIND / HTTP/one", "ERR arguments"),
    ("COACH sleeper 2640 HTTP/1.1 30000 10000", "OK t-1"),
    ("ROUTE t-1 all HTTP/1.1", "ERR stale"),
    ("FIND: / HTTP/1.1", "ERR unknown"),
    ("TRAINS\nFIND / HTTP/1.1\nTRAINS", "OK 0\nERR arguments\nOK 0"),
  )
  with_server(() => { expect send("script", "{each("", "\n")}{script}") == replies })
}

// ## Random scripts

// These are accepted, refused or end the script, and most depend on those before them.
const script_lines: List<Text> = [
  "LOCO taurus 1928 44000",
  " COACH sleeper 2640 Zürich 30000 10000\t",
  "COUPLE t-1 rear t-2 front",
  "REVERSE t-1",
  "REMOVE t-2",
  "TRAINS",
  "FIND",
  "# tidy up",
  "FIND / HTTP/1.1",
]

type Spaces = List<Bool> where it.size <= 4  // Each is a tab if it's true.

data Blank { has_mark: Bool, spaces: Spaces, is_crlf: Bool }

// A line of a script, and what an editor wouldn't show around it.
data Padded { line: u8, has_mark: Bool, before: Blank?, after: Blank? }

fn mark_if(has_mark: Bool) -> Text {
  if has_mark { mark } else { "" }
}

fn Blank.text(self) -> Text {
  spaces = @spaces.map(is_tab => if is_tab { "\t" } else { " " }).join("")
  "{mark_if(@has_mark)}{spaces}{if @is_crlf { "\r\n" } else { "\n" }}"
}

fn Padded.plain(self) -> Text { "{script_lines[@line % script_lines.size]}\n" }

fn Padded.text(self) -> Text {
  "{@before?.text() else ""}{mark_if(@has_mark)}{@plain()}{@after?.text() else ""}"
}

// Returns a script's replies, whether the server closed its connection, and the trains it left.
fn outcome(script: Str) -> (Text, Bool, Text) {
  var seen: (Text, Bool, Text) = ("", false, "")
  with_server(() => {
    reply = write_bytes("script", script, 1s)
    seen = (reply.bytes().utf8_lossy(), reply.is_closed(), send("crew", "TRAINS"))
  })

  seen
}

test "what an editor doesn't show makes no difference to a script" (lines: List<Padded>) {
  expect outcome(lines.map(line => line.text()).join(""))
    == outcome(lines.map(line => line.plain()).join(""))
}

// ## Callers that act at the same time

// Sends each request on a connection of its own, all at once, and returns the replies in order.
fn race(requests: [Str]) -> List<Text> {
  simulate(only: [], () => tasks.map_index(requests.size, i => send("racer-{i}", requests[i])))
}

// Makes t-3, a locomotive and a coach.
fn set_up_train() {
  expect send("crew", "LOCO taurus 2000 60000") == "OK t-1"
  expect send("crew", "COACH sleeper 2600 Wien 30000 10000") == "OK t-2"
  expect send("crew", "COUPLE t-1 rear t-2 front") == "OK t-3"
}

test "only one of several callers gets a name" {
  with_server(() => {
    replies = race(["LOCO taurus 2000 1", "LOCO taurus 2000 2", "LOCO taurus 2000 3"])
    expect replies.sorted() == ["ERR name_taken", "ERR name_taken", "OK t-1"]
  })
}

test "only one of several callers gets to change a formation" {
  with_server(() => {
    set_up_train()
    replies = race(["SPLIT t-3 1", "REVERSE t-3", "REMOVE t-3"])
    trains = send("crew", "TRAINS")
    expect (replies.join(", "), trains) is (
      "OK t-4 t-5, ERR stale, ERR stale",
      "OK 2\nt-4 taurus\nt-5 sleeper",
    )
      | ("ERR stale, OK t-4, ERR stale", "OK 1\nt-4 sleeper taurus")
      | ("ERR stale, ERR stale, OK", "OK 0")
  })
}

test "when two locomotives couple to one coach at once, the loser is left as it was" {
  with_server(() => {
    expect send("crew", "COACH sleeper 2600 Wien 30000 10000") == "OK t-1"
    expect send("crew", "LOCO taurus 2000 60000") == "OK t-2"
    expect send("crew", "LOCO vectron 1900 80000") == "OK t-3"
    replies = race(["COUPLE t-2 rear t-1 front", "COUPLE t-3 rear t-1 rear"])
    expect (replies.join(", "), send("crew", "TRAINS")) is (
      "OK t-4, ERR stale",
      "OK 2\nt-3 vectron\nt-4 taurus sleeper",
    ) | ("ERR stale, OK t-4", "OK 2\nt-2 taurus\nt-4 vectron sleeper")
  })
}

test "when the driver departs as the crew releases the doors, only one of them succeeds" {
  with_server(() => {
    set_up_train()
    expect send("crew", "PLATFORM t-3 left 0 4600") == "OK"
    replies = race(["SPEED t-3 40", "RELEASE t-3 all left"])
    is_released = send("crew", "DOORS t-3").contains("released=left")
    expect replies == if is_released { ["ERR doors_released", "OK"] } else { ["OK", "ERR moving"] }
  })
}

test "a door that fails as the crew releases it ends up locked, even if the train is reversed" {
  with_server(() => {
    set_up_train()
    expect send("crew", "PLATFORM t-3 left 0 4600") == "OK"
    replies = race(["FAULT sleeper door-left", "RELEASE t-3 all left", "REVERSE t-3"])
    expect replies.join(", ") is "OK, OK, OK t-4" | "OK, ERR door_fault, OK t-4"
      | "OK, ERR stale, OK t-4"
    expect send("crew", "DOORS t-4") == "OK 1\n1 sleeper alongside=yes released=none own_side=none"
    expect send("crew", "RELEASE t-4 all right") == "ERR door_fault"
  })
}

test "when a coach is turned as the crew releases its doors, only one of them succeeds" {
  with_server(() => {
    set_up_train()
    expect send("crew", "PLATFORM t-3 left 0 4600") == "OK"
    replies = race(["TURN t-3 2", "RELEASE t-3 all left"])
    id = send("crew", "FIND sleeper").trim_prefix("OK ")
    expect (replies.join(", "), send("crew", "DOORS {id}")) is (
      "OK t-4, ERR stale",
      "OK 1\n2 sleeper alongside=yes released=none own_side=none",
    ) | ("ERR doors_released, OK", "OK 1\n2 sleeper alongside=yes released=left own_side=left")
  })
}
