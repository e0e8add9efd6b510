// The requests that change the yard.
import ./protocol { Command }
import ./yard { Yard }

// Returns the reply.
pub fn run(edit yard: Yard, command: Command) -> Text {
  claim if fails { identical(yard, old yard) }

  match command {
    :add(name, length, kind) => "OK {yard.add(name, length, kind)}"
    :remove(id) => {
      _ = yard.remove(id)
      "OK"
    }
    :couple(id, end, other_id, other_end) => "OK {yard.couple(id, end, other_id, other_end)}"
    :split(id, position) => {
      (front, rear) = yard.split(id, position)
      "OK {front} {rear}"
    }
    :reverse(id) => "OK {yard.reverse(id)}"
    :control(id, control) => {
      yard.apply(id, control)
      "OK"
    }
    :advance(minutes) => {
      yard.advance(minutes)
      "OK"
    }
  }
}
