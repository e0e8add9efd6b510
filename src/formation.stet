// A formation's id is the only address that a train has, so no command can skip the check for a
// stale one. It's written as "demo-7". The first part stands for one run of the server, and keeps
// an id from meaning another train after a restart.
import ./vehicle { Name }

pub type Serial = Int where it >= 0

pub data Formation { run: Name, serial: Serial }

pub Formation is Shown {
  fn text(self) -> Text { "{@run}-{@serial}" }
}

pub fn Formation.read(word: Str) -> Formation? {
  (run, digits) = word.cut_last('-')
  id = Formation { run: try Name.of(run), serial: try (try digits).parse_digits(10) }
  if "{id}" == word { id } else { none }  // "demo-07" isn't another name for "demo-7".
}

expect Formation.read("night-jet-7") == Formation { run: "night-jet", serial: 7 }
expect Formation.read(each("", "7", "-7", "demo", "demo-", "demo-x", "demo-07")) is none
