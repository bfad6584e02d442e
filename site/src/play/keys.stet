// Each pupil's five keys, which the keyboard, the pads and Help all go by.
import ../rules/game { Move }
import ../rules/pair { Who }

// The codes are places on the keyboard, so that Juno's keys make the same shape on any of them.
pub table Key | juno: Str | otis: Str    | move: Move? | label: Str {
  forward     | "KeyW"    | "ArrowUp"    | :forward    | "step forward"
  left        | "KeyA"    | "ArrowLeft"  | :turn_left  | "turn left"
  back        | "KeyS"    | "ArrowDown"  | :back       | "step back"
  right       | "KeyD"    | "ArrowRight" | :turn_right | "turn right"
  take_back   | "KeyQ"    | "Backspace"  | none        | "take back"
}

fn Key.code(self, who: Who) -> Str {
  if who == :juno { @juno } else { @otis }
}

// What the pupil's key is called, such as "W" or "Backspace".
pub fn Key.title(self, who: Who) -> Text { @code(who).replace("Key", "") }

pub fn with_code(code: Str) -> (Who, Key)? {
  for who in Who.all {
    if Key.all.first_where(key => key.code(who) == code) is some(key) { return (who, key) }
  }

  none
}
