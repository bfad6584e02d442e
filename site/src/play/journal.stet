// All that's saved of a game: which school it's in, and what the players did. Loading plays that
// through the rules again, so no saved text can put the pupils where they couldn't have walked.
import json { Json }
import ../architect/layout { Scale }
import ../rules/game { Move }
import ../rules/pair { Who }
import ./attention { Attention }

pub const highest_number = 9999

pub type Number = Int where 1 <= it <= highest_number, "Choose a number from 1 to 9999."
pub type Entry = move(who: Who, move: Move) | undo | hint

// Attention is kept apart from the entries, so that a tab that still has an earlier version of the
// page can read them, and doesn't save its own game over this one.
pub data Journal {
  scale: Scale = :small,
  number: Number = 1,
  entries: List<Entry> = [],
  // The attention just before each move that can still be undone, with the latest last. Earlier
  // versions didn't save this, so the first moves may have none.
  before_moves: List<Attention> = [],
  // What the last entry brought back, if it undid such a move, or what a Take back has just left.
  restored: Attention? = none,
}

pub Entry is Json
pub Journal is Json

// `attention` is as it was just before the players did what the entry says.
pub fn Journal.add(edit self, entry: Entry, attention: Attention) {
  @entries.push(entry)
  @restored = if entry == :undo { @before_moves.pop() } else { none }
  if entry is :move(_, _) { @before_moves.push(attention) }
}

pub fn Journal.title(self) -> Text { "{@scale.title} no. {@number}" }

pub fn Journal.hints(self) -> Int { @entries.count(entry => entry == :hint) }

pub fn Journal.is_in_school_of(self, other: Journal) -> Bool {
  @scale == other.scale and @number == other.number
}

// This has all that's in the earlier journal, and perhaps more.
pub fn Journal.begins_with(self, earlier: Journal) -> Bool {
  known = earlier.entries.size
  @is_in_school_of(earlier) and @entries.size >= known and @entries[..known] == earlier.entries
}

// The school to play next, which is a size larger if there is one.
pub fn Journal.sequel(self) -> Journal {
  if Scale.all.get(Int(@scale) + 1) is some(larger) {
    return Journal { scale: larger, number: @number }
  }

  Journal { scale: @scale, number: @number % highest_number + 1 }
}

expect Journal { scale: :medium, number: 7 }.sequel().title() == "City academy no. 7"
expect Journal { scale: :large, number: 9999 }.sequel().title() == "City academy no. 1"
