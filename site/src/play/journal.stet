// All that's saved of a game: which school it's in, and what the players did. Loading plays that
// through the rules again, so no saved text can put the pupils where they couldn't have walked.
import json { Json }
import ../architect/layout { Scale }
import ../rules/game { Move }
import ../rules/pair { Who }

pub const highest_number = 9999

pub type Number = Int where 1 <= it <= highest_number, "Choose a number from 1 to 9999."
pub type Entry = move(who: Who, move: Move) | undo | hint

pub data Journal { scale: Scale = :small, number: Number = 1, entries: List<Entry> = [] }

pub Entry is Json
pub Journal is Json

pub fn Journal.title(self) -> Text { "{@scale.title} no. {@number}" }

pub fn Journal.hints(self) -> Int { @entries.count(entry => entry == :hint) }

pub fn Journal.is_in_school_of(self, other: Journal) -> Bool {
  @scale == other.scale and @number == other.number
}

// The school to play next, which is a size larger if there is one.
pub fn Journal.sequel(self) -> Journal {
  if Scale.all.get(Int(@scale) + 1) is some(larger) {
    return Journal { scale: larger, number: @number }
  }

  Journal { scale: @scale, number: @number % highest_number + 1 }
}

expect Journal { scale: :medium, number: 7 }.sequel().title() == "City academy no. 7"
expect Journal { scale: :large, number: 9999 }.sequel().title() == "City academy no. 1"
