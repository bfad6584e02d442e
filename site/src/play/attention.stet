// Which pupil is marked as walking, and where the two are looking. No rule depends on it.
import json { Json }
import ../rules/pair { Who }

pub data Attention {
  // The pupil whose range the map shows, and whom a click on it moves.
  walker: Who,
  // The pupil who looks where they're going. There's none while both are on the move, since each
  // then has to watch the other.
  leader: Who? = none,
}

pub Attention is Json

// The pupil has just been chosen.
pub fn Attention.on(who: Who) -> Attention { Attention { walker: who, leader: who } }
