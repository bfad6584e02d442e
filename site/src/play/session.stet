// The game that's being played, and what changes it.
import ../architect/architect
import ../rules/game { Game, Move }
import ../rules/pair { Who }
import ../scene/scenery { Cell }

pub var game = Game(architect.design(:small, 1))
pub var cells: List<Cell> = scenery.build(@game.school)

// The pupil who looks where they're going. There's none while both are on the move, since each then
// has to watch the other.
pub var leader: Who? = none

// Returns false if the move was refused.
pub fn play(who: Who, move: Move) -> Bool {
  @leader = if bustle.running_for(who.friend()) { none } else { who }
  bustle(who)
  @game.play(who, move) is none
}

// This runs for a moment after each of a pupil's moves.
action bustle(who: Who) {
  restart if running for who

  await sleep(900ms)
}
