// The game that's being played, and what changes it.
import ../architect/architect
import ../rules/atlas { Atlas }
import ../rules/game { Game, Move }
import ../rules/pair { Who }
import ../rules/range { Range }
import ../scene/scenery { Cell }

pub var game = Game(architect.design(:small, 1))
pub var atlas = Atlas(@game.school.plan, @game.now.pair)
pub var cells: List<Cell> = scenery.build(@game.school)

// The pupil whose range the map shows, and whom a click on it moves.
pub var walker = Who.juno
pub live range = Range(@game.school.plan, @game.now.pair, @walker)

// The pupil who looks where they're going. There's none while both are on the move, since each then
// has to watch the other.
pub var leader: Who? = none

// Returns false if the move was refused.
pub fn play(who: Who, move: Move) -> Bool {
  @leader = if bustle.running_for(who.friend()) { none } else { who }
  bustle(who)
  @walker = who
  if @game.play(who, move) is not none { return false }
  @atlas.survey(@game.school.plan, @game.now.pair)
  true
}

pub fn choose_walker(who: Who) {
  @walker = who
  @leader = who
}

// This runs for a moment after each of a pupil's moves.
action bustle(who: Who) {
  restart if running for who

  await sleep(900ms)
}
