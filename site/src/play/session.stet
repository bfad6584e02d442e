// The game that's being played, and what changes it.
import widgets/toasts
import ../architect/architect
import ../rules/atlas { Atlas }
import ../rules/game { Game, Move }
import ../rules/grid { Square }
import ../rules/hint { Hint, hint_for }
import ../rules/pair { Who }
import ../rules/range { Range }
import ../scene/scenery { Cell }
import ./words

pub var game = Game(architect.design(:small, 1))
pub var atlas = Atlas(@game.school.plan, @game.now.pair)
pub var cells: List<Cell> = scenery.build(@game.school)

// The pupil whose range the map shows, and whom a click on it moves.
pub var walker = Who.juno
pub live range = Range(@game.school.plan, @game.now.pair, @walker)

// The pupil who looks where they're going. There's none while both are on the move, since each then
// has to watch the other.
pub var leader: Who? = none

// The square that a pupil has just been refused, until the next move.
pub data Refused { square: Square, reason: Text }
pub var refused: Refused? = none

pub var hint: Hint? = none

// Returns false if the move was refused.
pub fn play(who: Who, move: Move) -> Bool {
  choose_walker(who)
  if bustle.running_for(who.friend()) { @leader = none }
  bustle(who)

  before = @game.now
  if @game.play(who, move) is some(refusal) {
    direction = move.heading(before.facing(who)) else panic("only a step is refused")
    refuse(before.pair.square(who).next(direction), words.explain(@game, who, direction, refusal))
    return false
  }

  @atlas.survey(@game.school.plan, @game.now.pair)
  if @hint is some(given) and not given.holds_after(before.pair, @game.now.pair) { @hint = none }
  for piece in before.missing {
    if not @game.now.missing.has(piece) {
      toasts.show(words.found(who, piece.equipment), kind: :success, duration: 3s)
    }
  }

  true
}

// The map keeps what's been seen, since the players can't unsee it either.
pub fn undo() {
  choose_walker(@game.now.last_mover)
  @game.undo()
  @hint = none
}

pub fn ask_for_hint() {
  @hint = hint_for(@game)
  if @hint is some(given) { choose_walker(given.who) }
}

pub fn refuse(square: Square, reason: Str) { @refused = Refused { square, reason } }

pub fn choose_walker(who: Who) {
  @walker = who
  @leader = who
  @refused = none
}

// This runs for a moment after each of a pupil's moves.
action bustle(who: Who) {
  restart if running for who

  await sleep(900ms)
}
