// The game that's being played, and what changes it.
import widgets/toasts
import ../rules/game { Move, Scene }
import ../rules/grid { Square }
import ../rules/hint { Hint, hint_for }
import ../rules/pair { Refusal, Who, has_way }
import ../rules/range { Range }
import ../scene/scenery { Cell }
import ./attention { Attention }
import ./journal { Entry, Journal }
import ./playthrough { Playthrough }
import ./slots
import ./sounds
import ./words

pub var playthrough = Playthrough(slots.game.value)
pub live journal = @playthrough.journal
pub live game = @playthrough.state.game
pub live atlas = @playthrough.state.atlas
pub live percent_mapped = @atlas.percent_of(@game.school.mappable)

// Starting another game would lose something.
pub live is_under_way = @game.now.steps > 0 and not @game.is_won()
pub live grade = @playthrough.grade()
pub var cells: List<Cell> = scenery.build(@game.school)

// This goes up whenever the players have added to the journal.
pub var changes_made = 0

var attention = attention_on_opening()
pub live walker = @attention.walker
pub live leader = @attention.leader

// The pupils watch each other, unless the last thing that was saved is an Undo that says otherwise.
fn attention_on_opening() -> Attention {
  @journal.restored else Attention { walker: @game.now.last_mover }
}

// The square that a pupil has just been refused, until the next move.
pub data Refused { square: Square, reason: Text }
pub var refused: Refused? = none

pub var hint: Hint? = none

// A hint that's on show can be followed.
tested claim if @hint is some(given) { range_of(given.who).has(given.square) }

pub fn range_of(who: Who) -> Range {
  if @game.is_won() { Range.nowhere(who) } else { Range(@game.school.plan, @game.now.pair, who) }
}

// Changes to a new game, or to another tab's.
pub fn change_to(journal: Journal) {
  is_same_school = journal.is_in_school_of(@journal)
  @playthrough.change_to(journal)
  if not is_same_school { @cells = scenery.build(@game.school) }
  (@attention, @refused, @hint) = (attention_on_opening(), none, none)
}

// Returns false if the move was refused, or the game is over. A key or a click `chooses` the pupil
// that it moves, and Undo reverses that with the move. The later steps of a walk don't choose.
pub fn play(who: Who, move: Move, chooses: Bool = false) -> Bool {
  attention_before = copy @attention
  if chooses { choose_walker(who) }

  // The rules would refuse this too, but a key that's pressed after the end shouldn't get a bump.
  if @game.is_won() { return false }
  @refused = none
  @attention.leader = if count_as_moving.running_for(who.friend()) { none } else { who }
  count_as_moving(who)

  before = @game.now
  if record(:move(who, move), attention_before) is some(refusal) {
    direction = move.heading(before.facing(who)) else panic("only a step is refused")
    refuse(before.pair.square(who).next(direction), words.explain(@game, who, direction, refusal))
    return false
  }

  if @hint is some(given) and not given.holds_after(before.pair, @game) { @hint = none }
  announce(who, before)
  true
}

fn announce(who: Who, before: Scene) {
  find = before.missing.first_where(piece => not @game.now.missing.has(piece))
  if find is some(piece) {
    toasts.show(words.found(who, piece.equipment), kind: :success, duration: 3s)
  }

  if @game.is_won() {
    sounds.fanfare()
  } else if find is not none {
    sounds.chime()
  } else if @game.now.steps > before.steps {
    sounds.footstep(who)
  }
}

// The map keeps what's been seen, since the players can't unsee it either.
pub fn undo() {
  mover = @game.now.last_mover
  record(:undo, @attention)
  restore_attention(mover)
}

pub fn undo_leap() {
  leaper = @game.now.leaper else return
  @playthrough.undo_leap(@attention)
  @changes_made += 1
  restore_attention(leaper)
}

// This also clears any refusal or hint. `mover` made the last move that was undone, and is chosen
// if the journal doesn't say who was walking.
fn restore_attention(mover: Who) {
  (@attention, @refused, @hint) = (@journal.restored else Attention.on(mover), none, none)
}

// Returns false if there was nothing to take back, or it was refused.
pub fn take_back(who: Who) -> Bool {
  if @game.is_won() { return false }
  square = @game.past[@game.moves_before_latest(who) else return false].pair.square(who)
  before = @game.now
  if @playthrough.take_back(who) is some(refusal) {
    refuse(square, words.explain_take_back(who, refusal))
    return false
  }

  @changes_made += 1
  restore_attention(who)
  announce(who, before)
  true
}

pub fn ask_for_hint() {
  @hint = hint_for(@game)
  choose_walker(@hint?.who else return)
  record(:hint, @attention)
}

fn record(entry: Entry, before: Attention) -> ignorable Refusal? {
  refusal = @playthrough.record(entry, before)
  if refusal is none { @changes_made += 1 }
  refusal
}

pub fn refuse(square: Square, reason: Str) {
  @refused = Refused { square, reason }
  sounds.bump()
}

pub fn choose_walker(who: Who) {
  @attention = Attention.on(who)
  @refused = none
}

// A pupil who has ended up with their nose to a wall looks round at their friend instead.
pub fn look_away_from_wall(who: Who) {
  is_at_dead_end = not has_way(@game.school.plan, @game.now.pair.square(who), @game.now.facing(who))
  if @leader == who and is_at_dead_end { @attention.leader = none }
}

// A pupil counts as moving while this runs, which is for a moment after each of their moves.
action count_as_moving(who: Who) {
  restart if running for who

  await sleep(900ms)
}
