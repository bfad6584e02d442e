// A game in progress: how the pupils stand, what they've found, and how they got there.
import ./countdown { steps_are_known }
import ./grid { Direction }
import ./pair { Pair, Refusal, Who, are_together, is_allowed, is_safe, no_step_strands }
import ./plan { Plan }
import ./school { Piece, School }
import ./search { is_step }

// `go` turns to a direction and steps that way, as one move.
pub type Move = turn_left | turn_right | forward | back | go(Direction)

// The way that a move takes a pupil, if it's a step.
pub fn Move.heading(self, facing: Direction) -> Direction? {
  claim (result is none) == (self is :turn_left | :turn_right)
  claim if self == :forward { result == facing }
  claim if self == :back { result == facing.opposite() }
  claim if self is :go(direction) { result == direction }

  match self {
    :turn_left | :turn_right => none
    :forward => facing
    :back => facing.opposite()
    :go(direction) => direction
  }
}

fn Move.facing_after(self, facing: Direction) -> Direction {
  match self {
    :turn_left => facing.to_left()
    :turn_right => facing.to_right()
    :forward | :back => facing
    :go(direction) => direction
  }
}

// Everything that a move can change, and so everything that Undo puts back.
pub data Scene {
  pair: Pair,
  juno_facing: Direction,
  otis_facing: Direction,
  missing: List<Piece>,
  steps: Int = 0,
  // The move that led here, which means nothing in the first scene.
  last_mover: Who = :juno,
  last_move: Move = :forward,
  // A leap is a run of steps by one pupil, and the leaper is whoever stepped last.
  leaps: Int = 0,
  leaper: Who? = none,
}

pub fn Scene.facing(self, who: Who) -> Direction {
  if who == :juno { @juno_facing } else { @otis_facing }
}

fn Scene.face(edit self, who: Who, facing: Direction) {
  if who == :juno { @juno_facing = facing } else { @otis_facing = facing }
}

// To win is to have found everything, and to stand side by side.
pub spec fn is_win(plan: Plan, scene: Scene) -> Bool {
  scene.missing.is_empty() and are_together(plan, scene.pair)
}

// One move can lead from the first scene to the second. Equipment goes only to someone who stands
// on it.
pub spec fn leads_to(plan: Plan, before: Scene, after: Scene) -> Bool {
  (after.pair == before.pair or is_step(plan, before.pair, after.pair))
    and counts_leaps(before, after)
    and every piece in before.missing { after.missing.has(piece) or after.pair.has(piece.square) }
}

// The second scene's last move is what led to it from the first.
pub spec fn is_made_by_last_move(before: Scene, after: Scene) -> Bool {
  (who, move) = (after.last_mover, after.last_move)
  after.facing(who) == move.facing_after(before.facing(who))
    and after.facing(who.friend()) == before.facing(who.friend())
    and match move.heading(before.facing(who)) {
      some(direction) => after.pair == before.pair.stepped(who, direction)
        and after.steps == before.steps + 1
        and after.missing == before.missing.filter(piece => not after.pair.has(piece.square))
      none => after.pair == before.pair
        and after.steps == before.steps
        and after.missing == before.missing
    }
}

// The count rises when the pupil who changes squares isn't the one who did so last, and only then.
pub spec fn counts_leaps(before: Scene, after: Scene) -> Bool {
  if after.pair == before.pair {
    return after.leaps == before.leaps and after.leaper == before.leaper
  }

  stepper = if after.pair.juno != before.pair.juno { Who.juno } else { Who.otis }
  after.leaper == stepper
    and after.leaps == before.leaps + if before.leaper == stepper { 0 } else { 1 }
}

// What's missing is the school's own, and isn't under a pupil's feet. The countdown has the scene.
pub spec fn fits(school: School, scene: Scene) -> Bool {
  school.countdown.knows(scene.pair, scene.missing) and every piece in scene.missing {
    not scene.pair.has(piece.square) and any cache in school.caches { cache.piece == piece }
  }
}

pub type Game {
  pub readonly school: School,
  pub readonly now: Scene,
  pub readonly past: List<Scene>,
}
  // The pupils are never out of each other's sight, nor in the furniture, nor outside.
  claim is_safe(@school.plan, @now.pair)
  claim every scene in @past { is_safe(@school.plan, scene.pair) }
  // No move ever follows a win.
  claim every scene in @past { not is_win(@school.plan, scene) }
  claim fits(@school, @now) and every scene in @past { fits(@school, scene) }
  // The scenes go back to the start, a move at a time.
  claim scene_at(@past, @now, 0).pair == @school.start
  claim scene_at(@past, @now, 0).missing == @school.pieces()
  claim scene_at(@past, @now, 0).leaps == 0 and scene_at(@past, @now, 0).leaper is none
  claim every i in 0..@past.size {
    leads_to(@school.plan, @past[i], scene_at(@past, @now, i + 1))
  }
  claim every i in 0..@past.size { is_made_by_last_move(@past[i], scene_at(@past, @now, i + 1)) }

// The scene after so many moves.
pub spec fn scene_at(past: [Scene], now: Scene, moves: Int) -> Scene {
  if 0 <= moves < past.size { past[moves] } else { now }
}

pub spec fn Game.scene(self, moves: Int) -> Scene { scene_at(@past, @now, moves) }

// The pupils begin by facing each other.
pub fn Game.new(take school: School) -> Game {
  claim result.now.pair == result.school.start and result.now.missing == result.school.pieces()
  claim identical(result.school, old school) and result.now.steps == 0 and result.past.is_empty()

  start = copy school.start
  facing = if start.otis.y < start.juno.y { Direction.north } else { Direction.south }
  now = Scene {
    pair: start,
    juno_facing: facing,
    otis_facing: facing.opposite(),
    missing: school.pieces(),
  }

  Game { school, now, past: [] }
}

// Makes a move, or says why it can't be made.
pub fn Game.play(edit self, who: Who, move: Move) -> Refusal? {
  spec before = old @now
  spec heading = move.heading(before.facing(who))

  // Whether it's allowed: nothing is after a win, a turn always is, and a step goes by the rule.
  claim (result == :game_over) == is_win(@school.plan, before)
  claim if not is_win(@school.plan, before) {
    match heading {
      some(direction) => (result is none) == is_allowed(@school.plan, before.pair, who, direction)
      none => result is none
    }
  }

  // A refusal gives the true reason, and changes nothing.
  claim if not is_win(@school.plan, before) and heading is some(direction) {
    result == pair.refusal(@school.plan, before.pair, who, direction)
  }

  claim if result is not none { identical(self, old self) }

  // Where the pupil ends up. Equipment goes only to someone who steps onto it.
  claim if heading is none { @now.pair == before.pair and @now.missing == before.missing }
  claim if result is none and heading is some(direction) {
    @now.pair == before.pair.stepped(who, direction)
      and @now.missing == before.missing.filter(piece => not @now.pair.has(piece.square))
  }

  // Which way they face. Backing up leaves them facing as they were.
  claim if result is none {
    @now.facing(who) == match move {
      :turn_left => before.facing(who).to_left()
      :turn_right => before.facing(who).to_right()
      :forward | :back => before.facing(who)
      :go(direction) => direction
    }
  }

  // No move shifts or turns the friend, or changes the school.
  claim @now.pair.square(who.friend()) == before.pair.square(who.friend())
  claim @now.facing(who.friend()) == before.facing(who.friend())
  claim identical(@school, old @school)

  // The counts rise only when a pupil changes squares.
  claim @now.steps == before.steps + if @now.pair == before.pair { 0 } else { 1 }
  claim counts_leaps(before, @now)

  // The move is recorded, for Undo and Take back.
  claim if result is none { @past == old @past + [before] }
  claim if result is none { @now.last_mover == who and @now.last_move == move }

  if @is_won() { return :game_over }
  var next = copy @now
  if move.heading(next.facing(who)) is some(direction) {
    if pair.refusal(@school.plan, next.pair, who, direction) is some(refusal) { return refusal }
    proof no_step_strands(@school.plan, next.pair, who, direction)
    proof steps_are_known(@school.countdown, next.pair, next.missing, who, direction)
    next.pair = next.pair.stepped(who, direction)
    next.missing = @now.missing.filter(piece => not next.pair.has(piece.square))
    next.steps += 1
    if next.leaper != who { next.leaps += 1 }
    next.leaper = who
  }

  next.face(who, move.facing_after(next.facing(who)))
  (next.last_mover, next.last_move) = (who, move)
  @past.push(replace(edit @now, next))
  none
}

// Undoes the last move, if there is one.
pub fn Game.undo(edit self) {
  claim if (old @past).is_empty() { identical(self, old self) } else { @past + [@now] == old @past }
  claim identical(@school, old @school)

  @now = @past.pop() else return
}

// How many moves came before the pupil's latest, if they have one.
pub fn Game.moves_before_latest(self, who: Who) -> Int? {
  claim if result is some(kept) {
    0 <= kept < @past.size and @scene(kept + 1).last_mover == who
  }

  claim every i in (result else -1) + 2..=@past.size { @scene(i).last_mover != who }

  if @past.is_empty() { return none }
  if @now.last_mover == who { return @past.size - 1 }
  @past[1..].find_last_where(scene => scene.last_mover == who)
}

// Take back has a move to try, though the friend's later moves may turn out to need it.
pub fn Game.has_move_to_take_back(self, who: Who) -> Bool {
  claim result
    == (not is_win(@school.plan, @now) and any i in 1..=@past.size { @scene(i).last_mover == who })

  not @is_won() and @moves_before_latest(who) is not none
}

// The equipment works once it's all been found, and the pupils can both hold it.
pub fn Game.is_won(self) -> Bool {
  claim result == is_win(@school.plan, @now)

  @now.missing.is_empty() and pair.are_side_by_side(@school.plan, @now.pair)
}

fn after_undoing(game: Game, who: Who, move: Move) -> Game {
  var changed = copy game
  if changed.play(who, move) is none { changed.undo() }
  changed
}

// Undo restores both pupils exactly, along with all else, including what there is to undo next.
pub proof fn undo_is_exact(game: Game, who: Who, move: Move) {
  claim after_undoing(game, who, move) == game
}
