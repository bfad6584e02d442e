// Proves that no game is won in fewer leaps than the countdown says, and that hints win in just
// that many. The page runs none of this.
import ./countdown { handover_costs_a_leap, leap_ends, less_is_no_worse }
import ./stretch { is_stretch }
import ./game { Game, Scene, counts_leaps, fits, is_win, leads_to, scene_at }
import ./grid { Direction, Square }
import ./hint { Hint, hint_for, leaps_with }
import ./lookouts { Stance, lookout_has_stretch, lookout_of, step_keeps_lookout }
import ./pair { Pair, Who, are_together, is_allowed, is_safe }
import ./plan { Plan }
import ./range { Range, dots_can_be_walked_to, is_walk, placed }
import ./school { School }
import ./winning { goes_on_from }

// No school is ever won in fewer leaps than its par.
pub proof fn par_cant_be_beaten(game: Game) {
  require is_win(game.school.plan, game.now)
  claim game.now.leaps >= game.school.par()

  best_finish_cant_be_beaten(game, 0)
}

// Every school can be won in exactly its par.
pub fn win_at_par(school: School) -> Game {
  claim identical(result.school, school) and is_win(school.plan, result.now)
  claim if school.par() returns par { result.now.leaps == par }

  var game = Game(school)
  win_by_hints(edit game)
  game
}

// From any position, following hints wins, and no other way to go on wins in fewer leaps.
pub fn win_by_hints(edit game: Game) {
  claim is_win(game.school.plan, game.now) and goes_on_from(old game, game)
  claim game.now.leaps == best_finish(game.school, old game.now)

  most = 2 * min(leaps_with(game, :juno), leaps_with(game, :otis)) + game.now.missing.size + 2
  for given in 0..most {
    invariant best_finish(game.school, game.now) == best_finish(game.school, old game.now)
    invariant is_win(game.school.plan, game.now) or hints_left(game.school, game.now) < most - given

    follow(edit game, hint_for(game) else return)
  }
}

// A won game has at least the leaps that hints would have ended with, from any scene on its way.
pub proof fn best_finish_cant_be_beaten(game: Game, moves: Int) {
  require is_win(game.school.plan, game.now) and 0 <= moves <= game.past.size
  claim game.now.leaps >= best_finish(game.school, scene_at(game.past, game.now, moves))
  decreases game.past.size - moves

  if moves < game.past.size {
    best_finish_cant_be_beaten(game, moves + 1)
    no_move_gains(game.school, game.past[moves], scene_at(game.past, game.now, moves + 1))
  }
}

// The count of leaps that the countdown says a game can end with.
pub spec fn best_finish(school: School, scene: Scene) -> Int {
  if is_win(school.plan, scene) { return scene.leaps }
  min(finish_with(school, scene, :juno), finish_with(school, scene, :otis))
}

// The same, if this pupil is the next to step.
pub spec fn finish_with(school: School, scene: Scene, who: Who) -> Int {
  later = school.countdown.count(Stance.of(scene.pair, who), scene.missing)
  scene.leaps + later + if scene.leaper == who { 0 } else { 1 }
}

pub spec fn best_walker(school: School, scene: Scene) -> Who {
  fresh = if scene.leaper == :juno { Who.otis } else { Who.juno }
  is_best = finish_with(school, scene, fresh) <= finish_with(school, scene, fresh.friend())
  if is_best { fresh } else { fresh.friend() }
}

pub spec fn is_good(game: Game, hint: Hint) -> Bool {
  hint.who == best_walker(game.school, game.now)
    and ((any piece in game.now.missing { piece.square == hint.square })
      or is_good_end(game.school, game.now, hint.who, hint.square))
}

pub spec fn is_good_end(school: School, scene: Scene, who: Who, square: Square) -> Bool {
  watcher = scene.pair.square(who.friend())
  (scene.missing.is_empty() and are_together(school.plan, Pair { juno: square, otis: watcher }))
    or school.countdown.count(Stance { walker: watcher, watcher: square }, scene.missing)
      < school.countdown.count(Stance.of(scene.pair, who), scene.missing)
}

// Each hint begins a leap, fetches a piece, or ends a leap.
spec fn hints_left(school: School, scene: Scene) -> Int {
  who = best_walker(school, scene)
  2 * (finish_with(school, scene, who) - scene.leaps)
    + scene.missing.size
    + if scene.leaper == who { 1 } else { 0 }
}

// Walks to the star, as the page does.
fn follow(edit game: Game, hint: Hint) {
  proved require not is_win(game.school.plan, game.now) and is_good(game, hint)
  proved require Range(game.school.plan, game.now.pair, hint.who).has(hint.square)
  claim goes_on_from(old game, game)
  claim best_finish(game.school, game.now) == best_finish(game.school, old game.now)
  claim is_win(game.school.plan, game.now)
    or hints_left(game.school, game.now) < hints_left(game.school, old game.now)

  range = Range(game.school.plan, game.now.pair, hint.who)
  proof dots_can_be_walked_to(game.school.plan, game.now.pair, hint.who, hint.square)
  walk(edit game, hint.who, range.steps_to(hint.square), range.trail_to(hint.square))
  proof hint_makes_progress(game.school, old game.now, game.now, hint)
}

fn walk(edit game: Game, who: Who, steps: [Direction], trail: [Square]) {
  proved require not is_win(game.school.plan, game.now) and steps.size > 0
  proved require is_walk(game.school.plan, game.now.pair, who, steps, trail)
  claim goes_on_from(old game, game)
  claim has_walked(game.school, old game.now, game.now, who, trail[steps.size])

  for done, direction in steps {
    invariant goes_on_from(old game, game)
    invariant if done == 0 {
      game.now == old game.now
    } else {
      has_walked(game.school, old game.now, game.now, who, trail[done])
    }

    if game.is_won() { continue }
    prove game.now.pair == placed(old game.now.pair, who, trail[done])
    step(edit game, who, direction)
  }
}

fn step(edit game: Game, who: Who, direction: Direction) {
  proved require not is_win(game.school.plan, game.now)
  proved require is_allowed(game.school.plan, game.now.pair, who, direction)
  claim goes_on_from(old game, game)
  claim has_walked(
    game.school,
    old game.now,
    game.now,
    who,
    (old game.now.pair).square(who).next(direction),
  )

  spec before = game.now
  _ = game.play(who, :go(direction))
  proof step_keeps_finish(game.school, before, game.now, who, direction)
}

// The pupil has got to the goal, or won on the way, and it has cost no more than it had to.
spec fn has_walked(school: School, before: Scene, after: Scene, who: Who, goal: Square) -> Bool {
  (is_win(school.plan, after) or after.pair == placed(before.pair, who, goal))
    and after.leaper == who
    and after.leaps == before.leaps + (if before.leaper == who { 0 } else { 1 })
    and finish_with(school, after, who) == finish_with(school, before, who)
    and best_finish(school, after) == finish_with(school, before, who)
    and (every piece in after.missing { before.missing.has(piece) })
    and (after.missing == before.missing or after.missing.size < before.missing.size)
}

proof fn hint_makes_progress(school: School, before: Scene, after: Scene, hint: Hint) {
  require fits(school, before) and fits(school, after) and is_safe(school.plan, after.pair)
  require hint.who == best_walker(school, before)
  require (any piece in before.missing { piece.square == hint.square })
    or is_good_end(school, before, hint.who, hint.square)
  require has_walked(school, before, after, hint.who, hint.square)
  claim is_win(school.plan, after) or hints_left(school, after) < hints_left(school, before)

  if not is_win(school.plan, after) { meeting_is_mutual(school.plan, after.pair, hint.who) }
}

// The best walker never has to stay where they are.
pub proof fn has_somewhere_to_go(game: Game, who: Who, stretch: [Square]) {
  require not is_win(game.school.plan, game.now) and who == best_walker(game.school, game.now)
  require is_stretch(game.school.plan, game.now.pair.square(who.friend()), stretch)
  require stretch[0] == game.now.pair.square(who)

  spec stance = Stance.of(game.now.pair, who)
  claim every square in stretch { game.school.countdown.stretch(stance).has(square) }
  claim any square in stretch[1..] {
    (any piece in game.now.missing { piece.square == square })
      or is_good_end(game.school, game.now, who, square)
  }

  spec countdown = game.school.countdown
  lookout_of(countdown.lookouts, stance)
  lookout_has_stretch(countdown.lookouts, game.school.plan, stance, stretch)
  prove stretch == [stance.walker] + stretch[1..]
  prove every square in countdown.stretch(stance) {
    square == stance.walker or stretch[1..].has(square)
  }

  meeting_is_mutual(game.school.plan, game.now.pair, who)
  prove not is_good_end(game.school, game.now, who, stance.walker)
  if every piece in game.now.missing { not countdown.stretch(stance).has(piece.square) } {
    leap_ends(countdown, stance, game.now.missing)
    prove any square in countdown.stretch(stance) {
      is_good_end(game.school, game.now, who, square)
    }
  }
}

proof fn no_move_gains(school: School, before: Scene, after: Scene) {
  require fits(school, before) and fits(school, after) and is_safe(school.plan, after.pair)
  require is_safe(school.plan, before.pair)
  require leads_to(school.plan, before, after) and not is_win(school.plan, before)
  claim best_finish(school, after) >= best_finish(school, before)

  if after.pair == before.pair {
    prove if before.missing.size > 0 { after.missing.has(before.missing[0]) }
    less_is_no_worse(school.countdown, Stance.of(after.pair, :juno), after.missing, before.missing)
    less_is_no_worse(school.countdown, Stance.of(after.pair, :otis), after.missing, before.missing)
  } else {
    spec who = if after.pair.juno != before.pair.juno { Who.juno } else { Who.otis }
    spec direction = heading(before.pair.square(who), after.pair.square(who))
    step_keeps_finish(school, before, after, who, direction)
  }
}

spec fn heading(from: Square, to: Square) -> Direction {
  if to.x != from.x {
    return if to.x > from.x { :east } else { :west }
  }

  if to.y > from.y { :south } else { :north }
}

// Once a pupil has stepped, it doesn't matter where they've got to, or what they picked up.
proof fn step_keeps_finish(
  school: School,
  before: Scene,
  after: Scene,
  who: Who,
  direction: Direction,
) {
  require fits(school, before) and fits(school, after) and is_safe(school.plan, after.pair)
  require is_allowed(school.plan, before.pair, who, direction)
  require after.pair == before.pair.stepped(who, direction) and counts_leaps(before, after)
  require every piece in before.missing { after.missing.has(piece) or after.pair.has(piece.square) }
  claim after.leaper == who and best_finish(school, after) == finish_with(school, after, who)
  claim finish_with(school, after, who) >= finish_with(school, before, who)
  claim if every piece in after.missing { before.missing.has(piece) } {
    finish_with(school, after, who) == finish_with(school, before, who)
  }

  spec countdown = school.countdown
  spec stance = Stance.of(after.pair, who)
  step_keeps_lookout(countdown.lookouts, before.pair, who, direction)
  lookout_of(countdown.lookouts, stance)
  less_is_no_worse(countdown, stance, after.missing, before.missing)
  if every piece in after.missing { before.missing.has(piece) } {
    less_is_no_worse(countdown, stance, before.missing, after.missing)
  }

  handover_costs_a_leap(countdown, stance, after.missing)
  if is_win(school.plan, after) {
    meeting_is_mutual(school.plan, after.pair, who)
    prove countdown.can_finish(stance, after.missing)
    leap_ends(countdown, stance, after.missing)
  }
}

// It doesn't matter which of the pupils walks up to the other.
proof fn meeting_is_mutual(plan: Plan, pair: Pair, who: Who) {
  require is_safe(plan, pair)
  claim are_together(plan, pair) == are_together(plan, Stance.of(pair, who).pair())
}
