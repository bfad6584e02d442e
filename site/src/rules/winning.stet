// Proves that every game can be won, and only by fetching everything. The page uses none of this.
import ./game { Game, is_win, scene_at }
import ./grid { Direction }
import ./pair { Pair, Who, is_allowed, is_safe, no_step_strands }
import ./plan { Plan }
import ./school { Piece }
import ./search { is_route, is_step }

// Wins the game from wherever the pupils have got to, by moves alone and with no Undo. They walk
// back to the start, fetch each piece in turn, and go to meet.
pub fn win(edit game: Game) {
  claim is_win(game.school.plan, game.now) and goes_on_from(old game, game)
  claim terminates

  (school, past) = (copy game.school, copy game.past)
  for i in reverse 0..past.size {
    invariant goes_on_from(old game, game) and is_at(game, scene_at(past, old game.now, i).pair)

    proof step_reverses(school.plan, past[i].pair, scene_at(past, old game.now, i + 1).pair)
    move_to(edit game, past[i].pair)
  }

  for i, cache in school.caches {
    invariant goes_on_from(old game, game) and is_at(game, school.start)
    invariant every j in 0..i { not game.now.missing.has(school.caches[j].piece) }

    fetch(edit game, cache.route, cache.piece)
  }

  prove game.now.missing.is_empty() by {
    prove if game.now.missing.size > 0 { game.now.missing.has(game.now.missing[0]) }
  }

  for i in 1..school.reunion.size {
    invariant goes_on_from(old game, game) and is_at(game, school.reunion[i - 1])
    invariant game.now.missing.is_empty()

    move_to(edit game, school.reunion[i])
  }
}

// The game may be won on the way, and then the pupils go no further.
spec fn is_at(game: Game, pair: Pair) -> Bool {
  game.now.pair == pair or is_win(game.school.plan, game.now)
}

// It's the same game, with nothing undone and nothing put back.
pub spec fn goes_on_from(before: Game, after: Game) -> Bool {
  identical(after.school, before.school)
    and after.past.size >= before.past.size
    and every i in 0..=before.past.size {
      scene_at(after.past, after.now, i) == scene_at(before.past, before.now, i)
    }
    and every piece in after.now.missing { before.now.missing.has(piece) }
}

// Walks to the end of a route, and back again.
fn fetch(edit game: Game, route: [Pair], piece: Piece) {
  proved require is_route(game.school.plan, route) and is_at(game, route[0])
  proved require is_safe(game.school.plan, route[0]) and route[route.size - 1].has(piece.square)
  claim is_at(game, route[0]) and goes_on_from(old game, game)
  claim not game.now.missing.has(piece)

  if route.size == 1 { return }
  proof step_reverses(game.school.plan, route[0], route[1])
  move_to(edit game, route[1])
  fetch(edit game, route[1..], piece)
  move_to(edit game, route[0])
}

fn move_to(edit game: Game, goal: Pair) {
  proved require is_at(game, goal) or is_step(game.school.plan, game.now.pair, goal)
  claim is_at(game, goal) and goes_on_from(old game, game)
  claim if is_win(game.school.plan, old game.now) { identical(game, old game) }

  if game.is_won() or game.now.pair == goal { return }
  who = if game.now.pair.juno == goal.juno { Who.otis } else { Who.juno }
  direction = game.now.pair.square(who).direction_to(goal.square(who)) else return
  _ = game.play(who, :go(direction))
}

proof fn step_reverses(plan: Plan, before: Pair, after: Pair) {
  require is_safe(plan, before) and (after == before or is_step(plan, before, after))
  claim is_safe(plan, after) and (after == before or is_step(plan, after, before))

  prove every who: Who {
    every direction: Direction {
      if is_allowed(plan, before, who, direction) and after == before.stepped(who, direction) {
        is_safe(plan, after) and is_step(plan, after, before)
      }
    }
  } by {
    no_step_strands(plan, before, who, direction)
  }
}

// A game is won only after a pupil has stood on each piece of equipment.
pub proof fn winning_takes_every_piece(game: Game, piece: Piece) {
  require is_win(game.school.plan, game.now) and game.school.pieces().has(piece)
  claim any moves in 0..=game.past.size {
    scene_at(game.past, game.now, moves).pair.has(piece.square)
  }

  missing_until_found(game, piece, game.past.size)
}

proof fn missing_until_found(game: Game, piece: Piece, moves: Int) {
  require game.school.pieces().has(piece) and 0 <= moves <= game.past.size
  claim scene_at(game.past, game.now, moves).missing.has(piece) or any earlier in 0..=moves {
    scene_at(game.past, game.now, earlier).pair.has(piece.square)
  }

  if moves > 0 { missing_until_found(game, piece, moves - 1) }
}
