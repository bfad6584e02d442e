// What it means to take back one pupil's latest move, for Playthrough.take_back's claims. Here
// `kept` is always the number of moves that came before that one. The page runs none of this.
import ./game { Game, Scene, is_made_by_last_move, is_win }
import ./pair { Who, are_together, is_allowed }
import ./range { placed }
import ./school { Piece }

// The game has every other move, in order. A Game's scenes all follow from its moves, so they're as
// if that one had never been made.
pub spec fn has_all_moves_but(before: Game, kept: Int, game: Game) -> Bool {
  game.past.size == before.past.size - 1 and has_moves_so_far(before, kept, game)
}

pub spec fn has_moves_so_far(before: Game, kept: Int, game: Game) -> Bool {
  (every i in 0..=kept { game.scene(i) == before.scene(i) })
    and every i in kept + 1..=game.past.size {
      game.scene(i).last_mover == before.scene(i + 1).last_mover
        and game.scene(i).last_move == before.scene(i + 1).last_move
    }
}

// The scene is the one after so many moves, but for the pupil's own move and whatever it found.
pub spec fn is_without(before: Game, kept: Int, who: Who, moves: Int, scene: Scene) -> Bool {
  (earlier, later, friend) = (before.scene(kept), before.scene(moves), who.friend())
  scene.pair == placed(later.pair, who, earlier.pair.square(who))
    and scene.facing(who) == earlier.facing(who)
    and scene.facing(friend) == later.facing(friend)
    and scene.steps == later.steps - (before.scene(kept + 1).steps - earlier.steps)
    and every piece: Piece {
      scene.missing.has(piece) == is_missing(before, kept, moves, piece)
    }
}

spec fn is_missing(before: Game, kept: Int, moves: Int, piece: Piece) -> Bool {
  before.scene(moves).missing.has(piece)
    or (before.scene(kept).missing.has(piece) and not before.scene(kept + 1).missing.has(piece))
}

// With the pupil back on their earlier square, the friend couldn't have made the move that came
// after so many. Either the game would have been won already, or it's a step that isn't allowed.
pub spec fn is_needed_for(before: Game, kept: Int, who: Who, moves: Int) -> Bool {
  (plan, scene, friend) = (before.school.plan, before.scene(moves), who.friend())
  pair = placed(scene.pair, who, before.scene(kept).pair.square(who))
  heading = before.scene(moves + 1).last_move.heading(scene.facing(friend))
  (are_together(plan, pair) and every piece: Piece { not is_missing(before, kept, moves, piece) })
    or (heading is some(direction) and not is_allowed(plan, pair, friend, direction))
}

// Making the friend's next move again keeps the two games in step.
pub proof fn stays_without(
  before: Game,
  kept: Int,
  who: Who,
  moves: Int,
  scene: Scene,
  next: Scene,
) {
  require 0 <= kept < moves < before.past.size and before.moves_before_latest(who) == kept
  require is_without(before, kept, who, moves, scene) and is_made_by_last_move(scene, next)
  require next.last_mover == who.friend() and next.last_move == before.scene(moves + 1).last_move
  require every piece in scene.missing { not scene.pair.has(piece.square) }
  claim is_without(before, kept, who, moves + 1, next)

  stands_still(before, kept, who, moves + 1)
  prove is_made_by_last_move(before.scene(kept), before.scene(kept + 1))
  prove is_made_by_last_move(before.scene(moves), before.scene(moves + 1))
  prove every piece in before.scene(moves).missing {
    not before.scene(moves).pair.has(piece.square)
  }
}

proof fn stands_still(before: Game, kept: Int, who: Who, moves: Int) {
  require 0 <= kept < moves <= before.past.size and before.moves_before_latest(who) == kept
  claim before.scene(moves).pair.square(who) == before.scene(kept + 1).pair.square(who)

  if moves > kept + 1 { stands_still(before, kept, who, moves - 1) }
}

// The rules refuse the friend's next move just when it needed the pupil's.
pub proof fn is_refused_if_needed(before: Game, kept: Int, who: Who, moves: Int, scene: Scene) {
  require is_without(before, kept, who, moves, scene)

  spec heading = before.scene(moves + 1).last_move.heading(scene.facing(who.friend()))
  claim is_needed_for(before, kept, who, moves)
    == (is_win(before.school.plan, scene)
      or (heading is some(direction)
        and not is_allowed(before.school.plan, scene.pair, who.friend(), direction)))

  if scene.missing.size > 0 { prove is_missing(before, kept, moves, scene.missing[0]) }
}
