// Says what to do next, from wherever the pupils have got to.
import ./game { Game, is_win }
import ./grid { Square }
import ./lookouts { Stance }
import ./pair { Pair, Who, are_side_by_side }
import ./par { best_walker, finish_with, has_somewhere_to_go, is_good, is_good_end }
import ./range { Range, stretch_of }

pub data Hint { who: Who, square: Square }

// A hint holds until it's been followed, the pupil who was to watch has moved, or the game is won.
pub fn Hint.holds_after(self, before: Pair, game: Game) -> Bool {
  game.now.pair.square(@who) != @square
    and game.now.pair.square(@who.friend()) == before.square(@who.friend())
    and not game.is_won()
}

// The next walk of a way to win in the fewest leaps. A leap fetches whatever is in range, and then
// ends on the nearest of the best squares.
pub fn hint_for(game: Game) -> Hint? {
  claim (result is none) == is_win(game.school.plan, game.now)
  claim if result is some(hint) {
    Range(game.school.plan, game.now.pair, hint.who).has(hint.square) and is_good(game, hint)
  }

  if game.is_won() { return none }
  who = next_walker(game)
  stretch = stretch_of(game.school.plan, game.now.pair, who)
  proof has_somewhere_to_go(game, who, stretch)
  square = try (stretch[1..].first_where(
    square => game.now.missing.any(piece => piece.square == square)
  ) else stretch[1..].first_where(square => ends_leap_well(game, who, square)))

  Hint { who, square }
}

// A leap is carried on only while that saves one, so hints never lead in a circle.
fn next_walker(game: Game) -> Who {
  claim result == best_walker(game.school, game.now)

  fresh = game.now.leaper?.friend() else Who.juno
  if leaps_with(game, fresh) <= leaps_with(game, fresh.friend()) { fresh } else { fresh.friend() }
}

// The fewest leaps that are still to be counted, if this pupil goes next.
pub fn leaps_with(game: Game, who: Who) -> Int {
  claim game.now.leaps + result == finish_with(game.school, game.now, who)

  later = game.school.countdown.leaps_after(Stance.of(game.now.pair, who), game.now.missing)
  if game.now.leaper == who { later } else { later + 1 }
}

// From this square, the game is won, or is a leap nearer to it once the friend sets off.
fn ends_leap_well(game: Game, who: Who, square: Square) -> Bool {
  proved require game.school.countdown.stretch(Stance.of(game.now.pair, who)).has(square)
  claim result == is_good_end(game.school, game.now, who, square)

  (countdown, missing) = (game.school.countdown, game.now.missing)
  here = Stance.of(game.now.pair, who)
  there = Stance { ..here, walker: square }
  (missing.is_empty() and are_side_by_side(game.school.plan, there.pair()))
    or countdown.leaps_after(there.handed_over(), missing) < countdown.leaps_after(here, missing)
}
