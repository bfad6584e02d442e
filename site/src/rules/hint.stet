// Says what to do next, from wherever the pupils have got to.
import ./game { Game }
import ./grid { Square }
import ./lookouts { Stance }
import ./pair { Pair, Who, are_side_by_side }
import ./range { Range }

pub data Hint { who: Who, square: Square }

// A hint holds until it's been followed, the pupil who was to watch has moved, or the game is won.
pub fn Hint.holds_after(self, before: Pair, game: Game) -> Bool {
  game.now.pair.square(@who) != @square
    and game.now.pair.square(@who.friend()) == before.square(@who.friend())
    and not game.is_won()
}

// The next walk of a way to win in the fewest leaps. A leap fetches whatever is in range, and then
// ends on the nearest of the best squares.
pub fn hint_for(game: Game) -> Hint? {
  if game.is_won() { return none }
  who = next_walker(game)
  squares = Range(game.school.plan, game.now.pair, who).squares()
  square = squares.first_where(square => game.now.missing.any(piece => piece.square == square))
    else squares.first_where(square => ends_leap_well(game, who, square))
    else panic("the countdown has a way to win")
  Hint { who, square }
}

// A leap is carried on only while that saves one, so hints never lead in a circle.
fn next_walker(game: Game) -> Who {
  fresh = game.now.leaper?.friend() else Who.juno
  if leaps_with(game, fresh) <= leaps_with(game, fresh.friend()) { fresh } else { fresh.friend() }
}

// The fewest leaps that are still to be counted, if this pupil goes next.
fn leaps_with(game: Game, who: Who) -> Int {
  later = game.school.countdown.leaps_after(Stance.of(game.now.pair, who), game.now.missing)
  if game.now.leaper == who { later } else { later + 1 }
}

// From this square, the game is won, or is a leap nearer to it once the friend sets off.
fn ends_leap_well(game: Game, who: Who, square: Square) -> Bool {
  (countdown, missing) = (game.school.countdown, game.now.missing)
  here = Stance.of(game.now.pair, who)
  there = Stance { ..here, walker: square }
  (missing.is_empty() and are_side_by_side(game.school.plan, there.pair()))
    or countdown.leaps_after(there.handed_over(), missing) < countdown.leaps_after(here, missing)
}
