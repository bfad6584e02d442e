import random
import ../architect/architect
import ../architect/layout { Scale }
import ./game { Move }
import ./grid { Direction }
import ./plain_searches { fewest_leaps_by_brute_force }
import ./sketches { Coordinate, Feature, small_school }

fn walk_to_star(edit game: Game, hint: Hint) {
  steps = Range(game.school.plan, game.now.pair, hint.who).steps_to(hint.square)
  expect not steps.is_empty()
  for direction in steps { expect game.play(hint.who, :go(direction)) is none }
}

test "hints win the game, however far the pupils have wandered" {
  set_time_limit(120s)
  number = each(0..4)
  var game = Game(architect.design(each(Scale.small, Scale.medium, Scale.large), number))
  var rng = random.new(number)
  for _ in 0..2000 {
    _ = game.play(Who.all[rng.below(2)], :go(Direction.all[rng.below(4)]))
  }

  for _ in 0..100 {
    if game.is_won() { break }
    walk_to_star(edit game, hint_for(game) else panic("there's always a way"))
  }

  expect game.is_won() and hint_for(game) is none
}

fn play_out_hints(edit game: Game) {
  for _ in 0..100 { walk_to_star(edit game, hint_for(game) else break) }
  expect game.is_won()
}

fn expect_hints_to_be_best(take game: Game) {
  fewest = game.now.leaps + fewest_leaps_by_brute_force(game)
  play_out_hints(edit game)
  expect game.now.leaps == fewest
}

test "hints win in as few leaps as a plain search, from anywhere in any small plan" (
  features: List<Feature>,
  spots: List<(Coordinate, Coordinate)>,
  moves: List<(Who, Move)>,
) {
  set_time_limit(120s)
  var game = Game(small_school(features, spots) else return)
  for (who, move) in moves { _ = game.play(who, move) }
  expect_hints_to_be_best(game)
}

test "hints win in as few leaps as a plain search, from partway through real schools" {
  set_time_limit(120s)
  number = each(1..=4)
  var game = Game(architect.design(:small, number)), rng = random.new(number)
  for _ in 0..3 * number {
    walk_to_star(edit game, hint_for(game) else panic("it isn't won yet"))
  }

  for _ in 0..300 {
    _ = game.play(Who.all[rng.below(2)], :go(Direction.all[rng.below(4)]))
  }

  expect_hints_to_be_best(game)
}

test "from the start, hints win at par" {
  set_time_limit(120s)
  var game = Game(architect.design(each(Scale.small, Scale.medium, Scale.large), each(1..=5)))
  play_out_hints(edit game)
  expect game.now.leaps == game.school.par()
}

test "hints carry on a leap for free, but can't make up for a wasted one" {
  (who, leaps) = each((Who.juno, 15), (Who.otis, 16))
  var game = Game(architect.design(:small, 1))
  for move in [Move.forward, :back] { expect game.play(who, move) is none }
  play_out_hints(edit game)
  expect game.now.leaps == leaps
}
