import random
import ../architect/architect
import ../architect/layout { Scale }
import ./grid { Direction }
import ./range { Range }

fn follow(edit game: Game, hint: Hint) {
  steps = Range(game.school.plan, game.now.pair, hint.who).steps_to(hint.square)
  expect not steps.is_empty()
  for direction in steps { expect game.play(hint.who, :go(direction)) is none }
}

test "hints win the game, however far the pupils have wandered" {
  set_time_limit(120s)
  number = each(0..4)
  var game = Game(architect.design(each(Scale.small, Scale.medium, Scale.large), number))
  var rng = random.new(number)
  for _ in 0..2000 {
    _ = game.play(Who.all[rng.below(2)], :go(Direction.all[rng.below(4)]))
  }

  for _ in 0..100 {
    if game.is_won() { break }
    follow(edit game, hint_for(game) else panic("there's always a way"))
  }

  expect game.is_won() and hint_for(game) is none
}
