import random
import ../architect/architect
import ../architect/layout { Scale }

// The proof says nothing about a call that panics, so this makes some.
test "the proof's way to win works in real schools, however far the pupils have wandered" {
  set_time_limit(120s)
  number = each(1..=3)
  var game = Game(architect.design(each(Scale.small, Scale.medium, Scale.large), number))
  var rng = random.new(number)
  for _ in 0..500 {
    _ = game.play(Who.all[rng.below(2)], :go(Direction.all[rng.below(4)]))
  }

  expect not game.is_won()
  win(edit game)
  expect game.is_won()
}
