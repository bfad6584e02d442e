import ./search { Search }
import ./sketches { at, sketch }

// Juno is in the top left corner facing Otis, and the prism is next door.
fn small_game() -> Game {
  rooms = """
    . . .

    . . .
    D w w
    . . .
    """
  search = Search(sketch(rooms), Pair { juno: at(0, 0), otis: at(0, 1) })
  Game(
    School.of(search, [], [Piece { equipment: :prism, square: at(1, 2) }])
      else panic("the prism is in reach")
  )
}

fn play_all(edit game: Game, who: Who, moves: [Move]) {
  for move in moves { expect game.play(who, move) is none }
}

test "a pupil turns on the spot, and steps forward or back" {
  var game = small_game()
  play_all(edit game, :juno, [:turn_left, :forward, :forward, :back])
  expect game.now.pair == Pair { juno: at(1, 0), otis: at(0, 1) }
  expect (game.now.juno_facing, game.now.otis_facing, game.now.steps) == (:east, :north, 3)
  play_all(edit game, :juno, [:turn_right])
  expect game.now.juno_facing == :south
}

test "backing up keeps a pupil's facing, going turns them, and a refused step does neither" {
  var game = small_game()
  play_all(edit game, :juno, [:turn_right, :back])
  expect (game.now.pair.juno, game.now.juno_facing, game.now.steps) == (at(1, 0), :west, 1)
  play_all(edit game, :juno, [:go(:south)])
  expect (game.now.pair.juno, game.now.juno_facing, game.now.steps) == (at(1, 1), :south, 2)
  expect game.play(:juno, :go(:west)) == :friend_in_way
  expect (game.now.pair.juno, game.now.juno_facing, game.now.steps) == (at(1, 1), :south, 2)
}

test "a leap is a run of steps by one pupil, which no turn or refusal starts or ends" {
  var game = small_game()
  play_all(edit game, :otis, [:turn_left, :turn_right])
  expect game.play(:juno, :forward) == :friend_in_way and game.now.leaps == 0
  play_all(edit game, :juno, [:go(:east), :turn_left, :turn_right])
  play_all(edit game, :otis, [:turn_left])
  expect game.play(:otis, :forward) == :blocked
  play_all(edit game, :juno, [:forward])
  expect game.now.leaps == 1
  play_all(edit game, :otis, [:back])
  play_all(edit game, :juno, [:back])
  expect game.now.leaps == 3

  // Otis is the last to have stepped again, so he carries on his leap.
  game.undo()
  play_all(edit game, :otis, [:forward])
  expect game.now.leaps == 2
}

test "the game is won by finding everything and then standing side by side" {
  var game = small_game()
  expect not game.is_won()
  expect game.play(:otis, :back) == :out_of_sight
  play_all(edit game, :juno, [:go(:east), :go(:east), :go(:south)])
  play_all(edit game, :otis, [:back, :go(:east), :forward])
  expect game.now.missing.is_empty() and not game.is_won()
  play_all(edit game, :juno, [:go(:west), :forward, :go(:south)])
  expect not game.is_won()
  play_all(edit game, :otis, [:back])
  expect game.is_won()
}

test "once the game is won, the pupils stay put unless it's undone" {
  var game = small_game()
  play_all(edit game, :juno, [:go(:east), :go(:east), :go(:south)])
  play_all(edit game, :otis, [:back, :go(:east), :forward])
  play_all(edit game, :juno, [:go(:west), :forward, :go(:south)])
  play_all(edit game, :otis, [:back])
  (won, who) = (copy game, each(Who.juno, Who.otis))
  for move in [Move.turn_left, :turn_right, :forward, :back, :go(:north), :go(:east)] {
    expect game.play(who, move) == :game_over and game == won
  }

  game.undo()
  expect game.play(:otis, :turn_left) is none
}

test "undoing a find puts the equipment back" {
  var game = small_game()
  play_all(edit game, :juno, [:go(:east), :go(:east), :go(:south)])
  play_all(edit game, :otis, [:back, :go(:east)])
  expect game.now.missing.is_empty()
  game.undo()
  expect game.now.missing.map(piece => piece.equipment) == [:prism]
}

test "Undo goes back through every earlier game, and stops at the first" (
  moves: List<(Who, Move)>,
) {
  var game = small_game(), earlier = List<Game>()
  for (who, move) in moves {
    before = copy game
    if game.play(who, move) is none { earlier.push(before) }
  }

  for before in reverse earlier {
    game.undo()
    expect game == before
  }

  game.undo()
  expect game == small_game()
}
