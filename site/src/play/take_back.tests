// The rules of Take back. ui/take_back.tests has its keys and buttons.
import json
import random
import ../rules/game { Game, Move }
import ../rules/pair { Pair, Refusal, Who }
import ../rules/sketches { at }
import ./attention { Attention }
import ./journal { Entry, Journal }
import ./playthrough { Playthrough }
import ./route { first_walks, near_miss, route_after, there_and_back }

fn expect_refusal(playthrough: Playthrough, who: Who, refusal: Refusal) {
  var tried = copy playthrough
  expect tried.take_back(who) == refusal and tried == playthrough
}

test "two of the friend's leaps become one when nothing is left between them" {
  var playthrough = Playthrough(Journal {
    entries: [:move(:juno, :back), :move(:otis, :back), :move(:juno, :forward)],
  })

  expect playthrough.state.game.now.leaps == 3
  expect playthrough.take_back(:otis) is none
  expect playthrough.state.game
    == Playthrough(Journal { entries: [:move(:juno, :back), :move(:juno, :forward)] }).state.game
  expect (playthrough.state.game.now.leaps, playthrough.state.game.now.steps) == (1, 2)
}

test "a step isn't taken back if the friend has been on its square since, even in passing" {
  passing = each(List<Entry>(), [Entry.move(:otis, :back)])
  var playthrough = Playthrough(Journal {
    entries: [:move(:juno, :go(:east)), :move(:otis, :forward), :move(:otis, :forward)] + passing,
  })

  expect_refusal(playthrough, :juno, :friend_in_way)

  for _ in 0..=passing.size { expect playthrough.take_back(:otis) is none }
  expect playthrough.take_back(:juno) is none
  expect playthrough.state.game.now.pair == Pair { juno: at(7, 13), otis: at(7, 12) }
}

// Without this, a pupil could step up to a window, watch the friend through a swing door, and have
// their own leap for nothing.
test "a step isn't taken back if the friend's later steps couldn't have been seen without it" {
  expect_refusal(first_walks(6), :otis, :out_of_sight)
}

test "a Take back can win the game" {
  var playthrough = Playthrough(near_miss())
  expect playthrough.grade() is none and playthrough.take_back(:juno) is none
  now = playthrough.state.game.now
  expect (playthrough.grade(), now.leaps, now.steps) == (some(:b), 16, 171)
}

test "a step isn't taken back if the friend would then have moved on after a win" {
  move = each(Move.turn_left, Move.back)
  expect_refusal(Playthrough(near_miss(then: [:move(:otis, move)])), :juno, :game_over)
}

test "nothing is taken back after a win, or for a pupil with no move left" {
  playthrough = each(
    route_after([]),
    Playthrough(Journal {}),
    Playthrough(Journal { entries: there_and_back(:otis) + [:move(:juno, :back), :undo, :hint] }),
  )
  var tried = copy playthrough
  expect not tried.state.game.has_move_to_take_back(:juno)
  expect tried.take_back(:juno) is none and tried == playthrough
}

data Made { who: Who, move: Move, before: Attention }

// The game that these moves would give, if they could all be made.
fn game_after(start: Game, moves: [Made]) -> Game? {
  var game = copy start
  if moves.all(made => game.play(made.who, made.move) is none) { game } else { none }
}

test "among any moves and Undos, a Take back leaves the game as if its move had never been made" {
  set_time_limit(120s)
  walks_done = each(0, 2, 5, 8, 17)
  var playthrough = first_walks(walks_done), rng = random.new(walks_done)
  start = Playthrough(Journal {}).state.game
  var moves = playthrough.journal.entries.map(entry => {
    :move(who, move) = entry else panic("the route is all moves")
    Made { who, move, before: Attention.on(who) }
  })

  var taken = 0
  for _ in 0..200 {
    (who, before) = (Who.all[rng.below(2)], copy playthrough)
    attention = Attention { walker: Who.all[rng.below(2)], leader: Who.all.get(rng.below(3)) }
    move = [Move.turn_left, :turn_right, :forward, :back, :go(:west), :go(:north)][rng.below(6)]
    match rng.below(10) {
      0 => {
        playthrough.record(:undo, attention)
        _ = moves.pop()
      }
      1..=3 => {
        refusal = playthrough.take_back(who)
        latest = moves.find_last_where(made => made.who == who)
        if latest is some(index) and not before.state.game.is_won() {
          left = moves[..index] + moves[index + 1..]
          expect (refusal is none) == (game_after(start, left) is not none)
          if refusal is none { (moves, taken) = (left, taken + 1) }
        }

        expect playthrough.state.atlas == before.state.atlas
      }
      else => if playthrough.record(:move(who, move), attention) is none {
        moves.push(Made { who, move, before: attention })
      }
    }

    expect playthrough.state.game == game_after(start, moves)
    expect playthrough.journal.before_moves == moves.map(made => made.before)
  }

  expect taken > 20
  expect Playthrough(json.decode<Journal>(json.encode(playthrough.journal))) == playthrough
}
