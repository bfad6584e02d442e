// A route that wins Village school no. 1 at par, for tests to follow all or part of the way, and
// ways to win it less well.
import ../rules/game { Move }
import ../rules/pair { Who }
import ../rules/range { Range }
import ../rules/sketches { at }
import ./attention { Attention }
import ./journal { Entry, Journal }
import ./playthrough { Playthrough }

const walks: List<(Who, Int, Int)> = [
  (:juno, 14, 10), (:otis, 17, 14), (:juno, 13, 13), (:juno, 13, 9), (:otis, 15, 9), (:juno, 15, 8),
  (:otis, 8, 7), (:juno, 7, 5), (:otis, 11, 2), (:juno, 8, 1), (:juno, 7, 5), (:otis, 8, 7),
  (:juno, 5, 8), (:otis, 4, 6), (:juno, 2, 3), (:otis, 1, 1), (:juno, 5, 1), (:juno, 2, 1),
]

// The report card's row for a win by the route, as the page shows it.
pub const route_row = "Village school no. 1 | 15 | A | 15 | 171 | 96% | Play again"

fn walk(edit playthrough: Playthrough, goals: [(Who, Int, Int)]) {
  for (who, x, y) in goals {
    game = playthrough.state.game
    steps = Range(game.school.plan, game.now.pair, who).steps_to(at(x, y))
    expect not steps.is_empty()
    for direction in steps {
      expect playthrough.record(:move(who, :go(direction)), Attention.on(who)) is none
    }
  }
}

pub fn first_walks(count: Int) -> Playthrough {
  var playthrough = Playthrough(Journal {})
  walk(edit playthrough, walks[..count])
  playthrough
}

// Everything is found, with Juno at (5, 1) and Otis at (1, 1).
pub fn all_but_last_walk() -> Playthrough { first_walks(walks.size - 1) }

// So many leaps of a step forward and a step back, of which Juno's is the last but one.
pub fn shuffles(count: Int) -> List<Entry> {
  pupils = List.filled_by(count, i => if (count - i) % 2 == 0 { Who.juno } else { Who.otis })
  pupils.flat_map(there_and_back)
}

pub fn there_and_back(who: Who) -> List<Entry> { [:move(who, Move.forward), :move(who, Move.back)] }

pub fn route_after(entries: [Entry]) -> Playthrough {
  var playthrough = Playthrough(Journal { entries })
  walk(edit playthrough, walks)
  playthrough
}

// The route's last step is left for W to take.
pub fn all_but_won_after(entries: [Entry]) -> Journal {
  var journal = copy route_after(entries).journal
  _ = (journal.entries.pop(), journal.before_moves.pop())
  journal
}

// Everything is found. Juno backs from (3, 1) to (4, 1), and then Otis steps from (1, 1) to (2, 1).
pub fn near_miss(then: [Entry] = []) -> Journal {
  miss: List<Entry> = [:move(:juno, :back), :move(:otis, :go(:east))]
  Journal { entries: all_but_won_after([]).entries + miss + then }
}

test "the route wins in 15 leaps and 171 steps" {
  game = route_after([]).state.game
  expect game.is_won() and (game.now.leaps, game.now.steps) == (15, 171)
}
