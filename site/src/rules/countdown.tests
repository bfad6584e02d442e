import ../architect/architect
import ../architect/layout { Scale }
import ./game { Game }
import ./pair { are_side_by_side, refusal }
import ./school { Equipment, School }
import ./search { Search }
import ./sketches { Coordinate, Feature, at, plan_with, sketch }

data Position { pair: Pair, missing: List<Piece>, stepped_last: Who? }

// The plain way: try every step from every position, and those that cost no leap first.
pub fn fewest_leaps_by_brute_force(game: Game) -> Int {
  (plan, now) = (game.school.plan, game.now)
  var queue = Deque<(Position, Int)>(), tried = Set<Position>()
  queue.push_back((Position { pair: now.pair, missing: now.missing, stepped_last: now.leaper }, 0))
  while queue.pop_front() is some((here, leaps)) {
    if here.missing.is_empty() and are_side_by_side(plan, here.pair) { return leaps }
    if tried.has(here) { continue }
    tried.add(here)
    for who in Who.all {
      for direction in Direction.all {
        if refusal(plan, here.pair, who, direction) is not none { continue }
        pair = here.pair.stepped(who, direction)
        missing = here.missing.filter(piece => not pair.has(piece.square))
        there = Position { pair, missing, stepped_last: who }
        if here.stepped_last == who {
          queue.push_front((there, leaps))
        } else {
          queue.push_back((there, leaps + 1))
        }
      }
    }
  }

  panic("every game can be won")
}

// Leaves up to three pieces, on those of the spots that the pupils can get to.
pub fn small_school(features: [Feature], spots: [(Coordinate, Coordinate)]) -> School? {
  start = Pair { juno: at(1, 1), otis: at(2, 1) }
  search = Search(plan_with(features), start)
  reached = search.squares_reached()
  squares = spots.map(((x, y)) => at(x, y)).filter(it => reached.has(it) and not start.has(it))
  pieces = List.filled_by(min(3, squares.size), i => Piece {
    equipment: Equipment.all[i],
    square: squares[i],
  })

  School.of(search, [], pieces)
}

test "par is what a plain search finds, in any small plan" (
  features: List<Feature>,
  spots: List<(Coordinate, Coordinate)>,
) {
  set_time_limit(120s)
  school = small_school(features, spots) else return
  expect school.par() == fewest_leaps_by_brute_force(Game(school))
}

test "par is what a plain search finds, in real schools" {
  set_time_limit(120s)
  school = architect.design(:small, each(4..8))
  expect school.par() == fewest_leaps_by_brute_force(Game(school))
}

test "par lets either pupil go first, and fetch a piece and come back in one leap" {
  (juno, otis) = each((at(0, 0), at(1, 0)), (at(1, 0), at(0, 0)))
  search = Search(sketch(". . . ."), Pair { juno, otis })
  expect School.of(search, [], [Piece { equipment: :prism, square: at(3, 0) }])?.par() == 1
}

test "the ticket's schools have the pars that it gives" {
  set_time_limit(120s)
  (scale, numbers, pars): (Scale, List<Int>, List<Int>) = each(
    (Scale.small, [1, 2, 3, 106], [15, 20, 18, 13]),
    (Scale.medium, [1, 4, 5], [20, 28, 16]),
    (Scale.large, [1, 3, 9999], [31, 22, 28]),
  )
  expect numbers.map(number => architect.design(scale, number).par()) == pars
}
