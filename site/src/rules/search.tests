import ./plain_searches { positions_by_brute_force }
import ./sketches { Feature, at, plan_with, sketch }

fn fewest_leaps(search: Search, pair: Pair) -> Int? {
  search.visits.first_where(visit => visit.pair == pair)?.leaps
}

test "the search finds every position, by the fewest leaps" (features: List<Feature>) {
  set_time_limit(120s)
  plan = plan_with(features)
  start = Pair { juno: at(1, 1), otis: at(2, 1) }
  search = Search(plan, start)
  expected = positions_by_brute_force(plan, start)
  expect Set.of(search.visits.map(visit => visit.pair)).size == expected.size
  for pair, leaps in expected { expect fewest_leaps(search, pair) == leaps }
}

test "both pupils get through a swing door that has a window beside it" {
  rooms = """
    . . .
    D w w
    . . .
    """
  search = Search(sketch(rooms), Pair { juno: at(0, 0), otis: at(2, 0) })
  expect fewest_leaps(search, Pair { juno: at(2, 1), otis: at(0, 1) }) == 2
}

test "nobody gets through a swing door that has no window" {
  rooms = """
    . . .
    D - -
    . . .
    """
  search = Search(sketch(rooms), Pair { juno: at(0, 0), otis: at(2, 0) })
  expect search.visits.all(visit => visit.pair.juno.y == 0 and visit.pair.otis.y == 0)
}

test "a route lists each position on the way" {
  search = Search(sketch(". . . ."), Pair { juno: at(1, 0), otis: at(0, 0) })
  index = search.visits.find_where(visit => visit.pair.juno == at(3, 0)) else panic("it's in sight")
  expect search.route_to(index).map(pair => pair.juno.x) == [1, 2, 3]
}
