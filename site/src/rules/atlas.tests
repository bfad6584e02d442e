import ../architect/architect { design }
import ../architect/layout { Scale }
import ./plain_searches { positions_by_brute_force }
import ./school { School }
import ./search { Search }
import ./sketches { Feature, at, plan_with, sketch }

test "the map gains what either pupil sees, and keeps it" {
  plan = sketch(". .D. . c .|.")
  rooms = [
    Room { kind: :lab, left: 0, top: 0, width: 6, depth: 1 },
    Room { kind: :art, left: 6, top: 0, width: 1, depth: 1 },
  ]
  var atlas = Atlas(plan, Pair { juno: at(0, 0), otis: at(1, 0) })
  expect plan.squares().filter(square => atlas.has(square)) == [at(0, 0), at(1, 0)]
  expect atlas.percent_of(plan.squares()) == 28

  atlas.survey(plan, Pair { juno: at(3, 0), otis: at(2, 0) })
  expect plan.squares().filter(square => not atlas.has(square)) == [at(5, 0), at(6, 0)]
  expect atlas.percent_of(plan.squares()) == 71
  expect atlas.has_found(rooms[0]) and not atlas.has_found(rooms[1])
}

// What can be mapped is found the plain way, by drawing the map from every position.
test "the figure is the share of what the pupils could ever map" (features: List<Feature>) {
  set_time_limit(120s)
  (plan, start) = (plan_with(features), Pair { juno: at(1, 1), otis: at(2, 1) })
  room = Room { kind: :lab, left: 0, top: 0, width: 4, depth: each(3, 4) }
  school = School.of(Search(plan, start), [room], []) else return
  positions = positions_by_brute_force(plan, start).keys()
  var finished = Atlas(plan, start), atlas = Atlas(plan, start)
  for pair in positions { finished.survey(plan, pair) }

  mappable = room.squares().filter(square => finished.has(square))
  for pair in positions {
    atlas.survey(plan, pair)
    expect atlas.percent_of(school.mappable)
      == 100 * mappable.count(square => atlas.has(square)) / mappable.size
  }
}

test "in whole schools, the figure reaches 100% with the last square that can be mapped" {
  set_time_limit(120s)
  (scale, number, indoors, hidden) = each<(Scale, Int, Int, List<Square>)>(
    (:small, 1, 252, []),
    (:small, 106, 252, [at(15, 12)]),
    (:medium, 23, 336, [at(22, 4)]),
    (:large, 52, 420, [at(15, 12)]),
  )
  school = design(scale, number)
  var atlas = Atlas(school.plan, school.start)
  for visit in Search(school.plan, school.start).visits { atlas.survey(school.plan, visit.pair) }

  squares = school.rooms.flat_map(room => room.squares())
  expect squares.size == indoors and squares.filter(square => not atlas.has(square)) == hidden
  expect school.mappable.size == indoors - hidden.size and atlas.percent_of(school.mappable) == 100
  for square in school.mappable {
    atlas.seen.swap_remove(square)
    expect atlas.percent_of(school.mappable) == 99
    atlas.seen.add(square)
  }
}
