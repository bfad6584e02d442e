import ./sketches { at, sketch }

test "the map gains what either pupil sees, and keeps it" {
  plan = sketch(". .D. . c .|.")
  rooms = [
    Room { kind: :lab, left: 0, top: 0, width: 6, depth: 1 },
    Room { kind: :art, left: 6, top: 0, width: 1, depth: 1 },
  ]
  var atlas = Atlas(plan, Pair { juno: at(0, 0), otis: at(1, 0) })
  expect plan.squares().filter(square => atlas.has(square)) == [at(0, 0), at(1, 0)]
  expect atlas.percent_of(rooms) == 28

  atlas.survey(plan, Pair { juno: at(3, 0), otis: at(2, 0) })
  expect plan.squares().filter(square => not atlas.has(square)) == [at(5, 0), at(6, 0)]
  expect atlas.percent_of(rooms) == 71
  expect atlas.has_found(rooms[0]) and not atlas.has_found(rooms[1])
}
