import ../rules/grid { Direction }
import ../rules/pair { are_side_by_side, refusal }

fn is_allowed_step(plan: Plan, before: Pair, after: Pair) -> Bool {
  Direction.all.any(direction => {
    (after == before.stepped(:juno, direction) and refusal(plan, before, :juno, direction) is none)
      or (after == before.stepped(:otis, direction)
        and refusal(plan, before, :otis, direction) is none)
  })
}

test "every school can be finished, and has each piece in a room of its own" {
  set_time_limit(120s)
  scale = each(Scale.small, Scale.medium, Scale.large)
  school = design(scale, each(0..25))
  expect Set.of(school.caches.map(cache => cache.piece.equipment)).size == scale.pieces

  rooms = school.caches.filter_map(cache => school.room_at(cache.piece.square)?.kind)
  expect Set.of(rooms).size == scale.pieces and not rooms.has(:lab) and not rooms.has(:corridor)
  for cache in school.caches {
    route = cache.route
    expect route[0] == school.start and route[route.size - 1].has(cache.piece.square)
    for i in 1..route.size { expect is_allowed_step(school.plan, route[i - 1], route[i]) }
  }

  visits = Search(school.plan, school.start).visits
  expect visits.any(visit => are_side_by_side(school.plan, visit.pair))
  for room in school.rooms {
    expect visits.any(visit => room.has(visit.pair.juno) or room.has(visit.pair.otis))
  }
}

test "a number always gives the same school, and the next number another" {
  expect design(:small, 7) == design(:small, 7)
  expect design(:small, 7).plan != design(:small, 8).plan
}
