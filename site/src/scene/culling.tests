import ../rules/sight
import ../rules/sketches { Coordinate, Feature, at, plan_with, sketch }

test "squares are painted from far to near, and not at all behind a wall" {
  expect squares_to_paint(sketch(". .w.|."), space.middle_of(at(0, 0), 0))
    == [at(2, 0), at(1, 0), at(0, 0)]
}

test "every square that the rules say is in sight is painted" (
  features: List<Feature>,
  x: Coordinate,
  y: Coordinate,
) {
  plan = plan_with(features)
  painted = squares_to_paint(plan, space.middle_of(at(x, y), 0))
  expect sight.squares_in_sight(plan, at(x, y)).all(square => painted.has(square))
}
