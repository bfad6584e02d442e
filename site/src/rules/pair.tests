import ./sketches { at, sketch }

// Why Juno can't take a step, with Otis watching.
fn why_not(drawing: Str, juno: Square, direction: Direction, otis: Square) -> Refusal? {
  refusal(sketch(drawing), Pair { juno, otis }, :juno, direction)
}

test "a pupil may step anywhere in plain sight" {
  expect why_not(". . . .", at(2, 0), :east, at(0, 0)) is none
  expect why_not(". . .d.", at(2, 0), :east, at(0, 0)) is none
}

test "walls, windows, railings, partitions, furniture and the edge of the plan are in the way" {
  for drawing in [". .|.", ". .w.", ". .r.", ". .p.", ". . t", ". ."] {
    expect why_not(drawing, at(1, 0), :east, at(0, 0)) == :blocked
  }
}

test "a pupil climbs or drops one stair at a time" {
  expect why_not(". . 1", at(1, 0), :east, at(0, 0)) is none
  expect why_not("1 1 .", at(1, 0), :east, at(0, 0)) is none
  expect why_not(". . 2", at(1, 0), :east, at(0, 0)) == :blocked
  expect why_not("2 2 .", at(1, 0), :east, at(0, 0)) == :blocked
}

test "the pupils can't share a square" {
  expect why_not(". .", at(1, 0), :west, at(0, 0)) == :friend_in_way
}

test "a swing door can be used only while the friend sees both sides of it" {
  rooms = """
    . . .
    D w w
    . . .
    """
  expect why_not(rooms, at(0, 0), :south, at(1, 0)) == :out_of_sight
  expect why_not(rooms, at(0, 0), :south, at(2, 0)) is none
  expect why_not(rooms, at(0, 1), :north, at(2, 0)) is none
}

test "seeing just the square ahead isn't enough" {
  expect why_not(". .D.", at(2, 0), :west, at(0, 0)) == :out_of_sight
}

test "pupils aren't side by side through a window, or with a gap" {
  neighbors = Pair { juno: at(0, 0), otis: at(1, 0) }
  expect are_side_by_side(sketch(". . ."), neighbors)
  expect not are_side_by_side(sketch(".w. ."), neighbors)
  expect not are_side_by_side(sketch(". . ."), Pair { juno: at(0, 0), otis: at(2, 0) })
}
