import ./sketches { at, sketch }

test "a pupil's range stops where the friend's sight does" {
  rooms = """
    . . . . .
    - - d - -
    . . . . .

    . . . . .
    """
  plan = sketch(rooms)
  range = Range(plan, Pair { juno: at(2, 1), otis: at(2, 0) }, :juno)
  expect plan.squares().filter(square => range.has(square)) == [at(1, 2), at(2, 2), at(3, 2)]
  expect range.steps_to(at(3, 2)) == [:south, :east]
  expect range.steps_to(at(3, 1)).is_empty() and range.steps_to(at(0, 0)).is_empty()
}
