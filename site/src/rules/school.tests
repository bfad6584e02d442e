import ./sketches { at, sketch }

fn school_with_prism_at(x: Int, start: Pair = Pair { juno: at(0, 0), otis: at(1, 0) }) -> School? {
  School.of(Search(sketch(". . .w. ."), start), [], [Piece { equipment: :prism, square: at(x, 0) }])
}

test "equipment can be left where the pupils can get it" {
  expect school_with_prism_at(2)?.pieces().map(piece => piece.square) == [at(2, 0)]
}

test "equipment can't be left where it can only be seen" { expect school_with_prism_at(3) is none }

test "the pupils can't start on one square, or outside" {
  expect school_with_prism_at(2, start: Pair { juno: at(0, 0), otis: at(0, 0) }) is none
  expect school_with_prism_at(2, start: Pair { juno: at(0, 0), otis: at(0, 1) }) is none
}

test "equipment can't be left under a pupil" { expect school_with_prism_at(each(0, 1)) is none }

test "there's no school in which the pupils can never stand side by side" {
  expect school_with_prism_at(2, start: Pair { juno: at(0, 0), otis: at(3, 0) }) is none
}
