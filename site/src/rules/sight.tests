import ./sketches { at, sketch }

// Whether the rule lets a line of sight through a side of a square, at this height.
pub fn lets_sight_through(plan: Plan, square: Square, side: Direction, height: Int) -> Bool {
  is_open_at(plan, square, side, height, 1)
}

// Draws the plan with an `o` for each square in sight, and a slash between rows.
fn seen_from(drawing: Str, x: Int, y: Int) -> Text {
  plan = sketch(drawing)
  seen = squares_in_sight(plan, at(x, y))
  marks = plan.squares().map(square => if seen.has(square) { "o" } else { "." })
  marks.chunks(plan.width).map(row => row.join("")).join("/")
}

test "walls, swing doors, partitions and cupboards hide what's behind them" {
  expect seen_from(". .|. .", 0, 0) == "oo.."
  expect seen_from(". .D. .", 0, 0) == "oo.."
  expect seen_from(". .p. .", 0, 0) == "oo.."
  expect seen_from(". . c .", 0, 0) == "oo.."
}

test "doorways, windows, railings and desks hide nothing" {
  expect seen_from(".d.w.r. t .", 0, 0) == "oooooo"
}

test "a doorway shows a wedge of the next room" {
  rooms = """
    . . . . .
    - - d - -
    . . . . .

    . . . . .

    . . . . .
    """
  expect seen_from(rooms, 2, 0) == "ooooo/..o../.ooo./ooooo"
}

test "a line that grazes a corner is blocked" {
  corner = """
    . .
    -
    . .
    """
  expect seen_from(corner, 0, 0) == "oo/.."
  expect seen_from(corner, 1, 0) == "oo/.o"
}

test "a balcony sees over partitions for four squares" {
  expect seen_from("4r.p.p.p.p.p.", 0, 0) == "ooooo.."
}

test "a balcony hides those who stand back from its edge" {
  // At the edge, which is 240 high, the lines to its three squares are at 305, 245 and 215.
  expect seen_from(". .r4 4 4", 0, 0) == "oooo."
}

test "the top of a doorway hides what's beyond it from a balcony" {
  expect seen_from("4r. .d. . . .", 0, 0) == "ooooo.."
}
