// Lines of sight. One runs from the eyes of a pupil in the middle of one square to the eyes of a
// pupil in the middle of another, and is clear if it passes through an opening at every side of a
// square that it touches. A line through a corner touches all four sides that meet there.
//
// It's all done in whole numbers, so that rounding never decides a near miss.
import ./grid { Direction, Square }
import ./plan { Plan }

pub const eye_height = 125

// A line of sight crosses the sides between columns as it goes east, and those between rows as it
// goes south. The two are checked alike, in terms of how far along and across an axis a point is.
table Axis  | side: Direction {
  eastward  | :east
  southward | :south
}

data Eye { along: Int, across: Int, height: Int }

fn Axis.eye(self, plan: Plan, square: Square) -> Eye {
  height = plan.tile(square).floor + eye_height
  match self {
    :eastward => Eye { along: square.x, across: square.y, height }
    :southward => Eye { along: square.y, across: square.x, height }
  }
}

fn Axis.square(self, along: Int, across: Int) -> Square {
  match self {
    :eastward => Square { x: along, y: across }
    :southward => Square { x: across, y: along }
  }
}

pub fn can_see(plan: Plan, from: Square, to: Square) -> Bool {
  claim result == has_line_of_sight(plan, from, to)

  is_clear_along(plan, :eastward, from, to) and is_clear_along(plan, :southward, from, to)
}

// Every square of the plan that can be seen from this one.
pub fn squares_in_sight(plan: Plan, from: Square) -> List<Square> {
  plan.squares().filter(square => can_see(plan, from, square))
}

fn is_clear_along(plan: Plan, axis: Axis, from: Square, to: Square) -> Bool {
  (a, b) = (axis.eye(plan, from), axis.eye(plan, to))
  if a.along <= b.along { is_clear(plan, axis, a, b) } else { is_clear(plan, axis, b, a) }
}

fn is_clear(plan: Plan, axis: Axis, near: Eye, far: Eye) -> Bool {
  claim result == misses_everything(plan, axis, near, far)

  for along in near.along..far.along {
    if not gets_past(plan, axis, near, far, along) { return false }
  }

  true
}

// Whether the line gets from the squares at `along` to those just beyond them.
fn gets_past(plan: Plan, axis: Axis, near: Eye, far: Eye, along: Int) -> Bool {
  proved require near.along <= along < far.along
  claim result == misses_sides_at(plan, axis, near, far, along)

  // The line is `span` half squares long. These are `span` times their real size, to stay whole.
  span = 2 * (far.along - near.along)
  gone = 2 * (along - near.along) + 1
  height = near.height * span + (far.height - near.height) * gone
  crossing = near.across * span + (far.across - near.across) * gone
  prove span == span_of(near, far) and height == blend(near, far, along, near.height, far.height)
  prove crossing == blend(near, far, along, near.across, far.across)

  (first, last) = sides_touched(crossing, span)
  prove touches(crossing, span, first) and touches(crossing, span, last)
  is_open_at(plan, axis.square(along, last), axis.side, height, span)
    and (first == last or is_open_at(plan, axis.square(along, first), axis.side, height, span))
}

// A point at `crossing / scale` is on one side, or on two if it's just where they meet.
fn sides_touched(crossing: Int, scale: Int) -> (Int, Int) {
  proved require scale > 0
  claim every across: Int {
    touches(crossing, scale, across) == (across == result.0 or across == result.1)
  }

  last = (2 * crossing + scale).floor_div(2 * scale)
  is_at_corner = 2 * crossing + scale == 2 * scale * last
  (if is_at_corner { last - 1 } else { last }, last)
}

// Whether a side of a square can be seen through at a height of `height / scale`.
fn is_open_at(plan: Plan, square: Square, side: Direction, height: Int, scale: Int) -> Bool {
  proved require scale > 0
  claim result == has_opening(plan, square, side, height, scale)

  (here, there) = (plan.tile(square), plan.tile(square.next(side)))
  barrier = plan.barrier(square, side)
  floor = max(here.floor, there.floor)
  low = max(floor + barrier.sill, max(here.top(), there.top()))
  high = min(floor + barrier.lintel, min(here.ceiling, there.ceiling))
  low * scale < height < high * scale
}

// What follows defines a clear line of sight for the proofs. It asks about every side of every
// square, where the code above goes straight to the ones that matter.

pub spec fn has_line_of_sight(plan: Plan, from: Square, to: Square) -> Bool {
  every axis: Axis {
    misses_everything(plan, axis, axis.eye(plan, from), axis.eye(plan, to))
      and misses_everything(plan, axis, axis.eye(plan, to), axis.eye(plan, from))
  }
}

spec fn misses_everything(plan: Plan, axis: Axis, near: Eye, far: Eye) -> Bool {
  every along in near.along..far.along { misses_sides_at(plan, axis, near, far, along) }
}

spec fn misses_sides_at(plan: Plan, axis: Axis, near: Eye, far: Eye, along: Int) -> Bool {
  span = span_of(near, far)
  crossing = blend(near, far, along, near.across, far.across)
  height = blend(near, far, along, near.height, far.height)
  every across: Int {
    if touches(crossing, span, across) {
      has_opening(plan, axis.square(along, across), axis.side, height, span)
    }
  }
}

spec fn span_of(near: Eye, far: Eye) -> Int { 2 * (far.along - near.along) }

// The value at the far side of the squares at `along`, times the span. Each end counts for more,
// the nearer it is.
spec fn blend(near: Eye, far: Eye, along: Int, at_near: Int, at_far: Int) -> Int {
  at_near * (2 * (far.along - along) - 1) + at_far * (2 * (along - near.along) + 1)
}

// A side reaches half a square each way from its middle, ends included.
spec fn touches(crossing: Int, scale: Int, across: Int) -> Bool {
  (2 * across - 1) * scale <= 2 * crossing <= (2 * across + 1) * scale
}

spec fn has_opening(plan: Plan, square: Square, side: Direction, height: Int, scale: Int) -> Bool {
  (here, there) = (plan.tile(square), plan.tile(square.next(side)))
  barrier = plan.barrier(square, side)
  floor = max(here.floor, there.floor)
  (floor + barrier.sill) * scale < height < (floor + barrier.lintel) * scale
    and here.top() * scale < height < here.ceiling * scale
    and there.top() * scale < height < there.ceiling * scale
}

// Whoever can be seen can see back.
pub proof fn sight_is_mutual(plan: Plan, a: Square, b: Square) {
  claim has_line_of_sight(plan, a, b) == has_line_of_sight(plan, b, a)
}

// Nobody is seen through a wall or a swing door that they're standing at.
pub proof fn walls_hide(plan: Plan, square: Square, side: Direction) {
  require plan.has(square) and plan.barrier(square, side) is :wall | :swing_door
  claim not has_line_of_sight(plan, square, square.next(side))

  axis = if side is :east | :west { Axis.eastward } else { Axis.southward }
  (a, b) = (axis.eye(plan, square), axis.eye(plan, square.next(side)))
  (near, far) = if side is :east | :south { (a, b) } else { (b, a) }
  prove touches(
    blend(near, far, near.along, near.across, far.across),
    span_of(near, far),
    near.across,
  )
  prove not misses_sides_at(plan, axis, near, far, near.along)
}
