// Chooses the squares that are worth painting, and the order to paint them in. This is only about
// the picture: rules/sight.stet decides who can see whom.
import math { tau }
import ../rules/grid { Direction, Square }
import ../rules/plan { Plan }
import ./space { Point, square_size }

// With this many, a square that they all miss is only a sliver.
const rays = 1200

// The squares that aren't behind a wall. On a grid, a square can hide only those that take more
// steps to get to, so those come first.
pub fn squares_to_paint(plan: Plan, eye: Point) -> List<Square> {
  var is_hit = List.filled(plan.width * plan.height, false)
  for ray in 0..rays {
    cast(plan, eye, space.toward((F64(ray) + 0.5) * tau / F64(rays)), edit is_hit)
  }

  home = eye.square()
  plan.squares()
    .filter(square => is_hit[plan.index(square)])
    .sorted_by(square => -steps_between(home, square))
}

pub fn steps_between(a: Square, b: Square) -> Int { (a.x - b.x).abs() + (a.y - b.y).abs() }

fn cast(plan: Plan, eye: Point, heading: Point, edit is_hit: List<Bool>) {
  var square = eye.square()
  var to_column = distance_to_side(eye.x, heading.x), to_row = distance_to_side(eye.y, heading.y)
  while plan.has(square) {
    is_hit[plan.index(square)] = true
    var side = if heading.x > 0.0 { Direction.east } else { Direction.west }
    if to_column < to_row {
      to_column += square_size / heading.x.abs()
    } else {
      side = if heading.y > 0.0 { :south } else { :north }
      to_row += square_size / heading.y.abs()
    }

    if plan.barrier(square, side) == :wall { return }
    square = square.next(side)
  }
}

fn distance_to_side(position: F64, speed: F64) -> F64 {
  inside = position.floor_mod(square_size)
  (if speed > 0.0 { square_size - inside } else { inside }) / speed.abs()
}
