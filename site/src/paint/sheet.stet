// Where a plan's squares go on the map. The building is as large as will fit, and the lawn round it
// is left off.
import ../rules/grid { Square }
import ../rules/plan { Plan }
import ../scene/camera { Pixel }
import ../scene/space { Point, square_size }

const margin = 8.0

// `size` is the width of a square in pixels.
pub data Sheet { left: F64, top: F64, size: F64 }

pub fn Sheet.new(plan: Plan, width: F64, height: F64) -> Sheet {
  (columns, rows) = (F64(plan.width), F64(plan.height))
  size =
    max(1.0, min((width - 2.0 * margin) / (columns - 2.0), (height - 2.0 * margin) / (rows - 2.0)))
  Sheet { left: (width - columns * size) / 2.0, top: (height - rows * size) / 2.0, size }
}

pub fn Sheet.pixel(self, point: Point) -> Pixel {
  Pixel { x: @left + point.x / square_size * @size, y: @top + point.y / square_size * @size }
}

pub fn Sheet.middle(self, square: Square) -> Pixel { @pixel(space.middle_of(square, 0)) }

pub fn Sheet.square_at(self, x: F64, y: F64) -> Square {
  (Point { x: x - @left, y: y - @top } * (square_size / @size)).square()
}
