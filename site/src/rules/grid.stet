// The squares of a floor plan, and the ways between them. North is up, so y grows southward.

pub data Square { x: Int, y: Int }

pub table Direction | dx: Int | dy: Int {
  north             | 0       | -1
  east              | 1       | 0
  south             | 0       | 1
  west              | -1      | 0
}

pub table Direction.to_right(self) -> Direction {
  :north => :east
  :east  => :south
  :south => :west
  :west  => :north
}

pub fn Direction.opposite(self) -> Direction { @to_right().to_right() }
pub fn Direction.to_left(self) -> Direction { @opposite().to_right() }

// On the map, a right turn is a quarter turn clockwise, and a left turn the other way.
pub proof fn turns_are_true(facing: Direction) {
  claim (facing.to_right().dx, facing.to_right().dy) == (-facing.dy, facing.dx)
  claim (facing.to_left().dx, facing.to_left().dy) == (facing.dy, -facing.dx)
  claim (facing.opposite().dx, facing.opposite().dy) == (-facing.dx, -facing.dy)
}

pub fn Square.next(self, direction: Direction) -> Square {
  claim match direction {
    :north => result.x == @x and result.y == @y - 1
    :east => result.x == @x + 1 and result.y == @y
    :south => result.x == @x and result.y == @y + 1
    :west => result.x == @x - 1 and result.y == @y
  }

  Square { x: @x + direction.dx, y: @y + direction.dy }
}

// This is none unless the two squares share a side.
pub fn Square.direction_to(self, other: Square) -> Direction? {
  Direction.all.first_where(direction => @next(direction) == other)
}
