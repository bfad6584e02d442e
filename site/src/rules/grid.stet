// The squares of a floor plan, and the ways between them. North is up, so y grows southward.

pub data Square { x: Int, y: Int }

pub table Direction | dx: Int | dy: Int {
  north             | 0       | -1
  east              | 1       | 0
  south             | 0       | 1
  west              | -1      | 0
}

pub table Direction.to_right(self) -> Direction {
  :north => :east
  :east  => :south
  :south => :west
  :west  => :north
}

pub fn Direction.opposite(self) -> Direction { @to_right().to_right() }
pub fn Direction.to_left(self) -> Direction { @opposite().to_right() }

pub fn Square.next(self, direction: Direction) -> Square {
  Square { x: @x + direction.dx, y: @y + direction.dy }
}

// This is none unless the two squares share a side.
pub fn Square.direction_to(self, other: Square) -> Direction? {
  Direction.all.first_where(direction => @next(direction) == other)
}
