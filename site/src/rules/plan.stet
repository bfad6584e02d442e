// What a building is made of: a floor for each square, and a barrier on each side of it. Heights
// are in centimeters.
import ./grid { Direction, Square }

pub const stair_rise = 60
pub const balcony_height = 4 * stair_rise
pub const low_ceiling = 300
pub const high_ceiling = 560

pub type Height = Int where 0 <= it <= high_ceiling

// A barrier can be seen through between its sill and its lintel, which are measured from the floor.
// A swing door shuts behind whoever uses it, and a partition is just too tall for a pupil to see
// over. So some barriers let only feet through, and some only sight.
pub table Barrier | is_passable: Bool | sill: Int | lintel: Int {
  open            | true              | 0         | high_ceiling
  doorway         | true              | 0         | 230
  swing_door      | true              | 0         | 0
  wall            | false             | 0         | 0
  window          | false             | 70        | 230
  railing         | false             | 0         | high_ceiling
  partition       | false             | 150       | high_ceiling
}

// Furniture fills its square, so nobody can stand there.
pub table Furniture | height: Int {
  desk              | 65
  lab_bench         | 80
  dining_table      | 65
  drum              | 70
  planter           | 70
  vaulting_box      | 90
  piano             | 150
  cupboard          | 200
  machine           | 210
  lawn              | 0
}

// Each tile keeps the barriers on two of its sides, and its neighbors keep the other two.
pub data Tile {
  floor: Height = 0,
  ceiling: Height = low_ceiling,
  furniture: Furniture? = none,
  east: Barrier = :open,
  south: Barrier = :open,
}

pub const outdoors = Tile { ceiling: high_ceiling, furniture: :lawn }

// The height of the floor, or of whatever stands on it.
pub fn Tile.top(self) -> Int { @floor + (@furniture?.height else 0) }

pub type Plan { pub readonly width: Size, pub readonly height: Size, tiles: List<Tile> }
  claim @tiles.size == @width * @height

pub fn Plan.new(width: Size, height: Size, tile: Tile) -> Plan {
  Plan { width, height, tiles: List.filled(width * height, tile) }
}

pub fn Plan.has(self, square: Square) -> Bool { 0 <= square.x < @width and 0 <= square.y < @height }

// Numbers the plan's squares from 0, a row at a time.
pub fn Plan.index(self, square: Square) -> Int { square.y * @width + square.x }

pub fn Plan.squares(self) -> List<Square> {
  List.filled_by(@tiles.size, index => Square { x: index % @width, y: index / @width })
}

pub fn Plan.tile(self, square: Square) -> Tile {
  if @has(square) { @tiles[@index(square)] } else { outdoors }
}

pub fn Plan.is_free(self, square: Square) -> Bool { @tile(square).furniture is none }

pub fn Plan.barrier(self, square: Square, side: Direction) -> Barrier {
  match side {
    :east => @tile(square).east
    :south => @tile(square).south
    :west => @tile(square.next(:west)).east
    :north => @tile(square.next(:north)).south
  }
}

// A barrier is the same from both of its sides.
pub proof fn barriers_are_shared(plan: Plan, square: Square, side: Direction) {
  require plan.has(square)
  claim plan.barrier(square, side) == plan.barrier(square.next(side), side.opposite())
}

pub fn Plan.set_barrier(edit self, square: Square, side: Direction, barrier: Barrier) {
  claim @barrier(square, side) == barrier

  match side {
    :east => @edit_tile(square).east = barrier
    :south => @edit_tile(square).south = barrier
    :west => @edit_tile(square.next(:west)).east = barrier
    :north => @edit_tile(square.next(:north)).south = barrier
  }
}

pub fn Plan.edit_tile(self, square: Square) -> edit Tile {
  require @has(square)

  @tiles[@index(square)]
}
