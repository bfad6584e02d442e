// Small plans for tests, drawn as text.
import ./grid { Square }
import ./pair { Pair }
import ./plan { Barrier, Plan, Tile, high_ceiling, stair_rise }
import ./school { Equipment, Piece, School }
import ./search { Search }

pub fn at(x: Int, y: Int) -> Square { Square { x, y } }

// Squares are at even rows and columns, with their barriers between them. A square is `.`, `t` for
// a desk, `c` for a cupboard, or a digit for that many stairs up.
pub fn sketch(drawing: Str) -> Plan {
  lines = drawing.lines()
  var plan = Plan((lines[0].size + 1) / 2, (lines.size + 1) / 2, Tile {})
  for square in plan.squares() {
    (x, y) = (square.x * 2, square.y * 2)
    plan.edit_tile(square) = Tile {
      ..tile_for(mark(lines, x, y)),
      east: barrier_for(mark(lines, x + 1, y)),
      south: barrier_for(mark(lines, x, y + 1)),
    }
  }

  plan
}

fn mark(lines: [Str], x: Int, y: Int) -> u8 { lines.get(y)?.bytes.get(x) else ' ' }

fn tile_for(mark: u8) -> Tile {
  match mark {
    't' => Tile { ceiling: high_ceiling, furniture: :desk }
    'c' => Tile { ceiling: high_ceiling, furniture: :cupboard }
    else => Tile { ceiling: high_ceiling, floor: Int(mark.to_digit(10) else 0) * stair_rise }
  }
}

table barrier_for(mark: u8) -> Barrier {
  '|' or '-' => :wall
  'w'        => :window
  'd'        => :doorway
  'D'        => :swing_door
  'r'        => :railing
  'p'        => :partition
  else       => :open
}

// A plan of 4 by 4 squares, with anything anywhere, for tests to generate.
pub type Coordinate = Int where 0 <= it <= 3
pub type Stairs = Int where 0 <= it <= 4

pub type Feature =
  | east_side(Coordinate, Coordinate, Barrier)
  | south_side(Coordinate, Coordinate, Barrier)
  | raised(Coordinate, Coordinate, Stairs)
  | cupboard(Coordinate, Coordinate)

pub fn plan_with(features: [Feature]) -> Plan {
  var plan = Plan(4, 4, Tile { ceiling: high_ceiling })
  for feature in features {
    match feature {
      :east_side(x, y, barrier) => plan.set_barrier(at(x, y), :east, barrier)
      :south_side(x, y, barrier) => plan.set_barrier(at(x, y), :south, barrier)
      :raised(x, y, stairs) => plan.edit_tile(at(x, y)).floor = stairs * stair_rise
      :cupboard(x, y) => plan.edit_tile(at(x, y)).furniture = :cupboard
    }
  }

  plan
}

pub fn unfurnished(take plan: Plan) -> Plan {
  for square in plan.squares() { plan.edit_tile(square).furniture = none }
  plan
}

// Leaves up to three pieces, on those of the spots that the pupils can get to.
pub fn small_school(features: [Feature], spots: [(Coordinate, Coordinate)]) -> School? {
  start = Pair { juno: at(1, 1), otis: at(2, 1) }
  search = Search(plan_with(features), start)
  reached = search.squares_reached()
  squares = spots.map(((x, y)) => at(x, y)).filter(it => reached.has(it) and not start.has(it))
  pieces = List.filled_by(min(3, squares.size), i => Piece {
    equipment: Equipment.all[i],
    square: squares[i],
  })

  School.of(search, [], pieces)
}
