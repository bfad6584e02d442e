// Fills a room with its furniture, and with the balcony, maze, screens or store that make it a
// puzzle.
import random { Rng }
import ../rules/grid { Direction, Square }
import ../rules/plan { Furniture, Plan, balcony_height, high_ceiling, stair_rise }
import ../rules/room { Kind }
import ./layout { Lot, wing_depth }

const last_row = wing_depth - 1

// In a room with a balcony, the rows in front of this one are left clear for coming and going.
const maze_front = 2

// Each row goes across the room, from the corridor's side to the back. A narrow room loses the end.
table seating(kind: Kind) -> Str {
  :lab                    => "......./......./b...bb./b...bb./......./c.M...."
  :maths                  => "......./......./.d.d.d./......./...d.d./......."
  :history                => "......./...d.d./......./...d.d./......./....c.."
  :canteen                => "......./......./.tt.tt./......./....tt./......."
  :music                  => "......./......./...P.../.....o./......./...o.o."
  :art                    => "......./......./......./......./......./d.....d"
  :gym                    => "......./...v..."
  :garden                 => "......./...p..."
  :library                => "......./...d..."
  :corridor or :cloakroom => ""
}

table furniture_for(mark: u8) -> Furniture? {
  'b'  => :lab_bench
  'c'  => :cupboard
  'd'  => :desk
  'M'  => :machine
  'o'  => :drum
  'P'  => :piano
  'p'  => :planter
  't'  => :dining_table
  'v'  => :vaulting_box
  else => none
}

fn has_store(kind: Kind) -> Bool { kind is :maths | :history | :canteen | :music }

pub fn furnish(edit plan: Plan, lot: Lot, edit rng: Rng) {
  kind = lot.room.kind
  for back, row in seating(kind).split('/').list() {
    for across in 0..min(row.size, lot.room.width) {
      plan.edit_tile(lot.square(across, back)).furniture = furniture_for(row[across])
    }
  }

  if kind.has_balcony() {
    build_balcony(edit plan, lot)
    build_maze(edit plan, lot, edit rng)
  }

  if has_store(kind) { build_store(edit plan, lot, edit rng) }
  if kind is :art | :cloakroom { scatter_screens(edit plan, lot, edit rng) }
}

// Whether a door may open onto this square, which it mayn't in a maze or a store, or upstairs.
pub fn is_open_floor(lot: Lot, square: Square) -> Bool {
  kind = lot.room.kind
  if kind.has_balcony() {
    return patch(lot, 0, lot.room.width, 0, maze_front).has(square)
  }

  lot.room.has(square) and not is_store(lot, square)
}

pub fn is_store(lot: Lot, square: Square) -> Bool {
  has_store(lot.room.kind) and patch(lot, 0, 2, last_row - 1, wing_depth).has(square)
}

fn patch(lot: Lot, left: Int, right: Int, front: Int, rear: Int) -> List<Square> {
  var squares = List<Square>()
  for back in front..rear {
    for across in left..right { squares.push(lot.square(across, back)) }
  }

  squares
}

// Stairs climb one side of the room, to a balcony along the back.
fn build_balcony(edit plan: Plan, lot: Lot) {
  for square in lot.room.squares() { plan.edit_tile(square).ceiling = high_ceiling }
  for back in maze_front..last_row {
    plan.edit_tile(lot.square(0, back)).floor = (back - maze_front + 1) * stair_rise
    plan.set_barrier(lot.square(0, back), lot.rightward, :railing)
  }

  for across in 0..lot.room.width {
    square = lot.square(across, last_row)
    plan.edit_tile(square).floor = balcony_height
    if across > 0 { plan.set_barrier(square, lot.backward.opposite(), :railing) }
  }
}

// Nobody can be seen round a maze's tight corners, so it has to be watched from above.
fn build_maze(edit plan: Plan, lot: Lot, edit rng: Rng) {
  squares = patch(lot, 1, lot.room.width, maze_front, last_row)
  for square in squares {
    plan.set_barrier(square, lot.backward.opposite(), :partition)
    if squares.has(square.next(lot.rightward)) {
      plan.set_barrier(square, lot.rightward, :partition)
    }
  }

  entrance = lot.square(if rng.chance(0.5) { 1 } else { lot.room.width - 1 }, maze_front)
  plan.set_barrier(entrance, lot.backward.opposite(), :open)
  var unvisited = Set.of(squares)
  carve(edit plan, entrance, edit unvisited, edit rng)
}

fn carve(edit plan: Plan, square: Square, edit unvisited: Set<Square>, edit rng: Rng) {
  unvisited.swap_remove(square)
  for direction in rng.sample(Direction.all, 4) {
    if unvisited.has(square.next(direction)) {
      plan.set_barrier(square, direction, :open)
      carve(edit plan, square.next(direction), edit unvisited, edit rng)
    }
  }
}

// A store has a swing door at the front, and its windows are round the side.
fn build_store(edit plan: Plan, lot: Lot, edit rng: Rng) {
  door = rng.below(2)
  for i in 0..2 {
    front = lot.square(i, last_row - 1)
    plan.set_barrier(front, lot.backward.opposite(), if i == door { :swing_door } else { :wall })
    plan.set_barrier(lot.square(1, last_row - i), lot.rightward, :window)
  }
}

// The screens keep away from the walls, so there's always a way round them.
fn scatter_screens(edit plan: Plan, lot: Lot, edit rng: Rng) {
  for square in rng.sample(patch(lot, 1, lot.room.width - 1, 2, last_row), lot.room.width) {
    plan.set_barrier(square, Direction.all[rng.below(4)], :partition)
  }
}
