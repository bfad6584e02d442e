// A model of everything in the school that stays still, built once and kept square by square.
import ../rules/grid { Direction, Square }
import ../rules/plan { Tile }
import ../rules/room { Kind }
import ../rules/school { School }
import ./color { rgb }
import ./palette
import ./shapes { Face, Prop, mat }
import ./space { Frame, square_size }
import ./walls

// The shell is the square's floor, ceiling and sides. The doors are the swing doors in those sides.
pub data Cell { shell: List<Face> = [], doors: List<Frame> = [], props: List<Prop> = [] }

// The cells are in the order of the plan's squares.
pub fn build(school: School) -> List<Cell> {
  school.plan.squares().map(square => cell(school, square))
}

fn cell(school: School, square: Square) -> Cell {
  room = school.room_at(square) else return Cell {}
  tile = school.plan.tile(square)
  var cell = Cell { shell: floor(room.kind, square, tile) + ceiling(room.kind, square, tile) }
  for side in Direction.all {
    cell.shell.append(walls.side_faces(school, square, side, palette.decor_of(room.kind)))
    if school.plan.barrier(square, side) == :swing_door {
      cell.doors.push(walls.side_frame(square, tile.floor, side))
    }
  }

  cell
}

// The floor is checkered, so that its squares can be counted.
fn floor(kind: Kind, square: Square, tile: Tile) -> List<Face> {
  color = if tile.floor > 0 { palette.wood } else { palette.decor_of(kind).floor }
  shade = if (square.x + square.y) % 2 == 0 { 0.0 } else { 0.09 }
  [
    mat(
      Frame(space.middle_of(square, tile.floor), 0.0),
      square_size,
      square_size,
      color.darker(shade),
    ),
  ]
}

fn ceiling(kind: Kind, square: Square, tile: Tile) -> List<Face> {
  if kind == :garden { return [] }
  frame = Frame(space.middle_of(square, tile.ceiling), 0.0)
  var faces: List<Face> = [
    mat(frame, square_size, square_size, palette.decor_of(kind).wall.darker(0.24)),
  ]
  if square.x % 2 == 0 and square.y % 3 == 1 {
    faces.push(mat(frame, 46.0, 116.0, palette.steel.lighter(0.5)))
    faces.push(mat(frame, 38.0, 108.0, rgb(0xfffbe6)))
  }

  faces.map(face => face.seen_from_below())
}
