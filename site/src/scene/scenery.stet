// A model of everything in the school that stays still, built once and kept square by square.
import math { pi }
import ../rules/grid { Direction, Square }
import ../rules/pair { has_way }
import ../rules/plan { Tile, stair_rise }
import ../rules/room { Kind }
import ../rules/school { School }
import ./color { rgb }
import ./displays
import ./furniture
import ./palette
import ./shapes { Face, Prop, block, mat }
import ./space { Frame, square_size }
import ./walls

const bunting_height = 520

// The shell is the square's floor, ceiling and sides. The doors are the swing doors in those sides.
pub data Cell { shell: List<Face> = [], doors: List<Frame> = [], props: List<Prop> = [] }

// The cells are in the order of the plan's squares.
pub fn build(school: School) -> List<Cell> {
  school.plan.squares().map(square => cell(school, square))
}

fn cell(school: School, square: Square) -> Cell {
  room = school.room_at(square) else return Cell {}
  tile = school.plan.tile(square)
  var cell = Cell { shell: floor(room.kind, square, tile) + ceiling(room.kind, square, tile) }
  for side in Direction.all {
    frame = walls.side_frame(square, tile.floor, side)
    variety = variety_of(square, Int(side))
    cell.shell.append(walls.side_faces(school, square, side, palette.decor_of(room.kind)))
    if room.kind.has_balcony() and not room.has(square.next(side)) {
      cell.shell.append(displays.bunting(walls.side_frame(square, bunting_height, side), variety))
    }

    match school.plan.barrier(square, side) {
      :wall => cell.shell.append(displays.on_wall(room.kind, frame, variety))
      :swing_door => cell.doors.push(frame)
      :partition => cell.props.push(furniture.partition(room.kind, frame, variety))
      else => {}
    }

    if school.plan.tile(square.next(side)).floor == tile.floor + stair_rise
        and has_way(school.plan, square, side) {
      cell.props.push(treads(frame))
    }
  }

  if tile.furniture is some(piece) {
    cell.props.push(
      furniture.model(
        piece,
        Frame(space.middle_of(square, tile.floor), pi / 2.0),
        variety_of(square, 0),
      )
    )
  }

  cell
}

// A number that seems random, and is always the same for one place.
fn variety_of(square: Square, side: Int) -> Int {
  (square.x * square.x * 31 + square.y * 57 + square.x * square.y * 13 + side * 17) % 101
}

// A stair is too high to climb in one go, so two small treads lead up to it.
fn treads(side: Frame) -> Prop {
  rise = F64(stair_rise) / 3.0
  lower = block(side.moved(0.0, -22.0, 0.0), square_size, 44.0, rise, palette.wood.darker(0.1))
  upper = block(side.moved(0.0, -11.0, rise), square_size, 22.0, rise, palette.wood)
  Prop { anchor: side.origin, faces: lower + upper }
}

// The floor is checkered, so that its squares can be counted.
fn floor(kind: Kind, square: Square, tile: Tile) -> List<Face> {
  color = if tile.floor > 0 { palette.wood } else { palette.decor_of(kind).floor }
  shade = if (square.x + square.y) % 2 == 0 { 0.0 } else { 0.09 }
  [
    mat(
      Frame(space.middle_of(square, tile.floor), 0.0),
      square_size,
      square_size,
      color.darker(shade),
    ),
  ]
}

fn ceiling(kind: Kind, square: Square, tile: Tile) -> List<Face> {
  if kind == :garden { return [] }
  (frame, decor) = (Frame(space.middle_of(square, tile.ceiling), 0.0), palette.decor_of(kind))
  var faces: List<Face> = [
    mat(frame, square_size, square_size, decor.wall.mixed(decor.dado, 0.5).darker(0.1)),
  ]
  if square.x % 2 == 0 and square.y % 3 == 1 {
    faces.push(mat(frame, 46.0, 116.0, palette.steel.lighter(0.5)))
    faces.push(mat(frame, 38.0, 108.0, rgb(0xfffbe6)))
  }

  faces.map(face => face.seen_from_below())
}
