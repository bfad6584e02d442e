// The sides of a square, as they look from inside it.
import ../rules/grid { Direction, Square }
import ../rules/plan { Barrier }
import ../rules/school { School }
import ./color { ink, white }
import ./palette { Decor }
import ./shapes { Face, lettering, panel }
import ./space { Frame, Point, square_size }

pub const half = square_size / 2.0

const dado_height = 70.0
const trim = 6.0
const lintel = F64(Barrier.doorway.lintel)

// A frame at the foot of a side, which faces out of the square.
pub fn side_frame(square: Square, floor: Int, side: Direction) -> Frame {
  Frame(space.middle_of(square, floor), space.angle_of(side)).moved(0.0, half, 0.0)
}

pub fn side_faces(school: School, square: Square, side: Direction, decor: Decor) -> List<Face> {
  (here, there) = (school.plan.tile(square), school.plan.tile(square.next(side)))
  frame = side_frame(square, here.floor, side)
  height = F64(here.ceiling - here.floor)
  rise = F64(max(0, there.floor - here.floor))
  match school.plan.barrier(square, side) {
    :wall => dado(frame, decor) + [band(frame, dado_height, height, decor)]
    :window => window(frame, decor) + [band(frame, lintel, height, decor)]
    :doorway | :swing_door => {
      name = school.room_at(square.next(side))?.kind.title else ""
      [band(frame, lintel, height, decor)] + door_frame(frame, name)
    }
    :railing => riser(frame, rise, decor) + railing(frame.moved(0.0, 0.0, rise))
    :open | :partition => riser(frame, rise, decor)
  }
}

fn band(frame: Frame, bottom: F64, top: F64, decor: Decor) -> Face {
  panel(frame, -half, half, bottom, top, decor.wall)
}

fn dado(frame: Frame, decor: Decor) -> List<Face> {
  [
    panel(frame, -half, half, 0.0, dado_height, decor.dado),
    panel(frame, -half, half, 0.0, 10.0, decor.dado.darker(0.4)),
    panel(frame, -half, half, dado_height - 5.0, dado_height, decor.dado.darker(0.2)),
  ]
}

fn window(frame: Frame, decor: Decor) -> List<Face> {
  sill = F64(Barrier.window.sill)
  gleam: List<Point> = [
    frame.point(-55.0, 0.0, 170.0), frame.point(-15.0, 0.0, 218.0), frame.point(-33.0, 0.0, 218.0),
    frame.point(-55.0, 0.0, 192.0),
  ]
  dado(frame, decor) + [
    panel(frame, -half, half, sill, lintel, palette.glass.faded(0.2)),
    Face(gleam, frame.ahead * -1.0, white.faded(0.45)),
    panel(frame, -half, -half + 3.0, sill, lintel, white),
    panel(frame, half - 3.0, half, sill, lintel, white),
    panel(frame, -half, half, sill, sill + trim, white),
    panel(frame, -half, half, lintel - trim, lintel, white),
  ]
}

// The sign over a door names the room beyond it.
fn door_frame(frame: Frame, name: Str) -> List<Face> {
  [
    panel(frame, -half, -half + trim, 0.0, lintel, palette.dark_wood),
    panel(frame, half - trim, half, 0.0, lintel, palette.dark_wood),
    panel(frame, -half, half, lintel - trim, lintel + 2.0, palette.dark_wood),
    panel(frame, -58.0, 58.0, lintel + 8.0, lintel + 36.0, ink),
  ] + lettering(frame, 54.0, lintel + 12.0, lintel + 32.0, white, name)
}

// A swing door's two leaves, which are shut when `opening` is 0, and folded away when it's 1.
pub fn door_leaves(frame: Frame, opening: F64) -> List<Face> {
  hinge = half - trim
  [-1.0, 1.0].flat_map(hand => {
    at = frame.moved(hand * hinge, 0.0, 0.0)
    reach = -hand * hinge * (1.0 - opening)
    [
      panel(at, 0.0, reach, 0.0, lintel - trim, palette.door_red.darker(0.35)),
      panel(at, 0.0, reach * 0.98, 0.0, lintel - trim, palette.door_red),
      panel(at, reach * 0.15, reach * 0.83, 135.0, 205.0, palette.door_red.darker(0.12)),
      panel(at, reach * 0.7, reach * 0.9, 90.0, 122.0, palette.gold.lighter(0.4)),
      panel(at, 0.0, reach * 0.98, 0.0, 24.0, palette.steel.lighter(0.55)),
    ]
  })
}

fn riser(frame: Frame, rise: F64, decor: Decor) -> List<Face> {
  if rise == 0.0 { return [] }
  [
    panel(frame, -half, half, 0.0, rise, decor.dado),
    panel(frame, 14.0 - half, half - 14.0, 14.0, rise - 22.0, decor.dado.lighter(0.18)),
    panel(frame, -half, half, rise - 8.0, rise, palette.dark_wood),
  ]
}

fn railing(frame: Frame) -> List<Face> {
  bars = [-50.0, 0.0, 50.0].map(x => panel(frame, x - 1.0, x + 1.0, 0.0, 70.0, palette.steel))
  bars + [panel(frame, -half, half, 68.0, 72.0, palette.dark_wood)]
}
