// Paints as much of the building as the pupils have mapped.
import browser
import ../rules/atlas { Atlas }
import ../rules/grid { Direction, Square }
import ../rules/plan { Barrier, Plan, Tile }
import ../rules/room { Room }
import ../rules/school { School }
import ../scene/camera { Pixel }
import ../scene/color { Color, ink, rgb, white }
import ../scene/palette
import ../scene/walls
import ./marks
import ./sheet { Sheet }

// The `lit` squares are bright, and the rest are in shadow.
pub fn paint_floors(
  pen: CanvasRenderingContext2D,
  sheet: Sheet,
  school: School,
  atlas: Atlas,
  lit: Set<Square>,
) {
  for room in school.rooms {
    for square in room.squares() {
      if not atlas.has(square) {
        fill_square(pen, sheet, square, 1.0, rgb(0x47426e))
        continue
      }

      tile = school.plan.tile(square)
      shadow = if lit.has(square) { 0.0 } else { 0.34 }
      fill_square(pen, sheet, square, 1.0, floor_color(room, tile).darker(shadow))
      if tile.furniture is not none {
        fill_square(pen, sheet, square, 0.72, palette.dark_wood.darker(shadow))
      }
    }
  }
}

// The higher a stair is, the paler.
fn floor_color(room: Room, tile: Tile) -> Color {
  if tile.floor > 0 { return rgb(0x8f86e8).lighter(F64(tile.floor) / 340.0) }
  palette.decor_of(room.kind).floor.lighter(0.3)
}

fn fill_square(
  pen: CanvasRenderingContext2D,
  sheet: Sheet,
  square: Square,
  share: F64,
  color: Color,
) {
  (middle, size) = (sheet.middle(square), sheet.size * share - 1.0)
  pen.fill_style = color.css()
  pen.fill_rect(middle.x - size / 2.0, middle.y - size / 2.0, size, size)
}

// How wide a barrier's line is, in squares, and its color. The map's key in ui/map_key.css follows
// this.
table stroke_for(barrier: Barrier) -> (F64, Color)? {
  :open or :doorway => none
  :wall             => (0.2, rgb(0x0d0b1a))
  :window           => (0.2, rgb(0x5cc4ff))
  :swing_door       => (0.28, palette.alarm)
  :railing          => (0.14, rgb(0x6a55b8))
  :partition        => (0.15, rgb(0x2f6b3f))
}

pub fn paint_barriers(pen: CanvasRenderingContext2D, sheet: Sheet, school: School, atlas: Atlas) {
  pen.line_cap = :butt
  for square in school.plan.squares() {
    for side in [Direction.east, Direction.south] {
      if not atlas.has(square) and not atlas.has(square.next(side)) { continue }
      barrier = school.plan.barrier(square, side)
      (width, color) = stroke_for(barrier) else continue
      frame = walls.side_frame(square, 0, side)
      reach = if barrier is :wall | :partition { walls.half + 10.0 } else { walls.half - 10.0 }
      (from, to) =
        (sheet.pixel(frame.point(-reach, 0.0, 0.0)), sheet.pixel(frame.point(reach, 0.0, 0.0)))
      marks.line(pen, from, to, width * sheet.size, color)
    }
  }
}

pub fn paint_names(pen: CanvasRenderingContext2D, sheet: Sheet, school: School, atlas: Atlas) {
  for room in school.rooms {
    if room.kind == :corridor or not atlas.has_found(room) { continue }
    (at, size) = place_for_name(sheet, school.plan, room)
    marks.label(pen, at, size, white, room.kind.title, halo: ink.faded(0.8))
  }
}

// A name goes just beyond its room's outer wall. If the map fills the canvas, it goes along that
// wall, and its size still leaves the nearest dots and the next room's name clear.
fn place_for_name(sheet: Sheet, plan: Plan, room: Room) -> (Pixel, F64) {
  size = min((sheet.size * 0.52).clamp(9.0, 12.0), sheet.size * 0.85)
  outset = min(size / 2.0 + 4.0, sheet.top + sheet.size - size / 2.0 - 1.0)
  is_north = 2 * room.top + room.depth < plan.height
  wall = sheet.top + F64(if is_north { room.top } else { room.top + room.depth }) * sheet.size
  x = sheet.left + (F64(room.left) + F64(room.width) / 2.0) * sheet.size
  (Pixel { x, y: if is_north { wall - outset } else { wall + outset } }, size)
}
