// Paints the map: the floor plan, and on it the pupils and where they can go.
import browser
import math { pi }
import ../rules/atlas { Atlas }
import ../rules/game { Game }
import ../rules/grid { Square }
import ../rules/pair { Who }
import ../rules/range { Range }
import ../rules/sight
import ../scene/color { ink, white }
import ../scene/floor_marks
import ../scene/palette { color_of }
import ../scene/space { Frame }
import ../scene/stage { Actor, Stage }
import ./floor_plan
import ./marks
import ./sheet { Sheet }
import ./signs { Signs }
import ./surface { Surface }

// The squares that the walker's friend can see are lit. If the pointer is on a square that the
// walker could go to, the light shows what they'd see from there instead.
pub fn paint(
  surface: Surface,
  game: Game,
  atlas: Atlas,
  stage: Stage,
  signs: Signs,
  pointed: Square?,
) {
  (pen, school, range, who) = (surface.pen, game.school, signs.range, signs.range.who)
  sheet = Sheet(school.plan, surface.width, surface.height)
  goal = if pointed is some(square) and range.has(square) { some(square) } else { none }
  lit = Set.of(sight.squares_in_sight(school.plan, goal else game.now.pair.square(who.friend())))
  floor_plan.paint_floors(pen, sheet, school, atlas, lit)
  floor_plan.paint_barriers(pen, sheet, school, atlas)
  floor_plan.paint_names(pen, sheet, school, atlas)

  if goal is some(square) {
    paint_trail(pen, sheet, game.now.pair.square(who), range, square)
  } else {
    for square in school.plan.squares() {
      if range.has(square) {
        marks.disc(pen, sheet.middle(square), sheet.size * 0.16, color_of(who).darker(0.1))
      }
    }
  }

  if signs.hinted is some(square) { paint_star(pen, sheet, square) }
  for piece in game.now.missing {
    if atlas.has(piece.square) {
      marks.equipment(pen, sheet.middle(piece.square), sheet.size * 0.52, piece.equipment)
    }
  }

  paint_sight_line(pen, sheet, stage)
  paint_pupil(pen, sheet, who.friend(), stage.actor(who.friend()), false)
  paint_pupil(pen, sheet, who, stage.actor(who), true)
  if signs.refused is some(square) { paint_cross(pen, sheet, square) }
}

fn paint_star(pen: CanvasRenderingContext2D, sheet: Sheet, square: Square) {
  pen.begin_path()
  for corner in floor_marks.star_corners(space.middle_of(square, 0), 125.0) {
    pen.line_to(sheet.pixel(corner).x, sheet.pixel(corner).y)
  }

  pen.close_path()
  pen.fill_style = palette.gold.css()
  pen.stroke_style = ink.css()
  pen.line_width = 1.5
  pen.fill()
  pen.stroke()
}

fn paint_cross(pen: CanvasRenderingContext2D, sheet: Sheet, square: Square) {
  pen.line_cap = :round
  for angle in [pi / 4.0, -pi / 4.0] {
    (middle, arm) = (space.middle_of(square, 0), space.toward(angle) * 50.0)
    marks.line(
      pen,
      sheet.pixel(middle - arm),
      sheet.pixel(middle + arm),
      sheet.size * 0.18,
      palette.alarm,
    )
  }
}

fn paint_trail(
  pen: CanvasRenderingContext2D,
  sheet: Sheet,
  start: Square,
  range: Range,
  goal: Square,
) {
  pen.line_cap = :round
  var square = start
  for direction in range.steps_to(goal) {
    marks.line(
      pen,
      sheet.middle(square),
      sheet.middle(square.next(direction)),
      sheet.size * 0.18,
      color_of(range.who),
    )
    square = square.next(direction)
  }

  marks.disc(pen, sheet.middle(goal), sheet.size * 0.34, color_of(range.who))
}

fn paint_sight_line(pen: CanvasRenderingContext2D, sheet: Sheet, stage: Stage) {
  pen.line_cap = :butt
  pen.set_line_dash([4.0, 3.0])
  marks.line(
    pen,
    sheet.pixel(stage.juno.position),
    sheet.pixel(stage.otis.position),
    1.5,
    ink.faded(0.7),
  )
  pen.set_line_dash(List<F64>())
}

// A counter with the pupil's initial, and a beak for the way that they face.
fn paint_pupil(
  pen: CanvasRenderingContext2D,
  sheet: Sheet,
  who: Who,
  actor: Actor,
  is_walker: Bool,
) {
  (center, frame) = (sheet.pixel(actor.position), Frame(actor.position, actor.body))
  rim = if is_walker { white } else { ink }
  pen.fill_style = ink.css()
  pen.begin_path()
  for (right, ahead) in [(-58.0, 40.0), (0.0, 122.0), (58.0, 40.0)] {
    corner = sheet.pixel(frame.point(right, ahead, 0.0))
    pen.line_to(corner.x, corner.y)
  }

  pen.fill()

  marks.disc(pen, center, sheet.size * 0.52, ink)
  marks.disc(pen, center, sheet.size * 0.47, rim)
  marks.disc(pen, center, sheet.size * 0.39, color_of(who))
  marks.label(pen, center, sheet.size * 0.52, ink, who.title.first_bytes(1))
}
