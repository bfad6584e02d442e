// Paints the school through one pupil's eyes.
import browser
import ../rules/game { Game }
import ../rules/grid { Direction, Square }
import ../rules/pair { Who }
import ../rules/plan { stair_rise }
import ../scene/camera { Camera, Pixel }
import ../scene/color { ink }
import ../scene/culling
import ../scene/figure
import ../scene/floor_marks
import ../scene/palette { color_of }
import ../scene/scenery { Cell }
import ../scene/shapes { Face }
import ../scene/space { Frame, Point, square_size }
import ../scene/stage { Stage }
import ../scene/walls
import ./faces
import ./marks
import ./outdoors
import ./signs { Signs }
import ./surface { Surface }

pub fn paint(surface: Surface, game: Game, cells: [Cell], stage: Stage, eyes: Who, signs: Signs) {
  (pen, plan) = (surface.pen, game.school.plan)
  camera = stage.actor(eyes).camera(surface.width, surface.height)
  outdoors.paint(pen, camera)
  pen.line_width = 0.8
  pen.line_join = :round

  friend = figure.model(eyes.friend(), stage.actor(eyes.friend()), camera.eye, game.is_won())
  friend_square = nearest_square_under(friend.anchor, camera.eye)
  for square in culling.squares_to_paint(plan, camera.eye) {
    middle = space.middle_of(square, plan.tile(square).floor)
    if not camera.may_show(middle.raised(150.0), 3.0 * square_size) { continue }

    cell = cells[plan.index(square)]
    faces.paint(pen, camera, cell.shell, sealed: true)
    faces.paint(pen, camera, signs_on(square, middle, signs))
    for door in cell.doors {
      faces.paint(pen, camera, walls.door_leaves(door, opening_of(door, stage)))
    }

    // Whatever stands in the middle of the square goes between its far props and its near ones.
    props = shapes.far_to_near(cell.props, camera.eye)
    distance = (middle - camera.eye).ground_length()
    near = props.partition_point(prop => (prop.anchor - camera.eye).ground_length() >= distance)
    for prop in props[..near] { faces.paint(pen, camera, prop.faces) }
    paint_equipment(surface, camera, game, square, middle)
    if square == friend_square { faces.paint(pen, camera, friend.faces) }
    for prop in props[near..] { faces.paint(pen, camera, prop.faces) }
  }

  // Between a balcony and a maze, little more than a head may show, so the rest is ghosted in.
  if (stage.juno.position.z - stage.otis.position.z).abs() > F64(stair_rise) {
    pen.global_alpha = 0.4
    faces.paint(pen, camera, friend.faces)
    pen.global_alpha = 1.0
  }

  paint_name_tag(pen, camera, eyes.friend(), friend.anchor)
}

fn paint_name_tag(pen: CanvasRenderingContext2D, camera: Camera, who: Who, feet: Point) {
  (tip, _) = camera.project(feet.raised(156.0)) else return
  pen.fill_style = color_of(who).css()
  pen.begin_path()
  pen.round_rect(tip.x - 21.0, tip.y - 24.0, 42, 18, 9)
  pen.move_to(tip.x - 5.0, tip.y - 6.5)
  pen.line_to(tip.x + 5.0, tip.y - 6.5)
  pen.line_to(tip.x, tip.y)
  pen.fill()
  marks.label(pen, Pixel { x: tip.x, y: tip.y - 14.5 }, 11.0, ink, who.title)
}

fn signs_on(square: Square, middle: Point, signs: Signs) -> List<Face> {
  if signs.refused == square { return floor_marks.cross(middle) }
  if signs.hinted == square { return floor_marks.star(middle) }
  if signs.range.has(square) {
    [floor_marks.dot(middle, 11.0, color_of(signs.range.who))]
  } else {
    []
  }
}

fn paint_equipment(surface: Surface, camera: Camera, game: Game, square: Square, middle: Point) {
  piece = game.now.missing.first_where(piece => piece.square == square) else return
  faces.paint(surface.pen, camera, [floor_marks.dot(middle, 40.0, palette.gold.faded(0.6))])
  (center, scale) = camera.project(middle.raised(120.0)) else return
  marks.equipment(surface.pen, center, 32.0 * scale, piece.equipment)
}

// A pupil who's between two squares is painted with the nearer, or its floor would cover their
// feet.
fn nearest_square_under(position: Point, eye: Point) -> Square {
  under = Direction.all.map(side => (position + space.toward(space.angle_of(side)) * 35.0).square())
  under.min_by(square => culling.steps_between(square, eye.square())) else position.square()
}

// A door swings open only while somebody is going through it.
fn opening_of(door: Frame, stage: Stage) -> F64 {
  gap = min(
    (stage.juno.position - door.origin).length(),
    (stage.otis.position - door.origin).length(),
  )
  ((walls.half - 2.0 - gap) / 35.0).clamp(0.0, 1.0)
}
