// Paints the school through one pupil's eyes.
import browser
import ../rules/game { Game }
import ../rules/grid { Direction, Square }
import ../rules/pair { Who }
import ../scene/culling
import ../scene/figure
import ../scene/scenery { Cell }
import ../scene/shapes
import ../scene/space { Frame, Point, square_size }
import ../scene/stage { Stage }
import ../scene/walls
import ./faces
import ./outdoors
import ./surface { Surface }

pub fn paint(surface: Surface, game: Game, cells: [Cell], stage: Stage, eyes: Who) {
  (pen, plan) = (surface.pen, game.school.plan)
  camera = stage.actor(eyes).camera(surface.width, surface.height)
  outdoors.paint(pen, camera)
  pen.line_width = 0.8
  pen.line_join = :round

  friend = figure.model(eyes.friend(), stage.actor(eyes.friend()), camera.eye)
  friend_square = nearest_square_under(friend.anchor, camera.eye)
  for square in culling.squares_to_paint(plan, camera.eye) {
    if not camera.may_show(space.middle_of(square, 200), 3.0 * square_size) { continue }
    cell = cells[plan.index(square)]
    faces.paint(pen, camera, cell.shell, sealed: true)
    for door in cell.doors {
      faces.paint(pen, camera, walls.door_leaves(door, opening_of(door, stage)))
    }

    props = if square == friend_square { cell.props + [copy friend] } else { cell.props }
    for prop in shapes.far_to_near(props, camera.eye) { faces.paint(pen, camera, prop.faces) }
  }
}

// A pupil who's between two squares is painted with the nearer, or its floor would cover their
// feet.
fn nearest_square_under(position: Point, eye: Point) -> Square {
  under = Direction.all.map(side => (position + space.toward(space.angle_of(side)) * 35.0).square())
  under.min_by(square => culling.steps_between(square, eye.square())) else position.square()
}

// A door swings open only while somebody is going through it.
fn opening_of(door: Frame, stage: Stage) -> F64 {
  gap = min(
    (stage.juno.position - door.origin).length(),
    (stage.otis.position - door.origin).length(),
  )
  ((walls.half - 2.0 - gap) / 35.0).clamp(0.0, 1.0)
}
