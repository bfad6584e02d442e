// Paints the school through one pupil's eyes.
import browser
import ../rules/game { Game }
import ../rules/pair { Who }
import ../scene/culling
import ../scene/scenery { Cell }
import ../scene/space { Frame, square_size }
import ../scene/stage { Stage }
import ../scene/walls
import ./faces
import ./outdoors
import ./surface { Surface }

pub fn paint(surface: Surface, game: Game, cells: [Cell], stage: Stage, eyes: Who) {
  (pen, plan) = (surface.pen, game.school.plan)
  camera = stage.actor(eyes).camera(surface.width, surface.height)
  outdoors.paint(pen, camera)
  pen.line_width = 0.8
  pen.line_join = :round

  for square in culling.squares_to_paint(plan, camera.eye) {
    if not camera.may_show(space.middle_of(square, 200), 3.0 * square_size) { continue }
    cell = cells[plan.index(square)]
    faces.paint(pen, camera, cell.shell, sealed: true)
    for door in cell.doors {
      faces.paint(pen, camera, walls.door_leaves(door, opening_of(door, stage)))
    }
  }
}

// A door swings open only while somebody is going through it.
fn opening_of(door: Frame, stage: Stage) -> F64 {
  gap = min(
    (stage.juno.position - door.origin).length(),
    (stage.otis.position - door.origin).length(),
  )
  ((walls.half - 2.0 - gap) / 35.0).clamp(0.0, 1.0)
}
