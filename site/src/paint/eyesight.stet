// Paints the school through one pupil's eyes.
import browser
import ../rules/game { Game }
import ../rules/pair { Who }
import ../rules/school { Equipment }
import ../scene/camera { Camera, Pixel }
import ../scene/color { ink }
import ../scene/floor_marks
import ../scene/palette { color_of }
import ../scene/scenery { Cell }
import ../scene/space { Point }
import ../scene/stage { Stage }
import ./faces
import ./layers
import ./marks
import ./outdoors
import ./signs { Signs }
import ./surface { Surface }

pub fn paint(surface: Surface, game: Game, cells: [Cell], stage: Stage, eyes: Who, signs: Signs) {
  pen = surface.pen
  camera = stage.actor(eyes).camera(surface.width, surface.height)
  outdoors.paint(pen, camera)
  pen.line_width = 0.8
  pen.line_join = :round

  layers.far_to_near(camera, game, cells, stage, eyes, signs, layer => match layer {
    :shell(model) => faces.paint(pen, camera, model, sealed: true)
    :thing(model) | :friend(model) => faces.paint(pen, camera, model)
    :equipment(equipment, middle) => paint_equipment(pen, camera, equipment, middle)
    :ghost(model) => {
      pen.global_alpha = 0.4
      faces.paint(pen, camera, model)
      pen.global_alpha = 1.0
    }
  })

  paint_name_tag(pen, camera, eyes.friend(), stage.actor(eyes.friend()).position)
}

fn paint_name_tag(pen: CanvasRenderingContext2D, camera: Camera, who: Who, feet: Point) {
  (tip, _) = camera.project(feet.raised(156.0)) else return
  pen.fill_style = color_of(who).css()
  pen.begin_path()
  pen.round_rect(tip.x - 21.0, tip.y - 24.0, 42, 18, 9)
  pen.move_to(tip.x - 5.0, tip.y - 6.5)
  pen.line_to(tip.x + 5.0, tip.y - 6.5)
  pen.line_to(tip.x, tip.y)
  pen.fill()
  marks.label(pen, Pixel { x: tip.x, y: tip.y - 14.5 }, 11.0, ink, who.title)
}

fn paint_equipment(
  pen: CanvasRenderingContext2D,
  camera: Camera,
  equipment: Equipment,
  middle: Point,
) {
  faces.paint(pen, camera, [floor_marks.dot(middle, 40.0, palette.gold.faded(0.6))])
  (center, scale) = camera.project(middle.raised(120.0)) else return
  marks.equipment(pen, center, 32.0 * scale, equipment)
}
