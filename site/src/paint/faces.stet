// Paints the faces of a model, as a camera sees them.
import browser
import ../scene/camera { Camera, Pixel }
import ../scene/shapes { Face }

// Faces that share an edge leave a hairline between them, unless they're `sealed` with an outline.
pub fn paint(pen: CanvasRenderingContext2D, camera: Camera, faces: [Face], sealed: Bool = false) {
  for face in faces {
    if face.normal.dot(camera.eye - face.corners[0]) <= 0.0 { continue }
    outline = camera.outline(face.corners)
    if camera.misses(outline) { continue }

    pen.fill_style = face.style
    if face.letter is some(letter) {
      if face.corners.all(corner => camera.project(corner) is not none) {
        write(pen, outline, letter)
      }

      continue
    }

    trace_outline(pen, outline)
    pen.fill()
    if sealed and face.is_opaque {
      pen.stroke_style = face.style
      pen.stroke()
    }
  }
}

fn trace_outline(pen: CanvasRenderingContext2D, outline: [Pixel]) {
  pen.begin_path()
  for pixel in outline { pen.line_to(pixel.x, pixel.y) }
  pen.close_path()
}

// The letter is slanted to fit between the middles of its outline's sides.
fn write(pen: CanvasRenderingContext2D, outline: [Pixel], letter: Char) {
  [a, b, c, d] = outline else return
  (width, height) = (11.0, 20.0)
  pen.save()
  pen.transform(
    (b.x + c.x - a.x - d.x) / 2.0 / width,
    (b.y + c.y - a.y - d.y) / 2.0 / width,
    (c.x + d.x - a.x - b.x) / 2.0 / height,
    (c.y + d.y - a.y - b.y) / 2.0 / height,
    (a.x + b.x + c.x + d.x) / 4.0,
    (a.y + b.y + c.y + d.y) / 4.0,
  )
  pen.font = "bold 18px ui-monospace, monospace"
  pen.text_align = :center
  pen.text_baseline = :middle
  pen.fill_text("{letter}", 0, 0)
  pen.restore()
}
