// Says what a canvas would show at a pixel, for tests that have no canvas.
import ./camera { Camera, Pixel }
import ./shapes { Face }

// Which of the pixels these faces would paint over.
pub fn covered(camera: Camera, faces: [Face], pixels: [Pixel]) -> List<Bool> {
  var are_covered = List.filled(pixels.size, false)
  for face in faces {
    if not face.is_opaque or face.letter is not none { continue }
    if face.normal.dot(camera.eye - face.corners[0]) <= 0.0 { continue }
    outline = camera.outline(face.corners)
    if camera.misses(outline) { continue }
    for i, pixel in pixels {
      if is_inside(pixel, outline) { are_covered[i] = true }
    }
  }

  are_covered
}

// A pixel is inside an outline if a line from it to the right crosses an odd number of edges.
fn is_inside(pixel: Pixel, outline: [Pixel]) -> Bool {
  var crossings = 0
  for i, a in outline {
    b = outline[(i + 1) % outline.size]
    if (a.y > pixel.y) == (b.y > pixel.y) { continue }
    if pixel.x < a.x + (b.x - a.x) * (pixel.y - a.y) / (b.y - a.y) { crossings += 1 }
  }

  crossings % 2 == 1
}
