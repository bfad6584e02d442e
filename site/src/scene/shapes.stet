// The flat faces that everything is built from. They're painted in order, each over the last.
import ./color { Color }
import ./space { Frame, Point }

// A face shows only from the side that its normal points to. One with a letter is just that letter.
pub data Face {
  corners: List<Point>,
  normal: Point,
  style: Text,
  is_opaque: Bool,
  letter: Char? = none,
}

// Something that stands in a square. The props in a square are painted from the farthest anchor to
// the nearest.
pub data Prop { anchor: Point, faces: List<Face> }

const sunlight = Point { x: 0.35, y: 0.6, z: 0.72 }

pub fn Face.new(take corners: List<Point>, normal: Point, color: Color) -> Face {
  shaded = color.darker(0.11 * (sunlight.z - normal.dot(sunlight)))
  Face { corners, normal, style: shaded.css(), is_opaque: color.opacity == 1.0 }
}

// An upright rectangle, which shows to someone who stands behind the frame and faces its way.
pub fn panel(frame: Frame, left: F64, right: F64, bottom: F64, top: F64, color: Color) -> Face {
  corners = [(left, top), (right, top), (right, bottom), (left, bottom)]
  Face(corners.map(((across, up)) => frame.point(across, 0.0, up)), frame.ahead * -1.0, color)
}

// A canvas can't put text in perspective, so each letter has a face of its own.
pub fn lettering(
  frame: Frame,
  half_width: F64,
  bottom: F64,
  top: F64,
  color: Color,
  words: Str,
) -> List<Face> {
  count = F64(words.char_count())
  pitch = min(0.55 * (top - bottom), 2.0 * half_width / count)
  var faces = List<Face>(), left = -pitch * count / 2.0
  for letter in words.chars {
    faces.push(Face { ..panel(frame, left, left + pitch, bottom, top, color), letter })
    left += pitch
  }

  faces
}

// A level rectangle around the frame's origin, which shows from above.
pub fn mat(frame: Frame, width: F64, depth: F64, color: Color) -> Face {
  corners = [(-0.5, -0.5), (0.5, -0.5), (0.5, 0.5), (-0.5, 0.5)]
  Face(corners.map(((x, y)) => frame.point(x * width, y * depth, 0.0)), Point { z: 1.0 }, color)
}

pub fn Face.seen_from_below(self) -> Face { Face { ..self, normal: Point { z: -1.0 } } }

// A box that stands on the frame's origin.
pub fn block(frame: Frame, width: F64, depth: F64, height: F64, color: Color) -> List<Face> {
  var faces =
    sides(frame, width, depth).map(((side, half)) => panel(side, -half, half, 0.0, height, color))
  faces.push(mat(frame.moved(0.0, 0.0, height), width, depth, color))
  faces
}

// A frame for each of a box's sides, and half of that side's width. They're its back, its left, its
// front and its right.
pub fn sides(frame: Frame, width: F64, depth: F64) -> List<(Frame, F64)> {
  (ahead, right) = (frame.ahead, frame.right())
  [
    (Frame { origin: frame.point(0.0, -depth / 2.0, 0.0), ahead }, width / 2.0),
    (Frame { origin: frame.point(-width / 2.0, 0.0, 0.0), ahead: right }, depth / 2.0),
    (Frame { origin: frame.point(0.0, depth / 2.0, 0.0), ahead: ahead * -1.0 }, width / 2.0),
    (Frame { origin: frame.point(width / 2.0, 0.0, 0.0), ahead: right * -1.0 }, depth / 2.0),
  ]
}

pub fn far_to_near(props: [Prop], eye: Point) -> List<Prop> {
  props.sorted_by(prop => -(prop.anchor - eye).ground_length())
}
