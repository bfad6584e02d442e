// Turns points in the school into points on a canvas.
import ./space { Point }

// Anything nearer to the eye than this is cut away.
const nearest = 8.0

pub data Pixel { x: F64, y: F64 }

pub type Camera {
  pub readonly eye: Point,
  pub readonly width: F64,
  pub readonly height: F64,
  right: Point,
  up: Point,
  ahead: Point,
  focal_length: F64,
}

// Without zoom, the view is 90 degrees wide, or more if the canvas is too low to fit a pupil in.
pub fn Camera.new(eye: Point, yaw: F64, pitch: F64, zoom: F64, width: F64, height: F64) -> Camera {
  level = space.toward(yaw)
  Camera {
    eye,
    width,
    height,
    right: Point { x: -level.y, y: level.x },
    up: (level * -pitch.sin()).raised(pitch.cos()),
    ahead: (level * pitch.cos()).raised(pitch.sin()),
    focal_length: zoom * min(width * 0.5, height * 0.85),
  }
}

// The point's distances to the right of the eye, above it and ahead of it.
fn Camera.relative(self, point: Point) -> Point {
  offset = point - @eye
  Point { x: offset.dot(@right), y: offset.dot(@up), z: offset.dot(@ahead) }
}

fn Camera.flatten(self, relative: Point) -> Pixel {
  scale = @focal_length / relative.z
  Pixel { x: @width / 2.0 + relative.x * scale, y: @height / 2.0 - relative.y * scale }
}

// Where a point appears, and how many pixels a centimeter takes there. It's none behind the eye.
pub fn Camera.project(self, point: Point) -> (Pixel, F64)? {
  relative = @relative(point)
  if relative.z < nearest { none } else { (@flatten(relative), @focal_length / relative.z) }
}

// The outline of the part of a polygon that's in front of the eye.
pub fn Camera.outline(self, corners: [Point]) -> List<Pixel> {
  var outline = List<Pixel>(), previous = @relative(corners[corners.size - 1])
  for corner in corners {
    current = @relative(corner)
    if (previous.z < nearest) != (current.z < nearest) {
      share = (nearest - previous.z) / (current.z - previous.z)
      outline.push(@flatten(previous + (current - previous) * share))
    }

    if current.z >= nearest { outline.push(@flatten(current)) }
    previous = current
  }

  outline
}

// Whether an outline is all beyond one edge of the canvas.
pub fn Camera.misses(self, outline: [Pixel]) -> Bool {
  outline.all(pixel => pixel.x < 0.0)
    or outline.all(pixel => pixel.x > @width)
    or outline.all(pixel => pixel.y < 0.0)
    or outline.all(pixel => pixel.y > @height)
}

// Whether any of a ball could be within the left and right edges of the view.
pub fn Camera.may_show(self, center: Point, radius: F64) -> Bool {
  relative = @relative(center)
  slope = @width / 2.0 / @focal_length
  relative.x.abs() - relative.z * slope < radius * slope.hypot(1.0)
}

// How far down the canvas the horizon is.
pub fn Camera.horizon(self) -> F64 { @height / 2.0 + @focal_length * @ahead.z / @up.z }
