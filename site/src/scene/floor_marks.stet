// Marks that lie on the floor, in the middle of a square.
import math { pi, tau }
import ./color { Color, white }
import ./palette
import ./shapes { Face, mat }
import ./space { Frame, Point }

fn flat(take corners: List<Point>, color: Color) -> Face { Face(corners, Point { z: 1.0 }, color) }

pub fn dot(middle: Point, radius: F64, color: Color) -> Face {
  flat(List.filled_by(12, i => middle + space.toward(F64(i) * tau / 12.0) * radius), color)
}

pub fn cross(middle: Point) -> List<Face> {
  [pi / 4.0, -pi / 4.0].map(angle => mat(Frame(middle, angle), 16.0, 100.0, palette.alarm))
}

pub fn star_corners(middle: Point, radius: F64) -> List<Point> {
  List.filled_by(10, i => {
    middle
      + space.toward(F64(i) * tau / 10.0 - pi / 2.0) * radius * if i % 2 == 0 { 1.0 } else { 0.48 }
  })
}

pub fn star(middle: Point) -> List<Face> {
  [flat(star_corners(middle, 68.0), white), flat(star_corners(middle, 56.0), palette.gold)]
}

// An arrow at a pupil's feet, for the way that they face.
pub fn pointer(body: Frame, color: Color) -> Face {
  flat(
    [
      body.point(0.0, 72.0, 0.0), body.point(26.0, 34.0, 0.0), body.point(0.0, 44.0, 0.0),
      body.point(-26.0, 34.0, 0.0),
    ],
    color,
  )
}
