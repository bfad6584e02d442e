// Points in the school, in centimeters. They go east along x, south along y and up along z. An
// angle is in radians, clockwise from east.
import math { pi, tau }
import ../rules/grid { Direction, Square }

pub const square_size = 150.0

pub data Point { x: F64 = 0.0, y: F64 = 0.0, z: F64 = 0.0 }
pub Point is vector

pub fn Point.dot(self, other: Point) -> F64 { @x * other.x + @y * other.y + @z * other.z }
pub fn Point.length(self) -> F64 { @dot(self).sqrt() }
pub fn Point.ground_length(self) -> F64 { @x.hypot(@y) }
pub fn Point.angle(self) -> F64 { @y.atan2(@x) }
pub fn Point.raised(self, height: F64) -> Point { Point { ..self, z: @z + height } }

pub fn Point.square(self) -> Square {
  Square {
    x: (@x / square_size).floor().to_int_clamped(),
    y: (@y / square_size).floor().to_int_clamped(),
  }
}

pub fn middle_of(square: Square, height: Int) -> Point {
  Point {
    x: (F64(square.x) + 0.5) * square_size,
    y: (F64(square.y) + 0.5) * square_size,
    z: F64(height),
  }
}

pub fn toward(angle: F64) -> Point { Point { x: angle.cos(), y: angle.sin() } }

pub fn angle_of(direction: Direction) -> F64 { F64(direction.dy).atan2(F64(direction.dx)) }

// The turn from one angle to another, the short way round.
pub fn turn_between(from: F64, to: F64) -> F64 { (to - from + pi).floor_mod(tau) - pi }

// A place and a way to face, from which a model's parts are measured.
pub data Frame { origin: Point, ahead: Point }

pub fn Frame.new(origin: Point, angle: F64) -> Frame { Frame { origin, ahead: toward(angle) } }

pub fn Frame.right(self) -> Point { Point { x: -@ahead.y, y: @ahead.x } }

pub fn Frame.point(self, right: F64, ahead: F64, up: F64) -> Point {
  (@origin + @right() * right + @ahead * ahead).raised(up)
}

pub fn Frame.moved(self, right: F64, ahead: F64, up: F64) -> Frame {
  Frame { ..self, origin: @point(right, ahead, up) }
}

pub fn Frame.turned(self, angle: F64) -> Frame { Frame(@origin, @ahead.angle() + angle) }
