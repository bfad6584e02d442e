import math { pi }

fn facing_south() -> Camera { Camera(Point { z: 100.0 }, pi / 2.0, 0.0, 1.0, 400.0, 400.0) }

test "looking south, the west is on the right, and what's higher is nearer the top" {
  (pixel, scale) =
    facing_south().project(Point { x: -50.0, y: 100.0, z: 125.0 }) else panic("it's ahead")
  expect pixel.x.is_near(300.0, 0.001)
    and pixel.y.is_near(150.0, 0.001)
    and scale.is_near(2.0, 0.001)
}

test "what's behind the eye is cut away" {
  camera = facing_south()
  (behind, ahead) = (Point { y: -100.0 }, Point { y: 100.0 })
  expect camera.project(behind) is none and not camera.may_show(behind.raised(100.0), 50.0)
  expect camera.outline([behind, behind.raised(9.0), behind * 2.0]).is_empty()
  expect camera.outline([behind, ahead, ahead.raised(9.0)]).size == 4
}
