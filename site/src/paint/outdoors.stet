// What shows through the outside windows, and over the garden: sky, clouds, trees and grass.
import browser
import math { tau }
import ../scene/camera { Camera }
import ../scene/space

const distance = 10000.0

pub fn paint(pen: CanvasRenderingContext2D, camera: Camera) {
  horizon = camera.horizon()
  sky = pen.create_linear_gradient(0, horizon - camera.height, 0, horizon)
  sky.add_color_stop(0, "#5aa9ec")
  sky.add_color_stop(1, "#dff3ff")
  pen.fill_style = sky
  pen.fill_rect(0, 0, camera.width, camera.height)

  pen.fill_style = "#fbfdff"
  for i in 0..9 {
    (bearing, height) = (F64(i) * tau / 9.0, 3000.0 + F64(i * 4 % 7) * 900.0)
    for puff in -1..=1 {
      blob(pen, camera, bearing + F64(puff) * 0.06, height, if puff == 0 { 560.0 } else { 380.0 })
    }
  }

  for i in 0..60 {
    pen.fill_style = ["#6fb57a", "#8cc689", "#5da36f"][i % 3]
    blob(
      pen,
      camera,
      F64(i * 7 % 60) * tau / 60.0,
      F64(i * 5 % 7) * 60.0,
      520.0 + F64(i % 4) * 90.0,
    )
  }

  pen.fill_style = "#a5d477"
  pen.fill_rect(0, max(horizon, 0.0), camera.width, camera.height)
}

// A ball in the distance, which stays put however the camera moves.
fn blob(pen: CanvasRenderingContext2D, camera: Camera, bearing: F64, height: F64, radius: F64) {
  center = (camera.eye + space.toward(bearing) * distance).raised(height)
  if not camera.may_show(center, radius) { return }
  (pixel, scale) = camera.project(center) else return
  pen.begin_path()
  pen.arc(pixel.x, pixel.y, radius * scale, 0, tau)
  pen.fill()
}
