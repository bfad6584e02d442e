// A canvas that's ready to paint on, in CSS pixels, and sharp on any screen.
import browser

pub data Surface { pen: CanvasRenderingContext2D, width: F64, height: F64 }

// Wipes the canvas, and fits it to the room that it has. It's none while it has no room.
pub fn Surface.of(canvas: HTMLCanvasElement) -> Surface? {
  (width, height) = (F64(canvas.client_width), F64(canvas.client_height))
  if width == 0.0 or height == 0.0 { return none }

  ratio = min(window.device_pixel_ratio, 2.0)
  (across, down) = ((width * ratio).to_int_clamped(), (height * ratio).to_int_clamped())
  if canvas.width != across { canvas.width = across }
  if canvas.height != down { canvas.height = down }

  pen = try canvas.get_context("2d")
  pen.set_transform(ratio, 0, 0, ratio, 0, 0)
  pen.clear_rect(0, 0, width, height)
  Surface { pen, width, height }
}
