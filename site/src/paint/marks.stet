// The small signs that both the views and the map are marked with.
import browser
import math { tau }
import ../rules/school { Equipment }
import ../scene/camera { Pixel }
import ../scene/color { Color, ink }
import ../scene/emblems
import ../scene/palette

pub fn disc(pen: CanvasRenderingContext2D, center: Pixel, radius: F64, color: Color) {
  pen.fill_style = color.css()
  pen.begin_path()
  pen.arc(center.x, center.y, radius, 0, tau)
  pen.fill()
}

pub fn line(pen: CanvasRenderingContext2D, from: Pixel, to: Pixel, width: F64, color: Color) {
  pen.stroke_style = color.css()
  pen.line_width = width
  pen.begin_path()
  pen.move_to(from.x, from.y)
  pen.line_to(to.x, to.y)
  pen.stroke()
}

pub fn label(
  pen: CanvasRenderingContext2D,
  center: Pixel,
  size: F64,
  color: Color,
  words: Str,
  halo: Color? = none,
) {
  pen.font = "bold {size}px ui-rounded, 'Trebuchet MS', system-ui, sans-serif"
  pen.text_align = :center
  pen.text_baseline = :middle
  if halo is some(outline) {
    pen.line_join = :round
    pen.line_width = 3
    pen.stroke_style = outline.css()
    pen.stroke_text(words, center.x, center.y)
  }

  pen.fill_style = color.css()
  pen.fill_text(words, center.x, center.y)
}

// A piece of equipment, in a glowing bubble.
pub fn equipment(pen: CanvasRenderingContext2D, center: Pixel, radius: F64, piece: Equipment) {
  disc(pen, center, radius * 1.35, palette.gold.faded(0.35))
  disc(pen, center, radius, palette.gold)
  disc(pen, center, radius * 0.88, ink)

  pen.save()
  pen.translate(center.x, center.y)
  pen.scale(radius / 20.0, radius / 20.0)
  pen.translate(-12, -12)
  for layer in emblems.layers_of(piece) {
    pen.fill_style = layer.color
    pen.fill(Path2D(layer.path))
  }

  pen.restore()
}
