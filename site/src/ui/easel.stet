// Holds a canvas for a view that paints on it.
import browser
import ../paint/surface { Surface }

pub helper easel() {
  var canvas: HTMLCanvasElement? = none

  // A resize spoils the picture, and so does a restart of the browser's graphics. The view has to
  // paint it again whenever this goes up.
  pub var times_spoiled = 0

  pub fn mount(element: HTMLCanvasElement) {
    @canvas = element
    ResizeObserver(_ => @times_spoiled += 1).observe(element)
    element.on_contextrestored(_ => @times_spoiled += 1)
  }

  pub fn blank_surface() -> Surface? { Surface.of(try @canvas) }
}
