// What one pupil sees, which is whatever their friend's eyes are pointed at.
import browser
import ../paint/eyesight
import ../paint/surface { Surface }
import ../play/session
import ../play/theater
import ../rules/pair { Who }

pub view Pane(who: Who) {
  var canvas: HTMLCanvasElement? = none
  var resizes = 0

  task repaint {
    restart on theater.stage, session.game.now, @resizes

    surface = Surface.of(@canvas else return) else return
    eyesight.paint(surface, session.game, session.cells, theater.stage, who.friend())
  }

  <figure class="pane {who.name}">
    <canvas
      role="img"
      aria-label="What {who.title} sees"
      on.mount={
        @canvas = element
        ResizeObserver(_ => @resizes += 1).observe(element)
      }
    ></canvas>
    <figcaption>
      <strong>"{who.title} sees"</strong>" through {who.friend().title}’s eyes"
    </figcaption>
  </figure>
}
