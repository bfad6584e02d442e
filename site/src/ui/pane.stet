// What one pupil sees, which is whatever their friend's eyes are pointed at.
import browser
import ../paint/eyesight
import ../paint/surface { Surface }
import ../play/session
import ../play/theater
import ../rules/pair { Who }

pub view Pane(who: Who) {
  var canvas: HTMLCanvasElement? = none
  var resizes = 0

  live eyes = if session.game.is_won() { who } else { who.friend() }

  // Eyes that are watching the friend show where the friend can walk.
  live signs = theater.signs_for(if session.leader == @eyes { @eyes } else { @eyes.friend() })

  task repaint {
    restart on theater.stage, session.game.now, @signs, @resizes

    surface = Surface.of(@canvas else return) else return
    eyesight.paint(surface, session.game, session.cells, theater.stage, @eyes, @signs)
  }

  <figure class="pane {who.name}" class.cured={@eyes == who}>
    <canvas
      role="img"
      aria-label="What {who.title} sees"
      on.mount={
        @canvas = element
        ResizeObserver(_ => @resizes += 1).observe(element)
      }
    ></canvas>
    <figcaption>
      <strong>"{who.title} sees"</strong>
      " through {@eyes.title}’s {if @eyes == who { "own eyes" } else { "eyes" }}"
    </figcaption>
  </figure>
}
