// What one pupil sees, which is whatever their friend's eyes are pointed at.
import browser
import math { pi }
import ../paint/eyesight
import ../play/session
import ../play/theater
import ../rules/pair { Who }
import ../scene/stage { Glance }
import ./easel { easel }

pub view Pane(who: Who) {
  live picture = easel()

  // Where a drag to look around began.
  var grip: (F64, F64)? = none

  live eyes = if session.game.is_won() { who } else { who.friend() }

  // Eyes that are watching the friend show where the friend can walk.
  live signs = theater.signs_for(if session.leader == @eyes { @eyes } else { @eyes.friend() })

  task repaint {
    restart on theater.stage, session.game.now, @signs, @picture.times_spoiled

    surface = @picture.blank_surface() else return
    eyesight.paint(surface, session.game, session.cells, theater.stage, @eyes, @signs)
  }

  // A drag right across the view turns the head halfway round.
  fn look_around(event: PointerEvent) {
    (x, y) = @grip else return
    turn = pi / event.width
    theater.set_glance(Glance {
      who: @eyes,
      yaw: (x - event.x) * turn,
      pitch: (event.y - y) * turn,
    })
  }

  fn let_go() {
    @grip = none
    theater.set_glance(none)
  }

  <figure class="pane {who.name}" class.cured={@eyes == who}>
    <canvas
      role="img"
      aria-label="What {who.title} sees"
      on.pointerdown={if event.button == 0 { @grip = (event.x, event.y) }}
      on.pointermove={look_around(event)}
      on.pointerup={let_go()}
      on.pointercancel={let_go()}
      on.mount={@picture.mount(element)}
    ></canvas>
    <figcaption>
      <strong>"{who.title} sees"</strong>
      " through {@eyes.title}’s {if @eyes == who { "own eyes" } else { "eyes" }}"
    </figcaption>
  </figure>
}
