// The map, on which a click chooses a pupil, or walks one to a square.
import browser
import ../paint/map as painter
import ../paint/sheet { Sheet }
import ../play/controls
import ../play/session
import ../play/theater
import ../rules/grid { Square }
import ./easel { easel }
import ./map_key { MapKey }

fn square_under(event: PointerEvent) -> Square {
  Sheet(session.game.school.plan, event.width, event.height).square_at(event.x, event.y)
}

pub view MapView() {
  live picture = easel()
  var pointed: Square? = none

  live is_clickable =
    @pointed is some(square) and (@signs.range.has(square) or session.game.now.pair.has(square))

  live signs = theater.signs_for(session.walker)

  task repaint {
    restart on theater.stage, session.game.now, session.atlas, @signs, @pointed
    restart on @picture.times_spoiled

    surface = @picture.blank_surface() else return
    painter.paint(surface, session.game, session.atlas, theater.stage, @signs, @pointed)
  }

  <div class="chart {session.walker.name}">
    // The keys can do all that a click here can, so the map needn't take the focus.
    <div
      class="map"
      class.clickable={@is_clickable}
      role="presentation"
      on.pointermove={@pointed = if event.touch { none } else { square_under(event) }}
      on.pointerleave={@pointed = none}
      on.click={
        @pointed = none
        controls.choose_square(square_under(event))
      }
    >
      <canvas role="img" aria-label="The pupils’ map" on.mount={@picture.mount(element)}></canvas>
    </div>
    <aside><MapKey/></aside>
  </div>
}
