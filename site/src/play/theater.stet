// Keeps the actors moving until they've caught up with the game.
import ../paint/signs { Signs }
import ../rules/pair { Who }
import ../scene/stage { Glance, Stage }
import ./session

// At the end, the pupils look at each other.
live leader: Who? = if session.game.is_won() { none } else { session.leader }
live posed = Stage.of(session.game.school.plan, session.game.now, @leader)

var glance: Glance? = none
live goal = if @glance is some(glance) { @posed.glancing(glance) } else { @posed }

pub var stage: Stage = @goal

// The signs that are meant for one pupil.
pub fn signs_for(who: Who) -> Signs {
  Signs {
    range: session.range_of(who),
    refused: session.refused?.square,
    hinted: session.hint?.square,
  }
}

pub fn set_glance(take turn: Glance?) { @glance = turn }

pub fn skip_ahead() { @stage = @goal }

task animate {
  run while @stage != @goal

  is_instant = Window.matches_media("(prefers-reduced-motion: reduce)")
  var last_frame = await Window.next_frame()
  loop {
    now = await Window.next_frame()
    if is_instant { skip_ahead() } else { @stage.approach(@goal, (now - last_frame) / 1000.0) }
    last_frame = now
  }
}
