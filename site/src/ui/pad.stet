// A pupil's card, which says where they are, and has a button for each of their keys.
import icons { Icon }
import ../play/controls
import ../play/session
import ../play/words
import ../rules/game { Move }
import ../rules/pair { Who }
import ./tap_button { TapButton }

table Key | move: Move  | label: Str     | letter: Str | arrow: icons.Drawing {
  forward | :forward    | "step forward" | "W"         | icons.arrow_up
  left    | :turn_left  | "turn left"    | "A"         | icons.arrow_left
  back    | :back       | "step back"    | "S"         | icons.arrow_down
  right   | :turn_right | "turn right"   | "D"         | icons.arrow_right
}

pub view Pad(who: Who) {
  live is_walker = session.walker == who

  <section class="pad {who.name}" class.walking={@is_walker} aria-label={who.title}>
    <button class="plain name" aria-pressed={@is_walker} on.click={session.choose_walker(who)}>
      <strong>{who.title}</strong>
      <small>
        if @is_walker { "walking" } else { "watching" }
      </small>
    </button>
    <p class="whereabouts">{words.whereabouts(session.game, who)}</p>
    <div class="keys">
      for key in Key.all {
        <TapButton
          class="plain key {key.name}"
          aria-label="{who.title}: {key.label}"
          on.press={controls.nudge(who, key.move)}
        >
          <span class="cap">
            if who == :juno { {key.letter} } else { <Icon name={key.arrow}/> }
          </span>
          <span class="arrow"><Icon name={key.arrow}/></span>
          <small>{key.name}</small>
        </TapButton>
      }
      <TapButton
        class="plain key take-back"
        aria-label="{who.title}: take back"
        disabled={not session.game.has_move_to_take_back(who)}
        on.press={controls.take_back(who)}
      >
        <span class="cap">
          if who == :juno { "Q" } else { <Icon name={icons.delete}/> }
        </span>
        <span class="arrow"><Icon name={icons.undo_2}/></span>
        <small>"take back"</small>
      </TapButton>
    </div>
  </section>
}
