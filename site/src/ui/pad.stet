// A pupil's card, which says where they are, and has a button for each of their keys.
import icons { Icon }
import ../play/controls
import ../play/keys { Key }
import ../play/session
import ../play/words
import ../rules/pair { Who }
import ./tap_button { TapButton }

table arrow_for(key: Key) -> icons.Drawing {
  :forward   => icons.arrow_up
  :left      => icons.arrow_left
  :back      => icons.arrow_down
  :right     => icons.arrow_right
  :take_back => icons.undo_2
}

// Otis's keys have signs on them, where Juno's have letters.
fn sign_for(key: Key) -> icons.Drawing {
  if key == :take_back { icons.delete } else { arrow_for(key) }
}

pub view Pad(who: Who) {
  live is_walker = session.walker == who

  <section class="pad {who.name}" class.walking={@is_walker} aria-label={who.title}>
    <button class="plain name" aria-pressed={@is_walker} on.click={session.choose_walker(who)}>
      <strong>{who.title}</strong>
      <small>
        if @is_walker { "walking" } else { "watching" }
      </small>
    </button>
    <p class="whereabouts">{words.whereabouts(session.game, who)}</p>
    <div class="keys">
      for key in Key.all {
        <TapButton
          class="plain key {key.name}"
          aria-label="{who.title}: {key.label}"
          disabled={key == :take_back and not session.game.has_move_to_take_back(who)}
          on.press={controls.tap(who, key)}
        >
          <span class="cap">
            if who == :juno { {key.title(who)} } else { <Icon name={sign_for(key)}/> }
          </span>
          <span class="arrow"><Icon name={arrow_for(key)}/></span>
          <small>{key.name.replace("_", " ")}</small>
        </TapButton>
      }
    </div>
  </section>
}
