// What the page says when saving goes wrong. A tab may be out of sight then, so neither warning
// times out. Each has a button, since only such a toast goes when the code that shows it stops.
import widgets/toasts
import ./saved_card
import ./saved_game

task tell_of_failed_save {
  run while saved_game.is_unsaved or saved_card.is_unsaved

  text = "Your changes couldn't be saved on this device."
  _ = await toasts.show_with_button(text, "OK", kind: :error, duration: 0s)
}

pub action tell_of_lost_moves() {
  restart if running

  text = "Another tab saved its game, so this tab’s unsaved moves were lost."
  _ = await toasts.show_with_button(text, "OK", kind: :warning, duration: 0s)
}
