// When this tab saves, when it follows another tab, and when it warns the players. The session
// knows nothing of this, and just counts its changes.
import widgets/toasts
import ../architect/layout { Scale }
import ./controls
import ./dialogs
import ./journal { Journal, Number }
import ./session
import ./slots
import ./theater

// Every win that this tab has made, or has seen saved.
pub var report_card = slots.card.value

var has_unsaved_moves = false

live has_unsaved_wins = if slots.card.is_gone {
  not @report_card.rows.is_empty()
} else {
  @report_card != slots.card.value
}

// Tasks are checked after every event, in order. So a win gets onto the card before an Undo or
// another tab's game can replace it.
task save_each_change {
  run while session.changes_made > 0
  restart on session.changes_made

  save(session.journal)
}

// This also runs as the page opens, when the saved game may have a win that the card lacks.
task follow_other_tabs {
  restart on slots.game.saves_noticed, slots.card.saves_noticed

  if slots.game.take_news() {
    theirs = slots.game.value
    if @has_unsaved_moves and not theirs.begins_with(session.journal) { warn_of_lost_moves() }
    @has_unsaved_moves = false
    show(theirs)
    slots.card.look()
  }

  save_wins()
}

// Designing a school takes a while, and another tab may save meanwhile, so it's saved first.
pub fn start_school(scale: Scale, number: Number) {
  journal = Journal { scale, number }
  dialogs.close()
  save(journal)
  show(journal)
}

// The game goes first, since a new one may make room for the card.
fn save(journal: Journal) {
  @has_unsaved_moves = not slots.game.save(journal)
  slots.card.look()
  save_wins()
}

// Another tab may have saved its card at the same moment as this one, and left out a win.
fn save_wins() {
  if session.game.is_won() { @report_card.enter(session.playthrough) }
  if slots.card.take_news() { @report_card = slots.card.value.merged(@report_card) }
  if @has_unsaved_wins { slots.card.save(@report_card) }
}

fn show(journal: Journal) {
  controls.stop_walking()
  session.change_to(journal)
  theater.skip_ahead()
  if dialogs.current == :victory and not session.game.is_won() { dialogs.close() }
}

// A tab may be out of sight when saving goes wrong, so neither warning times out. Each has a
// button, since only such a toast goes when the code that shows it stops.
task warn_of_failed_save {
  run while @has_unsaved_moves or (@has_unsaved_wins and slots.card.has_failed)

  text = "Your changes couldn't be saved on this device."
  _ = await toasts.show_with_button(text, "OK", kind: :error, duration: 0s)
}

action warn_of_lost_moves() {
  restart if running

  text = "Another tab saved its game, so this tab’s unsaved moves were lost."
  _ = await toasts.show_with_button(text, "OK", kind: :warning, duration: 0s)
}
