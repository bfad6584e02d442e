// The one saved game, which every tab plays.
import json
import storage
import ./commands
import ./journal { Journal }
import ./session
import ./warnings

const key = "game"

// A slot that has failed to save stops hearing other tabs, so their saves are read from its text.
live slot = storage.slot(key, Journal {}, shows_notice: false)
live other_tabs = storage.watch(key, on.outside_change: catch_up())

// The text that this tab last saved or read. If any other is there, another tab has saved it.
var known_text = Storage.get(:local, key)

pub var is_unsaved = false

pub fn on_opening() -> Journal { @slot.value }

// If another tab has saved a game that this one hasn't shown, this one changes to that instead.
pub fn save(journal: Journal) {
  if unseen_save() is not none {
    @is_unsaved = true
    catch_up_after_move()
    return
  }

  @slot.set(journal)
  @is_unsaved = @slot.has_failed
  if not @is_unsaved { @known_text = Storage.get(:local, key) }
}

// If the save has been erased or spoiled, the game in this tab is all that's left, so it stays.
pub fn catch_up() {
  (journal, text) = unseen_save() else return
  if @is_unsaved and not journal.goes_on_from(session.journal) { warnings.tell_of_lost_moves() }
  (@known_text, @is_unsaved) = (text, false)
  commands.follow_other_tab(journal)
}

fn unseen_save() -> (Journal, Text)? {
  text = try Storage.get(:local, key)
  if text == @known_text { return none }
  (try json.try_decode<Journal>(text), text)
}

// The game mustn't change under the code that's still making the move.
action catch_up_after_move() {
  skip if running

  await next_draw()
  catch_up()
}
