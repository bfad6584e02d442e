// This tab's report card, which has every win that the tab has made or has seen saved.
import json
import storage
import ./card { Card }
import ./playthrough { Playthrough }

const key = "report_card"

// As for the game, other tabs' saves are read from the slot's text.
live slot = storage.slot(key, Card(), shows_notice: false)
live other_tabs = storage.watch(key, on.outside_change: catch_up())

pub var shown = @slot.value

// The card that this tab last saved or read, and its text.
var known = @slot.value
var known_text = Storage.get(:local, key)

live has_more_to_save = @shown != @known
pub live is_unsaved = @has_more_to_save and @slot.has_failed

// Puts the game on the card if it stands won, and saves any wins that the saved card lacks.
pub fn update(playthrough: Playthrough) {
  if playthrough.state.game.is_won() { @shown.enter(playthrough) }
  take_in_saved()
  save()
}

// The other tab may have saved at the same moment as this one, and left out its win.
pub fn catch_up() {
  if take_in_saved() { save() }
}

// Returns true if another tab has saved a card. One that's been erased or spoiled has no wins.
fn take_in_saved() -> ignorable Bool {
  text = Storage.get(:local, key)
  if text == @known_text { return false }
  found = if text is some(saved) { json.try_decode<Card>(saved) } else { none }
  (@known, @known_text) = (found else Card(), text)
  @shown = @known.merged(@shown)
  found is not none
}

fn save() {
  if not @has_more_to_save { return }
  @slot.set(@shown)
  if not @slot.has_failed { (@known, @known_text) = (@shown, Storage.get(:local, key)) }
}
