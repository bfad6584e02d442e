// How tests read and write what the page saves, and make saving fail.
import json
import test_tabs { BrowserTab }
import ../play/card { Card }
import ../play/journal { Journal }
import ../rules/game { Game }

// These save as another tab would. A tab that's asleep doesn't hear of it.
pub fn store_game(tab: BrowserTab, journal: Journal, is_heard: Bool = true) {
  tab.store(:local, "game", json.encode(journal), is_heard: is_heard)
}

pub fn store_card(tab: BrowserTab, card: Card, is_heard: Bool = true) {
  tab.store(:local, "report_card", json.encode(card), is_heard: is_heard)
}

pub fn saved_in(tab: BrowserTab) -> Journal {
  text = tab.stored(:local, "game") else return Journal {}
  json.try_decode<Journal>(text) else panic("the page's own save can be read")
}

pub fn saved_card_in(tab: BrowserTab) -> Card {
  text = tab.stored(:local, "report_card") else return Card()
  json.try_decode<Card>(text) else panic("the page's own save can be read")
}

// Every move that can be undone has its attention saved, and undo_views.tests checks which.
pub fn expect_saved(tab: BrowserTab, expected: Journal, game: Game) {
  saved = saved_in(tab)
  expect saved.is_in_school_of(expected) and saved.entries == expected.entries
  expect saved.before_moves.size == game.past.size
}

pub fn says_it_could_not_save(tab: BrowserTab) -> Bool {
  tab.screen().contains("Your changes couldn't be saved on this device.")
}

pub fn says_moves_were_lost(tab: BrowserTab) -> Bool {
  tab.screen().contains("unsaved moves were lost")
}

pub fn press_with_no_room(tab: BrowserTab, key: Str) {
  tab.set_storage_full(true)
  tab.press(key)
  tab.set_storage_full(false)
  expect says_it_could_not_save(tab)
}
