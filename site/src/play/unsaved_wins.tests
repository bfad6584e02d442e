// What becomes of wins that there was no room to save.
import random
import test_tabs { BrowserTab }
import ../testing/driving { open_game, open_saved, start_school, walk_by_hint }
import ../testing/games { card_of, follow_hint, won_by_hints }
import ../testing/reading { card_rows, rows_for, school, status }
import ../testing/saves {
  press_with_no_room, saved_card_in, says_it_could_not_save, store_card, store_game,
}
import ./card { Card }
import ./journal { Journal, Number }
import ./playthrough { Playthrough }
import ./route { all_but_won_after, route_after, route_row, shuffles }

with test_tabs

fn open_with_unsaved_win() -> BrowserTab {
  tab = open_saved(all_but_won_after([]))
  press_with_no_room(tab, "w")
  tab
}

// Only the last hint is followed in the page, since a whole game would take minutes.
fn win_school(tab: BrowserTab, number: Number) {
  var played = Playthrough(Journal { number }), all_but_won = Journal {}
  while not played.state.game.is_won() {
    all_but_won = played.journal
    follow_hint(edit played)
  }

  store_game(tab, all_but_won)
  walk_by_hint(tab)
  expect status(tab) == "Juno and Otis have their own eyes back."
  tab.click("Stay here")
}

test "a tab with an unsaved win shows another's, and saves its own and its later ones" {
  set_time_limit(120s)
  tab = open_with_unsaved_win()
  is_asleep = each(true, false)
  if is_asleep {
    won = won_by_hints(:small, 2)
    tab.hide()
    store_game(tab, won.journal, is_heard: false)
    store_card(tab, card_of([won]), is_heard: false)
    tab.show()
  } else {
    other = open_game()
    win_school(other, 2)
    if each(true, false) { other.close() }
  }

  second = "Village school no. 2 | 20 | Pass | 20 | 177 | 96% | Play again"
  tab.press("escape")
  expect card_rows(tab) == [route_row, second]

  win_school(tab, 3)
  start_school(tab, 4)
  expect not says_it_could_not_save(tab)
  tab.reload()
  expect card_rows(tab)
    == [route_row, second, "Village school no. 3 | 18 | Pass | 18 | 183 | 98% | Play again"]
}

test "an unsaved A beats the Pass that another tab has saved for the same school" {
  set_time_limit(120s)
  (tab, other) = (open_with_unsaved_win(), open_game())
  other.press("h")
  other.press("w")
  start_school(tab, 2)
  expect card_rows(tab) == [route_row] and card_rows(other) == [route_row]
  tab.reload()
  expect card_rows(tab) == [route_row]
}

// The other tab may not have read the latest card, as when two save at the same moment.
test "whatever another tab saves, and whenever there's no room, a tab keeps every win and saves it" {
  set_time_limit(120s)
  tab = open_game()
  others = [won_by_hints(:small, 1), won_by_hints(:small, 2), won_by_hints(:small, 3)]
  var rng = random.new(each(1, 2, 3)), expected = Card()
  for _ in 0..8 {
    has_room = rng.chance(0.4)
    if rng.chance(0.4) {
      detour = shuffles(rng.below(10))
      store_game(tab, all_but_won_after(detour))
      tab.set_storage_full(not has_room)
      tab.press("w")
      tab.press("u")
      expected.enter(route_after(detour))
    } else {
      won = others[rng.below(others.size)]
      var theirs = if rng.chance(0.5) { saved_card_in(tab) } else { Card() }
      theirs.enter(won)
      tab.hide()
      store_card(tab, theirs, is_heard: rng.chance(0.5))
      tab.set_storage_full(not has_room)
      tab.show()
      tab.press("d")
      expected.enter(won)
    }

    expect card_rows(tab) == rows_for(expected)
    expect says_it_could_not_save(tab) == not has_room
    if has_room { expect saved_card_in(tab) == expected }
    tab.set_storage_full(false)
  }
}

test "the notice stays while a win is unsaved, even once the game has been replaced" {
  set_time_limit(120s)
  tab = open_with_unsaved_win()
  tab.hide()
  store_game(tab, Journal { number: 2 }, is_heard: false)
  tab.set_storage_full(true)
  tab.show()
  expect says_it_could_not_save(tab)
  tab.set_storage_full(false)
  tab.press("d")
  expect not says_it_could_not_save(tab) and rows_for(saved_card_in(tab)) == [route_row]
}

test "a win stays on the card even if its last move is lost to another tab's save" {
  set_time_limit(120s)
  tab = open_saved(all_but_won_after([]))
  store_game(tab, Journal { number: 2 }, is_heard: false)
  tab.press("w")
  expect school(tab) == "Village school no. 2"
  expect rows_for(saved_card_in(tab)) == [route_row]
}

test "a win that couldn't be saved stays on the card, and is saved once there's room" {
  set_time_limit(120s)
  tab = open_saved(all_but_won_after([]))
  tab.set_storage_full(true)
  tab.press("w")
  tab.press("l")
  tab.hide()
  tab.show()
  expect card_rows(tab) == [route_row]

  tab.set_storage_full(false)
  if each(true, false) { tab.press("d") } else { start_school(tab, 2) }
  tab.reload()
  expect card_rows(tab) == [route_row]
}
