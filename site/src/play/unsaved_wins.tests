// What becomes of wins that there was no room to save.
import json
import test_tabs { BrowserTab, wait }
import ../driving { open_game, open_saved, start_school, status }
import ../ui/report_card { route_row, rows }
import ./card { card_of, won_by_hints }
import ./journal { Journal, Number }
import ./playthrough { Playthrough, follow_hint }
import ./route { all_but_won_after }
import ./unsaved_moves { press_with_no_room, says_it_could_not_save }

with test_tabs

fn open_with_unsaved_win() -> BrowserTab {
  tab = open_saved(all_but_won_after([]))
  press_with_no_room(tab, "w")
  tab
}

// Only the last hint is followed in the page, since a whole game would take minutes.
fn win_by_hints(tab: BrowserTab, number: Number) {
  var played = Playthrough(Journal { number }), all_but_won = Journal {}
  while not played.state.game.is_won() {
    all_but_won = played.journal
    follow_hint(edit played)
  }

  tab.store(:local, "game", json.encode(all_but_won))
  tab.press("h")
  tab.press("h")
  wait(10s)
  expect status(tab) == "Juno and Otis have their own eyes back."
  tab.click("Stay here")
}

test "a tab with an unsaved win shows another's, and saves its own and its later ones" {
  set_time_limit(120s)
  tab = open_with_unsaved_win()
  is_asleep = each(true, false)
  if is_asleep {
    won = won_by_hints(:small, 2)
    tab.hide()
    tab.store(:local, "game", json.encode(won.journal), is_heard: false)
    tab.store(:local, "report_card", json.encode(card_of([won])), is_heard: false)
    tab.show()
  } else {
    other = open_game()
    win_by_hints(other, 2)
    if each(true, false) { other.close() }
  }

  second = "Village school no. 2 | 20 | Pass | 20 | 177 | 96% | Play again"
  tab.press("escape")
  expect rows(tab) == [route_row, second]

  win_by_hints(tab, 3)
  start_school(tab, 4)
  expect not says_it_could_not_save(tab)
  tab.reload()
  expect rows(tab)
    == [route_row, second, "Village school no. 3 | 18 | Pass | 18 | 183 | 98% | Play again"]
}

test "an unsaved A beats the Pass that another tab has saved for the same school" {
  set_time_limit(120s)
  (tab, other) = (open_with_unsaved_win(), open_game())
  other.press("h")
  other.press("w")
  start_school(tab, 2)
  expect rows(tab) == [route_row] and rows(other) == [route_row]
  tab.reload()
  expect rows(tab) == [route_row]
}
