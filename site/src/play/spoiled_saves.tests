// What becomes of a game or a card whose save has been erased, or can't be read.
import test_tabs { open_blank_tab }
import ../testing/driving { open_game, open_saved, start_school }
import ../testing/games { card_of, won_by_hints }
import ../testing/reading { card_rows, rows_for, school, score }
import ../testing/saves { store_card }
import ./route { all_but_won_after, route_after, route_row }

with test_tabs

test "a saved game that can't be read gives way to the first school" {
  tab = open_blank_tab()
  tab.visit("/")
  tab.store(:local, "game", `{"number": -5}`)
  tab.reload()
  expect school(tab) == "Village school no. 1"
}

test "an open game outlasts a save that's been erased, or can't be read" {
  tab = open_game()
  tab.press("w")
  tab.store(:local, "game", each(none, some("nonsense")))
  tab.press("s")
  tab.reload()
  expect score(tab)[0] == "2 steps"
}

test "an open card outlasts a save that's been erased" {
  set_time_limit(120s)
  tab = open_saved(route_after([]).journal)
  tab.store(:local, "report_card", none)
  start_school(tab, 2)
  tab.reload()
  expect card_rows(tab) == [route_row]
}

test "a save that can't be read is replaced at the next win, by the whole of an open card" {
  set_time_limit(120s)
  tab = open_saved(all_but_won_after([]))
  second = card_of([won_by_hints(:small, 2)])
  store_card(tab, second)
  tab.store(:local, "report_card", "nonsense")
  tab.press("w")
  tab.reload()
  expect card_rows(tab) == [route_row] + rows_for(second)
}
