import test_tabs { BrowserTab, css, role, wait }
import ../play/card { Card }
import ../play/journal { Journal }
import ../play/route { all_but_won_after, route_after, route_row }
import ../testing/driving { open_game, open_saved, start_school }
import ../testing/games { card_of, won_by_hints }
import ../testing/reading { card_rows, counter_at, is_orange, leaps, school, score }
import ../testing/saves { saved_in, store_card, store_game }

with test_tabs

fn open_with_card(card: Card) -> BrowserTab {
  tab = open_game()
  store_card(tab, card)
  tab
}

test "an empty card says how to get onto it" {
  tab = open_game()
  tab.click("Report card")
  expect tab.has_text(role(:dialog), "Win a school to get it onto the card")
  expect tab.count(role(:table)) == 0
}

test "a win is recorded at its step, and outlasts Undo leap, a reload and another school" {
  set_time_limit(120s)
  tab = open_saved(all_but_won_after([]))
  expect card_rows(tab).is_empty()
  tab.press("w")
  expect leaps(tab) == "15 leaps, par 15" and score(tab) == ["171 steps", "96% mapped"]
  tab.press("l")
  wait(5s)
  expect leaps(tab) == "14 leaps, par 15" and score(tab)[0] == "163 steps"
  expect is_orange(counter_at(tab, 2, 3)) and tab.count(css("header li:not(.found)")) == 1
  expect tab.count(role(:dialog)) == 0 and card_rows(tab) == [route_row]

  tab.reload()
  expect card_rows(tab) == [route_row] and card_rows(open_game()) == [route_row]
  start_school(tab, 2)
  expect card_rows(tab) == [route_row]
}

test "the card lists its schools in order, and Play again asks before it ends a game" {
  set_time_limit(120s)
  tab = open_with_card(card_of([
    won_by_hints(:large, 3), won_by_hints(:small, 106), won_by_hints(:small, 2),
  ]))
  expect card_rows(tab).map(row => row.split_text(" | ").list()[..4].join(" ")) == [
    "Village school no. 2 20 Pass 20",
    "Village school no. 106 13 Pass 13",
    "City academy no. 3 22 Pass 22",
  ]

  tab.press("w")
  before = saved_in(tab)
  tab.press("r")
  expect tab.texts(css("th"))[..6] == ["School", "Par", "Grade", "Leaps", "Steps", "Mapped"]
  tab.click("Play again: Village school no. 106")
  expect tab.is_visible("This ends your game in Village school no. 1.")
  tab.click("Cancel")
  expect saved_in(tab) == before and school(tab) == "Village school no. 1"

  tab.click("Play again: Village school no. 106")
  tab.click("End it and play")
  expect school(tab) == "Village school no. 106" and tab.count(role(:dialog)) == 0
  expect leaps(tab) == "0 leaps, par 13" and score(tab) == ["0 steps", "27% mapped"]
  tab.press("d")
  expect not tab.is_disabled("Undo")
}

test "Play again doesn't ask if the game has no steps in it, or is won" {
  set_time_limit(120s)
  tab = open_with_card(card_of([won_by_hints(:small, 106)]))
  journal = each(Journal { entries: [:move(:juno, :turn_left), :hint] }, route_after([]).journal)
  store_game(tab, journal)
  tab.press("r")
  tab.click("Play again: Village school no. 106")
  wait(5s)
  expect saved_in(tab) == Journal { number: 106 } and tab.count(role(:dialog)) == 0
}
