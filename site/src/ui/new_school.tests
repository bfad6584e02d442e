import test_tabs { css, open_blank_tab }
import ../testing/driving { open_game, walk_to }
import ../testing/reading { counter_at, is_orange, map_color, school, score, whereabouts }

with test_tabs

test "a new school starts afresh, with its own equipment" {
  set_time_limit(120s)
  tab = open_game()
  tab.press("w")
  tab.click("New school")
  expect tab.is_visible("This ends your game in Village school no. 1.")
  tab.click("City academy")
  tab.type("School number", "42")
  tab.click("Start")
  expect school(tab) == "City academy no. 42"
  expect tab.count(css("header li")) == 5 and score(tab)[0] == "0 steps" and tab.is_disabled("Undo")
  tab.reload()
  expect school(tab) == "City academy no. 42"
}

test "a school needs a number in range, and Cancel keeps the game" {
  tab = open_game()
  tab.press("w")
  tab.press("n")
  for wrong in ["", "0", "10000", "wasd"] {
    tab.type("School number", wrong)
    expect tab.is_disabled("Start")
  }

  tab.click("Cancel")
  tab.press("s")
  expect school(tab) == "Village school no. 1" and score(tab)[0] == "2 steps"
}

test "a reload keeps the pupils, the map and what there is to undo" {
  tab = open_game()
  walk_to(tab, 14, 10)
  tab.press("left")
  tab.press("s")
  tab.press("u")
  before = (whereabouts(tab), score(tab))
  expect before.0 == ["Gym, facing east", "Science lab, facing east"] and before.1[0] == "10 steps"
  tab.reload()
  expect (whereabouts(tab), score(tab)) == before and is_orange(counter_at(tab, 14, 10))
  tab.press("u")
  expect whereabouts(tab)[1] == "Science lab, facing south"
}

test "a saved game that can't be read gives way to the first school" {
  tab = open_blank_tab()
  tab.visit("/")
  tab.store(:local, "game", `{"number": -5}`)
  tab.reload()
  expect school(tab) == "Village school no. 1"
}

test "the game goes on when it can't be saved" {
  tab = open_game()
  tab.set_storage_full(true)
  tab.press("w")
  tab.press("s")
  expect score(tab)[0] == "2 steps"
}

test "starting the same school again rubs out the map" {
  set_time_limit(120s)
  tab = open_game()
  unmapped = map_color(tab, 18, 10)
  walk_to(tab, 12, 10)
  for _ in 0..8 { tab.press("u") }
  tab.reload()
  expect tab.is_disabled("Undo") and map_color(tab, 18, 10) != unmapped
  tab.press("n")
  tab.type("School number", "1")
  tab.press("enter")
  expect map_color(tab, 18, 10) == unmapped
}
