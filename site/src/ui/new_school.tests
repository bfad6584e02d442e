import test_tabs { css }
import ../testing/driving { open_game, walk_to }
import ../testing/reading { map_color, school, score }

with test_tabs

test "a new school starts afresh, with its own equipment" {
  set_time_limit(120s)
  tab = open_game()
  tab.press("w")
  tab.click("New school")
  expect tab.is_visible("This ends your game in Village school no. 1.")
  tab.click("City academy")
  tab.type("School number", "42")
  tab.click("Start")
  expect school(tab) == "City academy no. 42"
  expect tab.count(css("header li")) == 5 and score(tab)[0] == "0 steps" and tab.is_disabled("Undo")
  tab.reload()
  expect school(tab) == "City academy no. 42"
}

test "a school needs a number in range, and Cancel keeps the game" {
  tab = open_game()
  tab.press("w")
  tab.press("n")
  for wrong in ["", "0", "10000", "wasd"] {
    tab.type("School number", wrong)
    expect tab.is_disabled("Start")
  }

  tab.click("Cancel")
  tab.press("s")
  expect school(tab) == "Village school no. 1" and score(tab)[0] == "2 steps"
}

test "starting the same school again rubs out the map" {
  set_time_limit(120s)
  tab = open_game()
  unmapped = map_color(tab, 18, 10)
  walk_to(tab, 12, 10)
  for _ in 0..8 { tab.press("u") }
  tab.reload()
  expect tab.is_disabled("Undo") and map_color(tab, 18, 10) != unmapped
  tab.press("n")
  tab.type("School number", "1")
  tab.press("enter")
  expect map_color(tab, 18, 10) == unmapped
}
