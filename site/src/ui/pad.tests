import test_tabs { css }
import ../testing/driving { click_square, open_game, press_all, walk_to }
import ../testing/reading { score, status, whereabouts }

with test_tabs

test "the buttons do what the keys do, and only steps are counted" {
  tab = open_game()
  tab.click("Juno: step forward")
  expect score(tab)[0] == "1 step"
  expect status(tab) == "Otis is watching. Juno can walk to any dot."
  tab.click("Otis: step back")
  tab.click("Otis: turn left")
  tab.click("Juno: turn left")
  expect whereabouts(tab) == ["Science lab, facing west", "Science lab, facing east"]
  expect score(tab)[0] == "2 steps"
}

test "a pupil's card says when they're on the stairs, where a railing and a window hem them in" {
  set_time_limit(120s)
  tab = open_game()
  walk_to(tab, 14, 10)
  click_square(tab, 7, 11)
  walk_to(tab, 18, 12)
  expect whereabouts(tab)[1] == "Gym stairs, facing south" and score(tab)[0] == "26 steps"
  press_all(tab, ["right", "up"])
  expect status(tab) == "Otis can’t get past the railing."
  press_all(tab, ["right", "right", "up"])
  expect status(tab) == "Otis can’t get past the window." and score(tab)[0] == "26 steps"
}

test "each button says what it does, and Juno's have their keys' letters" {
  tab = open_game()
  expect tab.texts(css(".juno .cap")) == ["W", "A", "S", "D", "Q"]
  expect tab.texts(css(".otis .key small")) == ["forward", "left", "back", "right", "take back"]
}
