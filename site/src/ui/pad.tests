import test_tabs { wait }
import ../testing/driving { click_square, open_game, press_all, walk_to }
import ../testing/reading { leaps, score, status, whereabouts }

with test_tabs

test "each pupil has their own keys" {
  tab = open_game()
  expect whereabouts(tab) == ["Science lab, facing north", "Science lab, facing south"]
  tab.press("d")
  tab.press("right")
  tab.press("right")
  expect whereabouts(tab) == ["Science lab, facing east", "Science lab, facing north"]
  tab.press("a")
  tab.press("left")
  expect whereabouts(tab) == ["Science lab, facing north", "Science lab, facing west"]
  expect score(tab)[0] == "0 steps"
}

test "the buttons do what the keys do, and only steps are counted" {
  tab = open_game()
  tab.click("Juno: step forward")
  expect score(tab)[0] == "1 step"
  expect status(tab) == "Otis is watching. Juno can walk to any dot."
  tab.click("Otis: step back")
  tab.click("Otis: turn left")
  tab.click("Juno: turn left")
  expect whereabouts(tab) == ["Science lab, facing west", "Science lab, facing east"]
  expect score(tab)[0] == "2 steps"
}

test "a step into the friend, the furniture or a window is refused, and says why" {
  tab = open_game()
  tab.press("w")
  tab.press("w")
  expect status(tab) == "Otis is in Juno’s way."
  tab.press("a")
  tab.press("w")
  expect status(tab) == "Juno can’t get past the lab bench."
  for _ in 0..3 { tab.press("down") }
  expect status(tab) == "Otis can’t get past the window."
  expect score(tab)[0] == "3 steps"
}

test "two players can each hold a key at once" {
  tab = open_game()
  tab.press("d")
  tab.key_down("w")
  tab.key_down("down")
  wait(3s)

  // Juno crosses five squares to the east wall, and Otis backs two to the window.
  expect score(tab)[0] == "7 steps"
}

test "a pupil stops when their key is let go, however often it has repeated" {
  tab = open_game()
  tab.press("d")
  tab.key_down("w")
  for _ in 0..3 { tab.key_repeat("w") }
  wait(400ms)
  tab.key_up("w")
  wait(2s)
  expect score(tab)[0] == "2 steps"
}

test "a key that's held through a turn walks on" {
  tab = open_game()
  tab.key_down("w")
  wait(1s)
  tab.press("d")
  wait(1s)
  expect score(tab)[0] == "3 steps"
}

test "with two players stepping by turns, each step is a leap" {
  tab = open_game()
  tab.press("d")
  tab.press("left")
  tab.key_down("w")
  wait(95ms)
  tab.key_down("up")
  wait(350ms)
  expect (leaps(tab), score(tab)[0]) == ("4 leaps, par 15", "4 steps")
}

test "a pupil's card says when they're on the stairs, where a railing and a window hem them in" {
  set_time_limit(120s)
  tab = open_game()
  walk_to(tab, 14, 10)
  click_square(tab, 7, 11)
  walk_to(tab, 18, 12)
  expect whereabouts(tab)[1] == "Gym stairs, facing south" and score(tab)[0] == "26 steps"
  press_all(tab, ["right", "up"])
  expect status(tab) == "Otis can’t get past the railing."
  press_all(tab, ["right", "right", "up"])
  expect status(tab) == "Otis can’t get past the window." and score(tab)[0] == "26 steps"
}
