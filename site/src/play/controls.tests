// The keys and clicks that move the pupils.
import test_tabs { wait }
import ../testing/driving { click_square, open_game, press_all }
import ../testing/reading { counter_at, is_orange, score, status, whereabouts }

with test_tabs

test "each pupil has their own keys" {
  tab = open_game()
  expect whereabouts(tab) == ["Science lab, facing north", "Science lab, facing south"]
  tab.press("d")
  tab.press("right")
  tab.press("right")
  expect whereabouts(tab) == ["Science lab, facing east", "Science lab, facing north"]
  tab.press("a")
  tab.press("left")
  expect whereabouts(tab) == ["Science lab, facing north", "Science lab, facing west"]
  expect score(tab)[0] == "0 steps"
}

test "a pupil's key works with Shift, but not with Alt, Ctrl or Meta" {
  tab = open_game()
  press_all(tab, ["alt+w", "ctrl+d", "alt+left", "meta+up"])
  expect whereabouts(tab) == ["Science lab, facing north", "Science lab, facing south"]
  expect score(tab)[0] == "0 steps" and tab.is_disabled("Undo")
  tab.press("shift+w")
  expect score(tab)[0] == "1 step"
}

test "two players can each hold a key at once" {
  tab = open_game()
  tab.press("d")
  tab.key_down("w")
  tab.key_down("down")
  wait(3s)

  // Juno crosses five squares to the east wall, and Otis backs two to the window.
  expect score(tab)[0] == "7 steps"
}

test "a pupil stops when their key is let go, however often it has repeated" {
  tab = open_game()
  tab.press("d")
  tab.key_down("w")
  for _ in 0..3 { tab.key_repeat("w") }
  wait(400ms)
  tab.key_up("w")
  wait(2s)
  expect score(tab)[0] == "2 steps"
}

test "a key that's held through a turn walks on" {
  tab = open_game()
  tab.key_down("w")
  wait(1s)
  tab.press("d")
  wait(1s)
  expect score(tab)[0] == "3 steps"
}

test "of forward and back, the later key counts, and letting go of it stops the pupil" {
  tab = open_game()
  tab.press("d")
  tab.key_down("w")
  wait(600ms)
  expect score(tab)[0] == "3 steps"
  tab.key_down("s")
  wait(400ms)
  tab.key_up("s")
  expect score(tab)[0] == "5 steps"
  wait(2s)
  expect score(tab)[0] == "5 steps" and is_orange(counter_at(tab, 8, 13))
}

test "hiding the tab lets go of a held key" {
  tab = open_game()
  tab.press("d")
  tab.key_down("w")
  wait(400ms)
  expect score(tab)[0] == "2 steps"
  tab.hide()
  wait(2s)
  tab.show()
  wait(2s)
  expect score(tab)[0] == "2 steps"
}

test "opening a dialog stops a pupil whose key is held" {
  tab = open_game()
  tab.press("d")
  tab.key_down("w")
  tab.press("n")
  tab.key_up("w")
  wait(2s)
  tab.press("escape")
  wait(2s)
  expect score(tab)[0] == "1 step"
}

test "a walk stops when the watcher moves and loses sight of its way" {
  tab = open_game()
  click_square(tab, 14, 10)

  // From (11, 9), the edge of the doorway hides the last square of Juno's walk.
  press_all(tab, ["down", "down", "left", "up", "up", "up", "up"])
  wait(5s)
  expect whereabouts(tab)[0].starts_with("Gym")
    and status(tab).starts_with("Otis can’t see that square")
  expect is_orange(counter_at(tab, 13, 10))
}
