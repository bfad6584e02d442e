// The keys that move the pupils.
import test_tabs { wait }
import ../testing/driving { open_game, press_all }
import ../testing/reading { counter_at, is_orange, score, whereabouts }

with test_tabs

test "of forward and back, the later key counts, and letting go of it stops the pupil" {
  tab = open_game()
  tab.press("d")
  tab.key_down("w")
  wait(600ms)
  expect score(tab)[0] == "3 steps"
  tab.key_down("s")
  wait(400ms)
  tab.key_up("s")
  expect score(tab)[0] == "5 steps"
  wait(2s)
  expect score(tab)[0] == "5 steps" and is_orange(counter_at(tab, 8, 13))
}

test "hiding the tab lets go of a held key" {
  tab = open_game()
  tab.press("d")
  tab.key_down("w")
  wait(400ms)
  expect score(tab)[0] == "2 steps"
  tab.hide()
  wait(2s)
  tab.show()
  wait(2s)
  expect score(tab)[0] == "2 steps"
}

test "a pupil's key works with Shift, but not with Alt, Ctrl or Meta" {
  tab = open_game()
  press_all(tab, ["alt+w", "ctrl+d", "alt+left", "meta+up"])
  expect whereabouts(tab) == ["Science lab, facing north", "Science lab, facing south"]
  expect score(tab)[0] == "0 steps" and tab.is_disabled("Undo")
  tab.press("shift+w")
  expect score(tab)[0] == "1 step"
}
