// Undo and Undo leap in the page. undo_views.tests has what they do to the views.
import test_tabs { wait }
import ../testing/driving { click_square, open_game, press_all }
import ../testing/reading { counter_at, is_blue, is_orange, leaps, score, whereabouts }

with test_tabs

test "Undo puts back a turn and a step, and then has nothing to do" {
  tab = open_game()
  expect tab.is_disabled("Undo")
  tab.press("w")
  tab.press("left")
  tab.press("u")
  expect whereabouts(tab) == ["Science lab, facing north", "Science lab, facing south"]
  expect score(tab)[0] == "1 step"
  tab.press("ctrl+z")
  tab.press("u")
  wait(2s)
  expect score(tab)[0] == "0 steps"
    and tab.is_disabled("Undo")
    and is_orange(counter_at(tab, 7, 13))
}

test "Undo stops a walk that's under way" {
  tab = open_game()
  click_square(tab, 12, 13)
  wait(400ms)
  expect score(tab)[0] == "3 steps"
  tab.click("Undo")
  wait(2s)
  expect score(tab)[0] == "2 steps"
}

test "leaps are counted, and Undo leap undoes one, after a reload too" {
  set_time_limit(120s)
  tab = open_game()
  expect leaps(tab) == "0 leaps, par 15"
  press_all(tab, ["w", "w", "left", "s"])
  expect (leaps(tab), score(tab)[0]) == ("1 leap, par 15", "2 steps")
  for (key, count) in [
    ("up", "2 leaps, par 15"), ("w", "3 leaps, par 15"), ("u", "2 leaps, par 15"),
  ] {
    tab.press(key)
    expect leaps(tab) == count
  }

  tab.press("d")
  tab.reload()
  tab.press("l")
  wait(2s)
  expect (leaps(tab), score(tab)[0]) == ("1 leap, par 15", "2 steps")
  expect whereabouts(tab) == ["Science lab, facing north", "Science lab, facing east"]
  expect is_orange(counter_at(tab, 7, 13)) and is_blue(counter_at(tab, 7, 11))

  tab.click("Undo leap")
  expect (leaps(tab), score(tab)[0]) == ("0 leaps, par 15", "0 steps")
  expect whereabouts(tab)[1] == "Science lab, facing south" and tab.is_disabled("Undo leap")
}

test "at 0 leaps, Undo leap leaves a turn alone" {
  tab = open_game()
  tab.press("d")
  tab.press("l")
  expect tab.is_disabled("Undo leap") and whereabouts(tab)[0] == "Science lab, facing east"
}

test "Undo leap stops a walk that's under way, and undoes all of it" {
  tab = open_game()
  click_square(tab, 12, 13)
  wait(400ms)
  tab.press("l")
  wait(2s)
  expect score(tab)[0] == "0 steps"
}
