// The status line's refusals, advice and count of leaps.
import test_tabs { wait }
import ../testing/driving { click_square, open_game, walk_to }
import ../testing/reading { leaps, score, status, whereabouts }

with test_tabs

test "a step into the friend, the furniture or a window is refused, and says why" {
  tab = open_game()
  tab.press("w")
  tab.press("w")
  expect status(tab) == "Otis is in Juno’s way."
  tab.press("a")
  tab.press("w")
  expect status(tab) == "Juno can’t get past the lab bench."
  for _ in 0..3 { tab.press("down") }
  expect status(tab) == "Otis can’t get past the window."
  expect score(tab)[0] == "3 steps"
}

test "a step out of the friend's sight is refused, by key or by click" {
  set_time_limit(120s)
  tab = open_game()
  walk_to(tab, 13, 10)
  steps = score(tab)[0]
  tab.press("a")
  tab.press("w")
  expect status(tab)
    == "Otis can’t see that square, so Juno won’t step there. Move Otis for a better view."
  walk_to(tab, 13, 13)
  expect status(tab)
    == "Juno can’t get there in sight of Otis. Pick a dot, or click Otis to change over."
  expect score(tab)[0] == steps
}

test "the status line points to the balcony, and to the window by a swing door" {
  set_time_limit(120s)
  tab = open_game()
  walk_to(tab, 14, 10)
  expect status(tab) == "A maze has to be watched from above. Send one of them up to the balcony."
  click_square(tab, 7, 11)
  walk_to(tab, 13, 9)
  expect whereabouts(tab)[1] == "Gym, facing north"
  expect status(tab)
    == "Juno has to see both sides of that swing door. Is there a window to watch from?"
  tab.press("up")
  expect whereabouts(tab)[1] == "Gym, facing north"

  click_square(tab, 14, 10)
  walk_to(tab, 15, 9)
  tab.press("up")
  expect whereabouts(tab)[1] == "Corridor, facing north"
}

test "with two players stepping by turns, each step is a leap" {
  tab = open_game()
  tab.press("d")
  tab.press("left")
  tab.key_down("w")
  wait(95ms)
  tab.key_down("up")
  wait(350ms)
  expect (leaps(tab), score(tab)[0]) == ("4 leaps, par 15", "4 steps")
}
