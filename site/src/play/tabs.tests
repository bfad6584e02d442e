// The game is open in several tabs, which share what's saved.
import test_tabs
import ../driving { open_game, score, walk_to, whereabouts }

with test_tabs

test "a key in a tab that was left open doesn't wipe out the game that was played in another" {
  set_time_limit(120s)
  (forgotten, tab) = (open_game(), open_game())
  walk_to(tab, 14, 10)
  forgotten.press("left")
  tab.reload()
  expect score(tab)[0] == "10 steps"
  expect whereabouts(tab) == ["Gym, facing east", "Science lab, facing east"]
}
