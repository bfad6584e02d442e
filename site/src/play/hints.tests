// Hints in the page. rules/hint.tests checks where they lead.
import test_tabs { css, wait }
import ../testing/driving { click_square, climb_to_balcony, hold, open_game, open_saved }
import ../testing/reading { is_gold, map_color, score, status }
import ./journal { Entry, Journal }
import ./route { all_but_last_walk }

with test_tabs

test "a hint marks a square with a star, until the watcher moves" {
  set_time_limit(120s)
  tab = open_game()
  climb_to_balcony(tab)
  tab.click("Hint")
  expect status(tab).starts_with("Hint: walk Juno to the star, while Otis stays put.")
  tab.press("left")
  expect status(tab).starts_with("Hint:")
  tab.press("left")
  tab.press("up")
  expect status(tab) == "Juno is watching. Otis can walk to any dot."
}

test "asking twice for a hint walks the pupil there" {
  set_time_limit(120s)
  tab = open_game()
  climb_to_balcony(tab)
  tab.press("h")
  tab.press("h")
  wait(5s)
  expect tab.texts(css("header li"))[0] == "Prism Found" and not status(tab).starts_with("Hint:")
}

test "holding H gives one hint, and doesn't go on to play the game" {
  tab = open_game()
  hold(tab, "h", repeats: 10)
  wait(1s)
  expect status(tab).starts_with("Hint:") and score(tab)[0] == "0 steps"
}

test "a hint's star goes when the game is won some other way" {
  set_time_limit(120s)
  west = Entry.move(:juno, :go(:west))
  more: List<Entry> = [west, west, :move(:otis, :go(:south)), west]
  tab = open_saved(Journal { entries: all_but_last_walk().journal.entries + more })

  // Juno is at (2, 1) and Otis at (1, 2), so they can meet by (2, 2) or by (1, 1).
  tab.press("h")
  expect is_gold(map_color(tab, 2, 2))
  click_square(tab, 1, 1)
  expect status(tab) == "Juno and Otis have their own eyes back."
  expect not is_gold(map_color(tab, 2, 2))
}
