import test_tabs { css, role, wait }
import ../testing/driving { click_square, climb_to_balcony, hold, open_game, press_all, walk_to }
import ../testing/reading { counter_at, is_blue, is_orange, leaps, score, status, whereabouts }

with test_tabs

test "a step out of the friend's sight is refused, by key or by click" {
  set_time_limit(120s)
  tab = open_game()
  walk_to(tab, 13, 10)
  steps = score(tab)[0]
  tab.press("a")
  tab.press("w")
  expect status(tab)
    == "Otis can’t see that square, so Juno won’t step there. Move Otis for a better view."
  walk_to(tab, 13, 13)
  expect status(tab)
    == "Juno can’t get there in sight of Otis. Pick a dot, or click Otis to change over."
  expect score(tab)[0] == steps
}

test "Undo puts back a turn and a step, and then has nothing to do" {
  tab = open_game()
  expect tab.is_disabled("Undo")
  tab.press("w")
  tab.press("left")
  tab.press("u")
  expect whereabouts(tab) == ["Science lab, facing north", "Science lab, facing south"]
  expect score(tab)[0] == "1 step"
  tab.press("ctrl+z")
  tab.press("u")
  wait(2s)
  expect score(tab)[0] == "0 steps"
    and tab.is_disabled("Undo")
    and is_orange(counter_at(tab, 7, 13))
}

test "leaps are counted, and Undo leap takes one back, after a reload too" {
  set_time_limit(120s)
  tab = open_game()
  expect leaps(tab) == "0 leaps, par 15"
  press_all(tab, ["w", "w", "left", "s"])
  expect (leaps(tab), score(tab)[0]) == ("1 leap, par 15", "2 steps")
  for (key, count) in [
    ("up", "2 leaps, par 15"), ("w", "3 leaps, par 15"), ("u", "2 leaps, par 15"),
  ] {
    tab.press(key)
    expect leaps(tab) == count
  }

  tab.press("d")
  tab.reload()
  tab.press("l")
  wait(2s)
  expect (leaps(tab), score(tab)[0]) == ("1 leap, par 15", "2 steps")
  expect whereabouts(tab) == ["Science lab, facing north", "Science lab, facing east"]
  expect is_orange(counter_at(tab, 7, 13)) and is_blue(counter_at(tab, 7, 11))

  tab.click("Undo leap")
  expect (leaps(tab), score(tab)[0]) == ("0 leaps, par 15", "0 steps")
  expect whereabouts(tab)[1] == "Science lab, facing south" and tab.is_disabled("Undo leap")
}

test "at 0 leaps, Undo leap leaves a turn alone" {
  tab = open_game()
  tab.press("d")
  tab.press("l")
  expect tab.is_disabled("Undo leap") and whereabouts(tab)[0] == "Science lab, facing east"
}

test "Undo leap stops a walk that's under way, and takes all of it back" {
  tab = open_game()
  click_square(tab, 12, 13)
  wait(400ms)
  tab.press("l")
  wait(2s)
  expect score(tab)[0] == "0 steps"
}

test "Undo stops a walk that's under way" {
  tab = open_game()
  click_square(tab, 12, 13)
  wait(400ms)
  expect score(tab)[0] == "3 steps"
  tab.click("Undo")
  wait(2s)
  expect score(tab)[0] == "2 steps"
}

test "equipment is ticked off when it's found, and Undo puts it back" {
  set_time_limit(120s)
  tab = open_game()
  climb_to_balcony(tab)
  expect whereabouts(tab)[1] == "Gym balcony, facing west"
  expect tab.texts(css("header li")) == ["Prism Gym", "Battery Cloakroom", "Lens Music room"]
  walk_to(tab, 13, 13)
  expect tab.texts(css("header li")) == ["Prism Found", "Battery Cloakroom", "Lens Music room"]
  expect tab.is_visible("Juno found the prism!")
  tab.click("Undo")
  expect tab.texts(css("header li"))[0] == "Prism Gym"
}

test "a hint marks a square with a star, until the watcher moves" {
  set_time_limit(120s)
  tab = open_game()
  climb_to_balcony(tab)
  tab.click("Hint")
  expect status(tab).starts_with("Hint: walk Juno to the star, while Otis stays put.")
  tab.press("left")
  expect status(tab).starts_with("Hint:")
  tab.press("left")
  tab.press("up")
  expect status(tab) == "Juno is watching. Otis can walk to any dot."
}

test "asking twice for a hint walks the pupil there" {
  set_time_limit(120s)
  tab = open_game()
  climb_to_balcony(tab)
  tab.press("h")
  tab.press("h")
  wait(5s)
  expect tab.texts(css("header li"))[0] == "Prism Found" and not status(tab).starts_with("Hint:")
}

test "the status line points to the balcony, and to the window by a swing door" {
  set_time_limit(120s)
  tab = open_game()
  walk_to(tab, 14, 10)
  expect status(tab) == "A maze has to be watched from above. Send one of them up to the balcony."
  click_square(tab, 7, 11)
  walk_to(tab, 13, 9)
  expect whereabouts(tab)[1] == "Gym, facing north"
  expect status(tab)
    == "Juno has to see both sides of that swing door. Is there a window to watch from?"
  tab.press("up")
  expect whereabouts(tab)[1] == "Gym, facing north"

  click_square(tab, 14, 10)
  walk_to(tab, 15, 9)
  tab.press("up")
  expect whereabouts(tab)[1] == "Corridor, facing north"
}

test "the keys still work after the Undo button has disabled itself" {
  tab = open_game()
  tab.press("w")
  tab.click("Undo")
  tab.press("s")
  expect score(tab)[0] == "1 step"
}

test "a walk stops when the watcher moves and loses sight of its way" {
  tab = open_game()
  click_square(tab, 14, 10)

  // From (11, 9), the edge of the doorway hides the last square of Juno's walk.
  press_all(tab, ["down", "down", "left", "up", "up", "up", "up"])
  wait(5s)
  expect whereabouts(tab)[0].starts_with("Gym")
    and status(tab).starts_with("Otis can’t see that square")
  expect is_orange(counter_at(tab, 13, 10))
}

test "holding H gives one hint, and doesn't go on to play the game" {
  tab = open_game()
  hold(tab, "h", repeats: 10)
  wait(1s)
  expect status(tab).starts_with("Hint:") and score(tab)[0] == "0 steps"
}

test "of all the commands, only Undo goes on while its key is held" {
  set_time_limit(120s)
  order = Order.all[each(0..Order.all.size)]
  tab = open_game()
  press_all(tab, ["w", "down", "s"])
  tab.key_down(order.keys)
  before = (tab.stored(:local, "game"), tab.stored(:local, "muted"), tab.count(role(:dialog)))
  tab.key_repeat(order.keys)
  after = (tab.stored(:local, "game"), tab.stored(:local, "muted"), tab.count(role(:dialog)))
  expect (after != before) == (order == :undo)
}
