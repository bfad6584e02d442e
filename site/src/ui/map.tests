import test_tabs { TestColor, css, wait }
import ../play/journal { Journal }
import ../play/playthrough { Playthrough }
import ../testing/driving {
  click_square, climb_to_balcony, open_game, open_saved, point_at_square, walk_to,
}
import ../testing/games { explore, follow_hint }
import ../testing/reading {
  brightness, counter_at, is_blue, is_gold, is_orange, leaps, map_color, score, status,
}

with test_tabs

const unmapped = TestColor { r: 71, g: 66, b: 110, a: 255 }

test "the map shows the pupils, and dots where the chosen one can go" {
  tab = open_game()
  expect is_orange(counter_at(tab, 7, 13)) and is_blue(counter_at(tab, 7, 11))
  expect is_orange(map_color(tab, 9, 13)) and not is_orange(map_color(tab, 10, 12))

  // Otis can see this square through the window, but Juno has no way to it.
  expect map_color(tab, 8, 8) != unmapped and not is_orange(map_color(tab, 8, 8))

  click_square(tab, 7, 11)
  expect is_blue(map_color(tab, 9, 13))
}

test "a click walks a pupil to a square, and what they see from there is mapped" {
  tab = open_game()
  expect map_color(tab, 18, 10) == unmapped
  walk_to(tab, 12, 10)
  expect is_orange(counter_at(tab, 12, 10)) and not is_orange(counter_at(tab, 7, 13))
  expect map_color(tab, 18, 10) != unmapped
}

test "pointing at a square lights up what could be seen from it" {
  tab = open_game()
  lit = brightness(map_color(tab, 8, 8))
  point_at_square(tab, 12, 10)
  expect brightness(map_color(tab, 8, 8)) < lit - 100
  expect brightness(map_color(tab, 18, 10)) == brightness(unmapped)
}

test "a pupil who's chosen stays chosen while the other finishes a walk" {
  tab = open_game()
  click_square(tab, 12, 13)
  click_square(tab, 7, 11)
  wait(3s)
  walk_to(tab, 7, 9)
  expect is_orange(counter_at(tab, 12, 13)) and is_blue(counter_at(tab, 7, 9))
}

test "a click beside the building does nothing" {
  tab = open_game()
  before = status(tab)
  click_square(tab, -1, 8)
  expect status(tab) == before
}

test "the share that's mapped is the share of squares that are drawn" {
  set_time_limit(120s)
  tab = open_game()
  var drawn = 0
  for y in 1..=14 {
    for x in 1..=18 {
      if map_color(tab, F64(x), F64(y)) != unmapped { drawn += 1 }
    }
  }

  expect score(tab)[1] == "{100 * drawn / (18 * 14)}% mapped"
}

test "a school opens with some of its map drawn" {
  (number, figure) = each((1, "29% mapped"), (106, "27% mapped"))
  expect score(open_saved(Journal { number }))[1] == figure
}

test "a map that lacks only a square that can't be mapped says 100%, in the closing dialog too" {
  set_time_limit(120s)
  var thorough = Playthrough(Journal { number: 106 })
  explore(edit thorough)
  while follow_hint(edit thorough) {}
  tab = open_saved(thorough.journal)
  expect map_color(tab, 15, 12) == unmapped and score(tab)[1] == "100% mapped"
  wait(3s)
  expect tab.texts(css("dd"))[4] == "100%"
}

test "equipment is on the map from when it's seen until it's picked up, and a hint is a star" {
  set_time_limit(120s)
  tab = open_game()
  expect map_color(tab, 13, 13) == unmapped
  climb_to_balcony(tab)

  // The equipment is in a dark bubble, which is wider than a dot and narrower than the star.
  expect brightness(map_color(tab, 13, 13.36)) < 200 and not is_gold(map_color(tab, 13.58, 12.81))
  tab.press("h")
  expect is_gold(map_color(tab, 13.58, 12.81))
  walk_to(tab, 13, 13)
  walk_to(tab, 13, 12)
  expect brightness(map_color(tab, 13, 13.36)) > 500
}

test "the light on the map is what the watcher sees, and not the walker" {
  tab = open_game()

  // Through the doorway, Otis sees the gym's far wall and Juno doesn't.
  seen_by_otis = brightness(map_color(tab, 17, 9))
  click_square(tab, 7, 11)
  expect brightness(map_color(tab, 17, 9)) < seen_by_otis - 100
}

test "walls, windows, swing doors and screens each have their color, and a doorway is a gap" {
  set_time_limit(120s)
  tab = open_game()
  walk_to(tab, 14, 10)
  (window, door, screen) =
    (map_color(tab, 7, 8.5), map_color(tab, 13, 8.5), map_color(tab, 16, 10.5))
  expect brightness(map_color(tab, 12.5, 12)) < 80 and brightness(map_color(tab, 12.44, 10)) > 300
  expect (window.r, window.g, window.b) == (92, 196, 255)
  expect (door.r, door.g, door.b) == (240, 48, 79)
  expect (screen.r, screen.g, screen.b) == (47, 107, 63)
}

// A name has white letters and a dark edge, and the lab's lit floor has neither.
test "a room's name is by its outer wall, and not among its dots" {
  set_time_limit(120s)
  tab = open_game()
  across = List.filled_by(20, i => 8.6 + F64(i) * 0.04)
  expect across.all(x => 500 < brightness(map_color(tab, x, 9.38)) < 700)
  expect across.any(x => brightness(map_color(tab, x, 14.55)) > 600)
}

// README.md gives this as its example.
test "three walks by the map find the first piece" {
  set_time_limit(120s)
  tab = open_game()
  walk_to(tab, 14, 10)
  expect leaps(tab) == "1 leap, par 15" and score(tab) == ["10 steps", "47% mapped"]
  click_square(tab, 7, 11)
  walk_to(tab, 17, 14)
  expect leaps(tab) == "2 leaps, par 15" and score(tab) == ["29 steps", "61% mapped"]
  click_square(tab, 14, 10)
  walk_to(tab, 13, 13)
  expect leaps(tab) == "3 leaps, par 15" and score(tab) == ["47 steps", "61% mapped"]
  expect tab.is_visible("Juno found the prism!")
}
