import test_tabs { BrowserTab, TestColor }
import ../driving {
  brightness, click_square, is_blue, is_orange, map_color, open_game, point_at_square, walk_to,
}

with test_tabs

const unmapped = TestColor { r: 71, g: 66, b: 110, a: 255 }

// A pupil's counter is wider than a dot.
fn counter_at(tab: BrowserTab, x: F64, y: F64) -> TestColor { map_color(tab, x - 0.29, y) }

test "the map shows the pupils, and dots where the chosen one can go" {
  tab = open_game()
  expect is_orange(counter_at(tab, 7, 13)) and is_blue(counter_at(tab, 7, 11))
  expect is_orange(map_color(tab, 9, 13)) and not is_orange(map_color(tab, 10, 12))

  // Otis can see this square through the window, but Juno has no way to it.
  expect map_color(tab, 8, 8) != unmapped and not is_orange(map_color(tab, 8, 8))

  click_square(tab, 7, 11)
  expect is_blue(map_color(tab, 9, 13))
}

test "a click walks a pupil to a square, and what they see from there is mapped" {
  tab = open_game()
  expect map_color(tab, 18, 10) == unmapped
  walk_to(tab, 12, 10)
  expect is_orange(counter_at(tab, 12, 10)) and not is_orange(counter_at(tab, 7, 13))
  expect map_color(tab, 18, 10) != unmapped
}

test "pointing at a square lights up what could be seen from it" {
  tab = open_game()
  lit = brightness(map_color(tab, 8, 8))
  point_at_square(tab, 12, 10)
  expect brightness(map_color(tab, 8, 8)) < lit - 100
  expect brightness(map_color(tab, 18, 10)) == brightness(unmapped)
}
