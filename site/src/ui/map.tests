import test_tabs { BrowserTab, TestColor, open_tab, wait }
import ../driving {
  brightness, click_square, is_blue, is_orange, map_color, point_at_square, walk_to,
}

with test_tabs

const blank_paper = TestColor { r: 235, g: 226, b: 203, a: 255 }

fn open_game() -> BrowserTab {
  tab = open_tab("/")
  tab.set_frame_rate(4)
  tab
}

// A pupil's counter is wider than a dot.
fn counter_at(tab: BrowserTab, x: F64, y: F64) -> TestColor { map_color(tab, x - 0.29, y) }

test "the map shows the pupils, and dots where the chosen one can go" {
  tab = open_game()
  expect is_orange(counter_at(tab, 7, 13)) and is_blue(counter_at(tab, 7, 11))
  expect is_orange(map_color(tab, 9, 13)) and not is_orange(map_color(tab, 10, 12))

  // Otis can see this square through the window, but Juno has no way to it.
  expect map_color(tab, 8, 8) != blank_paper and not is_orange(map_color(tab, 8, 8))

  click_square(tab, 7, 11)
  expect is_blue(map_color(tab, 9, 13))
}

test "a click walks a pupil to a square, and what they see from there is mapped" {
  tab = open_game()
  expect map_color(tab, 18, 10) == blank_paper
  walk_to(tab, 12, 10)
  expect is_orange(counter_at(tab, 12, 10)) and not is_orange(counter_at(tab, 7, 13))
  expect map_color(tab, 18, 10) != blank_paper
}

test "pointing at a square lights up what could be seen from it" {
  tab = open_game()
  lit = brightness(map_color(tab, 8, 8))
  point_at_square(tab, 12, 10)
  expect brightness(map_color(tab, 8, 8)) < lit - 100
  expect brightness(map_color(tab, 18, 10)) == brightness(blank_paper)
}
