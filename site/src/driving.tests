// Helpers for page tests. Most play the first school, whose south wing is like this. The lab's top
// left square is (6, 9), Otis starts at (7, 11) facing south, and Juno at (7, 13) facing north.
//
//      6 7 8 9 . . 12  13 . . . . 18
//     +--w-w---------+-D-w-w------+      w window, D swing door
//   9 |. . . . . . . | . . . . . .|
//  10 |. . . . . . .   . . # . . .|      # furniture
//  11 |# O . . # # . | maze      1|
//  12 |# . . . # # . |           2|      1 to 4 stairs and balcony
//  13 |. J . . . . . | *         3|      * equipment
//  14 |# . # . . . . | 4 4 4 4 4 4|
import json
import test_tabs { BrowserTab, TestColor, css, open_tab, wait }
import ./play/journal { Journal }

// Few frames, and no easing, keep a long walk quick to test.
pub fn open_game() -> BrowserTab {
  tab = open_tab("/")
  tab.set_frame_rate(4)
  tab.set_reduced_motion(true)
  tab
}

pub fn open_saved(journal: Journal) -> BrowserTab {
  tab = open_game()
  tab.store(:local, "game", json.encode(journal))
  tab.reload()
  tab
}

pub fn status(tab: BrowserTab) -> Text { tab.texts(css(".status-bar [role=status]"))[0] }
pub fn score(tab: BrowserTab) -> List<Text> { tab.texts(css(".score span")) }
pub fn leaps(tab: BrowserTab) -> Text { tab.texts(css(".score strong"))[0] }
pub fn whereabouts(tab: BrowserTab) -> List<Text> { tab.texts(css(".whereabouts")) }
pub fn school(tab: BrowserTab) -> Text { tab.texts(css("hgroup p"))[0] }

// Starts another school of the same size.
pub fn start_school(tab: BrowserTab, number: Int) {
  tab.press("n")
  tab.type("School number", "{number}")
  tab.click("Start")
}

// Holds a key down until the keyboard has repeated it so many times.
pub fn hold(tab: BrowserTab, key: Str, repeats: Int) {
  tab.key_down(key)
  for _ in 0..repeats { tab.key_repeat(key) }
  tab.key_up(key)
}

// The map fits 18 by 14 squares in the middle of its canvas, with a margin of 8 pixels.
pub fn place_on_map(tab: BrowserTab, x: F64, y: F64) -> (F64, F64) {
  box = tab.bounding_box(css(".map canvas"))
  size = min((box.width - 16.0) / 18.0, (box.height - 16.0) / 14.0)
  (box.width / 2.0 + (x - 9.5) * size, box.height / 2.0 + (y - 7.5) * size)
}

// Whole numbers are the middles of squares.
pub fn map_color(tab: BrowserTab, x: F64, y: F64) -> TestColor {
  (across, down) = place_on_map(tab, x, y)
  tab.color_at(css(".map canvas"), across, down)
}

pub fn point_at_square(tab: BrowserTab, x: Int, y: Int) {
  (across, down) = place_on_map(tab, F64(x), F64(y))
  tab.point_at(css(".map canvas"), across, down)
}

pub fn click_square(tab: BrowserTab, x: Int, y: Int) {
  point_at_square(tab, x, y)
  tab.pointer_down()
  tab.pointer_up()
}

// Clicks a square, and waits for the walk to end.
pub fn walk_to(tab: BrowserTab, x: Int, y: Int) {
  click_square(tab, x, y)
  wait(5s)
}

// Walks Otis up to the gym's balcony, from where he can watch Juno in the maze.
pub fn climb_to_balcony(tab: BrowserTab) {
  walk_to(tab, 14, 10)
  click_square(tab, 7, 11)
  walk_to(tab, 17, 14)
  click_square(tab, 14, 10)
}

pub fn is_orange(color: TestColor) -> Bool { color.r > 190 and color.g < 150 and color.b < 90 }
pub fn is_blue(color: TestColor) -> Bool { color.r < 70 and color.g > 140 and color.b > 180 }
pub fn is_gold(color: TestColor) -> Bool { color.r > 230 and color.g > 190 and color.b < 130 }
pub fn brightness(color: TestColor) -> Int { color.r + color.g + color.b }
