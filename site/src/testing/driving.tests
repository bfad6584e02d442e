// How tests open the page and play it. Most play the first school, whose south wing is like this.
// The lab's top left square is (6, 9). Otis starts at (7, 11) facing south, and Juno at (7, 13)
// facing north.
//
//      6 7 8 9 . . 12  13 . . . . 18
//     +--w-w---------+-D-w-w------+      w window, D swing door
//   9 |. . . . . . . | . . . . . .|
//  10 |. . . . . . .   . . # . . .|      # furniture
//  11 |# O . . # # . | maze      1|
//  12 |# . . . # # . |           2|      1 to 4 stairs and balcony
//  13 |. J . . . . . | *         3|      * equipment
//  14 |# . # . . . . | 4 4 4 4 4 4|
import test_tabs { BrowserTab, css, open_blank_tab, open_tab, wait }
import ../play/journal { Journal }
import ../rules/game { Move }
import ../rules/pair { Who }
import ./reading { place_on_map }
import ./saves { store_game }

// Few frames, and no easing, keep a long walk quick to test.
pub fn open_game() -> BrowserTab {
  tab = open_tab("/")
  tab.set_frame_rate(4)
  tab.set_reduced_motion(true)
  tab
}

pub fn open_saved(journal: Journal) -> BrowserTab {
  tab = open_game()
  store_game(tab, journal)
  tab.reload()
  tab
}

pub fn open_on_phone(journal: Journal, width: Int, height: Int) -> BrowserTab {
  tab = open_blank_tab()
  tab.add_touch_screen()
  tab.resize(width, height)
  store_game(tab, journal)
  tab.visit("/")
  tab.set_frame_rate(4)
  tab.set_reduced_motion(true)
  tab
}

// This is kept apart from the page's own table of keys, which it checks.
pub const pupil_keys: List<(Text, Who, Move)> = [
  ("w", :juno, :forward), ("a", :juno, :turn_left), ("s", :juno, :back), ("d", :juno, :turn_right),
  ("up", :otis, :forward), ("left", :otis, :turn_left), ("down", :otis, :back),
  ("right", :otis, :turn_right),
]

// Starts another school of the same size.
pub fn start_school(tab: BrowserTab, number: Int) {
  tab.press("n")
  tab.type("School number", "{number}")
  tab.click("Start")
}

pub fn press_all(tab: BrowserTab, keys: [Str]) {
  for key in keys { tab.press(key) }
}

// Holds a key down until the keyboard has repeated it so many times.
pub fn hold(tab: BrowserTab, key: Str, repeats: Int) {
  tab.key_down(key)
  for _ in 0..repeats { tab.key_repeat(key) }
  tab.key_up(key)
}

pub fn point_at_square(tab: BrowserTab, x: Int, y: Int) {
  (across, down) = place_on_map(tab, F64(x), F64(y))
  tab.point_at(css(".map canvas"), across, down)
}

pub fn click_square(tab: BrowserTab, x: Int, y: Int) {
  point_at_square(tab, x, y)
  tab.pointer_down()
  tab.pointer_up()
}

// Clicks a square, and waits for the walk to end.
pub fn walk_to(tab: BrowserTab, x: Int, y: Int) {
  click_square(tab, x, y)
  wait(5s)
}

// Walks Otis up to the gym's balcony, from where he can watch Juno in the maze.
pub fn climb_to_balcony(tab: BrowserTab) {
  walk_to(tab, 14, 10)
  click_square(tab, 7, 11)
  walk_to(tab, 17, 14)
  click_square(tab, 14, 10)
}

// Asks for a hint, asks again to be walked there, and waits for the walk to end.
pub fn walk_by_hint(tab: BrowserTab) {
  tab.press("h")
  tab.press("h")
  wait(10s)
}
