// Undo brings back what the players were looking at.
import json
import random { Rng }
import test_tabs { BrowserTab, TestColor, css, wait }
import ../driving { click_square, is_orange, map_color, open_game, whereabouts }
import ../rules/pair { Who }
import ./journal { Journal }
import ./saving { keys }

with test_tabs

data Picture { walking: List<Text>, whereabouts: List<Text>, views: List<TestColor> }

// The views are sampled above the floor, where a hint's star or a refusal's cross would be.
fn picture_of(tab: BrowserTab) -> Picture {
  var views = List<TestColor>()
  for who in Who.all {
    canvas = css(".pane.{who.name} canvas")
    box = tab.bounding_box(canvas)
    for (x, y) in [(0.1, 0.35), (0.3, 0.1), (0.5, 0.35), (0.7, 0.25), (0.9, 0.1)] {
      views.push(tab.color_at(canvas, x * box.width, y * box.height))
    }
  }

  Picture { walking: tab.texts(css(".pad.walking strong")), whereabouts: whereabouts(tab), views }
}

// Presses the keys, with a pause after each.
fn after(tab: BrowserTab, presses: [Str]) -> Picture {
  for key in presses {
    tab.press(key)
    wait(2s)
  }

  picture_of(tab)
}

test "undoing the friend's turn brings back the views, the walker and her dots" {
  tab = open_game()
  before = after(tab, ["d"])
  expect before.walking == ["Juno"] and before.whereabouts[0] == "Science lab, facing east"
  expect after(tab, ["left", "u"]) == before
  expect is_orange(map_color(tab, 9, 13))
}

fn moves_made(tab: BrowserTab) -> Int {
  text = tab.stored(:local, "game") else return 0
  journal = json.try_decode<Journal>(text) else panic("the page's own save can be read")
  journal.entries.count(entry => entry is :move(_, _))
}

// If the deed makes a move, this keeps the picture from just before it, and returns true.
fn watch(tab: BrowserTab, edit pictures: List<Picture>, deed: fn()) -> ignorable Bool {
  (before, moves) = (picture_of(tab), moves_made(tab))
  deed()
  if moves_made(tab) == moves { return false }
  pictures.push(before)
  true
}

// Steps are 190 ms apart, so the waits here end halfway between two.
fn do_anything(tab: BrowserTab, edit pictures: List<Picture>, edit rng: Rng) {
  name = css(".pad.{Who.all[rng.below(2)].name} .name")
  match rng.below(7) {
    0 => watch(tab, edit pictures, () => tab.press(keys[rng.below(keys.size)].0))
    1 => watch(tab, edit pictures, () => tab.click("{Who.all[rng.below(2)].title}: turn left"))
    2 => tab.click(name)
    3 => watch(tab, edit pictures, () => click_square(tab, 7 + rng.below(3), 9 + rng.below(5)))
    4 => {
      // This chooses one pupil, perhaps, while the other walks.
      watch(tab, edit pictures, () => click_square(tab, 7 + rng.below(3), 9 + rng.below(5)))
      tab.click(name)
    }
    5 => {
      watch(tab, edit pictures, () => tab.press("h"))
      tab.click(name)
      wait(95ms)
      watch(tab, edit pictures, () => tab.press("h"))
    }
    else => {
      key = ["w", "s", "up", "down"][rng.below(4)]
      watch(tab, edit pictures, () => tab.key_down(key))
      wait(205ms)
      watch(tab, edit pictures, () => wait(190ms))
      tab.key_up(key)
    }
  }

  wait(95ms)
  while watch(tab, edit pictures, () => wait(190ms)) {}
  wait(if rng.chance(0.5) { 1s } else { 95ms })
}

test "whatever made a move, Undo brings back the picture from just before it" {
  set_time_limit(120s)
  tab = open_game()
  tab.set_frame_rate(30)
  var pictures = List<Picture>(), rng = random.new(each(1, 2, 3))
  for undos in [2, 4, Int.max_value()] {
    for _ in 0..6 { do_anything(tab, edit pictures, edit rng) }
    if rng.chance(0.5) { tab.reload() }
    for _ in 0..min(undos, pictures.size) { expect after(tab, ["u"]) == pictures.pop() }
  }

  expect tab.is_disabled("Undo")
}
