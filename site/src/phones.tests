// The whole game fits a phone's screen.
import test_tabs { BoundingBox, BrowserTab, css, role, wait }
import ./architect/layout { Scale }
import ./play/journal { Journal }
import ./testing/driving { open_game, open_on_phone, open_saved }
import ./testing/games { won_by_hints }
import ./testing/reading { place_on_map, score }

with test_tabs

const small_phones = [(375, 553), (360, 640), (568, 320)]

fn are_apart(a: BoundingBox, b: BoundingBox) -> Bool {
  a.x + a.width <= b.x + 0.5
    or b.x + b.width <= a.x + 0.5
    or a.y + a.height <= b.y + 0.5
    or b.y + b.height <= a.y + 0.5
}

fn is_inside(box: BoundingBox, outer: BoundingBox) -> Bool {
  box.x >= outer.x - 0.5
    and box.y >= outer.y - 0.5
    and box.x + box.width <= outer.x + outer.width + 0.5
    and box.y + box.height <= outer.y + outer.height + 0.5
}

const parts = "canvas, button, header li, hgroup"

// Resizes the tab. Nothing may be off the screen, overlap or be too small to use.
fn expect_to_fit(tab: BrowserTab, scale: Scale, width: Int, height: Int) {
  tab.resize(width, height)
  (bar, lines) = (tab.bounding_box(css(".status-bar")), tab.bounding_boxes(css(".status-bar p")))
  boxes = tab.bounding_boxes(css(parts)) + [bar]
  expect boxes.size == 3 + (7 + 2 * 6) + scale.pieces + 1 + 1
  for box in boxes + lines + [tab.bounding_box(css("main"))] {
    expect box.x >= 0.0 and box.x + box.width <= F64(width)
    expect box.y >= 0.0 and box.y + box.height <= F64(height)
  }

  for i, box in boxes { expect boxes[..i].all(other => are_apart(box, other)) }
  expect lines.size == 2 and are_apart(lines[0], lines[1])
  for line in lines { expect is_inside(line, bar) }
  expect not tab.overflows_horizontally(css("html"))
  expect not tab.overflows_horizontally(css("header li, .pad, .pane"))

  for box in tab.bounding_boxes(css(".key")) { expect min(box.width, box.height) >= 36.0 }
  for box in tab.bounding_boxes(css("canvas")) { expect min(box.width, box.height) >= 80.0 }
}

test "everything fits a large phone either way up, with room to spare for the views and the map" {
  set_time_limit(120s)
  journal = Journal { scale: :large }
  tab = if each(true, false) { open_on_phone(journal, 390, 844) } else { open_saved(journal) }
  for (width, height) in [(844, 390), (390, 844)] {
    expect_to_fit(tab, :large, width, height)
    for box in tab.bounding_boxes(css(parts)) + [tab.bounding_box(css(".status-bar"))] {
      expect box.width >= 24.0 and box.height >= 16.0
    }

    for box in tab.bounding_boxes(css("canvas")) { expect min(box.width, box.height) >= 150.0 }
    expect tab.bounding_box(css(".map canvas")).width >= 370.0
  }
}

test "everything fits a narrow window that has no touch screen" {
  expect_to_fit(open_game(), :small, 360, 740)
}

test "everything fits a small phone, in each size of school" {
  set_time_limit(120s)
  scale = each(Scale.small, Scale.medium, Scale.large)
  tab = open_on_phone(Journal { scale }, 390, 844)
  for (width, height) in small_phones { expect_to_fit(tab, scale, width, height) }
}

test "on a small phone, a tap on the map walks a pupil there" {
  set_time_limit(120s)
  (width, height) = small_phones[each(0..small_phones.size)]
  tab = open_on_phone(Journal {}, width, height)
  (x, y) = place_on_map(tab, 14, 10)
  tab.finger_down(css(".map canvas"), x, y)
  tab.finger_up()
  wait(5s)
  expect score(tab) == ["10 steps", "47% mapped"]
}

// These are the least sizes, and those on each side of where site/layouts.css changes something.
const widths = [360, 384, 385, 567, 568, 719, 720, 849, 850, 999, 1000, 1149, 1150]
const heights = [320, 359, 360, 552, 553, 559, 560, 619, 620, 659, 660]

// This school has the most equipment, in rooms with long names, and a new game has the longest
// message.
test "everything fits any screen that's at least 360 by 553, or 568 by 320" {
  set_time_limit(120s)
  height = heights[each(0..heights.size)]
  tab = open_on_phone(Journal { scale: :large, number: 7 }, 390, 844)
  for width in widths {
    if width >= 568 or height >= 553 { expect_to_fit(tab, :large, width, height) }
  }
}

fn expect_to_read_and_close(tab: BrowserTab, name: Str, button: Str, screen: BoundingBox) {
  dialog = role(:dialog, name)
  expect is_inside(tab.bounding_box(dialog), screen) and not tab.overflows_horizontally(dialog)
  expect is_inside(tab.bounding_box(css("dialog h2")), screen)
  tab.tap(button)
  expect not tab.is_visible(dialog)
}

test "on a small phone, each dialog opens at its title, and can be closed" {
  set_time_limit(120s)
  (width, height) = small_phones[each(0..small_phones.size)]
  screen = BoundingBox { x: 0.0, y: 0.0, width: F64(width), height: F64(height) }
  tab = open_on_phone(won_by_hints(:small, 9999).journal, width, height)
  wait(3s)
  expect_to_read_and_close(tab, "Swapped back", "Stay here", screen)
  for (opener, name, button) in [
    ("New school", "New school", "Cancel"),
    ("Report card", "Report card", "Close"),
    ("Help", "How to play", "Play"),
  ] {
    tab.tap(opener)
    wait(1s)
    expect_to_read_and_close(tab, name, button, screen)
  }
}
