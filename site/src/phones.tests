// The whole game fits a phone's screen.
import json
import test_tabs { BoundingBox, BrowserTab, css, open_blank_tab, wait }
import ./architect/layout { Scale }
import ./driving { place_on_map, score }
import ./play/journal { Journal }

with test_tabs

const small_phones = [(375, 553), (360, 640), (568, 320)]

pub fn open_on_phone(journal: Journal, width: Int, height: Int) -> BrowserTab {
  tab = open_blank_tab()
  tab.add_touch_screen()
  tab.resize(width, height)
  tab.store(:local, "game", json.encode(journal))
  tab.visit("/")
  tab.set_frame_rate(4)
  tab.set_reduced_motion(true)
  tab
}

fn is_inside(box: BoundingBox, outer: BoundingBox) -> Bool {
  box.x >= outer.x - 0.5
    and box.y >= outer.y - 0.5
    and box.x + box.width <= outer.x + outer.width + 0.5
    and box.y + box.height <= outer.y + outer.height + 0.5
}

fn expect_to_fit(tab: BrowserTab, scale: Scale, width: Int, height: Int) {
  tab.resize(width, height)
  screen = BoundingBox { x: 0.0, y: 0.0, width: F64(width), height: F64(height) }
  boxes = tab.bounding_boxes(css("canvas, .status-bar p, button, header li, hgroup"))
  expect boxes.size == 3 + 2 + (7 + 2 * 6) + scale.pieces + 1
  for box in boxes + [tab.bounding_box(css("main"))] { expect is_inside(box, screen) }
  expect not tab.overflows_horizontally(css("html"))
  for box in tab.bounding_boxes(css(".key")) { expect min(box.width, box.height) >= 36.0 }
}

test "everything fits a small phone, in each size of school" {
  set_time_limit(120s)
  scale = each(Scale.small, Scale.medium, Scale.large)
  tab = open_on_phone(Journal { scale }, 390, 844)
  for (width, height) in small_phones { expect_to_fit(tab, scale, width, height) }
}

test "on a small phone, a tap on the map walks a pupil there" {
  set_time_limit(120s)
  (width, height) = small_phones[each(0..small_phones.size)]
  tab = open_on_phone(Journal {}, width, height)
  (x, y) = place_on_map(tab, 14, 10)
  tab.finger_down(css(".map canvas"), x, y)
  tab.finger_up()
  wait(5s)
  expect score(tab) == ["10 steps", "47% mapped"]
}
