import json
import test_tabs { BoundingBox, css, open_blank_tab, role }
import ./driving { open_game, score }
import ./play/journal { Journal }

with test_tabs

test "Help explains the rule, and the pupils' keys rest while it's open" {
  tab = open_game()
  tab.press("?")
  expect tab.has_text(role(:dialog), "A pupil can step only when their friend can see both")
  tab.press("w")
  tab.click("Play")
  expect score(tab)[0] == "0 steps"
  tab.press("w")
  expect score(tab)[0] == "1 step"
}

test "Help explains leaps, par, grades and Take back, and lists each command once, with all its keys" {
  tab = open_game()
  tab.press("?")
  expect tab.texts(css(".help li strong"))[4..] == ["A leap", "Par", "Grades", "Take back"]
  expect tab.texts(css(".shortcuts dt")) == [
    "Undo", "Undo leap", "Hint", "New school", "Report card", "Mute", "Help", "Take back for Juno",
    "Take back for Otis",
  ]
  expect tab.texts(css(".shortcuts dd"))
    == ["U or Ctrl Z", "L", "H", "N", "R", "M", "?", "Q", "Backspace"]
}

test "Mute is remembered" {
  tab = open_game()
  expect tab.attribute("Mute", "aria-pressed") == "false"
  tab.press("m")
  tab.reload()
  expect tab.attribute("Mute", "aria-pressed") == "true"
}

test "the page fits a phone" {
  tab = open_game()
  tab.resize(360, 740)
  expect not tab.overflows_horizontally(css("html"))
  button = tab.bounding_box("Otis: turn right")
  expect button.y + button.height <= 740.0
}

fn are_apart(a: BoundingBox, b: BoundingBox) -> Bool {
  a.x + a.width <= b.x + 0.5
    or b.x + b.width <= a.x + 0.5
    or a.y + a.height <= b.y + 0.5
    or b.y + b.height <= a.y + 0.5
}

test "on a phone either way up, the views, the map, the status line and every button all fit" {
  set_time_limit(120s)
  tab = open_blank_tab()
  if each(true, false) { tab.add_touch_screen() }
  tab.store(:local, "game", json.encode(Journal { scale: :large }))
  tab.visit("/")
  for (width, height) in [(844, 390), (390, 844)] {
    tab.resize(width, height)
    boxes = tab.bounding_boxes(css("canvas, .status-bar, button, header li, hgroup"))
    expect boxes.size == 3 + 1 + (7 + 2 * 6) + 5 + 1
    for i, box in boxes {
      expect box.x >= 0.0 and box.x + box.width <= F64(width) and box.width >= 24.0
      expect box.y >= 0.0 and box.y + box.height <= F64(height) and box.height >= 16.0
      expect boxes[..i].all(other => are_apart(box, other))
    }

    for box in tab.bounding_boxes(css("canvas")) { expect min(box.width, box.height) >= 150.0 }
    expect tab.bounding_box(css(".map canvas")).width >= 370.0
    expect tab.bounding_box(css("main")).height <= F64(height)
    expect not tab.overflows_horizontally(css("html"))
  }
}

test "random clicks and keys break nothing" {
  set_time_limit(120s)
  open_game().run_random_steps(40)
}
