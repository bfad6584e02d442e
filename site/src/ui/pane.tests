import test_tabs { BrowserTab, TestColor, css, wait }
import ../driving { is_blue, is_orange, open_game }

with test_tabs

// The color just beside the middle of a pupil's view, which is where a watched pupil's jumper is.
fn middle_of_view(tab: BrowserTab, who: Who) -> TestColor {
  wait(2s)
  canvas = css(".pane.{who.name} canvas")
  box = tab.bounding_box(canvas)
  tab.color_at(canvas, box.width / 2.0 + 7.0, box.height / 2.0 + 10.0)
}

test "at the start, each pupil sees their own jumper" {
  tab = open_game()
  expect tab.texts(css("figcaption"))
    == ["Juno sees through Otis’s eyes", "Otis sees through Juno’s eyes"]
  expect is_orange(middle_of_view(tab, :juno)) and is_blue(middle_of_view(tab, :otis))
}

test "the watcher's eyes follow the walker, whose own look ahead" {
  tab = open_game()
  tab.press("d")
  tab.press("w")
  tab.press("a")
  expect is_orange(middle_of_view(tab, :juno)) and not is_blue(middle_of_view(tab, :otis))
}

test "when both pupils are on the move, they watch each other" {
  tab = open_game()
  tab.press("down")
  tab.press("s")
  expect is_orange(middle_of_view(tab, :juno)) and is_blue(middle_of_view(tab, :otis))
}

test "a drag looks around, until it's let go or interrupted" {
  tab = open_game()
  canvas = css(".pane.juno canvas")
  tab.point_at(canvas, 100.0, 150.0)
  tab.pointer_down()
  tab.point_at(canvas, 400.0, 150.0)
  expect not is_orange(middle_of_view(tab, :juno))
  tab.pointer_up()
  expect is_orange(middle_of_view(tab, :juno))

  tab.finger_down(canvas, 100.0, 150.0)
  tab.finger_move(canvas, 400.0, 150.0)
  expect not is_orange(middle_of_view(tab, :juno))
  tab.cancel_touch()
  expect is_orange(middle_of_view(tab, :juno))
}
