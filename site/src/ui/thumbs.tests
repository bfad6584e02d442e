// The pupils' buttons on a touch screen.
import test_tabs { BrowserTab, css, wait }
import ../driving { leaps, score, status, whereabouts }
import ../phones { open_on_phone }
import ../play/journal { Journal }
import ../play/playthrough { Playthrough }
import ../play/saving { saved_in }
import ../rules/pair { Pair }
import ../rules/sketches { at }

with test_tabs

fn open_on_side() -> BrowserTab { open_on_phone(Journal {}, 844, 390) }

fn touch(tab: BrowserTab, button: Str, finger: Int) {
  tab.finger_down(button, 20.0, 20.0, finger: finger)
}

test "taps that overlap both count" {
  tab = open_on_side()
  touch(tab, "Juno: turn left", 1)
  touch(tab, "Otis: turn left", 2)
  tab.finger_up(finger: 1)
  tab.finger_up(finger: 2)
  expect whereabouts(tab) == ["Science lab, facing west", "Science lab, facing east"]
  tab.tap("Undo")
  expect whereabouts(tab) == ["Science lab, facing west", "Science lab, facing south"]
  tab.tap("Undo")
  expect whereabouts(tab)[0] == "Science lab, facing north" and tab.is_disabled("Undo")
}

test "taps count in the order that the fingers lift, and not if one slides off" {
  tab = open_on_side()
  touch(tab, "Juno: step forward", 1)
  touch(tab, "Otis: step forward", 2)
  tab.finger_up(finger: 2)
  tab.finger_up(finger: 1)
  expect Playthrough(saved_in(tab)).state.game.now.pair == Pair { juno: at(7, 13), otis: at(7, 12) }
  expect status(tab) == "Otis is in Juno’s way."
  expect (leaps(tab), score(tab)[0]) == ("1 leap, par 15", "1 step")

  before = (tab.screen(), saved_in(tab))
  touch(tab, "Juno: turn left", 1)
  tab.finger_move(css(".map canvas"), 180.0, 250.0)
  tab.finger_up()
  wait(1s)
  expect (tab.screen(), saved_in(tab)) == before
}
