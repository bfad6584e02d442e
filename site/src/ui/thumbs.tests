// The pupils' buttons on a touch screen.
import random
import test_tabs { BrowserTab, css, wait }
import ../play/attention { Attention }
import ../play/journal { Journal }
import ../play/playthrough { Playthrough }
import ../rules/game { Move }
import ../rules/pair { Pair, Who }
import ../rules/sketches { at }
import ../testing/driving { open_on_phone }
import ../testing/reading { leaps, score, status, whereabouts }
import ../testing/saves { saved_in }

with test_tabs

fn open_on_side() -> BrowserTab { open_on_phone(Journal {}, 844, 390) }

// These aim at the page, since a test can't aim at a disabled button, and a person can.
fn touch(tab: BrowserTab, target: Str, finger: Int) {
  box = tab.bounding_box(target)
  tab.finger_down(css("main"), box.x + 20.0, box.y + 20.0, finger: finger)
}

fn slide(tab: BrowserTab, target: Str, x: F64, y: F64, finger: Int) {
  box = tab.bounding_box(target)
  tab.finger_move(css("main"), box.x + x, box.y + y, finger: finger)
}

test "taps that overlap both count" {
  tab = open_on_side()
  touch(tab, "Juno: turn left", 1)
  touch(tab, "Otis: turn left", 2)
  tab.finger_up(finger: 1)
  tab.finger_up(finger: 2)
  expect whereabouts(tab) == ["Science lab, facing west", "Science lab, facing east"]
  tab.tap("Undo")
  expect whereabouts(tab) == ["Science lab, facing west", "Science lab, facing south"]
  tab.tap("Undo")
  expect whereabouts(tab)[0] == "Science lab, facing north" and tab.is_disabled("Undo")
}

test "taps count in the order that the fingers lift, and not if one slides off" {
  tab = open_on_side()
  touch(tab, "Juno: step forward", 1)
  touch(tab, "Otis: step forward", 2)
  tab.finger_up(finger: 2)
  tab.finger_up(finger: 1)
  expect Playthrough(saved_in(tab)).state.game.now.pair == Pair { juno: at(7, 13), otis: at(7, 12) }
  expect status(tab) == "Otis is in Juno’s way."
  expect (leaps(tab), score(tab)[0]) == ("1 leap, par 15", "1 step")

  before = (tab.screen(), saved_in(tab))
  touch(tab, "Juno: turn left", 1)
  tab.finger_move(css(".map canvas"), 180.0, 250.0)
  tab.finger_up()
  wait(1s)
  expect (tab.screen(), saved_in(tab)) == before
}

// Take back has no move.
const buttons: List<(Text, Move?)> = [
  ("step forward", :forward), ("turn left", :turn_left), ("step back", :back),
  ("turn right", :turn_right), ("take back", none),
]

// `tap` is what lifting the finger should do.
type Finger { target: Text, tap: (Who, Move?)? }

test "whatever three fingers do, each tap on a button counts once, as its finger lifts" {
  set_time_limit(120s)
  tab = open_on_side()
  var rng = random.new(each(1, 2, 3)), expected = Playthrough(Journal {})
  var fingers = Map<Int, Finger>()
  for _ in 0..90 {
    (number, deed) = (1 + rng.below(3), rng.below(12))
    if not fingers.has(number) {
      (who, (label, move)) = (Who.all[rng.below(2)], buttons[rng.below(buttons.size)])
      finger = match deed {
        0 => Finger { target: css(".status-bar"), tap: none }
        1 => Finger { target: css(".pane.{who.name} canvas"), tap: none }
        else => Finger { target: "{who.title}: {label}", tap: (who, move) }
      }

      touch(tab, finger.target, number)
      fingers[number] = finger
    } else if deed == 0 {
      tab.cancel_touch()
      fingers.clear()
    } else if deed < 3 {
      slide(tab, fingers[number].target, 20.0, -30.0, number)
      fingers[number].tap = none
    } else if deed < 6 {
      slide(tab, fingers[number].target, 42.0, 30.0, number)
    } else {
      tab.finger_up(finger: number)
      match fingers.swap_remove(number)?.tap {
        some((who, some(move))) => _ = expected.record(:move(who, move), Attention.on(who))
        some((who, none)) => _ = expected.take_back(who)
        none => {}
      }
    }

    expect saved_in(tab).entries == expected.journal.entries
  }
}

test "a tap, a click, Enter and Space each work a button once, in any order" {
  set_time_limit(120s)
  tab = open_on_side()
  var rng = random.new(1), moves = 0
  for round in 0..30 {
    is_turn = round % 3 != 2
    button = if is_turn { "Juno: turn left" } else { "Juno: take back" }
    match rng.below(4) {
      0 => tab.tap(button)
      1 => tab.click(button)
      2 => tab.press_in(button, "enter")
      else => tab.press_in(button, "space")
    }

    moves += if is_turn { 1 } else { -1 }
    expect saved_in(tab).before_moves.size == moves
  }
}

test "a mouse that's let go off its button, or a finger that lifts behind a dialog, does nothing" {
  tab = open_on_side()
  tab.point_at("Juno: turn left", 20.0, 20.0)
  tab.pointer_down()
  tab.point_at("Juno: turn left", 20.0, -100.0)
  tab.pointer_up()

  touch(tab, "Juno: turn left", 1)
  tab.press("r")
  tab.finger_up()
  expect saved_in(tab).entries.is_empty()
}
