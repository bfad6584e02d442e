// Take back in the page. play/take_back.tests has its rules.
import test_tabs { BrowserTab, css, role, wait }
import ../play/route { all_but_won_after, first_walks, near_miss }
import ../rules/grid { Direction }
import ../testing/driving { click_square, hold, open_game, open_saved, press_all, walk_to }
import ../testing/reading {
  counter_at, is_blue, is_orange, leaps, score, status, walker, whereabouts,
}
import ../testing/saves { saved_in, store_game }

with test_tabs

const buttons = ["Juno: take back", "Otis: take back"]

fn enabled(tab: BrowserTab) -> List<Bool> { buttons.map(button => not tab.is_disabled(button)) }
fn counts(tab: BrowserTab) -> Text { "{leaps(tab).cut(',').0}, {score(tab)[0]}" }

// The map and the pupils' cards have them on these squares, facing these ways.
fn expect_pupils(tab: BrowserTab, juno: (Int, Int, Direction), otis: (Int, Int, Direction)) {
  wait(1s)
  expect is_orange(counter_at(tab, F64(juno.0), F64(juno.1)))
  expect is_blue(counter_at(tab, F64(otis.0), F64(otis.1)))
  expect whereabouts(tab)[0].ends_with("facing {juno.2.name}")
  expect whereabouts(tab)[1].ends_with("facing {otis.2.name}")
}

test "each key takes back its own pupil's turn, and a button needs a move to take back" {
  tab = open_game()
  tab.press("q")
  expect enabled(tab) == [false, false] and tab.stored(:local, "game") is none
  press_all(tab, ["d", "left", "q"])
  expect_pupils(tab, (7, 13, :north), (7, 11, :east))
  expect enabled(tab) == [false, true]
  tab.press("backspace")
  expect_pupils(tab, (7, 13, :north), (7, 11, :south))
  expect tab.is_disabled("Undo")
}

test "after a Take back, Undo goes on through the moves that are left" {
  tab = open_game()
  press_all(tab, ["w", "left", "up"])
  expect counts(tab) == "2 leaps, 2 steps"
  tab.press("q")
  expect_pupils(tab, (7, 13, :north), (8, 11, :east))
  expect walker(tab) == "Juno" and counts(tab) == "1 leap, 1 step"
  tab.press("u")
  expect_pupils(tab, (7, 13, :north), (7, 11, :east))
  expect walker(tab) == "Otis" and counts(tab) == "0 leaps, 0 steps"
  tab.press("u")
  expect_pupils(tab, (7, 13, :north), (7, 11, :south))
  expect tab.is_disabled("Undo")
}

test "a Take back can join two leaps into one, in a second tab and after a reload too" {
  set_time_limit(120s)
  (other, tab) = (open_game(), open_game())
  press_all(tab, ["d", "w", "up", "w"])
  expect counts(tab) == "3 leaps, 3 steps"
  tab.press("backspace")
  for any_tab in [tab, other, open_game()] {
    expect_pupils(any_tab, (9, 13, :east), (7, 11, :south))
    expect counts(any_tab) == "1 leap, 2 steps" and walker(any_tab) == "Otis"
  }

  tab.reload()
  tab.press("l")
  expect_pupils(tab, (7, 13, :east), (7, 11, :south))
  expect counts(tab) == "0 leaps, 0 steps"
}

test "a held key takes back one move, and the button another, in an earlier version's save too" {
  set_time_limit(120s)
  tab = open_game()
  entries = `{"scale":"small","number":1,"entries":[{"move":["juno","turn_right"]},`
    + `{"move":["juno","forward"]},{"move":["juno","forward"]},{"move":["otis","forward"]}]`
  juno = `{"walker":"juno","leader":"juno"}`
  notes = `,"before_moves":[{"walker":"juno"},` + "{juno},{juno},{juno}]"
  match each(none, some(entries + notes + "}"), some(entries + "}")) {
    none => press_all(tab, ["d", "w", "w", "up"])
    some(text) => {
      tab.store(:local, "game", text)
      tab.reload()
    }
  }

  hold(tab, "q", repeats: 5)
  expect_pupils(tab, (8, 13, :east), (7, 12, :south))
  expect counts(tab) == "2 leaps, 2 steps"
  tab.click("Juno: take back")
  expect_pupils(tab, (7, 13, :east), (7, 12, :south))
  expect counts(tab) == "1 leap, 1 step"
}

test "a Take back doesn't rub out the map" {
  set_time_limit(120s)
  tab = open_game()
  walk_to(tab, 14, 10)
  expect score(tab)[1] == "47% mapped"
  press_all(tab, ["left", "q", "q"])
  for _ in 0..2 {
    expect_pupils(tab, (12, 10, :east), (7, 11, :east))
    expect counts(tab) == "1 leap, 8 steps" and score(tab)[1] == "47% mapped"
    tab.reload()
  }
}

test "a Take back puts equipment back, to be found again" {
  set_time_limit(120s)
  tab = open_saved(first_walks(3).journal)
  expect tab.texts(css("header li"))[0] == "Prism Found"
  press_all(tab, ["left", "q"])
  expect_pupils(tab, (13, 12, :south), (17, 14, :south))
  expect tab.texts(css("header li"))[0] == "Prism Gym" and counts(tab) == "3 leaps, 46 steps"
  tab.press("w")
  expect tab.texts(css("header li"))[0] == "Prism Found" and counts(tab) == "3 leaps, 47 steps"
}

test "a Take back clears the star but not the count of hints, and does nothing after the win" {
  set_time_limit(120s)
  tab = open_game()
  press_all(tab, ["w", "h", "left"])
  expect status(tab).starts_with("Hint:")
  tab.press("q")
  expect not status(tab).starts_with("Hint:") and counts(tab) == "0 leaps, 0 steps"

  store_game(tab, all_but_won_after(saved_in(tab).entries))
  tab.press("w")
  won = saved_in(tab)
  press_all(tab, ["q", "backspace"])
  expect enabled(tab) == [false, false] and saved_in(tab) == won
  expect status(tab) == "Juno and Otis have their own eyes back."
  wait(3s)
  expect tab.texts(css(".victory dd"))[..4] == ["Pass", "15", "15", "171"]
}

test "Backspace deletes a digit of the school's number, and takes nothing back" {
  tab = open_game()
  press_all(tab, ["up", "n"])
  tab.type("School number", "123")
  tab.press_in("School number", "backspace")
  expect tab.value("School number") == "12"
  tab.click("Cancel")
  expect_pupils(tab, (7, 13, :north), (7, 12, :south))
  expect counts(tab) == "1 leap, 1 step"
}

test "Take back's keys do nothing in any dialog, or with Ctrl" {
  set_time_limit(120s)
  tab = open_game()
  press_all(tab, ["s", "down", "ctrl+q", "ctrl+backspace"])
  for key in ["?", "r", "n"] {
    tab.press(key)
    press_all(tab, ["q", "backspace"])
    tab.click(css("dialog[open] h2"))
    press_all(tab, ["q", "backspace"])
    expect tab.count(role(:dialog)) == 1
    tab.press("escape")
  }

  expect counts(tab) == "2 leaps, 2 steps"
  press_all(tab, ["q", "backspace"])
  expect counts(tab) == "0 leaps, 0 steps"
}

test "a refusal says why and changes nothing, until the friend's move has been taken back" {
  tab = open_game()
  press_all(tab, ["d", "w", "up", "up"])
  before = saved_in(tab)
  tab.click("Juno: take back")
  expect status(tab)
    == "Juno can’t take that step back: Otis has been on that square since. Take back Otis’s moves first."
  expect_pupils(tab, (8, 13, :east), (7, 13, :south))
  expect saved_in(tab) == before and walker(tab) == "Otis"

  tab.click("Otis: take back")
  tab.press("q")
  expect_pupils(tab, (7, 13, :east), (7, 12, :south))
  expect status(tab) == "Otis is watching. Juno can walk to any dot."
}

test "a refusal says when the friend's steps needed watching, or would have won" {
  set_time_limit(120s)
  tab = open_saved(first_walks(6).journal)
  tab.press("backspace")
  expect status(tab).starts_with(
    "Otis can’t take that step back: Juno has since stepped out of sight of that square."
  )
  store_game(tab, near_miss(then: [:move(:otis, :turn_left)]))
  tab.press("q")
  expect status(tab).starts_with(
    "Juno can’t take that step back: they’d have swapped back before Otis’s last move."
  )
}

test "a win by Take back is celebrated, and goes on the card" {
  set_time_limit(120s)
  tab = open_saved(near_miss())
  tab.press("q")
  expect status(tab) == "Juno and Otis have their own eyes back." and enabled(tab) == [false, false]
  wait(3s)
  expect tab.texts(css(".victory dd"))[..4] == ["B", "16", "15", "171"]
  expect tab.texts(css(".best strong")) == ["B, in 16 leaps and 171 steps"]
}

test "Take back stops the friend's walk, unless it does nothing" {
  set_time_limit(120s)
  tab = open_game()
  has_move = each(true, false)
  if has_move { tab.press("left") }
  tab.press("d")
  if each(true, false) { click_square(tab, 12, 13) } else { tab.key_down("w") }
  wait(340ms)
  expect counts(tab) == "1 leap, 2 steps"
  tab.press("backspace")
  wait(2s)
  expect counts(tab) == if has_move { "1 leap, 2 steps" } else { "1 leap, 5 steps" }
}
