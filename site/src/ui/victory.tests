import json
import test_tabs { BrowserTab, css, role, wait }
import ../driving {
  click_square, is_gold, leaps, map_color, open_saved, score, status, walk_to, whereabouts,
}
import ../play/card { won_by_hints }
import ../play/journal { Entry, Journal }
import ../play/playthrough { Playthrough }
import ../play/route { all_but_won_after, route_after, shuffles, walk, walks }
import ../play/saving { saved_in }
import ../rules/hint { hint_for }
import ../rules/range { Range }
import ../rules/sketches { at }

with test_tabs

// Opens a game that's one hint from its end, with Juno at (5, 1) and Otis at (1, 1), and plays any
// `more` entries. Returns the tab, and how many steps the whole game takes by hints alone.
fn open_near_the_end(more: [Entry] = []) -> (BrowserTab, Int) {
  var saved = Journal {}, game = Playthrough(saved).state.game, last_turn = 0
  while hint_for(game) is some(hint) {
    last_turn = saved.entries.size
    for direction in Range(game.school.plan, game.now.pair, hint.who).steps_to(hint.square) {
      expect game.play(hint.who, :go(direction)) is none
      saved.entries.push(:move(hint.who, :go(direction)))
    }
  }

  steps = saved.entries.size
  saved.entries.truncate(last_turn)
  saved.entries.extend(more)
  (open_saved(saved), steps)
}

// Opens a game that's one step from its end, and takes that step.
fn win_by_hand() -> BrowserTab {
  (tab, _) = open_near_the_end(more: List.filled(2, Entry.move(:juno, :go(:west))))
  tab.press("w")
  expect status(tab) == "Juno and Otis have their own eyes back."
  tab
}

fn follow_hint(tab: BrowserTab) {
  tab.press("h")
  tab.press("h")
  wait(10s)
}

test "with everything found, standing side by side swaps the views back" {
  set_time_limit(120s)
  (tab, steps) = open_near_the_end()
  expect status(tab) == "That’s everything! Stand side by side to swap back."
  follow_hint(tab)
  expect tab.texts(css("figcaption"))
    == ["Juno sees through Juno’s own eyes", "Otis sees through Otis’s own eyes"]
  expect tab.texts(css("dd"))
    == ["Pass", "15", "15", "{steps}", score(tab)[1].replace(" mapped", ""), "1"]

  tab.click("On to Town school no. 1")
  expect tab.texts(css("hgroup p")) == ["Town school no. 1"] and score(tab)[0] == "0 steps"
  expect tab.texts(css("figcaption"))[0] == "Juno sees through Otis’s eyes"
}

test "a walk ends where the pupils meet, even if that's short of its dot" {
  set_time_limit(120s)
  var played = Playthrough(Journal {})
  walk(edit played, walks[..walks.size - 1])
  tab = open_saved(played.journal)
  expect score(tab)[0] == "168 steps"
  walk_to(tab, 1, 2)
  expect Playthrough(saved_in(tab)).state.game.now.pair.juno == at(2, 1)
  expect status(tab) == "Juno and Otis have their own eyes back."
  expect (leaps(tab), score(tab)[0]) == ("15 leaps, par 15", "171 steps")
}

test "after the end the pupils stay put, but the last step can be undone" {
  set_time_limit(120s)
  (tab, steps) = open_near_the_end()
  follow_hint(tab)
  tab.click("Stay here")
  before = whereabouts(tab)
  tab.press("a")
  tab.press("down")
  expect whereabouts(tab) == before and score(tab)[0] == "{steps} steps" and tab.is_disabled("Hint")

  tab.click("Undo")
  expect status(tab) == "That’s everything! Stand side by side to swap back."
}

test "a hint's star goes when the game is won some other way" {
  set_time_limit(120s)
  west = Entry.move(:juno, :go(:west))
  (tab, _) = open_near_the_end(more: [west, west, :move(:otis, :go(:south)), west])

  // Juno is at (2, 1) and Otis at (1, 2), so they can meet by (2, 2) or by (1, 1).
  tab.press("h")
  expect is_gold(map_color(tab, 2, 2))
  click_square(tab, 1, 1)
  expect status(tab) == "Juno and Otis have their own eyes back."
  expect not is_gold(map_color(tab, 2, 2))
}

test "the score is shown after Help, if that was opened as the game ended" {
  set_time_limit(120s)
  tab = win_by_hand()
  tab.press("?")
  wait(5s)
  tab.click("Play")
  expect tab.is_visible("Swapped back!")
}

test "a win is celebrated just once, and never over another dialog, however long that's open" {
  set_time_limit(120s)
  (key, time_open) = (each("?", "n"), each(1s, 10s))
  tab = win_by_hand()
  tab.press(key)
  wait(time_open)
  expect tab.count(role(:dialog)) == 1 and not tab.is_visible("Swapped back!")
  tab.press("escape")
  wait(3s)
  expect tab.is_visible("Swapped back!")
  tab.click("Stay here")
  wait(10s)
  expect tab.count(role(:dialog)) == 0
}

test "the closing dialog grades the game, in which an undone leap is free and an undone hint isn't" {
  set_time_limit(120s)
  step = Entry.move(:otis, :forward)
  (before, figures): (List<Entry>, List<Text>) = each(
    ([step, :undo], ["A", "15", "15", "171", "96%", "0"]),
    (shuffles(7), ["B", "22", "15", "185", "96%", "0"]),
    (shuffles(8), ["C", "23", "15", "187", "96%", "0"]),
    ([step, :hint, :undo], ["Pass", "15", "15", "171", "96%", "1"]),
  )
  tab = open_saved(all_but_won_after(before))
  tab.press("w")
  wait(3s)
  expect tab.texts(css("dt")) == ["Grade", "Leaps", "Par", "Steps", "Mapped", "Hints"]
  expect tab.texts(css("dd")) == figures
  expect tab.texts(css(".best strong"))
    == ["{figures[0]}, in {figures[1]} leaps and {figures[3]} steps"]
}

test "the closing dialog shows a worse win beside the school's best" {
  set_time_limit(120s)
  tab = open_saved(route_after([]).journal)
  tab.store(:local, "game", json.encode(all_but_won_after(shuffles(8))))
  tab.press("w")
  wait(3s)
  expect tab.texts(css("dd"))[..3] == ["C", "23", "15"]
  expect tab.texts(css(".best")) == ["Best in this school: A, in 15 leaps and 171 steps"]
}

test "Play again starts the school afresh" {
  set_time_limit(120s)
  tab = open_saved(all_but_won_after([:hint]))
  tab.press("w")
  wait(3s)
  tab.click("Play again")
  expect tab.count(role(:dialog)) == 0 and tab.texts(css("hgroup p")) == ["Village school no. 1"]
  expect leaps(tab) == "0 leaps, par 15" and score(tab) == ["0 steps", "29% mapped"]
  expect tab.is_disabled("Undo") and saved_in(tab) == Journal {}
}

test "after the last school of the largest size comes its first" {
  set_time_limit(120s)
  tab = open_saved(won_by_hints(:large, 9999).journal)
  wait(3s)
  tab.click("On to City academy no. 1")
  expect leaps(tab) == "0 leaps, par 31" and score(tab) == ["0 steps", "16% mapped"]
}
