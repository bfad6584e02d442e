import test_tabs { BrowserTab, css, role, wait }
import ../play/journal { Entry, Journal }
import ../play/playthrough { Playthrough }
import ../play/route { all_but_last_walk, all_but_won_after, route_after, shuffles }
import ../rules/sketches { at }
import ../testing/driving { open_saved, walk_by_hint, walk_to }
import ../testing/games { won_by_hints }
import ../testing/reading { leaps, school, score, status, whereabouts }
import ../testing/saves { saved_in, store_game }

with test_tabs

fn open_and_win() -> BrowserTab {
  tab = open_saved(all_but_won_after([]))
  tab.press("w")
  expect status(tab) == "Juno and Otis have their own eyes back."
  tab
}

test "with everything found, standing side by side swaps the views back" {
  set_time_limit(120s)
  tab = open_saved(all_but_last_walk().journal)
  expect status(tab) == "That’s everything! Stand side by side to swap back."
  walk_by_hint(tab)
  expect tab.texts(css("figcaption"))
    == ["Juno sees through Juno’s own eyes", "Otis sees through Otis’s own eyes"]
  expect tab.texts(css("dd")) == ["Pass", "15", "15", "171", "96%", "1"]
    and score(tab)[1] == "96% mapped"

  tab.click("On to Town school no. 1")
  expect school(tab) == "Town school no. 1" and score(tab)[0] == "0 steps"
  expect tab.texts(css("figcaption"))[0] == "Juno sees through Otis’s eyes"
}

test "a walk ends where the pupils meet, even if that's short of its dot" {
  set_time_limit(120s)
  tab = open_saved(all_but_last_walk().journal)
  expect score(tab)[0] == "168 steps"
  walk_to(tab, 1, 2)
  expect Playthrough(saved_in(tab)).state.game.now.pair.juno == at(2, 1)
  expect status(tab) == "Juno and Otis have their own eyes back."
  expect (leaps(tab), score(tab)[0]) == ("15 leaps, par 15", "171 steps")
}

test "after the end the pupils stay put, but the last step can be undone" {
  set_time_limit(120s)
  tab = open_saved(all_but_last_walk().journal)
  walk_by_hint(tab)
  tab.click("Stay here")
  before = whereabouts(tab)
  tab.press("a")
  tab.press("down")
  expect whereabouts(tab) == before and score(tab)[0] == "171 steps" and tab.is_disabled("Hint")

  tab.click("Undo")
  expect status(tab) == "That’s everything! Stand side by side to swap back."
}

test "the score is shown after Help, if that was opened as the game ended" {
  set_time_limit(120s)
  tab = open_and_win()
  tab.press("?")
  wait(5s)
  tab.click("Play")
  expect tab.is_visible("Swapped back!")
}

test "a win is celebrated just once, and never over another dialog, however long that's open" {
  set_time_limit(120s)
  (key, time_open) = (each("?", "n"), each(1s, 10s))
  tab = open_and_win()
  tab.press(key)
  wait(time_open)
  expect tab.count(role(:dialog)) == 1 and not tab.is_visible("Swapped back!")
  tab.press("escape")
  wait(3s)
  expect tab.is_visible("Swapped back!")
  tab.click("Stay here")
  wait(10s)
  expect tab.count(role(:dialog)) == 0
}

test "the closing dialog grades the game, in which an undone leap is free and an undone hint isn't" {
  set_time_limit(120s)
  step = Entry.move(:otis, :forward)
  (before, figures): (List<Entry>, List<Text>) = each(
    ([step, :undo], ["A", "15", "15", "171", "96%", "0"]),
    (shuffles(7), ["B", "22", "15", "185", "96%", "0"]),
    (shuffles(8), ["C", "23", "15", "187", "96%", "0"]),
    ([step, :hint, :undo], ["Pass", "15", "15", "171", "96%", "1"]),
  )
  tab = open_saved(all_but_won_after(before))
  tab.press("w")
  wait(3s)
  expect tab.texts(css("dt")) == ["Grade", "Leaps", "Par", "Steps", "Mapped", "Hints"]
  expect tab.texts(css("dd")) == figures
  expect tab.texts(css(".best strong"))
    == ["{figures[0]}, in {figures[1]} leaps and {figures[3]} steps"]
}

test "the closing dialog shows a worse win beside the school's best" {
  set_time_limit(120s)
  tab = open_saved(route_after([]).journal)
  store_game(tab, all_but_won_after(shuffles(8)))
  tab.press("w")
  wait(3s)
  expect tab.texts(css("dd"))[..3] == ["C", "23", "15"]
  expect tab.texts(css(".best")) == ["Best in this school: A, in 15 leaps and 171 steps"]
}

test "Play again starts the school afresh" {
  set_time_limit(120s)
  tab = open_saved(all_but_won_after([:hint]))
  tab.press("w")
  wait(3s)
  tab.click("Play again")
  expect tab.count(role(:dialog)) == 0 and school(tab) == "Village school no. 1"
  expect leaps(tab) == "0 leaps, par 15" and score(tab) == ["0 steps", "29% mapped"]
  expect tab.is_disabled("Undo") and saved_in(tab) == Journal {}
}

test "after the last school of the largest size comes its first" {
  set_time_limit(120s)
  tab = open_saved(won_by_hints(:large, 9999).journal)
  wait(3s)
  tab.click("On to City academy no. 1")
  expect leaps(tab) == "0 leaps, par 31" and score(tab) == ["0 steps", "16% mapped"]
}
