// The game is open in several tabs, which share what's saved.
import json
import random
import test_tabs { wait }
import ../testing/driving { click_square, open_game, open_saved, pupil_keys, start_school, walk_to }
import ../testing/games { won_by_hints }
import ../testing/reading { expect_to_show, school, score, whereabouts }
import ../testing/saves { expect_saved, store_game }
import ./attention { Attention }
import ./journal { Entry, Journal }
import ./playthrough { Playthrough }

with test_tabs

test "a key in a tab that was left open doesn't wipe out the game that was played in another" {
  set_time_limit(120s)
  (forgotten, tab) = (open_game(), open_game())
  walk_to(tab, 14, 10)
  forgotten.press("left")
  tab.reload()
  expect score(tab)[0] == "10 steps"
  expect whereabouts(tab) == ["Gym, facing east", "Science lab, facing east"]
}

test "whichever tab each thing is done in, all of it is saved, and every tab shows it" {
  set_time_limit(120s)
  tabs = [open_game(), open_game()]
  var expected = Playthrough(Journal {}), rng = random.new(each(1, 2))
  for round in 0..30 {
    tab = tabs[rng.below(tabs.size)]
    if round == 15 {
      number = 1 + rng.below(2)
      start_school(tab, number)
      expected = Playthrough(Journal { number })
    } else if rng.chance(0.2) and not expected.state.game.past.is_empty() {
      tab.press("u")
      expected.record(:undo, Attention.on(:juno))
    } else {
      (key, who, move) = pupil_keys[rng.below(pupil_keys.size)]
      tab.press(key)
      expected.record(:move(who, move), Attention.on(who))
    }

    expect_saved(tab, expected.journal, expected.state.game)
    for either in tabs { expect_to_show(either, expected.state.game) }
  }
}

test "a tab that slept through another's moves goes on from them" {
  tab = open_game()
  step = Entry.move(:juno, :forward)
  tab.hide()
  store_game(tab, Journal { entries: [step] }, is_heard: false)
  tab.show()
  tab.press("s")
  expect tab.stored(:local, "game") == json.encode(Journal {
    entries: [step, :move(:juno, :back)],
    before_moves: [Attention { walker: :juno }],
  })
}

test "a walk in one tab stops when someone plays in another" {
  set_time_limit(120s)
  (walking, tab) = (open_game(), open_game())
  click_square(walking, 12, 13)
  wait(400ms)
  tab.press("u")
  wait(2s)
  expect score(walking)[0] == "2 steps" and score(tab)[0] == "2 steps"
}

test "when one tab goes on to the next school, another stops celebrating" {
  set_time_limit(120s)
  won = won_by_hints(:small, 1)
  tab = open_saved(won.journal)
  wait(3s)
  expect tab.is_visible("Swapped back!")
  store_game(tab, won.journal.sequel())
  expect school(tab) == "Town school no. 1" and not tab.is_visible("Swapped back!")
}

test "an open game outlasts a save that's been erased, or can't be read" {
  tab = open_game()
  tab.press("w")
  tab.store(:local, "game", each(none, some("nonsense")))
  tab.press("s")
  tab.reload()
  expect score(tab)[0] == "2 steps"
}

test "moves that couldn't be saved outlast a visit to another tab" {
  tab = open_game()
  tab.press("w")
  tab.set_storage_full(true)
  tab.press("s")
  tab.hide()
  tab.show()
  expect score(tab)[0] == "2 steps"
}
