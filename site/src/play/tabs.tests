// The game is open in several tabs, which share what's saved.
import json
import random
import test_tabs { wait }
import ../testing/driving { click_square, open_game, open_saved, pupil_keys, start_school, walk_to }
import ../testing/games { card_of, won_by_hints }
import ../testing/reading { card_rows, expect_to_show, school, score, whereabouts }
import ../testing/saves { expect_saved, store_card, store_game }
import ./attention { Attention }
import ./journal { Entry, Journal }
import ./playthrough { Playthrough }
import ./route { all_but_won_after, route_row, shuffles }

with test_tabs

test "a key in a tab that was left open doesn't wipe out the game that was played in another" {
  set_time_limit(120s)
  (forgotten, tab) = (open_game(), open_game())
  walk_to(tab, 14, 10)
  forgotten.press("left")
  tab.reload()
  expect score(tab)[0] == "10 steps"
  expect whereabouts(tab) == ["Gym, facing east", "Science lab, facing east"]
}

test "whichever tab each thing is done in, all of it is saved, and every tab shows it" {
  set_time_limit(120s)
  tabs = [open_game(), open_game()]
  var expected = Playthrough(Journal {}), rng = random.new(each(1, 2))
  for round in 0..30 {
    tab = tabs[rng.below(tabs.size)]
    if round == 15 {
      number = 1 + rng.below(2)
      start_school(tab, number)
      expected = Playthrough(Journal { number })
    } else if rng.chance(0.2) and not expected.state.game.past.is_empty() {
      tab.press("u")
      expected.record(:undo, Attention.on(:juno))
    } else {
      (key, who, move) = pupil_keys[rng.below(pupil_keys.size)]
      tab.press(key)
      expected.record(:move(who, move), Attention.on(who))
    }

    expect_saved(tab, expected.journal, expected.state.game)
    for either in tabs { expect_to_show(either, expected.state.game) }
  }
}

test "a tab that slept through another's moves goes on from them" {
  tab = open_game()
  step = Entry.move(:juno, :forward)
  tab.hide()
  store_game(tab, Journal { entries: [step] }, is_heard: false)
  tab.show()
  tab.press("s")
  expect tab.stored(:local, "game") == json.encode(Journal {
    entries: [step, :move(:juno, :back)],
    before_moves: [Attention { walker: :juno }],
  })
}

test "a walk in one tab stops when someone plays in another" {
  set_time_limit(120s)
  (walking, tab) = (open_game(), open_game())
  click_square(walking, 12, 13)
  wait(400ms)
  tab.press("u")
  wait(2s)
  expect score(walking)[0] == "2 steps" and score(tab)[0] == "2 steps"
}

test "when one tab goes on to the next school, another stops celebrating" {
  set_time_limit(120s)
  won = won_by_hints(:small, 1)
  tab = open_saved(won.journal)
  wait(3s)
  expect tab.is_visible("Swapped back!")
  store_game(tab, won.journal.sequel())
  expect school(tab) == "Town school no. 1" and not tab.is_visible("Swapped back!")
}

test "every tab shows the same card, whichever of them wins" {
  set_time_limit(120s)
  (first, second) = (open_saved(all_but_won_after(shuffles(8))), open_game())
  first.press("w")
  expect card_rows(second) == ["Village school no. 1 | 15 | C | 23 | 187 | 96% | Play again"]
  for tab in [first, second] { store_game(tab, all_but_won_after([])) }

  second.press("w")
  expect card_rows(first) == [route_row] and card_rows(second) == [route_row]
}

test "a tab that hasn't heard of another's win keeps it, and shows it on waking" {
  set_time_limit(120s)
  tab = open_saved(all_but_won_after([]))
  tab.hide()
  card = card_of([won_by_hints(:small, 2)])
  store_card(tab, card, is_heard: false)
  tab.show()
  expect card_rows(tab).size == 1

  more = card_of([won_by_hints(:small, 2), won_by_hints(:small, 3)])
  store_card(tab, more, is_heard: false)
  tab.press("w")
  expect card_rows(tab).size == 3 and card_rows(tab)[0] == route_row
}
