// What one tab saves while all goes well, and what it has after a reload.
import random
import test_tabs
import ../testing/driving { open_game, open_saved, pupil_keys, walk_to }
import ../testing/games { follow_hint, won_by_hints }
import ../testing/reading {
  card_rows, counter_at, expect_to_show, is_orange, leaps, score, status, whereabouts,
}
import ../testing/saves { expect_saved, store_game }
import ./playthrough { Playthrough }
import ./route { first_walks, route_after, route_row }

with test_tabs

// The page designs the school again in JavaScript, so this also shows that it gets the same one.
test "a whole game that was saved is still won in the page, in a school of each size" {
  set_time_limit(120s)
  won = won_by_hints(each(Scale.small, Scale.medium, Scale.large), 9999)
  tab = open_saved(won.journal)
  expect_to_show(tab, won.state.game)
  expect status(tab) == "Juno and Otis have their own eyes back."
}

test "the page saves every move and Undo of both players, and a reload changes nothing" {
  set_time_limit(120s)
  var begun = Playthrough(Journal { scale: :medium }), rng = random.new(1)
  while begun.state.game.now.missing.size == 4 { follow_hint(edit begun) }
  tab = open_saved(begun.journal)

  var game = copy begun.state.game, entries = copy begun.journal.entries
  for _ in 0..2 {
    for _ in 0..30 {
      (key, who, move) = pupil_keys[rng.below(pupil_keys.size)]
      if rng.chance(0.25) {
        tab.press("u")
        game.undo()
        entries.push(:undo)
      } else {
        tab.press(key)
        if game.play(who, move) is none { entries.push(:move(who, move)) }
      }
    }

    expect_to_show(tab, game)
    expect_saved(tab, Journal { scale: :medium, entries }, game)
    mapped = score(tab)[1]
    tab.reload()
    expect_to_show(tab, game)
    expect score(tab)[1] == mapped
  }

  // This goes back past both reloads, to before the first piece was found.
  while game.now.missing.size < 4 {
    tab.press("u")
    game.undo()
  }

  expect_to_show(tab, game)
}

test "a reload keeps the pupils, the map and what there is to undo" {
  tab = open_game()
  walk_to(tab, 14, 10)
  tab.press("left")
  tab.press("s")
  tab.press("u")
  before = (whereabouts(tab), score(tab))
  expect before.0 == ["Gym, facing east", "Science lab, facing east"] and before.1[0] == "10 steps"
  tab.reload()
  expect (whereabouts(tab), score(tab)) == before and is_orange(counter_at(tab, 14, 10))
  tab.press("u")
  expect whereabouts(tab)[1] == "Science lab, facing south"
}

// A journal is saved just as it was before there was a card.
test "a game that an earlier version saved goes on the card if it stands won" {
  set_time_limit(120s)
  tab = open_saved(first_walks(2).journal)
  expect (leaps(tab), score(tab)[0]) == ("2 leaps, par 15", "29 steps")
    and card_rows(tab).is_empty()

  store_game(tab, route_after([]).journal, is_heard: false)
  tab.reload()
  expect leaps(tab) == "15 leaps, par 15"
    and tab.is_disabled("Hint")
    and card_rows(tab) == [route_row]
}
