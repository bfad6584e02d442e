import random
import test_tabs
import ../testing/driving { open_saved, pupil_keys }
import ../testing/games { follow_hint, won_by_hints }
import ../testing/reading { expect_to_show, score, status }
import ../testing/saves { expect_saved }
import ./playthrough { Playthrough }

with test_tabs

// The page designs the school again in JavaScript, so this also shows that it gets the same one.
test "a whole game that was saved is still won in the page, in a school of each size" {
  set_time_limit(120s)
  won = won_by_hints(each(Scale.small, Scale.medium, Scale.large), 9999)
  tab = open_saved(won.journal)
  expect_to_show(tab, won.state.game)
  expect status(tab) == "Juno and Otis have their own eyes back."
}

test "the page saves every move and Undo of both players, and a reload changes nothing" {
  set_time_limit(120s)
  var begun = Playthrough(Journal { scale: :medium }), rng = random.new(1)
  while begun.state.game.now.missing.size == 4 { follow_hint(edit begun) }
  tab = open_saved(begun.journal)

  var game = copy begun.state.game, entries = copy begun.journal.entries
  for _ in 0..2 {
    for _ in 0..30 {
      (key, who, move) = pupil_keys[rng.below(pupil_keys.size)]
      if rng.chance(0.25) {
        tab.press("u")
        game.undo()
        entries.push(:undo)
      } else {
        tab.press(key)
        if game.play(who, move) is none { entries.push(:move(who, move)) }
      }
    }

    expect_to_show(tab, game)
    expect_saved(tab, Journal { scale: :medium, entries }, game)
    mapped = score(tab)[1]
    tab.reload()
    expect_to_show(tab, game)
    expect score(tab)[1] == mapped
  }

  // This goes back past both reloads, to before the first piece was found.
  while game.now.missing.size < 4 {
    tab.press("u")
    game.undo()
  }

  expect_to_show(tab, game)
}
