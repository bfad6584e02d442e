import json
import random
import test_tabs { BrowserTab, css }
import ../driving { open_saved, score, status, whereabouts }
import ../rules/game { Game, Move }
import ../rules/pair { Who }
import ../testing/games { follow_hint, won_by_hints }
import ./playthrough { Playthrough }
import ./words

with test_tabs

pub const keys: List<(Text, Who, Move)> = [
  ("w", :juno, :forward), ("a", :juno, :turn_left), ("s", :juno, :back), ("d", :juno, :turn_right),
  ("up", :otis, :forward), ("left", :otis, :turn_left), ("down", :otis, :back),
  ("right", :otis, :turn_right),
]

pub fn expect_to_show(tab: BrowserTab, game: Game) {
  expect whereabouts(tab) == Who.all.map(who => words.whereabouts(game, who))
  expect score(tab)[0] == game.now.steps.with_noun("step", "steps")
  expect tab.count(css("header li.found")) == game.school.caches.size - game.now.missing.size
}

pub fn saved_in(tab: BrowserTab) -> Journal {
  text = tab.stored(:local, "game") else return Journal {}
  json.try_decode<Journal>(text) else panic("the page's own save can be read")
}

// Every move that can be undone has its attention saved. undo.tests checks that it's the right one.
pub fn expect_saved(tab: BrowserTab, expected: Journal, game: Game) {
  saved = saved_in(tab)
  expect saved.is_in_school_of(expected) and saved.entries == expected.entries
  expect saved.before_moves.size == game.past.size
}

// The page designs the school again in JavaScript, so this also shows that it gets the same one.
test "a whole game that was saved is still won in the page, in a school of each size" {
  set_time_limit(120s)
  won = won_by_hints(each(Scale.small, Scale.medium, Scale.large), 9999)
  tab = open_saved(won.journal)
  expect_to_show(tab, won.state.game)
  expect status(tab) == "Juno and Otis have their own eyes back."
}

test "the page saves every move and Undo of both players, and a reload changes nothing" {
  set_time_limit(120s)
  var begun = Playthrough(Journal { scale: :medium }), rng = random.new(1)
  while begun.state.game.now.missing.size == 4 { follow_hint(edit begun) }
  tab = open_saved(begun.journal)

  var game = copy begun.state.game, entries = copy begun.journal.entries
  for _ in 0..2 {
    for _ in 0..30 {
      (key, who, move) = keys[rng.below(keys.size)]
      if rng.chance(0.25) {
        tab.press("u")
        game.undo()
        entries.push(:undo)
      } else {
        tab.press(key)
        if game.play(who, move) is none { entries.push(:move(who, move)) }
      }
    }

    expect_to_show(tab, game)
    expect_saved(tab, Journal { scale: :medium, entries }, game)
    mapped = score(tab)[1]
    tab.reload()
    expect_to_show(tab, game)
    expect score(tab)[1] == mapped
  }

  // This goes back past both reloads, to before the first piece was found.
  while game.now.missing.size < 4 {
    tab.press("u")
    game.undo()
  }

  expect_to_show(tab, game)
}
