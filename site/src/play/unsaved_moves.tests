// What becomes of moves that couldn't be saved, for want of room or because another tab saved
// first.
import random
import test_tabs { BrowserTab }
import ../rules/sketches { at }
import ../testing/driving { open_game, pupil_keys, start_school, walk_by_hint }
import ../testing/games { follow_hint }
import ../testing/reading { expect_to_show, leaps, school, score, whereabouts }
import ../testing/saves {
  expect_saved, press_with_no_room, saved_in, says_it_could_not_save, says_moves_were_lost,
  store_game,
}
import ./attention { Attention }
import ./journal { Journal }
import ./playthrough { Playthrough }

with test_tabs

fn open_with_unsaved_step() -> BrowserTab {
  tab = open_game()
  tab.press("d")
  press_with_no_room(tab, "w")
  tab
}

test "a tab with unsaved moves changes to another's game and says so, even if it slept" {
  set_time_limit(120s)
  (tab, other) = (open_with_unsaved_step(), open_game())
  is_asleep = each(false, true)
  if is_asleep {
    var played = Playthrough(Journal { number: 2 })
    for _ in 0..4 { follow_hint(edit played) }
    tab.hide()
    store_game(tab, played.journal, is_heard: false)
    tab.show()
  } else {
    start_school(other, 2)
    for _ in 0..4 { walk_by_hint(other) }
  }

  expect school(tab) == "Village school no. 2"
  expect (leaps(tab), score(tab)[0]) == ("4 leaps, par 20", "27 steps")
  expect says_moves_were_lost(tab) and not says_moves_were_lost(other)
  expect not says_it_could_not_save(tab)

  tab.press("a")
  expect whereabouts(other)[0] == "Corridor, facing east"
  other.reload()
  for either in [tab, other] {
    expect (whereabouts(either)[0], score(either)[0]) == ("Corridor, facing east", "27 steps")
  }
}

test "while no other tab saves, unsaved moves stay, and are saved with the next" {
  set_time_limit(120s)
  tab = open_with_unsaved_step()
  tab.hide()
  tab.show()
  expect score(tab)[0] == "1 step" and says_it_could_not_save(tab)
  tab.press("w")
  expect not says_it_could_not_save(tab) and not says_moves_were_lost(tab)
  tab.reload()
  expect score(tab)[0] == "2 steps"
  expect Playthrough(saved_in(tab)).state.game.now.pair.juno == at(9, 13)
}

test "a notice that's been dismissed stays away until a save has worked and another has failed" {
  set_time_limit(120s)
  tab = open_game()
  tab.set_storage_full(true)
  tab.press("d")
  expect says_it_could_not_save(tab)
  tab.click("OK")
  tab.press("w")
  expect not says_it_could_not_save(tab)
  tab.set_storage_full(false)
  tab.press("w")
  press_with_no_room(tab, "w")
  expect score(tab)[0] == "3 steps"
  tab.reload()
  expect score(tab)[0] == "2 steps"
  expect Playthrough(saved_in(tab)).state.game.now.pair.juno == at(9, 13)
}

test "nothing that's done in a tab is saved over a game that it hasn't shown" {
  set_time_limit(120s)
  tab = open_game()
  has_failed = each(false, true)
  for i, key in ["d", "u", "l", "q", "h", "n"] {
    if has_failed { press_with_no_room(tab, "left") }
    missed = Journal { entries: List.filled(i + 1, :hint) + [:move(:juno, :forward)] }
    store_game(tab, missed, is_heard: false)
    if key == "n" { start_school(tab, 2) } else { tab.press(key) }
    expect saved_in(tab) == missed and school(tab) == missed.title()
    expect_to_show(tab, Playthrough(missed).state.game)
    expect says_moves_were_lost(tab)
    tab.click("OK")
  }
}

// What a tab should show and say. It `is_behind` if it has slept through another tab's save.
type Model {
  shown: Playthrough,
  is_behind: Bool = false,
  is_unsaved: Bool = false,
  has_lost_moves: Bool = false,
}

fn Model.change_to(edit self, saved: Playthrough) {
  (own, theirs) = (@shown.journal, saved.journal)
  is_kept = own.number == theirs.number
    and own.entries == theirs.entries[..min(own.entries.size, theirs.entries.size)]
  self = Model { shown: saved, has_lost_moves: @is_unsaved and not is_kept }
}

test "however tabs play, sleep and run out of room, each shows the saved game or its own moves since" {
  set_time_limit(120s)
  tabs = [open_game(), open_game()]
  var rng = random.new(each(1, 2, 3)), saved = Playthrough(Journal {})
  var models = List.filled(tabs.size, Model { shown: saved })
  for _ in 0..30 {
    index = rng.below(tabs.size)
    tab = tabs[index]
    (before, deed) = (copy saved.journal, rng.below(10))
    edit model = models[index]
    if deed < 2 {
      // A third tab saves, and only this one sleeps through it.
      saved.record(:move(:otis, :turn_left), Attention.on(:otis))
      store_game(tab, saved.journal, is_heard: false)
      model.is_behind = true
    } else if deed < 4 {
      tab.hide()
      tab.show()
      if model.is_behind { model.change_to(saved) }
    } else {
      has_room = rng.chance(0.5)
      tab.set_storage_full(not has_room)
      (key, who, move) = pupil_keys[rng.below(pupil_keys.size)]
      if deed == 4 {
        number = saved.journal.number + 1
        start_school(tab, number)
        model.shown = Playthrough(Journal { number })
      } else if model.shown.record(:move(who, move), Attention.on(who)) is none {
        tab.press(key)
      } else {
        tab.press("d")
        model.shown.record(:move(:juno, :turn_right), Attention.on(:juno))
      }

      tab.set_storage_full(false)
      model.is_unsaved = model.is_behind or not has_room
      if model.is_behind { model.change_to(saved) } else if has_room { saved = copy model.shown }
    }

    if saved.journal != before { models[1 - index].change_to(saved) }
    expect_saved(tab, saved.journal, saved.state.game)
    for i, either in tabs {
      expect school(either) == models[i].shown.journal.title()
      expect_to_show(either, models[i].shown.state.game)
      expect says_it_could_not_save(either) == models[i].is_unsaved
      expect says_moves_were_lost(either) == models[i].has_lost_moves
      if replace(edit models[i].has_lost_moves, false) { either.click("OK") }
    }
  }
}

test "the game goes on when it can't be saved" {
  tab = open_game()
  tab.set_storage_full(true)
  tab.press("w")
  tab.press("s")
  expect score(tab)[0] == "2 steps"
}

test "moves that couldn't be saved outlast a visit to another tab" {
  tab = open_game()
  tab.press("w")
  tab.set_storage_full(true)
  tab.press("s")
  tab.hide()
  tab.show()
  expect score(tab)[0] == "2 steps"
}
