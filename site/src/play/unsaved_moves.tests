// What becomes of moves that there was no room to save.
import json
import test_tabs { BrowserTab, wait }
import ../driving { leaps, open_game, school, score, start_school, whereabouts }
import ../rules/sketches { at }
import ./journal { Journal }
import ./playthrough { Playthrough, follow_hint }
import ./saving { saved_in }

with test_tabs

pub fn says_it_could_not_save(tab: BrowserTab) -> Bool {
  tab.screen().contains("Your changes couldn't be saved on this device.")
}

fn says_moves_were_lost(tab: BrowserTab) -> Bool {
  tab.screen().contains("unsaved moves were lost")
}

pub fn press_with_no_room(tab: BrowserTab, key: Str) {
  tab.set_storage_full(true)
  tab.press(key)
  tab.set_storage_full(false)
  expect says_it_could_not_save(tab)
}

fn open_with_unsaved_step() -> BrowserTab {
  tab = open_game()
  tab.press("d")
  press_with_no_room(tab, "w")
  tab
}

test "a tab with unsaved moves changes to another's game and says so, even if it slept" {
  set_time_limit(120s)
  (tab, other) = (open_with_unsaved_step(), open_game())
  is_asleep = each(false, true)
  if is_asleep {
    var played = Playthrough(Journal { number: 2 })
    for _ in 0..4 { follow_hint(edit played) }
    tab.hide()
    tab.store(:local, "game", json.encode(played.journal), is_heard: false)
    tab.show()
  } else {
    start_school(other, 2)
    for _ in 0..4 {
      other.press("h")
      other.press("h")
      wait(5s)
    }
  }

  expect school(tab) == "Village school no. 2"
  expect (leaps(tab), score(tab)[0]) == ("4 leaps, par 20", "27 steps")
  expect says_moves_were_lost(tab) and not says_moves_were_lost(other)
  expect not says_it_could_not_save(tab)

  tab.press("a")
  expect whereabouts(other)[0] == "Corridor, facing east"
  other.reload()
  for either in [tab, other] {
    expect (whereabouts(either)[0], score(either)[0]) == ("Corridor, facing east", "27 steps")
  }
}

test "while no other tab saves, unsaved moves stay, and are saved with the next" {
  set_time_limit(120s)
  tab = open_with_unsaved_step()
  tab.hide()
  tab.show()
  expect score(tab)[0] == "1 step" and says_it_could_not_save(tab)
  tab.press("w")
  expect not says_it_could_not_save(tab) and not says_moves_were_lost(tab)
  tab.reload()
  expect score(tab)[0] == "2 steps"
  expect Playthrough(saved_in(tab)).state.game.now.pair.juno == at(9, 13)
}
