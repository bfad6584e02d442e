// What becomes of wins that there was no room to save.
import json
import random
import test_tabs { BrowserTab, wait }
import ../driving { open_game, open_saved, school, start_school, status }
import ../testing/games { card_of, follow_hint, won_by_hints }
import ../ui/report_card { route_row, rows }
import ./card { Card }
import ./journal { Journal, Number }
import ./playthrough { Playthrough }
import ./route { all_but_won_after, route_after, shuffles }
import ./unsaved_moves { press_with_no_room, says_it_could_not_save }

with test_tabs

fn open_with_unsaved_win() -> BrowserTab {
  tab = open_saved(all_but_won_after([]))
  press_with_no_room(tab, "w")
  tab
}

// Only the last hint is followed in the page, since a whole game would take minutes.
fn win_school(tab: BrowserTab, number: Number) {
  var played = Playthrough(Journal { number }), all_but_won = Journal {}
  while not played.state.game.is_won() {
    all_but_won = played.journal
    follow_hint(edit played)
  }

  tab.store(:local, "game", json.encode(all_but_won))
  tab.press("h")
  tab.press("h")
  wait(10s)
  expect status(tab) == "Juno and Otis have their own eyes back."
  tab.click("Stay here")
}

test "a tab with an unsaved win shows another's, and saves its own and its later ones" {
  set_time_limit(120s)
  tab = open_with_unsaved_win()
  is_asleep = each(true, false)
  if is_asleep {
    won = won_by_hints(:small, 2)
    tab.hide()
    tab.store(:local, "game", json.encode(won.journal), is_heard: false)
    tab.store(:local, "report_card", json.encode(card_of([won])), is_heard: false)
    tab.show()
  } else {
    other = open_game()
    win_school(other, 2)
    if each(true, false) { other.close() }
  }

  second = "Village school no. 2 | 20 | Pass | 20 | 177 | 96% | Play again"
  tab.press("escape")
  expect rows(tab) == [route_row, second]

  win_school(tab, 3)
  start_school(tab, 4)
  expect not says_it_could_not_save(tab)
  tab.reload()
  expect rows(tab)
    == [route_row, second, "Village school no. 3 | 18 | Pass | 18 | 183 | 98% | Play again"]
}

test "an unsaved A beats the Pass that another tab has saved for the same school" {
  set_time_limit(120s)
  (tab, other) = (open_with_unsaved_win(), open_game())
  other.press("h")
  other.press("w")
  start_school(tab, 2)
  expect rows(tab) == [route_row] and rows(other) == [route_row]
  tab.reload()
  expect rows(tab) == [route_row]
}

fn lines_of(card: Card) -> List<Text> {
  card.rows.map(row => {
    best = "{row.best.grade.title} | {row.best.leaps} | {row.best.steps}"
    "{row.fresh_game().title()} | {row.par} | {best} | {row.mapped}% | Play again"
  })
}

fn saved_card_in(tab: BrowserTab) -> Card {
  text = tab.stored(:local, "report_card") else return Card()
  json.try_decode<Card>(text) else panic("the page's own save can be read")
}

// The other tab may not have read the latest card, as when two save at the same moment.
test "whatever another tab saves, and whenever there's no room, a tab keeps every win and saves it" {
  set_time_limit(120s)
  tab = open_game()
  others = [won_by_hints(:small, 1), won_by_hints(:small, 2), won_by_hints(:small, 3)]
  var rng = random.new(each(1, 2, 3)), expected = Card()
  for _ in 0..8 {
    has_room = rng.chance(0.4)
    if rng.chance(0.4) {
      detour = shuffles(rng.below(10))
      tab.store(:local, "game", json.encode(all_but_won_after(detour)))
      tab.set_storage_full(not has_room)
      tab.press("w")
      tab.press("u")
      expected.enter(route_after(detour))
    } else {
      won = others[rng.below(others.size)]
      var theirs = if rng.chance(0.5) { saved_card_in(tab) } else { Card() }
      theirs.enter(won)
      tab.hide()
      tab.store(:local, "report_card", json.encode(theirs), is_heard: rng.chance(0.5))
      tab.set_storage_full(not has_room)
      tab.show()
      tab.press("d")
      expected.enter(won)
    }

    expect rows(tab) == lines_of(expected)
    expect says_it_could_not_save(tab) == not has_room
    if has_room { expect saved_card_in(tab) == expected }
    tab.set_storage_full(false)
  }
}

test "the notice stays while a win is unsaved, even once the game has been replaced" {
  set_time_limit(120s)
  tab = open_with_unsaved_win()
  tab.hide()
  tab.store(:local, "game", json.encode(Journal { number: 2 }), is_heard: false)
  tab.set_storage_full(true)
  tab.show()
  expect says_it_could_not_save(tab)
  tab.set_storage_full(false)
  tab.press("d")
  expect not says_it_could_not_save(tab) and lines_of(saved_card_in(tab)) == [route_row]
}

test "an open card outlasts a save that's been erased" {
  set_time_limit(120s)
  tab = open_saved(route_after([]).journal)
  tab.store(:local, "report_card", none)
  start_school(tab, 2)
  tab.reload()
  expect rows(tab) == [route_row]
}

test "a save that can't be read is replaced at the next win, by the whole of an open card" {
  set_time_limit(120s)
  tab = open_saved(all_but_won_after([]))
  second = card_of([won_by_hints(:small, 2)])
  tab.store(:local, "report_card", json.encode(second))
  tab.store(:local, "report_card", "nonsense")
  tab.press("w")
  tab.reload()
  expect rows(tab) == [route_row] + lines_of(second)
}

test "a win stays on the card even if its last move is lost to another tab's save" {
  set_time_limit(120s)
  tab = open_saved(all_but_won_after([]))
  tab.store(:local, "game", json.encode(Journal { number: 2 }), is_heard: false)
  tab.press("w")
  expect school(tab) == "Village school no. 2"
  expect lines_of(saved_card_in(tab)) == [route_row]
}
