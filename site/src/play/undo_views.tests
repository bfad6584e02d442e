// Undo brings back what the players were looking at.
import random { Rng }
import test_tabs { BrowserTab, TestColor, css, wait }
import ../rules/pair { Who }
import ../testing/driving { click_square, open_game, open_saved, pupil_keys, walk_to }
import ../testing/reading {
  counter_at, is_blue, is_orange, map_color, status, view_color, walker, whereabouts,
}
import ../testing/saves { saved_in }
import ./journal { Journal }

with test_tabs

data Picture { walking: Text, whereabouts: List<Text>, views: List<TestColor> }

// The views are sampled above the floor, where a hint's star or a refusal's cross would be.
fn picture_of(tab: BrowserTab) -> Picture {
  var views = List<TestColor>()
  for who in Who.all {
    canvas = css(".pane.{who.name} canvas")
    box = tab.bounding_box(canvas)
    for (x, y) in [(0.1, 0.35), (0.3, 0.1), (0.5, 0.35), (0.7, 0.25), (0.9, 0.1)] {
      views.push(tab.color_at(canvas, x * box.width, y * box.height))
    }
  }

  Picture { walking: walker(tab), whereabouts: whereabouts(tab), views }
}

// The pupils whose eyes have their friend's jumper in the middle of the view. From the front, the
// very middle is a tie, and from the side a jumper is narrow, so this tries two spots.
fn watchers(tab: BrowserTab) -> List<Who> {
  Who.all.filter(who => {
    colors = [0.0, 7.0].map(right => view_color(tab, who.friend(), right, 10.0))
    if who == :juno { colors.any(is_blue) } else { colors.any(is_orange) }
  })
}

// Presses the keys, with a pause before and after each.
fn after(tab: BrowserTab, presses: [Str]) -> Picture {
  wait(2s)
  for key in presses {
    tab.press(key)
    wait(2s)
  }

  picture_of(tab)
}

test "undoing the friend's turn brings back the views, the walker and her dots" {
  tab = open_game()
  before = after(tab, ["d"])
  expect before.walking == "Juno" and before.whereabouts[0] == "Science lab, facing east"
  expect after(tab, ["left", "u"]) == before
  expect is_orange(map_color(tab, 9, 13)) and watchers(tab) == [:otis]
}

test "undoing the first move brings back the views that the school opened with" {
  tab = open_game()
  opening = after(tab, [])
  expect after(tab, ["left", "u"]) == opening
  expect opening.walking == "Juno" and watchers(tab) == [:juno, :otis]
}

test "undoing a walk goes back to before the click, by way of the look round at its end" {
  set_time_limit(120s)
  tab = open_game()
  unchosen = after(tab, ["d"])
  walk_to(tab, 7, 11)
  chosen = picture_of(tab)
  walk_to(tab, 7, 9)
  at_window = picture_of(tab)
  expect after(tab, ["d", "u"]) == at_window
  expect at_window.walking == "Otis" and watchers(tab) == [:juno, :otis]

  expect after(tab, ["u", "u"]) == chosen and chosen.views != unchosen.views
  expect chosen.walking == "Otis" and chosen.whereabouts[1] == "Science lab, facing south"
  expect is_blue(counter_at(tab, 7, 11))
}

test "Undo brings the views back after a reload, and they outlast another" {
  tab = open_game()
  before = after(tab, ["d"])
  _ = after(tab, ["left"])
  tab.reload()
  expect after(tab, ["u"]) == before
  tab.reload()
  expect after(tab, []) == before
}

test "Undo in a second tab brings the views back in both" {
  set_time_limit(120s)
  first = open_game()
  before = after(first, ["d"])
  _ = after(first, ["left"])
  expect after(open_game(), ["u"]) == before
  expect picture_of(first) == before
}

test "a choice, a refusal and a hint take no Undo, which brings back no message or star" {
  set_time_limit(120s)
  tab = open_game()
  opening = (after(tab, []), status(tab))
  _ = after(tab, ["w"])
  walk_to(tab, 7, 11)
  before = after(tab, ["h", "up"])
  expect status(tab) == "Juno is in Otis’s way."
  expect after(tab, ["a", "u"]) == before
  expect status(tab) == "Juno is watching. Otis can walk to any dot."
  expect (after(tab, ["u"]), status(tab)) == opening
}

// The text is what the page saved after D and the left arrow, before it kept attention.
test "undoing a move that an earlier version saved chooses the pupil who made it" {
  set_time_limit(120s)
  tab = open_game()
  moves = `[{"move":["juno","turn_right"]},{"move":["otis","turn_left"]}]`
  tab.store(:local, "game", `{"scale":"small","number":1,"entries":` + moves + "}")
  tab.reload()
  expect whereabouts(tab) == ["Science lab, facing east", "Science lab, facing east"]
  expect after(tab, []).walking == "Otis" and watchers(tab) == [:juno, :otis]

  undone = after(tab, ["u"])
  expect undone.walking == "Otis" and undone.whereabouts[1] == "Science lab, facing south"
  expect after(tab, ["d", "u"]) == undone
  expect after(tab, ["u"]).walking == "Juno"
}

test "Undo leap brings back the picture from just before the leap's first step" {
  set_time_limit(120s)
  tab = open_game()
  before = after(tab, ["d", "w", "left"])
  expect after(tab, ["up", "a", "up", "right", "h", "l"]) == before
  expect status(tab) == "Juno is watching. Otis can walk to any dot."
  tab.reload()
  expect after(tab, []) == before
}

test "undoing a leap that an earlier version saved chooses the pupil who made it" {
  tab = open_saved(Journal { entries: [:move(:otis, :back), :move(:juno, :turn_left)] })
  expect after(tab, ["l"]).walking == "Otis" and tab.is_disabled("Undo")
}

test "after a Take back the pupil looks ahead, and Undo still brings back the friend's note" {
  set_time_limit(120s)
  tab = open_game()
  ahead = after(tab, ["d"])
  expect after(tab, ["a", "left", "right", "q"]) == ahead and watchers(tab) == [:otis]
  tab.reload()
  expect after(tab, []) == ahead
  expect after(tab, ["u"]).walking == "Otis"
  expect after(tab, ["u"]) == ahead
}

fn moves_made(tab: BrowserTab) -> Int { saved_in(tab).entries.count(entry => entry is :move(_, _)) }

// If the deed makes a move, this keeps the picture from just before it, and returns true.
fn watch(tab: BrowserTab, edit pictures: List<Picture>, deed: fn()) -> ignorable Bool {
  (before, moves) = (picture_of(tab), moves_made(tab))
  deed()
  if moves_made(tab) == moves { return false }
  pictures.push(before)
  true
}

// Steps are 190 ms apart, so the waits here end halfway between two.
fn do_anything(tab: BrowserTab, edit pictures: List<Picture>, edit rng: Rng) {
  name = css(".pad.{Who.all[rng.below(2)].name} .name")
  match rng.below(7) {
    0 => watch(tab, edit pictures, () => tab.press(pupil_keys[rng.below(pupil_keys.size)].0))
    1 => watch(tab, edit pictures, () => tab.click("{Who.all[rng.below(2)].title}: turn left"))
    2 => tab.click(name)
    3 => watch(tab, edit pictures, () => click_square(tab, 7 + rng.below(3), 9 + rng.below(5)))
    4 => {
      // This chooses one pupil, perhaps, while the other walks.
      watch(tab, edit pictures, () => click_square(tab, 7 + rng.below(3), 9 + rng.below(5)))
      tab.click(name)
    }
    5 => {
      watch(tab, edit pictures, () => tab.press("h"))
      tab.click(name)
      wait(95ms)
      watch(tab, edit pictures, () => tab.press("h"))
    }
    else => {
      key = ["w", "s", "up", "down"][rng.below(4)]
      watch(tab, edit pictures, () => tab.key_down(key))
      wait(205ms)
      watch(tab, edit pictures, () => wait(190ms))
      tab.key_up(key)
    }
  }

  wait(95ms)
  while watch(tab, edit pictures, () => wait(190ms)) {}
  wait(if rng.chance(0.5) { 1s } else { 95ms })
}

test "whatever made a move, Undo brings back the picture from just before it" {
  set_time_limit(120s)
  tab = open_game()
  tab.set_frame_rate(30)
  var pictures = List<Picture>(), rng = random.new(each(1, 2, 3))
  for undos in [2, 4, Int.max_value()] {
    for _ in 0..6 { do_anything(tab, edit pictures, edit rng) }
    if rng.chance(0.5) { tab.reload() }
    for _ in 0..min(undos, pictures.size) { expect after(tab, ["u"]) == pictures.pop() }
  }

  expect tab.is_disabled("Undo")
}
