import test_tabs { BrowserTab, TestColor, css }
import ../architect/architect
import ../play/journal { Journal }
import ../rules/pair { Pair }
import ../rules/search { Search }
import ../rules/sketches { at }
import ../testing/driving { climb_to_balcony, open_game, open_saved, walk_to }
import ../testing/games { moves_along }
import ../testing/reading { is_blue, is_gold, is_orange, view_color }

with test_tabs

// This is where a watched pupil's jumper is.
fn middle_of_view(tab: BrowserTab, who: Who) -> TestColor { view_color(tab, who, 7.0, 10.0) }

test "at the start, each pupil sees their own jumper" {
  tab = open_game()
  expect tab.texts(css("figcaption"))
    == ["Juno sees through Otis’s eyes", "Otis sees through Juno’s eyes"]
  expect is_orange(middle_of_view(tab, :juno)) and is_blue(middle_of_view(tab, :otis))
}

test "the watcher's eyes follow the walker, whose own look ahead" {
  tab = open_game()
  tab.press("d")
  tab.press("w")
  tab.press("a")
  expect is_orange(middle_of_view(tab, :juno)) and not is_blue(middle_of_view(tab, :otis))
}

test "when both pupils are on the move, they watch each other" {
  tab = open_game()
  tab.press("down")
  tab.press("s")
  expect is_orange(middle_of_view(tab, :juno)) and is_blue(middle_of_view(tab, :otis))
}

test "a drag looks around, until it's let go or interrupted" {
  tab = open_game()
  canvas = css(".pane.juno canvas")
  tab.point_at(canvas, 100.0, 150.0)
  tab.pointer_down()
  tab.point_at(canvas, 400.0, 150.0)
  expect not is_orange(middle_of_view(tab, :juno))
  tab.pointer_up()
  expect is_orange(middle_of_view(tab, :juno))

  tab.finger_down(canvas, 100.0, 150.0)
  tab.finger_move(canvas, 400.0, 150.0)
  expect not is_orange(middle_of_view(tab, :juno))
  tab.cancel_touch()
  expect is_orange(middle_of_view(tab, :juno))
}

test "the square between the pupils has a dot for each, in their own view" {
  tab = open_game()
  expect is_orange(view_color(tab, :juno, 0.0, 140.0))
    and is_blue(view_color(tab, :otis, 0.0, 140.0))
  expect not is_orange(view_color(tab, :juno, 40.0, 140.0))
}

test "equipment floats ahead in a gold ring, and a pupil at a dead end looks round for their friend" {
  set_time_limit(120s)
  tab = open_game()
  climb_to_balcony(tab)
  walk_to(tab, 13, 12)
  expect is_gold(view_color(tab, :otis, 43.0, -34.0))
    and is_gold(view_color(tab, :otis, -43.0, -34.0))
  walk_to(tab, 13, 13)
  expect not is_gold(view_color(tab, :otis, 43.0, -34.0))

  // The balcony hides most of Otis, so this looks for the end of his name tag.
  expect is_blue(view_color(tab, :otis, -18.0, -42.0))
}

// A saved game in which the pupils have walked to these squares.
fn walked_to(take journal: Journal, goal: Pair) -> Journal {
  school = architect.design(journal.scale, journal.number)
  search = Search(school.plan, school.start)
  index = search.visits.find_where(visit => visit.pair == goal) else panic("they can get there")
  journal.entries.extend(moves_along(search.route_to(index)))
  journal
}

test "a friend behind a doorpost shows through it" {
  set_time_limit(120s)
  tab = open_saved(walked_to(Journal { number: 2 }, Pair { juno: at(9, 7), otis: at(13, 3) }))

  // The post is brown, and Otis's jumper tints it blue.
  (post, jumper) = (view_color(tab, :otis, -5.0, 80.0), view_color(tab, :otis, -5.0, 8.0))
  expect post.r > post.b + 40 and jumper.b > jumper.r
}
