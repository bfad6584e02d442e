// Undo brings back what the players were looking at.
import test_tabs { BrowserTab, TestColor, css, wait }
import ../driving { is_orange, map_color, open_game, whereabouts }
import ../rules/pair { Who }

with test_tabs

data Picture { walking: List<Text>, whereabouts: List<Text>, views: List<TestColor> }

// The views are sampled above the floor, where a hint's star or a refusal's cross would be.
fn picture_of(tab: BrowserTab) -> Picture {
  var views = List<TestColor>()
  for who in Who.all {
    canvas = css(".pane.{who.name} canvas")
    box = tab.bounding_box(canvas)
    for (x, y) in [(0.1, 0.35), (0.3, 0.1), (0.5, 0.35), (0.7, 0.25), (0.9, 0.1)] {
      views.push(tab.color_at(canvas, x * box.width, y * box.height))
    }
  }

  Picture { walking: tab.texts(css(".pad.walking strong")), whereabouts: whereabouts(tab), views }
}

// Presses the keys, with a pause after each.
fn after(tab: BrowserTab, keys: [Str]) -> Picture {
  for key in keys {
    tab.press(key)
    wait(2s)
  }

  picture_of(tab)
}

test "undoing the friend's turn brings back the views, the walker and her dots" {
  tab = open_game()
  before = after(tab, ["d"])
  expect before.walking == ["Juno"] and before.whereabouts[0] == "Science lab, facing east"
  expect after(tab, ["left", "u"]) == before
  expect is_orange(map_color(tab, 9, 13))
}
