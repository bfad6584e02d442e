// The commands, by their buttons and their keys.
import test_tabs { role }
import ../testing/driving { open_game, press_all }
import ../testing/reading { score }

with test_tabs

test "the keys still work after the Undo button has disabled itself" {
  tab = open_game()
  tab.press("w")
  tab.click("Undo")
  tab.press("s")
  expect score(tab)[0] == "1 step"
}

test "of all the commands, only Undo goes on while its key is held" {
  set_time_limit(120s)
  order = Order.all[each(0..Order.all.size)]
  tab = open_game()
  press_all(tab, ["w", "down", "s"])
  tab.key_down(order.keys)
  before = (tab.stored(:local, "game"), tab.stored(:local, "muted"), tab.count(role(:dialog)))
  tab.key_repeat(order.keys)
  after = (tab.stored(:local, "game"), tab.stored(:local, "muted"), tab.count(role(:dialog)))
  expect (after != before) == (order == :undo)
}

test "Mute is remembered" {
  tab = open_game()
  expect tab.attribute("Mute", "aria-pressed") == "false"
  tab.press("m")
  tab.reload()
  expect tab.attribute("Mute", "aria-pressed") == "true"
}
