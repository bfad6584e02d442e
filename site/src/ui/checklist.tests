import test_tabs { css }
import ../testing/driving { climb_to_balcony, open_game, walk_to }
import ../testing/reading { whereabouts }

with test_tabs

test "equipment is ticked off when it's found, and Undo puts it back" {
  set_time_limit(120s)
  tab = open_game()
  climb_to_balcony(tab)
  expect whereabouts(tab)[1] == "Gym balcony, facing west"
  expect tab.texts(css("header li")) == ["Prism Gym", "Battery Cloakroom", "Lens Music room"]
  walk_to(tab, 13, 13)
  expect tab.texts(css("header li")) == ["Prism Found", "Battery Cloakroom", "Lens Music room"]
  expect tab.is_visible("Juno found the prism!")
  tab.click("Undo")
  expect tab.texts(css("header li"))[0] == "Prism Gym"
}
