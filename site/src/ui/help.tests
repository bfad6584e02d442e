import test_tabs { css, role }
import ../testing/driving { open_game }
import ../testing/reading { score }

with test_tabs

test "Help explains the rule, and the pupils' keys rest while it's open" {
  tab = open_game()
  tab.press("?")
  expect tab.has_text(role(:dialog), "A pupil can step only when their friend can see both")
  tab.press("w")
  tab.click("Play")
  expect score(tab)[0] == "0 steps"
  tab.press("w")
  expect score(tab)[0] == "1 step"
}

test "Help explains leaps, par, grades and Take back, and lists each command once, with all its keys" {
  tab = open_game()
  tab.press("?")
  expect tab.texts(css(".help li strong"))[4..] == ["A leap", "Par", "Grades", "Take back"]
  expect tab.texts(css(".shortcuts dt")) == [
    "Undo", "Undo leap", "Hint", "New school", "Report card", "Mute", "Help", "Take back for Juno",
    "Take back for Otis",
  ]
  expect tab.texts(css(".shortcuts dd"))
    == ["U or Ctrl Z", "L", "H", "N", "R", "M", "?", "Q", "Backspace"]
}

test "Help says which keys walk each pupil" {
  tab = open_game()
  tab.press("?")
  expect tab.has_text(role(:dialog), "Walk Juno with W A S D and Otis with the arrow keys.")
}
