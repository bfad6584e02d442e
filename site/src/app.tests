import test_tabs { css, open_tab }

with test_tabs

test "each pupil has a view through the other's eyes" {
  tab = open_tab("/")
  expect tab.texts(css("figcaption"))
    == ["Juno sees through Otis’s eyes", "Otis sees through Juno’s eyes"]
}
