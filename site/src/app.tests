import test_tabs { css, open_tab }

with test_tabs

test "each pupil has a view through the other's eyes" {
  tab = open_tab("/")
  expect tab.texts(css("figcaption"))
    == ["Juno sees through Otis’s eyes", "Otis sees through Juno’s eyes"]
}

test "each pupil sees their own jumper" {
  tab = open_tab("/")
  pane = tab.bounding_box(css(".pane.juno canvas"))
  (x, y) = (pane.width / 2.0 + 12.0, pane.height / 2.0 + 10.0)
  (juno, otis) =
    (tab.color_at(css(".pane.juno canvas"), x, y), tab.color_at(css(".pane.otis canvas"), x, y))
  expect juno.r > 200 and juno.b < 90
  expect otis.r < 70 and otis.b > 180
}
