// How tests read what the page shows.
import test_tabs { BrowserTab, TestColor, css, role, wait }
import ../play/card { Card }
import ../play/words
import ../rules/game { Game }
import ../rules/pair { Who }

pub fn status(tab: BrowserTab) -> Text { tab.texts(css(".status-bar [role=status]"))[0] }
pub fn score(tab: BrowserTab) -> List<Text> { tab.texts(css(".score span")) }
pub fn leaps(tab: BrowserTab) -> Text { tab.texts(css(".score strong"))[0] }
pub fn whereabouts(tab: BrowserTab) -> List<Text> { tab.texts(css(".whereabouts")) }
pub fn school(tab: BrowserTab) -> Text { tab.texts(css("hgroup p"))[0] }

// The pupil who's marked as walking.
pub fn walker(tab: BrowserTab) -> Text {
  [name] = tab.texts(css(".pad.walking strong")) else panic("just one pupil is walking")
  name
}

pub fn expect_to_show(tab: BrowserTab, game: Game) {
  expect whereabouts(tab) == Who.all.map(who => words.whereabouts(game, who))
  expect score(tab)[0] == game.now.steps.with_noun("step", "steps")
  expect tab.count(css("header li.found")) == game.school.caches.size - game.now.missing.size
}

// Opens the report card, reads it and closes it.
pub fn card_rows(tab: BrowserTab) -> List<Text> {
  tab.press("r")
  expect tab.is_visible(role(:dialog, "Report card"))
  cells = tab.texts(css("tbody td"))
  tab.click("Close")
  cells.chunks(7).map(row => row.join(" | "))
}

// What `card_rows` should be for this card.
pub fn rows_for(card: Card) -> List<Text> {
  card.rows.map(row => {
    best = "{row.best.grade.title} | {row.best.leaps} | {row.best.steps}"
    "{row.fresh_game().title()} | {row.par} | {best} | {row.mapped}% | Play again"
  })
}

// The map fits 18 by 14 squares in the middle of its canvas, with a margin of 8 pixels.
pub fn place_on_map(tab: BrowserTab, x: F64, y: F64) -> (F64, F64) {
  box = tab.bounding_box(css(".map canvas"))
  size = min((box.width - 16.0) / 18.0, (box.height - 16.0) / 14.0)
  (box.width / 2.0 + (x - 9.5) * size, box.height / 2.0 + (y - 7.5) * size)
}

// Whole numbers are the middles of squares.
pub fn map_color(tab: BrowserTab, x: F64, y: F64) -> TestColor {
  (across, down) = place_on_map(tab, x, y)
  tab.color_at(css(".map canvas"), across, down)
}

// A pupil's counter is wider than a dot, so this looks just beside where a dot would be.
pub fn counter_at(tab: BrowserTab, x: F64, y: F64) -> TestColor { map_color(tab, x - 0.29, y) }

// The color at so many pixels from the middle of a pupil's view.
pub fn view_color(tab: BrowserTab, who: Who, right: F64, down: F64) -> TestColor {
  wait(2s)
  canvas = css(".pane.{who.name} canvas")
  box = tab.bounding_box(canvas)
  tab.color_at(canvas, box.width / 2.0 + right, box.height / 2.0 + down)
}

pub fn is_orange(color: TestColor) -> Bool { color.r > 190 and color.g < 150 and color.b < 90 }
pub fn is_blue(color: TestColor) -> Bool { color.r < 70 and color.g > 140 and color.b > 180 }
pub fn is_gold(color: TestColor) -> Bool { color.r > 230 and color.g > 190 and color.b < 130 }
pub fn brightness(color: TestColor) -> Int { color.r + color.g + color.b }
