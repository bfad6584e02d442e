// The report card, which has the best that's been done in each school.
import fields { Fields }
import json { Json }
import ../architect/layout { Scale }
import ../rules/game { is_win }
import ../rules/grade { Grade }
import ./journal { Journal, Number }
import ./playthrough { Playthrough }

pub data Result { grade: Grade, leaps: Int, steps: Int }

// Best means the better grade, then fewer leaps, then fewer steps.
fn Result.rank(self) -> (Int, Int, Int) { (Int(@grade), @leaps, @steps) }

// `mapped` is the highest figure of any win, which needn't be the best one's.
pub data Row { scale: Scale, number: Number, par: Int, best: Result, mapped: Int }

pub Row is Fields

pub fn Row.fresh_game(self) -> Journal { Journal { scale: @scale, number: @number } }

fn Row.place(self) -> (Int, Int) { (Int(@scale), @number) }

pub type Card { pub readonly rows: List<Row> }
  // Each school is listed once, smallest size first and then by number.
  claim every i in 1..@rows.size { @rows[i - 1].place() < @rows[i].place() }

pub Card is Json

pub fn Card.new() -> Card { Card { rows: [] } }

pub fn Card.row_for(self, journal: Journal) -> Row? {
  @rows.first_where(row => row.fresh_game().is_in_school_of(journal))
}

// Puts the game on the card, if it stands won. Nothing else changes a card.
pub fn Card.enter(edit self, playthrough: Playthrough) {
  win = row_of(playthrough) else return
  at = @rows.find_where(row => row.place() >= win.place()) else @rows.size
  if at == @rows.size or @rows[at].place() != win.place() {
    @rows.insert(at, win)
    return
  }

  edit row = @rows[at]
  if win.best.rank() < row.best.rank() { row.best = win.best }
  row.mapped = max(row.mapped, win.mapped)
}

// The row that this game would have on an empty card.
fn row_of(playthrough: Playthrough) -> Row? {
  (game, atlas) = (playthrough.state.game, playthrough.state.atlas)
  Row {
    scale: playthrough.journal.scale,
    number: playthrough.journal.number,
    par: game.school.par(),
    best: Result { grade: try playthrough.grade(), leaps: game.now.leaps, steps: game.now.steps },
    mapped: atlas.percent_of(game.school.mappable),
  }
}
