// The report card, which has the best that's been done in each school.
import fields { Fields }
import json { Json }
import ../architect/layout { Scale }
import ../rules/game { is_win }
import ../rules/grade { Grade }
import ./journal { Journal, Number }
import ./playthrough { Playthrough }

pub data Result { grade: Grade, leaps: Int, steps: Int }

// Best means the better grade, then fewer leaps, then fewer steps.
fn Result.rank(self) -> (Int, Int, Int) { (Int(@grade), @leaps, @steps) }

// `mapped` is the highest figure of any win, which needn't be the best one's.
pub data Row { scale: Scale, number: Number, par: Int, best: Result, mapped: Int }

pub Row is Fields

pub fn Row.fresh_game(self) -> Journal { Journal { scale: @scale, number: @number } }

fn Row.place(self) -> (Int, Int) { (Int(@scale), @number) }

pub type Card { pub readonly rows: List<Row> }
  // Each school is listed once, smallest size first and then by number.
  claim every i in 1..@rows.size { @rows[i - 1].place() < @rows[i].place() }

pub Card is Json

pub fn Card.new() -> Card { Card { rows: [] } }

pub fn Card.row_for(self, journal: Journal) -> Row? {
  @rows.first_where(row => row.fresh_game().is_in_school_of(journal))
}

// Puts the game on the card, if it stands won. Nothing else makes a new result.
pub fn Card.enter(edit self, playthrough: Playthrough) {
  spec game = playthrough.state.game
  claim is_win(game.school.plan, game.now) or identical(self, old self)
  claim if row_of(playthrough) returns some(win) { has_taken_in(old @rows, @rows, win) }

  // No play ever worsens or removes a result.
  claim every before in old @rows {
    any row in @rows { is_no_worse(row, before) }
  }

  if row_of(playthrough) is some(win) { @add(win) }
}

// A card with the wins of both.
pub fn Card.merged(self, other: Card) -> Card {
  // Neither card has a win lost or worsened.
  claim every before in @rows {
    any row in result.rows { is_no_worse(row, before) }
  }

  claim every before in other.rows {
    any row in result.rows { is_no_worse(row, before) }
  }

  claim every row in result.rows { comes_from(row, @rows, other.rows) }

  var card = copy self
  for i, win in other.rows {
    invariant every before in @rows {
      any row in card.rows { is_no_worse(row, before) }
    }

    invariant every before in other.rows[..i] {
      any row in card.rows { is_no_worse(row, before) }
    }

    invariant every row in card.rows { comes_from(row, @rows, other.rows) }

    card.add(win)
  }

  card
}

fn Card.add(edit self, win: Row) {
  claim has_taken_in(old @rows, @rows, win)

  at = @rows.partition_point(row => row.place() < win.place())
  if at == @rows.size or @rows[at].place() != win.place() {
    @rows.insert(at, win)
    return
  }

  edit row = @rows[at]
  if win.best.rank() < row.best.rank() { row.best = win.best }
  row.mapped = max(row.mapped, win.mapped)
}

// The row that this game would have on an empty card.
fn row_of(playthrough: Playthrough) -> Row? {
  spec won = playthrough.state.game
  claim (result is not none) == is_win(won.school.plan, won.now)
  claim if result is some(row) {
    row.fresh_game().is_in_school_of(playthrough.journal)
      and row.par == won.school.par()
      and (row.best.leaps, row.best.steps) == (won.now.leaps, won.now.steps)
      and row.best.grade == playthrough.grade()
      and row.mapped == playthrough.state.atlas.percent_of(won.school.mappable)
  }

  (game, atlas) = (playthrough.state.game, playthrough.state.atlas)
  Row {
    scale: playthrough.journal.scale,
    number: playthrough.journal.number,
    par: game.school.par(),
    best: Result { grade: try playthrough.grade(), leaps: game.now.leaps, steps: game.now.steps },
    mapped: atlas.percent_of(game.school.mappable),
  }
}

// The card now has the win or a better one, has lost nothing, and has made nothing up.
spec fn has_taken_in(before: [Row], after: [Row], win: Row) -> Bool {
  (any row in after { is_no_worse(row, win) })
    and (every earlier in before {
      any row in after { is_no_worse(row, earlier) }
    })
    and every row in after {
      row == win or before.has(row) or any earlier in before { is_made_of(row, earlier, win) }
    }
}

spec fn is_no_worse(row: Row, other: Row) -> Bool {
  (a, b) = (row.best, other.best)
  (row.scale, row.number) == (other.scale, other.number)
    and row.mapped >= other.mapped
    and if a.grade != b.grade {
      a.grade == :a or b.grade == :pass or (a.grade, b.grade) == (:b, :c)
    } else {
      a.leaps < b.leaps or (a.leaps == b.leaps and a.steps <= b.steps)
    }
}

// The result is all from one of the two, and so is the map's figure.
spec fn is_made_of(row: Row, earlier: Row, win: Row) -> Bool {
  row.place() == earlier.place()
    and row.place() == win.place()
    and row.par == earlier.par
    and (row.best == earlier.best or row.best == win.best)
    and (row.mapped == earlier.mapped or row.mapped == win.mapped)
}

// One of the two cards has the row's result for its school, and one has its map figure.
spec fn comes_from(row: Row, first: [Row], second: [Row]) -> Bool {
  (any source in first + second { source.place() == row.place() and source.best == row.best })
    and any source in first + second {
      source.place() == row.place() and source.mapped == row.mapped
    }
}
