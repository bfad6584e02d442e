// The fewest leaps that it takes to win, from every position and with any of the equipment missing.
import ./lookouts { Lookout, Lookouts, Stance }
import ./pair { Pair, Who }
import ./plan { Plan }
import ./school { Piece }

// For each list of missing pieces, how many leaps have to follow one that's watched from each
// lookout.
type Counts = Map<List<Piece>, List<Size>>

pub type Countdown { lookouts: Lookouts, counts: Counts }

// This ends only if the pupils can get every piece, and can meet.
pub fn Countdown.new(plan: Plan, start: Pair, pieces: [Piece]) -> Countdown {
  lookouts = Lookouts(plan, start)
  var counts = Counts()
  add_counts(lookouts.all, edit counts, pieces)
  Countdown { lookouts, counts }
}

// The fewest leaps that have to follow this one, if it's carried on as far as is best.
pub fn Countdown.leaps_after(self, stance: Stance, missing: [Piece]) -> Size {
  @counts[missing][@lookouts.number_of(stance)]
}

fn without(missing: [Piece], found: Piece) -> List<Piece> {
  missing.filter(piece => piece.square != found.square)
}

// Counts start at 0, and each round raises those that are too low, until none is.
fn add_counts(lookouts: [Lookout], edit counts: Counts, missing: [Piece]) {
  if counts.has(missing) { return }
  for piece in missing { add_counts(lookouts, edit counts, without(missing, piece)) }

  known = List.filled_by(lookouts.size, i => known_count(counts, missing, lookouts[i], i))
  var row: List<Size> = List.filled(lookouts.size, 0)
  loop {
    raised: List<Size> =
      List.filled_by(lookouts.size, i => known[i] else (1 + least(row, lookouts[i].handovers)))
    if raised == row { break }
    row = raised
  }

  counts[missing] = row
}

// A piece that's on the lookout's floor costs no leap, and nor does meeting there at the end.
fn known_count(counts: Counts, missing: [Piece], lookout: Lookout, number: Size) -> Size? {
  if missing.is_empty() and lookout.can_meet { return 0 }
  piece = try missing.first_where(piece => lookout.floor.has(piece.square))
  counts[without(missing, piece)][number]
}

fn least(row: [Size], numbers: [Size]) -> Size {
  var lowest = row[numbers[0]]
  for number in numbers { lowest = min(lowest, row[number]) }
  lowest
}
