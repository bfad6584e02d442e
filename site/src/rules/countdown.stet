// The fewest leaps that it takes to win, from every position and with any of the equipment missing.
import ./grid { Direction, Square }
import ./lookouts { Lookout, Lookouts, Stance, lookout_of, step_keeps_lookout }
import ./pair { Pair, Who, are_together, is_allowed, is_safe }
import ./plan { Plan }
import ./school { Piece }

// For each list of missing pieces, how many leaps have to follow one that's watched from each
// lookout.
type Counts = Map<List<Piece>, List<Size>>

pub type Countdown { pub readonly lookouts: Lookouts, counts: Counts }
  claim are_settled(@lookouts.all, @counts)

// This ends only if the pupils can get every piece, and can meet.
pub fn Countdown.new(plan: Plan, start: Pair, pieces: [Piece]) -> Countdown {
  proved require is_safe(plan, start)
  claim identical(result.lookouts.plan, plan) and result.knows(start, pieces)

  lookouts = Lookouts(plan, start)
  proof lookout_of(lookouts, Stance.of(start, :juno))
  var counts = Counts()
  add_counts(lookouts.all, edit counts, pieces)
  Countdown { lookouts, counts }
}

// The fewest leaps that have to follow this one, if it's carried on as far as is best.
pub fn Countdown.leaps_after(self, stance: Stance, missing: [Piece]) -> Size {
  proved require @covers(stance, missing)
  claim result == @count(stance, missing)

  @counts[missing][@lookouts.numbers[stance]]
}

fn without(missing: [Piece], square: Square) -> List<Piece> {
  missing.filter(piece => piece.square != square)
}

// Adds the counts for these pieces, after those for any fewer of them.
fn add_counts(lookouts: [Lookout], edit counts: Counts, missing: [Piece]) {
  proved require are_settled(lookouts, counts)
  claim are_settled(lookouts, counts) and counts.has(missing) and keeps(old counts, counts)

  for done, piece in missing {
    invariant are_settled(lookouts, counts) and keeps(old counts, counts)
    invariant every i in 0..done { counts.has(without(missing, missing[i].square)) }

    fewer = without(missing, piece.square)
    if not counts.has(fewer) { add_counts(lookouts, edit counts, fewer) }
  }

  if counts.has(missing) { return }
  spec before = counts
  counts[missing] = settled_row(lookouts, counts, missing)
  prove every pieces, row in counts { is_settled(lookouts, counts, pieces, row) } by {
    stays_settled(lookouts, before, counts, pieces, row)
  }
}

// Counts start at 0, and each round raises those that are too low, until none is.
fn settled_row(lookouts: [Lookout], counts: Counts, missing: [Piece]) -> List<Size> {
  proved require every piece in missing { counts.has(without(missing, piece.square)) }
  claim is_settled(lookouts, counts, missing, result)

  known = List.filled_by(lookouts.size, i => known_count(counts, missing, lookouts[i], i))
  var row: List<Size> = List.filled(lookouts.size, 0)
  loop {
    var has_changed = false
    for done, lookout in lookouts {
      invariant has_changed
        or every i in 0..done { follows_rule(counts, missing, row, lookouts[i], i) }

      prove known[done] == known_count(counts, missing, lookout, done)
      count: Size = known[done] else (1 + least(row, lookout.handovers))
      if count == row[done] { continue }
      (row[done], has_changed) = (count, true)
    }

    if not has_changed { return row }
  }
}

// A piece that's on the lookout's stretch costs no leap, and nor does meeting there at the end.
fn known_count(counts: Counts, missing: [Piece], lookout: Lookout, number: Size) -> Size? {
  if missing.is_empty() and lookout.can_meet { return 0 }
  piece = try missing.first_where(piece => lookout.stretch.has(piece.square))
  counts[without(missing, piece.square)][number]
}

fn least(row: [Size], numbers: [Size]) -> Size {
  claim every number in numbers { result <= entry(row, number) }
  claim any number in numbers { result == entry(row, number) }

  var lowest = row[numbers[0]]
  for number in numbers { lowest = min(lowest, row[number]) }
  lowest
}

pub spec fn Countdown.covers(self, stance: Stance, missing: [Piece]) -> Bool {
  @lookouts.numbers.has(stance) and @counts.has(missing)
}

// It has counts for this position, whichever pupil walks.
pub spec fn Countdown.knows(self, pair: Pair, missing: [Piece]) -> Bool {
  @covers(Stance.of(pair, :juno), missing) and @covers(Stance.of(pair, :otis), missing)
}

pub spec fn Countdown.count(self, stance: Stance, missing: [Piece]) -> Int {
  count_at(@counts, missing, @lookouts.numbers.get(stance) else 0)
}

spec fn count_at(counts: Counts, missing: [Piece], number: Int) -> Int {
  claim result >= 0

  entry(counts.get(missing) else [], number)
}

spec fn entry(row: [Size], number: Int) -> Int {
  if 0 <= number < row.size { row[number] } else { 0 }
}

spec fn keeps(before: Counts, after: Counts) -> Bool {
  every missing, row in before { after.get(missing) == row }
}

spec fn are_settled(lookouts: [Lookout], counts: Counts) -> Bool {
  every missing, row in counts { is_settled(lookouts, counts, missing, row) }
}

spec fn is_settled(lookouts: [Lookout], counts: Counts, missing: [Piece], row: [Size]) -> Bool {
  opaque
  (every piece in missing { counts.has(without(missing, piece.square)) })
    and every i in 0..lookouts.size { follows_rule(counts, missing, row, lookouts[i], i) }
}

// The rule that ties each count to the others.
spec fn follows_rule(
  counts: Counts,
  missing: [Piece],
  row: [Size],
  lookout: Lookout,
  number: Int,
) -> Bool {
  opaque
  count = entry(row, number)
  if missing.first_where(piece => lookout.stretch.has(piece.square)) is some(piece) {
    return count == count_at(counts, without(missing, piece.square), number)
  }

  if missing.is_empty() and lookout.can_meet { return count == 0 }
  (every next in lookout.handovers { count <= 1 + entry(row, next) })
    and any next in lookout.handovers { count == 1 + entry(row, next) }
}

proof fn stays_settled(
  lookouts: [Lookout],
  before: Counts,
  after: Counts,
  missing: [Piece],
  row: [Size],
) {
  require is_settled(lookouts, before, missing, row) and keeps(before, after)
  claim is_settled(lookouts, after, missing, row)
}

// The squares that the walker can get to in this leap.
pub spec fn Countdown.stretch(self, stance: Stance) -> [Square] {
  @lookouts.all.get(@lookouts.numbers.get(stance) else 0)?.stretch else []
}

// With a piece on the stretch, the count is what it would be without that piece.
proof fn fetching_is_free(countdown: Countdown, stance: Stance, missing: [Piece], piece: Piece) {
  require countdown.covers(stance, missing)
  require missing.first_where(it => countdown.stretch(stance).has(it.square)) == piece

  spec rest = without(missing, piece.square)
  claim countdown.covers(stance, rest) and rest.size < missing.size
  claim countdown.count(stance, rest) == countdown.count(stance, missing)

  spec number = countdown.lookouts.numbers[stance]
  prove is_settled(countdown.lookouts.all, countdown.counts, missing, countdown.counts[missing])
  prove follows_rule(
    countdown.counts,
    missing,
    countdown.counts[missing],
    countdown.lookouts.all[number],
    number,
  )
}

pub spec fn Countdown.can_finish(self, stance: Stance, missing: [Piece]) -> Bool {
  missing.is_empty() and any square in @stretch(stance) {
    are_together(@lookouts.plan, Pair { juno: square, otis: stance.watcher })
  }
}

// With no piece on the stretch, the leap either wins, or is followed by the best that can follow
// it.
pub proof fn leap_ends(countdown: Countdown, stance: Stance, missing: [Piece]) {
  require countdown.covers(stance, missing)
  require every piece in missing { not countdown.stretch(stance).has(piece.square) }

  spec count = countdown.count(stance, missing)
  claim every square in countdown.stretch(stance) {
    next = Stance { walker: stance.watcher, watcher: square }
    countdown.covers(next, missing) and count <= 1 + countdown.count(next, missing)
  }

  claim if countdown.can_finish(stance, missing) {
    count == 0
  } else {
    any square in countdown.stretch(stance) {
      count == 1 + countdown.count(Stance { walker: stance.watcher, watcher: square }, missing)
    }
  }

  spec number = countdown.lookouts.numbers[stance]
  spec lookout = countdown.lookouts.all[number]
  prove is_settled(countdown.lookouts.all, countdown.counts, missing, countdown.counts[missing])
  prove follows_rule(countdown.counts, missing, countdown.counts[missing], lookout, number)
  prove countdown.can_finish(stance, missing) == (missing.is_empty() and lookout.can_meet)
  prove every i in 0..lookout.stretch.size {
    countdown.count(Stance { walker: stance.watcher, watcher: lookout.stretch[i] }, missing)
      == entry(countdown.counts[missing], lookout.handovers[i])
  }
}

// Having less to find never costs more, and what's on the stretch is as good as found.
pub proof fn less_is_no_worse(countdown: Countdown, stance: Stance, more: [Piece], less: [Piece]) {
  require countdown.covers(stance, more) and countdown.covers(stance, less)
  require every piece in less {
    more.has(piece) or countdown.stretch(stance).has(piece.square)
  }

  claim countdown.count(stance, less) <= countdown.count(stance, more)
  decreases (countdown.count(stance, more), more.size + less.size)

  if more.first_where(it => countdown.stretch(stance).has(it.square)) is some(piece) {
    fetching_is_free(countdown, stance, more, piece)
    less_is_no_worse(countdown, stance, without(more, piece.square), less)
  } else if less.first_where(it => countdown.stretch(stance).has(it.square)) is some(piece) {
    fetching_is_free(countdown, stance, less, piece)
    less_is_no_worse(countdown, stance, more, without(less, piece.square))
  } else {
    leap_ends(countdown, stance, more)
    leap_ends(countdown, stance, less)
    prove if less.size > 0 { more.has(less[0]) }
    prove every square in countdown.stretch(stance) {
      if countdown.count(stance, more)
          == 1 + countdown.count(Stance { walker: stance.watcher, watcher: square }, more) {
        countdown.count(stance, less) <= countdown.count(stance, more)
      }
    } by {
      less_is_no_worse(countdown, Stance { walker: stance.watcher, watcher: square }, more, less)
    }
  }
}

// Handing over at once saves at most the leap that it costs.
pub proof fn handover_costs_a_leap(countdown: Countdown, stance: Stance, missing: [Piece]) {
  require countdown.covers(stance, missing)
  claim countdown.covers(stance.handed_over(), missing)
  claim countdown.count(stance, missing) <= 1 + countdown.count(stance.handed_over(), missing)
  decreases missing.size

  if missing.first_where(it => countdown.stretch(stance).has(it.square)) is some(piece) {
    fetching_is_free(countdown, stance, missing, piece)
    handover_costs_a_leap(countdown, stance, without(missing, piece.square))
    less_is_no_worse(countdown, stance.handed_over(), missing, without(missing, piece.square))
  } else {
    leap_ends(countdown, stance, missing)
  }
}

// No step leads to a position that the table lacks.
pub proof fn steps_are_known(
  countdown: Countdown,
  before: Pair,
  missing: [Piece],
  who: Who,
  direction: Direction,
) {
  require countdown.knows(before, missing)
    and is_allowed(countdown.lookouts.plan, before, who, direction)
  require every piece in missing { not before.has(piece.square) }

  spec after = before.stepped(who, direction)
  claim countdown.knows(after, missing.filter(piece => not after.has(piece.square)))

  step_keeps_lookout(countdown.lookouts, before, who, direction)
  prove is_settled(countdown.lookouts.all, countdown.counts, missing, countdown.counts[missing])
  if missing.first_where(piece => piece.square == after.square(who)) is some(found) {
    filter_same(
      missing,
      piece => not after.has(piece.square),
      piece => piece.square != found.square,
    )
  } else {
    filter_all(missing, piece => not after.has(piece.square))
  }
}
