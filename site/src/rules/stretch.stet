// A stretch is all the squares that a pupil can walk among while their friend watches from one
// place. This is what the proofs know of one.
import ./grid { Direction, Square }
import ./pair { Pair, is_allowed, is_safe, no_step_strands }
import ./plan { Plan }

pub spec fn is_stretch(plan: Plan, watcher: Square, stretch: [Square]) -> Bool {
  opaque
  stretch.size > 0
    and is_safe(plan, Pair { juno: stretch[0], otis: watcher })
    and is_closed(plan, watcher, stretch)
    and every i in 1..stretch.size { is_joined(plan, watcher, stretch, i) }
}

pub spec fn can_step(plan: Plan, watcher: Square, from: Square, direction: Direction) -> Bool {
  opaque
  is_allowed(plan, Pair { juno: from, otis: watcher }, :juno, direction)
}

// No step leads off the stretch.
pub spec fn is_closed(plan: Plan, watcher: Square, stretch: [Square]) -> Bool {
  every square in stretch {
    every direction: Direction {
      if can_step(plan, watcher, square, direction) { stretch.has(square.next(direction)) }
    }
  }
}

// A step leads to this square from an earlier one.
pub spec fn is_joined(plan: Plan, watcher: Square, stretch: [Square], i: Int) -> Bool {
  opaque
  0 <= i < stretch.size and any earlier in 0..i {
    any direction: Direction {
      can_step(plan, watcher, stretch[earlier], direction)
        and is_next(stretch[earlier], direction, stretch[i])
    }
  }
}

spec fn is_next(from: Square, direction: Direction, to: Square) -> Bool {
  to.x == from.x + direction.dx and to.y == from.y + direction.dy
}

// Two stretches that share a square are the same, and the pupils can stand anywhere on one.
pub proof fn stretches_agree(
  plan: Plan,
  watcher: Square,
  a: [Square],
  b: [Square],
  shared: Square,
) {
  require is_stretch(plan, watcher, a) and is_stretch(plan, watcher, b)
  require a.has(shared) and b.has(shared)
  claim every square: Square { a.has(square) == b.has(square) }
  claim is_safe(plan, Pair { juno: shared, otis: watcher })

  prove every i in 0..a.size {
    b.has(a[i]) == b.has(a[0]) and is_safe(plan, Pair { juno: a[i], otis: watcher })
  } by {
    goes_with_first(plan, watcher, a, b, i)
  }

  // The same goes the other way round.
  prove every i in 0..b.size { a.has(b[i]) == a.has(b[0]) } by {
    goes_with_first(plan, watcher, b, a, i)
  }
}

// Steps can be walked back, so a closed list has all of a stretch or none of it.
proof fn goes_with_first(plan: Plan, watcher: Square, stretch: [Square], closed: [Square], i: Int) {
  require is_stretch(plan, watcher, stretch)
    and is_closed(plan, watcher, closed)
    and 0 <= i < stretch.size
  claim closed.has(stretch[i]) == closed.has(stretch[0])
    and is_safe(plan, Pair { juno: stretch[i], otis: watcher })
  decreases i

  if i == 0 { return }
  prove is_joined(plan, watcher, stretch, i)
  prove every earlier in 0..i {
    every direction: Direction {
      if can_step(plan, watcher, stretch[earlier], direction)
          and is_next(stretch[earlier], direction, stretch[i]) {
        closed.has(stretch[i]) == closed.has(stretch[0])
          and is_safe(plan, Pair { juno: stretch[i], otis: watcher })
      }
    }
  } by {
    goes_with_first(plan, watcher, stretch, closed, earlier)
    no_step_strands(plan, Pair { juno: stretch[earlier], otis: watcher }, :juno, direction)
  }
}
