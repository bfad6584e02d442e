// For the proofs, a floor is all the squares that a pupil can walk among while their friend watches
// from one place.
import ./grid { Direction, Square }
import ./pair { Pair, is_allowed, is_safe, no_step_strands }
import ./plan { Plan }

pub spec fn is_floor(plan: Plan, watcher: Square, floor: [Square]) -> Bool {
  opaque
  floor.size > 0
    and is_safe(plan, Pair { juno: floor[0], otis: watcher })
    and is_closed(plan, watcher, floor)
    and every i in 1..floor.size { is_joined(plan, watcher, floor, i) }
}

pub spec fn can_step(plan: Plan, watcher: Square, from: Square, direction: Direction) -> Bool {
  opaque
  is_allowed(plan, Pair { juno: from, otis: watcher }, :juno, direction)
}

// No step leads off the floor.
pub spec fn is_closed(plan: Plan, watcher: Square, floor: [Square]) -> Bool {
  every square in floor {
    every direction: Direction {
      if can_step(plan, watcher, square, direction) { floor.has(square.next(direction)) }
    }
  }
}

// A step leads to this square from an earlier one.
pub spec fn is_joined(plan: Plan, watcher: Square, floor: [Square], i: Int) -> Bool {
  opaque
  0 <= i < floor.size and any earlier in 0..i {
    any direction: Direction {
      can_step(plan, watcher, floor[earlier], direction)
        and is_next(floor[earlier], direction, floor[i])
    }
  }
}

spec fn is_next(from: Square, direction: Direction, to: Square) -> Bool {
  to.x == from.x + direction.dx and to.y == from.y + direction.dy
}

// Two floors that share a square are the same, and the pupils can stand anywhere on one.
pub proof fn floors_agree(plan: Plan, watcher: Square, a: [Square], b: [Square], shared: Square) {
  require is_floor(plan, watcher, a) and is_floor(plan, watcher, b)
  require a.has(shared) and b.has(shared)
  claim every square: Square { a.has(square) == b.has(square) }
  claim is_safe(plan, Pair { juno: shared, otis: watcher })

  prove every i in 0..a.size {
    b.has(a[i]) == b.has(a[0]) and is_safe(plan, Pair { juno: a[i], otis: watcher })
  } by {
    goes_with_first(plan, watcher, a, b, i)
  }

  // The same goes the other way round.
  prove every i in 0..b.size { a.has(b[i]) == a.has(b[0]) } by {
    goes_with_first(plan, watcher, b, a, i)
  }
}

// Steps can be walked back, so a closed list has all of a floor or none of it.
proof fn goes_with_first(plan: Plan, watcher: Square, floor: [Square], closed: [Square], i: Int) {
  require is_floor(plan, watcher, floor)
    and is_closed(plan, watcher, closed)
    and 0 <= i < floor.size
  claim closed.has(floor[i]) == closed.has(floor[0])
    and is_safe(plan, Pair { juno: floor[i], otis: watcher })
  decreases i

  if i == 0 { return }
  prove is_joined(plan, watcher, floor, i)
  prove every earlier in 0..i {
    every direction: Direction {
      if can_step(plan, watcher, floor[earlier], direction)
          and is_next(floor[earlier], direction, floor[i]) {
        closed.has(floor[i]) == closed.has(floor[0])
          and is_safe(plan, Pair { juno: floor[i], otis: watcher })
      }
    }
  } by {
    goes_with_first(plan, watcher, floor, closed, earlier)
    no_step_strands(plan, Pair { juno: floor[earlier], otis: watcher }, :juno, direction)
  }
}
