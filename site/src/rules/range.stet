// Everywhere that one pupil can walk while their friend stands still.
import ./stretch { can_step, is_closed, is_stretch, is_joined }
import ./grid { Direction, Square }
import ./pair { Pair, Who, is_allowed, is_safe, refusal }
import ./plan { Plan }

// Each square has the last step of a shortest way to it.
pub type Range { pub readonly who: Who, last_steps: Map<Square, Direction> }

pub fn Range.new(plan: Plan, start: Pair, who: Who) -> Range {
  require plan.has(start.juno) and plan.has(start.otis)
  claim result.who == who and is_sound(plan, start, result) and is_complete(plan, start, result)
  claim is_ordered(start, result)

  var range = Range.nowhere(who), queue: List<Pair> = [start], next: Size = 0
  while next < queue.size {
    invariant range.who == who and is_sound(plan, start, range) and lists(start, range, queue)
    invariant next <= queue.size and is_ordered(start, range)
    invariant every i in 0..next { is_explored(plan, start, range, queue[i].square(who)) }

    pair = copy queue[next]
    for tried, direction in Direction.all {
      invariant range.who == who and is_sound(plan, start, range) and lists(start, range, queue)
      invariant next < queue.size and queue[next] == pair and is_ordered(start, range)
      invariant every i in 0..next { is_explored(plan, start, range, queue[i].square(who)) }
      invariant every earlier in Direction.all[..tried] {
        is_tried(plan, start, range, pair.square(who), earlier)
      }

      square = pair.square(who).next(direction)
      if square == start.square(who) or range.has(square) { continue }
      if refusal(plan, pair, who, direction) is not none { continue }
      range.last_steps[square] = direction
      queue.push(pair.stepped(who, direction))
    }

    next += 1
  }

  prove every square, _ in range.last_steps { is_explored(plan, start, range, square) }
  prove is_explored(plan, start, range, start.square(who))
  range
}

pub fn Range.nowhere(who: Who) -> Range { Range { who, last_steps: Map() } }

// The pupil's own square doesn't count.
pub fn Range.has(self, square: Square) -> Bool { @last_steps.has(square) }

// The pupil's own square and then the rest of their range, with the nearest first.
pub fn stretch_of(plan: Plan, start: Pair, who: Who) -> List<Square> {
  proved require is_safe(plan, start)
  claim is_stretch(plan, start.square(who.friend()), result) and result[0] == start.square(who)
  claim every square in result[1..] { Range(plan, start, who).has(square) }

  range = Range(plan, start, who)
  stretch = [start.square(who)] + range.last_steps.keys()
  spec watcher = start.square(who.friend())
  prove every square: Square { stretch.has(square) == is_reached(start, range, square) }
  prove every square: Square {
    every direction: Direction {
      can_step(plan, watcher, square, direction)
        == is_allowed(plan, placed(start, who, square), who, direction)
    }
  }

  prove is_closed(plan, watcher, stretch)
  prove every i in 1..stretch.size { is_joined(plan, watcher, stretch, i) } by {
    spec direction = range.last_steps[stretch[i]]
    prove stretch[..i].has(stretch[i].next(direction.opposite()))
    prove can_step(plan, watcher, stretch[i].next(direction.opposite()), direction)
  }

  stretch
}

// This is empty if the square is out of range.
pub fn Range.steps_to(self, goal: Square) -> List<Direction> {
  @trail_to(goal)[1..].map(square => @last_steps[square])
}

// The squares on the way, beginning with the pupil's own.
pub fn Range.trail_to(self, goal: Square) -> List<Square> {
  claim is_trail(self, result, goal) and not @has(result[0])

  var trail: List<Square> = [goal]
  while @last_steps.get(trail[0]) is some(direction) {
    trail.insert(0, trail[0].next(direction.opposite()))
  }

  trail
}

// Each of the steps is allowed in its turn, and they take the pupil along the trail.
pub spec fn is_walk(
  plan: Plan,
  start: Pair,
  who: Who,
  steps: [Direction],
  trail: [Square],
) -> Bool {
  trail.size == steps.size + 1 and trail[0] == start.square(who) and every i in 0..steps.size {
    is_allowed(plan, placed(start, who, trail[i]), who, steps[i])
      and trail[i].next(steps[i]) == trail[i + 1]
  }
}

// Every dot keeps its promise: the steps to it are all allowed, and end on it.
pub proof fn dots_can_be_walked_to(plan: Plan, start: Pair, who: Who, goal: Square) {
  spec range = Range(plan, start, who)

  require plan.has(start.juno) and plan.has(start.otis) and range.has(goal)

  claim is_walk(plan, start, who, range.steps_to(goal), range.trail_to(goal))
  claim range.trail_to(goal).last() == goal
}

// No dot is left out: wherever a walk ends has one, unless it's where the walk began.
pub proof fn walks_end_on_dots(
  plan: Plan,
  start: Pair,
  who: Who,
  steps: [Direction],
  trail: [Square],
) {
  require plan.has(start.juno) and plan.has(start.otis) and is_walk(plan, start, who, steps, trail)

  spec end = trail[steps.size]
  claim Range(plan, start, who).has(end) == (end != start.square(who))

  if steps.size > 0 {
    walks_end_on_dots(plan, start, who, steps[..steps.size - 1], trail[..steps.size])
  }
}

pub spec fn placed(pair: Pair, who: Who, square: Square) -> Pair {
  if who == :juno { Pair { ..pair, juno: square } } else { Pair { ..pair, otis: square } }
}

spec fn is_reached(start: Pair, range: Range, square: Square) -> Bool {
  square == start.square(range.who) or range.has(square)
}

// The queue has a position for each square that's been reached, and no others.
spec fn lists(start: Pair, range: Range, queue: [Pair]) -> Bool {
  queue.size > 0
    and queue[0] == start
    and every pair in queue {
      pair == placed(start, range.who, pair.square(range.who))
        and is_reached(start, range, pair.square(range.who))
    }
    and every square, _ in range.last_steps { queue.has(placed(start, range.who, square)) }
}

// Each last step is an allowed one, from a square that's been reached.
spec fn is_sound(plan: Plan, start: Pair, range: Range) -> Bool {
  not range.has(start.square(range.who)) and every square, direction in range.last_steps {
    from = square.next(direction.opposite())
    plan.has(square)
      and is_reached(start, range, from)
      and is_allowed(plan, placed(start, range.who, from), range.who, direction)
  }
}

// Each square is reached from one that was found before it.
spec fn is_ordered(start: Pair, range: Range) -> Bool {
  squares = range.last_steps.keys()
  every i, square in squares {
    from = square.next(range.last_steps[square].opposite())
    from == start.square(range.who) or squares[..i].has(from)
  }
}

// No allowed step leads out of the range.
spec fn is_complete(plan: Plan, start: Pair, range: Range) -> Bool {
  every square: Square {
    if is_reached(start, range, square) { is_explored(plan, start, range, square) }
  }
}

spec fn is_explored(plan: Plan, start: Pair, range: Range, square: Square) -> Bool {
  every direction: Direction { is_tried(plan, start, range, square, direction) }
}

spec fn is_tried(
  plan: Plan,
  start: Pair,
  range: Range,
  from: Square,
  direction: Direction,
) -> Bool {
  not is_allowed(plan, placed(start, range.who, from), range.who, direction)
    or is_reached(start, range, from.next(direction))
}

// Each square's last step comes from the one before it.
spec fn is_trail(range: Range, trail: [Square], goal: Square) -> Bool {
  trail.size > 0 and trail[trail.size - 1] == goal and every i in 1..trail.size {
    range.last_steps.get(trail[i]) is some(direction)
      and trail[i - 1] == trail[i].next(direction.opposite())
  }
}
