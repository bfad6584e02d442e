// Everywhere that one pupil can walk while their friend stands still.
import ./grid { Direction, Square }
import ./pair { Pair, Who, refusal }
import ./plan { Plan }

// Each square has the last step of a shortest way to it.
pub type Range { pub readonly who: Who, last_steps: Map<Square, Direction> }

pub fn Range.new(plan: Plan, start: Pair, who: Who) -> Range {
  var last_steps = Map<Square, Direction>(), queue = Deque<Pair>()
  queue.push_back(start)
  while queue.pop_front() is some(pair) {
    for direction in Direction.all {
      square = pair.square(who).next(direction)
      if square == start.square(who) or last_steps.has(square) { continue }
      if refusal(plan, pair, who, direction) is not none { continue }
      last_steps[square] = direction
      queue.push_back(pair.stepped(who, direction))
    }
  }

  Range { who, last_steps }
}

pub fn Range.nowhere(who: Who) -> Range { Range { who, last_steps: Map() } }

// The pupil's own square doesn't count.
pub fn Range.has(self, square: Square) -> Bool { @last_steps.has(square) }

// This is empty if the square is out of range.
pub fn Range.steps_to(self, goal: Square) -> List<Direction> {
  var steps = List<Direction>(), square = goal
  while @last_steps.get(square) is some(direction) {
    steps.push(direction)
    square = square.next(direction.opposite())
  }

  steps.reversed()
}
