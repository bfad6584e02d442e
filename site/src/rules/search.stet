// A search of the pair's positions. In one leap, a pupil may walk as far as their friend can see.
// The search finds each position by the fewest leaps.
import ./grid { Direction, Square }
import ./pair { Pair, Who, is_allowed, refusal }
import ./plan { Plan }

// A position that's one step from an earlier visit, its parent.
pub data Visit { pair: Pair, parent: Size, leaps: Int }

// The visits are in order of their leaps. The first is the start.
pub type Search { pub readonly plan: Plan, pub readonly visits: List<Visit> }
  claim is_tree(@plan, @visits)

pub fn Search.new(plan: Plan, start: Pair) -> Search {
  claim result.plan == plan and result.visits[0].pair == start

  var visits: List<Visit> = [Visit { pair: start, parent: 0, leaps: 0 }]
  var seen = Set<Int>(), next: Size = 0
  while next < visits.size {
    add_leap(plan, edit visits, edit seen, next, :juno)
    add_leap(plan, edit visits, edit seen, next, :otis)
    next += 1
  }

  Search { plan, visits }
}

// The positions that lead from the start to a visit, a step at a time.
pub fn Search.route_to(self, index: Size) -> List<Pair> {
  proved require index < @visits.size
  claim is_route(@plan, result) and result[0] == @visits[0].pair
  claim result[result.size - 1] == @visits[index].pair

  var route: List<Pair> = [@visits[index].pair], at = index
  while at > 0 {
    invariant at < @visits.size and is_route(@plan, route) and route[0] == @visits[at].pair
    invariant route[route.size - 1] == @visits[index].pair

    at = @visits[at].parent
    route.insert(0, @visits[at].pair)
  }

  route
}

// Every square that either pupil gets to.
pub fn Search.squares_reached(self) -> Set<Square> {
  claim every square: Square {
    result.has(square) == any visit in @visits { visit.pair.has(square) }
  }

  var squares = Set<Square>()
  for visit in @visits {
    squares.add(visit.pair.juno)
    squares.add(visit.pair.otis)
  }

  squares
}

// Adds every position that `walker` can reach from a visit while the friend stands still. The end
// of the list serves as the queue.
fn add_leap(plan: Plan, edit visits: List<Visit>, edit seen: Set<Int>, origin: Size, walker: Who) {
  proved require is_tree(plan, visits) and origin < visits.size
  claim is_tree(plan, visits) and visits[0] == (old visits)[0] and visits.size >= (old visits).size

  key = key_of(plan, visits[origin].pair, walker)
  if seen.has(key) { return }
  seen.add(key)

  leaps = visits[origin].leaps + 1
  var from = origin, next = visits.size
  loop {
    add_steps(plan, edit visits, edit seen, from, walker, leaps)
    if next >= visits.size { return }
    from = next
    next += 1
  }
}

fn add_steps(
  plan: Plan,
  edit visits: List<Visit>,
  edit seen: Set<Int>,
  parent: Size,
  walker: Who,
  leaps: Int,
) {
  proved require is_tree(plan, visits) and parent < visits.size
  claim is_tree(plan, visits) and visits[0] == (old visits)[0] and visits.size >= (old visits).size

  before = copy visits[parent].pair
  for direction in Direction.all {
    invariant is_tree(plan, visits) and visits[0] == (old visits)[0]
    invariant visits.size >= (old visits).size and visits[parent].pair == before

    pair = before.stepped(walker, direction)
    if not plan.has(pair.square(walker)) { continue }
    key = key_of(plan, pair, walker)
    if seen.has(key) or refusal(plan, before, walker, direction) is not none { continue }
    seen.add(key)
    visits.push(Visit { pair, parent, leaps })
  }
}

fn key_of(plan: Plan, pair: Pair, walker: Who) -> Int {
  (plan.index(pair.juno) * plan.width * plan.height + plan.index(pair.otis)) * 2 + Int(walker)
}

// Each position is one allowed step from the one before it.
pub spec fn is_route(plan: Plan, route: [Pair]) -> Bool {
  route.size > 0 and every i in 1..route.size { is_step(plan, route[i - 1], route[i]) }
}

pub spec fn is_step(plan: Plan, before: Pair, after: Pair) -> Bool {
  any who: Who {
    any direction: Direction {
      is_allowed(plan, before, who, direction) and after == before.stepped(who, direction)
    }
  }
}

spec fn is_tree(plan: Plan, visits: [Visit]) -> Bool {
  visits.size > 0 and every i in 1..visits.size {
    visits[i].parent < i and is_step(plan, visits[visits[i].parent].pair, visits[i].pair)
  }
}
