// Slow, plain searches, for tests to compare the real ones with. Each has to stay apart from the
// code that it checks.
import ./game { Game }
import ./grid { Direction }
import ./pair { Pair, Who, are_side_by_side, refusal }
import ./plan { Plan }
import ./school { Piece }

// The fewest leaps to each position. This keeps trying every step from every position, until
// nothing gets any cheaper.
pub fn positions_by_brute_force(plan: Plan, start: Pair) -> Map<Pair, Int> {
  var costs = Map<(Pair, Who?), Int>(), has_changed = true
  costs[(start, none)] = 0
  while has_changed {
    has_changed = false
    for (pair, last_walker), leaps in copy costs {
      for who in Who.all {
        for direction in Direction.all {
          if refusal(plan, pair, who, direction) is not none { continue }
          cost = if last_walker == who { leaps } else { leaps + 1 }
          key = (pair.stepped(who, direction), some(who))
          if cost < (costs.get(key) else cost + 1) {
            costs[key] = cost
            has_changed = true
          }
        }
      }
    }
  }

  var fewest = Map<Pair, Int>()
  for (pair, _), leaps in costs { fewest[pair] = min(leaps, fewest.get(pair) else leaps) }
  fewest
}

data Position { pair: Pair, missing: List<Piece>, stepped_last: Who? }

// The fewest leaps to a win. This tries every step from every position, and the free ones first.
pub fn fewest_leaps_by_brute_force(game: Game) -> Int {
  (plan, now) = (game.school.plan, game.now)
  var queue = Deque<(Position, Int)>(), tried = Set<Position>()
  queue.push_back((Position { pair: now.pair, missing: now.missing, stepped_last: now.leaper }, 0))
  while queue.pop_front() is some((here, leaps)) {
    if here.missing.is_empty() and are_side_by_side(plan, here.pair) { return leaps }
    if tried.has(here) { continue }
    tried.add(here)
    for who in Who.all {
      for direction in Direction.all {
        if refusal(plan, here.pair, who, direction) is not none { continue }
        pair = here.pair.stepped(who, direction)
        missing = here.missing.filter(piece => not pair.has(piece.square))
        there = Position { pair, missing, stepped_last: who }
        if here.stepped_last == who {
          queue.push_front((there, leaps))
        } else {
          queue.push_back((there, leaps + 1))
        }
      }
    }
  }

  panic("every game can be won")
}
