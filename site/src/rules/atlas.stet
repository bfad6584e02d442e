// The map that the pupils draw as they go. It has every indoor square that either of them has seen.
import ./grid { Direction, Square }
import ./pair { Pair }
import ./plan { Plan }
import ./room { Room }
import ./sight

pub type Atlas { seen: Set<Square>, viewpoints: Set<Square> }

pub fn Atlas.new(plan: Plan, start: Pair) -> Atlas {
  var atlas = Atlas { seen: Set(), viewpoints: Set() }
  atlas.survey(plan, start)
  atlas
}

pub fn Atlas.has(self, square: Square) -> Bool { @seen.has(square) }

pub fn Atlas.has_found(self, room: Room) -> Bool { room.squares().any(square => @has(square)) }

// How much of the floor of these rooms is on the map, rounded down.
pub fn Atlas.percent_of(self, rooms: [Room]) -> Int {
  squares = rooms.flat_map(room => room.squares())
  100 * squares.count(square => @has(square)) / max(1, squares.size)
}

pub fn Atlas.survey(edit self, plan: Plan, pair: Pair) {
  claim every square in old @seen { @seen.has(square) }

  for viewpoint in [pair.juno, pair.otis] {
    if @viewpoints.has(viewpoint) { continue }
    @viewpoints.add(viewpoint)
    for square in sight.squares_in_sight(plan, viewpoint) { @note(plan, square) }
  }
}

// No line of sight gets to the middle of a cupboard, so furniture is mapped from the floor beside
// it.
fn Atlas.note(edit self, plan: Plan, square: Square) {
  claim every known in old @seen { @seen.has(known) }

  if plan.tile(square).furniture == :lawn { return }
  @seen.add(square)
  if not plan.is_free(square) { return }
  for side in Direction.all {
    beside = square.next(side)
    if plan.barrier(square, side) == :open and not plan.is_free(beside) { @seen.add(beside) }
  }
}
