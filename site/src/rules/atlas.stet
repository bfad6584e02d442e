// The map that the pupils draw as they go. It has every indoor square that either of them has seen.
import ./grid { Direction, Square }
import ./pair { Pair }
import ./plan { Plan }
import ./room { Room }
import ./search { Search }
import ./sight { can_see, has_line_of_sight }

pub type Atlas { seen: Set<Square>, viewpoints: Set<Square> }

pub fn Atlas.new(plan: Plan, start: Pair) -> Atlas {
  claim is_true_map(plan, result)
  claim every square: Square { result.viewpoints.has(square) == start.has(square) }

  var atlas = Atlas { seen: Set(), viewpoints: Set() }
  atlas.survey(plan, start)
  atlas
}

pub fn Atlas.has(self, square: Square) -> Bool { @seen.has(square) }

pub fn Atlas.has_found(self, room: Room) -> Bool { room.squares().any(square => @has(square)) }

// How many of these squares are on the map, in hundredths, rounded down.
pub fn Atlas.percent_of(self, squares: [Square]) -> Int {
  spec found = squares.count(square => @has(square))
  claim (result == 100) == every square in squares { @has(square) }
  claim if squares.size > 0 {
    result * squares.size <= 100 * found < (result + 1) * squares.size
  }

  if squares.is_empty() { return 100 }
  100 * squares.count(square => @has(square)) / squares.size
}

// Those of the indoor squares that would get onto the map, if the pupils went everywhere that the
// search did.
pub fn mappable_squares(search: Search, indoors: [Square]) -> List<Square> {
  claim every square: Square {
    result.has(square) == (indoors.has(square) and can_be_mapped(search, square))
  }

  finished = Atlas.drawn_from(search.plan, search.squares_reached())
  prove every square: Square { finished.has(square) == can_be_mapped(search, square) }
  indoors.filter(square => finished.has(square))
}

// A survey from each viewpoint would be slow, so this stops at the first that sees a square.
fn Atlas.drawn_from(plan: Plan, viewpoints: Set<Square>) -> Atlas {
  claim is_true_map(plan, result) and identical(result.viewpoints, viewpoints)

  in_sight = plan.squares().filter(square => is_in_sight(plan, viewpoints, square))
  var atlas = Atlas { seen: Set(), viewpoints }
  atlas.note_all(plan, in_sight)
  atlas
}

// Most squares are viewpoints themselves, and need no line to be tried.
fn is_in_sight(plan: Plan, viewpoints: Set<Square>, square: Square) -> Bool {
  claim result == any from in viewpoints { has_line_of_sight(plan, from, square) }

  viewpoints.has(square) or viewpoints.any(from => can_see(plan, from, square))
}

pub fn Atlas.survey(edit self, plan: Plan, pair: Pair) {
  claim every square in old @seen { @seen.has(square) }
  claim every square: Square {
    @viewpoints.has(square) == ((old @viewpoints).has(square) or pair.has(square))
  }

  claim if is_true_map(plan, old self) { is_true_map(plan, self) }

  @look_from(plan, pair.juno)
  @look_from(plan, pair.otis)
}

fn Atlas.look_from(edit self, plan: Plan, viewpoint: Square) {
  claim every square in old @seen { @seen.has(square) }
  claim every square: Square {
    @viewpoints.has(square) == ((old @viewpoints).has(square) or square == viewpoint)
  }

  claim if is_true_map(plan, old self) { is_true_map(plan, self) }

  if @viewpoints.has(viewpoint) { return }
  spec before = @seen
  @viewpoints.add(viewpoint)
  @note_all(plan, sight.squares_in_sight(plan, viewpoint))
  prove every square: Square {
    @seen.has(square) == (before.has(square) or is_mapped_from(plan, viewpoint, square))
  }
}

fn Atlas.note_all(edit self, plan: Plan, in_sight: [Square]) {
  claim every square: Square {
    @seen.has(square)
      == ((old @seen).has(square) or any sighted in in_sight { reveals(plan, sighted, square) })
  }

  claim identical(@viewpoints, old @viewpoints)

  for sighted in in_sight { @note(plan, sighted) }
}

// No line of sight gets to the middle of a cupboard, so furniture is mapped from the floor beside
// it.
fn Atlas.note(edit self, plan: Plan, square: Square) {
  claim every other: Square {
    @seen.has(other) == ((old @seen).has(other) or reveals(plan, square, other))
  }

  claim identical(@viewpoints, old @viewpoints)

  if plan.tile(square).furniture == :lawn { return }
  @seen.add(square)
  if not plan.is_free(square) { return }
  for side in Direction.all {
    beside = square.next(side)
    if plan.barrier(square, side) == :open and not plan.is_free(beside) { @seen.add(beside) }
  }
}

// A sight of the first square puts the second on the map.
spec fn reveals(plan: Plan, sighted: Square, square: Square) -> Bool {
  opaque
  (square == sighted and plan.tile(sighted).furniture != :lawn)
    or (plan.is_free(sighted) and not plan.is_free(square) and any side: Direction {
      (square.x - sighted.x, square.y - sighted.y) == (side.dx, side.dy)
        and plan.barrier(sighted, side) == :open
    })
}

spec fn is_mapped_from(plan: Plan, viewpoint: Square, square: Square) -> Bool {
  opaque
  any sighted in plan.squares() {
    has_line_of_sight(plan, viewpoint, sighted) and reveals(plan, sighted, square)
  }
}

// The map has just what its viewpoints show.
spec fn is_true_map(plan: Plan, atlas: Atlas) -> Bool {
  every square: Square {
    atlas.seen.has(square)
      == any viewpoint in atlas.viewpoints { is_mapped_from(plan, viewpoint, square) }
  }
}

pub spec fn can_be_mapped(search: Search, square: Square) -> Bool {
  any visit in search.visits {
    is_mapped_from(search.plan, visit.pair.juno, square)
      or is_mapped_from(search.plan, visit.pair.otis, square)
  }
}
