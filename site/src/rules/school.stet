// A school that's ready to play: a building, a place to start, and equipment to find.
import ./grid { Square }
import ./pair { Pair, is_safe }
import ./plan { Plan }
import ./room { Room }
import ./search { Search, is_route }

pub table Equipment | title: Str {
  prism             | "Prism"
  lens              | "Lens"
  battery           | "Battery"
  magnet            | "Magnet"
  bulb              | "Flash bulb"
}

pub data Piece { equipment: Equipment, square: Square }

// The route is the evidence that the pupils can get to the piece.
pub data Cache { piece: Piece, route: List<Pair> }

pub type School {
  pub readonly plan: Plan,
  pub readonly rooms: List<Room>,
  pub readonly start: Pair,
  pub readonly caches: List<Cache>,
}
  claim is_safe(@plan, @start)
  // Allowed steps lead from the start to every piece of equipment.
  claim every cache in @caches { can_get(@plan, @start, cache) }

spec fn can_get(plan: Plan, start: Pair, cache: Cache) -> Bool {
  is_route(plan, cache.route)
    and cache.route[0] == start
    and cache.route[cache.route.size - 1].has(cache.piece.square)
}

// Leaves each piece of equipment on its square. It's none if the pupils couldn't
// start where the search did, or if the search never reached one of the squares.
pub fn School.of(search: Search, rooms: [Room], pieces: [Piece]) -> School? {
  claim if result is some(school) { school.pieces() == pieces }

  start = search.visits[0].pair
  if not start.can_stand_in(search.plan) { return none }

  var caches = List<Cache>()
  for i, piece in pieces {
    invariant caches.map(cache => cache.piece) == pieces[..i]
    invariant every cache in caches { can_get(search.plan, start, cache) }

    index = try search.visits.find_where(visit => visit.pair.has(piece.square))
    cache = Cache { piece, route: search.route_to(index) }
    prove can_get(search.plan, start, cache)
    caches.push(cache)
  }

  School { plan: search.plan, rooms, start, caches }
}

pub fn School.pieces(self) -> List<Piece> { @caches.map(cache => cache.piece) }

pub fn School.room_at(self, square: Square) -> Room? {
  @rooms.first_where(room => room.has(square))
}
