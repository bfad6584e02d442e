// A school that's ready to play: a building, a place to start, and equipment to find.
import ./atlas { mappable_squares }
import ./countdown { Countdown }
import ./grid { Square }
import ./lookouts { Stance }
import ./pair { Pair, Who, are_side_by_side, are_together, is_safe }
import ./plan { Plan }
import ./room { Room }
import ./search { Search, is_route }

pub table Equipment | title: Str {
  prism             | "Prism"
  lens              | "Lens"
  battery           | "Battery"
  magnet            | "Magnet"
  bulb              | "Flash bulb"
}

pub data Piece { equipment: Equipment, square: Square }

// The route is the evidence that the pupils can get to the piece.
pub data Cache { piece: Piece, route: List<Pair> }

pub type School {
  pub readonly plan: Plan,
  pub readonly rooms: List<Room>,
  // The squares that the map's figure counts. Screens can hide a few others for good.
  pub readonly mappable: List<Square>,
  pub readonly start: Pair,
  pub readonly caches: List<Cache>,
  // The evidence that the pupils can get to stand side by side.
  pub readonly reunion: List<Pair>,
  pub readonly countdown: Countdown,
}
  claim is_safe(@plan, @start)
  // Allowed steps lead from the start to every piece of equipment.
  claim every cache in @caches { can_get(@plan, @start, cache) }
  // Only a step picks a piece up, so none may lie where a pupil starts.
  claim every cache in @caches { not @start.has(cache.piece.square) }
  claim is_route(@plan, @reunion) and @reunion[0] == @start
  claim are_together(@plan, @reunion[@reunion.size - 1])
  claim identical(@countdown.lookouts.plan, @plan) and @countdown.knows(@start, @pieces())

spec fn can_get(plan: Plan, start: Pair, cache: Cache) -> Bool {
  opaque
  is_route(plan, cache.route)
    and cache.route[0] == start
    and cache.route[cache.route.size - 1].has(cache.piece.square)
}

// Leaves each piece of equipment on its square. It's none if the pupils couldn't start where the
// search did or would start on a piece, or if the search never reached one of the squares, or never
// brought the pupils together.
pub fn School.of(search: Search, rooms: [Room], pieces: [Piece]) -> School? {
  claim if result is some(school) { school.pieces() == pieces }

  start = search.visits[0].pair
  if not start.can_stand_in(search.plan) { return none }
  if pieces.any(piece => start.has(piece.square)) { return none }
  meeting = try search.visits.find_where(visit => are_side_by_side(search.plan, visit.pair))

  var caches = List<Cache>()
  for i, piece in pieces {
    invariant caches.map(cache => cache.piece) == pieces[..i]
    invariant every cache in caches { can_get(search.plan, start, cache) }

    index = try search.visits.find_where(visit => visit.pair.has(piece.square))
    cache = Cache { piece, route: search.route_to(index) }
    prove can_get(search.plan, start, cache)
    caches.push(cache)
  }

  reunion = search.route_to(meeting)
  mappable = mappable_squares(search, rooms.flat_map(room => room.squares()))
  countdown = Countdown(search.plan, start, pieces)
  School { plan: search.plan, rooms, mappable, start, caches, reunion, countdown }
}

// The fewest leaps that can win from the start, whichever pupil goes first.
pub fn School.par(self) -> Int {
  if @caches.is_empty() and are_side_by_side(@plan, @start) { return 0 }
  1 + min(
    @countdown.leaps_after(Stance.of(@start, :juno), @pieces()),
    @countdown.leaps_after(Stance.of(@start, :otis), @pieces()),
  )
}

pub fn School.pieces(self) -> List<Piece> { @caches.map(cache => cache.piece) }

pub fn School.room_at(self, square: Square) -> Room? {
  @rooms.first_where(room => room.has(square))
}
