// Designs a school from a number. The same number and scale always give the same school.
import random { Rng }
import ../rules/grid { Square }
import ../rules/pair { Pair }
import ../rules/plan { Plan }
import ../rules/room { Room }
import ../rules/school { Equipment, Piece, School }
import ../rules/search { Search }
import ./doors { Door }
import ./interiors
import ./layout { Lot, Scale }

// For each square that a pupil can get to, the fewest leaps that it takes. They're in the order in
// which the search came to them.
type Reach = Map<Square, Int>

pub fn design(scale: Scale, number: Int) -> School {
  var rng = random.stream(number, Int(scale))
  loop {
    if draft(scale, edit rng) is some(school) { return school }
  }
}

// A draft begins with its doors shut, and props one open each time that the search finds a room
// that the pupils can't get into. It's thrown away if that doesn't help.
fn draft(scale: Scale, edit rng: Rng) -> School? {
  lots = layout.lay_out(scale, edit rng)
  rooms = lots.map(lot => lot.room)
  var plan = layout.build_shell(scale, lots)
  for lot in lots { interiors.furnish(edit plan, lot, edit rng) }
  hung = doors.connect(edit plan, lots, edit rng)

  loop {
    search = Search(plan, starting_pair(lots))
    reach = reach_of(search)
    is_open = rooms.map(room => is_explorable(plan, room, reach))
    if is_open.all(it => it) {
      return School.of(search, rooms, hiding_places(scale, rooms, reach, edit rng))
    }

    doors.prop_open(edit plan, try sticking_door(plan, hung, is_open))
  }
}

// Juno is by the machine, and Otis is across the lab from her.
fn starting_pair(lots: [Lot]) -> Pair {
  lab = lots.first_where(lot => lot.room.kind == :lab) else panic("every school has a lab")
  Pair { juno: lab.square(1, 4), otis: lab.square(1, 2) }
}

fn reach_of(search: Search) -> Reach {
  var reach = Reach()
  for visit in search.visits {
    _ = reach.get_or_insert(visit.pair.juno, visit.leaps)
    _ = reach.get_or_insert(visit.pair.otis, visit.leaps)
  }

  reach
}

fn is_explorable(plan: Plan, room: Room, reach: Reach) -> Bool {
  free = room.squares().filter(square => plan.is_free(square))
  4 * free.count(square => reach.has(square)) >= 3 * free.size
}

// A swing door between a room that can be explored and one that can't.
fn sticking_door(plan: Plan, hung: [Door], is_open: [Bool]) -> Door? {
  hung.first_where(door => {
    is_open[door.first] != is_open[door.second]
      and plan.barrier(door.square, door.side) == :swing_door
  })
}

// Each piece goes in a room of its own, on the square that the search came to last. Rooms with
// balconies get one first, and then those that take the most leaps.
fn hiding_places(scale: Scale, rooms: [Room], reach: Reach, edit rng: Rng) -> List<Piece> {
  found_in_order = reach.keys()
  var spots = List<(Bool, Int, Square)>()
  for room in rooms {
    if room.kind is :lab | :corridor { continue }
    square = found_in_order.last_where(square => room.has(square)) else continue
    spots.push((room.kind.has_balcony(), reach[square], square))
  }

  spots.sort_by(((has_balcony, leaps, _)) => (not has_balcony, -leaps))
  equipment = rng.sample(Equipment.all[..scale.pieces], scale.pieces)
  List.filled_by(scale.pieces, i => Piece { equipment: equipment[i], square: spots[i].2 })
}
