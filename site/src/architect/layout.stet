// Divides a school into rooms. Two wings face each other across a corridor, which is cut into
// lengths, and a strip of lawn runs round the outside.
import random { Rng }
import ../rules/grid { Direction, Square }
import ../rules/plan { Plan, Tile, outdoors }
import ../rules/room { Kind, Room }

pub const wing_depth = 6
const corridor_depth = 2
const corridor_top = 1 + wing_depth
const narrowest = 5
const usual_width = 6
const widest = 7

pub table Scale | title: Str | rooms_in_wing: Size | corridors: Size | balconies: Size
    | pieces: Size {
  small  | "Village school" | 3 | 2 | 1 | 3
  medium | "Town school"    | 4 | 2 | 2 | 4
  large  | "City academy"   | 5 | 3 | 3 | 5
}

// A room and the way round that it's built. A place in it is so many squares `across` from one side
// and so many `back` from the corridor, so that one design suits either wing.
pub data Lot { room: Room, rightward: Direction = :east, backward: Direction = :south }

pub fn Lot.square(self, across: Int, back: Int) -> Square {
  Square {
    x: @room.left + if @rightward == :east { across } else { @room.width - 1 - across },
    y: @room.top + if @backward == :south { back } else { @room.depth - 1 - back },
  }
}

// The lab is always among the lots.
pub fn lay_out(scale: Scale, edit rng: Rng) -> List<Lot> {
  kinds = choose_kinds(scale, edit rng)
  wing(kinds[..scale.rooms_in_wing], :north, edit rng)
    + wing(kinds[scale.rooms_in_wing..], :south, edit rng)
    + corridors(scale, edit rng)
}

fn choose_kinds(scale: Scale, edit rng: Rng) -> List<Kind> {
  tall = Kind.all.filter(kind => kind.has_balcony())
  plain = Kind.all.filter(kind => not kind.has_balcony() and kind is not :lab | :corridor)
  var kinds = rng.sample(tall, scale.balconies)
  kinds.append(rng.sample(plain, 2 * scale.rooms_in_wing - scale.balconies - 1))
  kinds.push(:lab)
  rng.shuffle(edit kinds)
  kinds
}

fn wing(kinds: [Kind], backward: Direction, edit rng: Rng) -> List<Lot> {
  top = if backward == :north { 1 } else { corridor_top + corridor_depth }
  var lots = List<Lot>(), left = 1
  for i, width in widths(kinds.size, edit rng) {
    room = Room { kind: kinds[i], left, top, width, depth: wing_depth }
    lots.push(Lot { room, backward, rightward: if rng.chance(0.5) { :east } else { :west } })
    left += width
  }

  lots
}

// Rooms trade columns, so a wing's length stays the same.
fn widths(count: Size, edit rng: Rng) -> List<Int> {
  var widths: List<Int> = List.filled(count, usual_width)
  for _ in 0..count {
    (giver, taker) = (rng.below(count), rng.below(count))
    if widths[giver] > narrowest and widths[taker] < widest {
      widths[giver] -= 1
      widths[taker] += 1
    }
  }

  widths
}

fn corridors(scale: Scale, edit rng: Rng) -> List<Lot> {
  length = scale.rooms_in_wing * usual_width
  var lots = List<Lot>(), left = 1
  for i in 1..=scale.corridors {
    end = 1 + i * length / scale.corridors + if i < scale.corridors { rng.below(3) - 1 } else { 0 }
    room = Room {
      kind: :corridor,
      left,
      top: corridor_top,
      width: end - left,
      depth: corridor_depth,
    }

    lots.push(Lot { room })
    left = end
  }

  lots
}

// The empty rooms, with no way into any of them yet.
pub fn build_shell(scale: Scale, lots: [Lot]) -> Plan {
  var plan =
    Plan(scale.rooms_in_wing * usual_width + 2, 2 * corridor_top + corridor_depth, outdoors)
  for lot in lots {
    for square in lot.room.squares() { plan.edit_tile(square) = Tile {} }
  }

  for lot in lots { wall_in(edit plan, lot.room) }
  plan
}

fn wall_in(edit plan: Plan, room: Room) {
  for square in room.squares() {
    for side in Direction.all {
      beyond = square.next(side)
      if room.has(beyond) { continue }
      place = if side.dx == 0 { square.x - room.left } else { square.y - room.top }
      has_view = plan.tile(beyond).furniture == :lawn
      plan.set_barrier(square, side, if has_view and place % 3 != 2 { :window } else { :wall })
    }
  }
}
