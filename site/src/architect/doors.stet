// Joins the rooms up with doors and windows.
import random { Rng }
import ../rules/grid { Direction, Square }
import ../rules/plan { Plan }
import ./interiors
import ./layout { Lot }

// The wall between two rooms, which runs along one side of some squares of the first.
data Border { first: Int, second: Int, side: Direction, squares: List<Square> }

pub data Door { first: Int, second: Int, side: Direction, square: Square }

// Gives each room one route to every other, and returns the doors. Walls with no door often get a
// window, from which to watch some other door, or to glimpse what's still to be found.
pub fn connect(edit plan: Plan, lots: [Lot], edit rng: Rng) -> List<Door> {
  var borders = borders_of(lots), doors = List<Door>()
  rng.shuffle(edit borders)

  // Rooms that are already joined share a group.
  var groups = List.filled_by(lots.size, index => index)
  for border in borders {
    (kept, merged) = (groups[border.first], groups[border.second])
    if kept != merged and rng.choice(door_sites(lots, border)) is some(site) {
      groups = groups.map(group => if group == merged { kept } else { group })
      doors.push(hang_door(edit plan, lots, border, site, edit rng))
    } else if rng.chance(0.7) {
      glaze(edit plan, lots, border, rng.below(max(1, border.squares.size - 1)), 2)
    }
  }

  doors
}

pub fn prop_open(edit plan: Plan, door: Door) { plan.set_barrier(door.square, door.side, :doorway) }

fn borders_of(lots: [Lot]) -> List<Border> {
  var borders = List<Border>()
  for first, lot in lots {
    for second, other in lots {
      if first == second { continue }
      for side in [Direction.east, Direction.south] {
        squares = lot.room.squares().filter(square => other.room.has(square.next(side)))
        if squares.size >= 2 { borders.push(Border { first, second, side, squares }) }
      }
    }
  }

  borders
}

// A pupil can't step aside straight after a door, since the wall would hide them. So a door needs
// two squares of floor on each side.
fn approach(square: Square, side: Direction) -> [Square; 4] {
  [square.next(side.opposite()), square, square.next(side), square.next(side).next(side)]
}

fn is_open_in_either_room(lots: [Lot], border: Border, square: Square) -> Bool {
  interiors.is_open_floor(lots[border.first], square)
    or interiors.is_open_floor(lots[border.second], square)
}

fn door_sites(lots: [Lot], border: Border) -> List<Int> {
  List.filled_by(border.squares.size, site => site).filter(site => {
    approach(border.squares[site], border.side)
      .all(square => is_open_in_either_room(lots, border, square))
  })
}

// The lab's doors stand open, so that the first thing to learn is how to walk.
fn hang_door(edit plan: Plan, lots: [Lot], border: Border, site: Int, edit rng: Rng) -> Door {
  square = border.squares[site]
  is_open = lots[border.first].room.kind == :lab or lots[border.second].room.kind == :lab
  plan.set_barrier(square, border.side, if is_open { :doorway } else { :swing_door })
  clear_approach(edit plan, square, border.side)
  if not is_open {
    gap = rng.below(2)
    has_room_after = site < border.squares.size / 2
    glaze(edit plan, lots, border, if has_room_after { site + 1 + gap } else { site - 2 - gap }, 2)
  }

  Door { first: border.first, second: border.second, side: border.side, square }
}

fn clear_approach(edit plan: Plan, square: Square, side: Direction) {
  for near in approach(square, side) { plan.edit_tile(near).furniture = none }
  plan.set_barrier(square, side.opposite(), :open)
  plan.set_barrier(square.next(side), side, :open)
}

// Windows go only where the floor is level, and never into a store.
fn glaze(edit plan: Plan, lots: [Lot], border: Border, from: Int, panes: Int) {
  for site in max(from, 0)..min(from + panes, border.squares.size) {
    (here, there) = (border.squares[site], border.squares[site].next(border.side))
    is_private =
      interiors.is_store(lots[border.first], here) or interiors.is_store(lots[border.second], there)
    if plan.tile(here).floor == 0 and plan.tile(there).floor == 0 and not is_private {
      plan.set_barrier(here, border.side, :window)
    }
  }
}
