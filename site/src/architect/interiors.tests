import random
import ../rules/pair { Pair }
import ../rules/plan { Tile }
import ../rules/room { Room }
import ../rules/search { Search }

type Width = Int where 5 <= it <= 7

fn furnished(kind: Kind, width: Width, seed: u32) -> Plan {
  var plan = Plan(width, wing_depth, Tile {}), rng = random.new(seed)
  furnish(
    edit plan,
    Lot { room: Room { kind, left: 0, top: 0, width, depth: wing_depth } },
    edit rng,
  )
  plan
}

// How many of the free squares a pupil can get to, from just inside the room.
fn reached(plan: Plan) -> Int {
  visits = Search(plan, Pair { juno: Square { x: 0, y: 0 }, otis: Square { x: 1, y: 0 } }).visits
  Set.of(visits.flat_map(visit => [visit.pair.juno, visit.pair.otis])).size
}

test "with a friend on the balcony, a pupil can walk the whole maze" {
  plan = furnished(:library, each(5, 6, 7), each(1, 2, 3, 4))
  expect reached(plan) == plan.squares().count(square => plan.is_free(square))
}

test "without the stairs, most of the maze is out of reach" {
  var plan = furnished(:library, 7, each(1, 2, 3, 4))
  plan.set_barrier(Square { x: 0, y: 1 }, :south, :wall)
  (open_floor, maze) = (13, 18)
  expect reached(plan) < open_floor + maze / 2
}

test "a pupil can get into a store while their friend watches through its window" {
  plan = furnished(each(:maths, :history, :canteen, :music), each(5, 6, 7), each(1, 2, 3, 4))
  expect reached(plan) == plan.squares().count(square => plan.is_free(square))
}
