// The pair's positions, grouped by where a leap can go. A lookout is a square to watch from, along
// with one stretch of floor that the friend can walk while they're watched from there.
import ./grid { Square }
import ./pair { Pair, Who, are_side_by_side }
import ./plan { Plan }
import ./range { Range }

// A position during a leap. The rules treat the pupils alike, so it doesn't say which is which.
pub data Stance { walker: Square, watcher: Square }

pub fn Stance.of(pair: Pair, walker: Who) -> Stance {
  Stance { walker: pair.square(walker), watcher: pair.square(walker.friend()) }
}

pub fn Stance.handed_over(self) -> Stance { Stance { walker: @watcher, watcher: @walker } }

pub fn Stance.pair(self) -> Pair { Pair { juno: @walker, otis: @watcher } }

pub data Lookout {
  floor: Set<Square>,
  // The numbers of the lookouts that the next leap can have, one for each square of the floor.
  handovers: List<Size>,
  // The walker can get to the watcher's side.
  can_meet: Bool,
}

pub type Lookouts { pub readonly all: List<Lookout>, numbers: Map<Stance, Size> }

// Finds every lookout that the pupils can get to.
pub fn Lookouts.new(plan: Plan, start: Pair) -> Lookouts {
  var groups = List<List<Stance>>(), numbers = Map<Stance, Size>(), next: Size = 0
  add_group(plan, edit groups, edit numbers, Stance.of(start, :juno))
  while next < groups.size {
    for stance in copy groups[next] {
      add_group(plan, edit groups, edit numbers, stance.handed_over())
    }

    next += 1
  }

  all = groups.map(group => Lookout {
    floor: Set.of(group.map(stance => stance.walker)),
    handovers: group.map(stance => numbers[stance.handed_over()]),
    can_meet: group.any(stance => are_side_by_side(plan, stance.pair())),
  })

  Lookouts { all, numbers }
}

pub fn Lookouts.number_of(self, stance: Stance) -> Size { @numbers[stance] }

// Gives the next number to all the stances that a leap can reach from this one, unless they have
// one.
fn add_group(
  plan: Plan,
  edit groups: List<List<Stance>>,
  edit numbers: Map<Stance, Size>,
  first: Stance,
) {
  if numbers.has(first) { return }
  floor = [first.walker] + Range(plan, first.pair(), :juno).squares()
  group = floor.map(walker => Stance { walker, watcher: first.watcher })
  for stance in group { numbers[stance] = groups.size }
  groups.push(group)
}
