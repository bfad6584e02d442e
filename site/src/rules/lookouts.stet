// The pair's positions, grouped by where a leap can go. A lookout is a square to watch from, along
// with one stretch of squares that the friend can walk while they're watched from there.
import ./stretch { can_step, stretches_agree, is_stretch }
import ./grid { Direction, Square }
import ./pair { Pair, Who, are_side_by_side, are_together, is_allowed, is_safe }
import ./plan { Plan }
import ./range { stretch_of }

// A position during a leap. The rules treat the pupils alike, so it doesn't say which is which.
pub data Stance { walker: Square, watcher: Square }

pub fn Stance.of(pair: Pair, walker: Who) -> Stance {
  Stance { walker: pair.square(walker), watcher: pair.square(walker.friend()) }
}

pub fn Stance.handed_over(self) -> Stance { Stance { walker: @watcher, watcher: @walker } }
pub fn Stance.pair(self) -> Pair { Pair { juno: @walker, otis: @watcher } }

pub data Lookout {
  watcher: Square,
  stretch: List<Square>,
  // The numbers of the lookouts that the next leap can have, one for each square of the stretch.
  handovers: List<Size> = [],
  // The walker can get to the watcher's side.
  can_meet: Bool = false,
}

pub type Lookouts {
  pub readonly plan: Plan,
  pub readonly all: List<Lookout>,
  pub readonly numbers: Map<Stance, Size>,
}
  claim are_numbered(@plan, @all, @numbers)
  claim every lookout in @all { is_linked(@plan, lookout, @numbers) }

// Finds every lookout that the pupils can get to.
pub fn Lookouts.new(plan: Plan, start: Pair) -> Lookouts {
  proved require is_safe(plan, start)
  claim identical(result.plan, plan) and result.numbers.has(Stance.of(start, :juno))

  var all = List<Lookout>(), numbers = Map<Stance, Size>(), next: Size = 0
  add_lookout(plan, edit all, edit numbers, Stance.of(start, :juno))
  while next < all.size {
    // Every lookout is whole from when it's added, and those before `next` are linked too.
    invariant are_numbered(plan, all, numbers) and numbers.has(Stance.of(start, :juno))
    invariant next <= all.size and every i in 0..next { is_linked(plan, all[i], numbers) }

    link(plan, edit all, edit numbers, next)
    next += 1
  }

  Lookouts { plan, all, numbers }
}

// Works out what can follow a leap from this lookout, and adds any lookouts that are new.
fn link(plan: Plan, edit all: List<Lookout>, edit numbers: Map<Stance, Size>, number: Size) {
  proved require are_numbered(plan, all, numbers) and number < all.size
  claim are_numbered(plan, all, numbers) and keeps(old numbers, numbers)
  claim all.size >= (old all).size and every i in 0..number { all[i] == (old all)[i] }
  claim is_linked(plan, all[number], numbers)

  (watcher, stretch) = (copy all[number].watcher, copy all[number].stretch)
  var handovers = List<Size>()
  for done, square in stretch {
    invariant are_numbered(plan, all, numbers) and keeps(old numbers, numbers)
    invariant all.size >= (old all).size and every i in 0..=number { all[i] == (old all)[i] }
    invariant handovers.size == done and every i in 0..done {
      numbers.get(Stance { walker: watcher, watcher: stretch[i] }) == handovers[i]
    }

    proof stretches_agree(plan, watcher, stretch, stretch, square)
    handovers.push(add_lookout(plan, edit all, edit numbers, Stance {
      walker: watcher,
      watcher: square,
    }))
  }

  can_meet = stretch.any(square => are_side_by_side(plan, Pair { juno: square, otis: watcher }))
  all[number] = Lookout { watcher, stretch, handovers, can_meet }
}

// Returns the number of the stance's lookout, which is added if it's new.
fn add_lookout(
  plan: Plan,
  edit all: List<Lookout>,
  edit numbers: Map<Stance, Size>,
  first: Stance,
) -> ignorable Size {
  proved require are_numbered(plan, all, numbers) and is_safe(plan, first.pair())
  claim are_numbered(plan, all, numbers) and keeps(old numbers, numbers)
  claim all.size >= (old all).size and every i in 0..(old all).size { all[i] == (old all)[i] }
  claim numbers.get(first) == result

  if numbers.get(first) is some(known) { return known }
  (number, watcher, stretch) = (all.size, first.watcher, stretch_of(plan, first.pair(), :juno))
  prove every walker in stretch { not numbers.has(Stance { walker, watcher }) } by {
    is_all_new(plan, all, numbers, first, stretch, walker)
  }

  give_number(edit numbers, watcher, stretch, number)
  prove keeps(old numbers, numbers)
  prove is_stretch(plan, watcher, stretch)
  prove every lookout in all { is_stretch(plan, lookout.watcher, lookout.stretch) }
  all.push(Lookout { watcher, stretch })
  prove every i in 0..number { all[i] == (old all)[i] }
  prove every lookout in all { is_stretch(plan, lookout.watcher, lookout.stretch) }
  number
}

fn give_number(edit numbers: Map<Stance, Size>, watcher: Square, stretch: [Square], number: Size) {
  claim every walker in stretch { numbers.get(Stance { walker, watcher }) == number }
  claim every stance: Stance {
    (stance.watcher == watcher and stretch.has(stance.walker))
      or numbers.get(stance) == (old numbers).get(stance)
  }

  for walker in stretch { numbers[Stance { walker, watcher }] = number }
}

proof fn is_all_new(
  plan: Plan,
  all: [Lookout],
  numbers: Map<Stance, Size>,
  first: Stance,
  stretch: [Square],
  walker: Square,
) {
  require are_numbered(plan, all, numbers) and not numbers.has(first)
  require is_stretch(plan, first.watcher, stretch)
    and stretch.has(first.walker)
    and stretch.has(walker)
  claim not numbers.has(Stance { walker, watcher: first.watcher })

  if numbers.get(Stance { walker, watcher: first.watcher }) is some(other) {
    stretches_agree(plan, first.watcher, stretch, all[other].stretch, walker)
    prove all[other].stretch.has(first.walker)
  }
}

// A stance has a lookout's number exactly when it's on that lookout's stretch.
spec fn are_numbered(plan: Plan, all: [Lookout], numbers: Map<Stance, Size>) -> Bool {
  (every stance, number in numbers {
    number < all.size
      and all[number].watcher == stance.watcher
      and all[number].stretch.has(stance.walker)
  })
    and every number, lookout in all {
      is_stretch(plan, lookout.watcher, lookout.stretch) and every walker in lookout.stretch {
        numbers.get(Stance { walker, watcher: lookout.watcher }) == number
      }
    }
}

pub spec fn is_linked(plan: Plan, lookout: Lookout, numbers: Map<Stance, Size>) -> Bool {
  lookout.handovers.size == lookout.stretch.size
    and (every i, square in lookout.stretch {
      numbers.get(Stance { walker: lookout.watcher, watcher: square }) == lookout.handovers[i]
    })
    and lookout.can_meet == any square in lookout.stretch {
      are_together(plan, Pair { juno: square, otis: lookout.watcher })
    }
}

spec fn keeps(before: Map<Stance, Size>, after: Map<Stance, Size>) -> Bool {
  every stance, number in before { after.get(stance) == number }
}

// What a lookout's record says of each stance that has its number.
pub proof fn lookout_of(lookouts: Lookouts, stance: Stance) {
  require lookouts.numbers.has(stance)

  spec number = lookouts.numbers[stance]
  claim number < lookouts.all.size

  spec lookout = lookouts.all[number]
  claim lookout.watcher == stance.watcher and lookout.stretch.has(stance.walker)
  claim is_stretch(lookouts.plan, stance.watcher, lookout.stretch)
    and is_safe(lookouts.plan, stance.pair())
  claim every walker in lookout.stretch {
    lookouts.numbers.get(Stance { ..stance, walker }) == number
  }

  claim lookouts.numbers.get(stance.handed_over()) is some(next) and lookout.handovers.has(next)
  claim is_linked(lookouts.plan, lookout, lookouts.numbers)

  stretches_agree(lookouts.plan, stance.watcher, lookout.stretch, lookout.stretch, stance.walker)
}

// No step leaves the lookouts, or changes the one that its leap is watched from.
pub proof fn step_keeps_lookout(lookouts: Lookouts, pair: Pair, who: Who, direction: Direction) {
  require lookouts.numbers.has(Stance.of(pair, who))
    and is_allowed(lookouts.plan, pair, who, direction)

  spec after = pair.stepped(who, direction)
  claim lookouts.numbers.get(Stance.of(after, who)) == lookouts.numbers.get(Stance.of(pair, who))
  claim lookouts.numbers.has(Stance.of(after, who.friend()))

  lookout_of(lookouts, Stance.of(pair, who))
  prove can_step(lookouts.plan, pair.square(who.friend()), pair.square(who), direction)
  prove lookouts.all[lookouts.numbers[Stance.of(pair, who)]].stretch.has(after.square(who))
  lookout_of(lookouts, Stance.of(after, who))
}

// Whichever square a stretch is worked out from, it's the lookout's.
pub proof fn lookout_has_stretch(
  lookouts: Lookouts,
  plan: Plan,
  stance: Stance,
  stretch: [Square],
) {
  require lookouts.numbers.has(stance) and identical(plan, lookouts.plan)
  require is_stretch(plan, stance.watcher, stretch) and stretch[0] == stance.walker
  claim every square: Square {
    stretch.has(square) == lookouts.all[lookouts.numbers[stance]].stretch.has(square)
  }

  spec lookout = lookouts.all[lookouts.numbers[stance]]
  prove lookout.watcher == stance.watcher and lookout.stretch.has(stance.walker)
  prove is_stretch(lookouts.plan, lookout.watcher, lookout.stretch)
  stretches_agree(lookouts.plan, lookout.watcher, stretch, lookout.stretch, stance.walker)
}
