// Where the two pupils stand, and the rule for taking a step.
import ./grid { Direction, Square }
import ./plan { Plan, balcony_height, stair_rise }
import ./sight { can_see, has_line_of_sight }

pub table Who | title: Str {
  juno        | "Juno"
  otis        | "Otis"
}

pub fn Who.friend(self) -> Who {
  claim result != self

  if self == :juno { :otis } else { :juno }
}

pub data Pair { juno: Square, otis: Square }

pub fn Pair.square(self, who: Who) -> Square {
  if who == :juno { @juno } else { @otis }
}

pub fn Pair.has(self, square: Square) -> Bool { @juno == square or @otis == square }

pub fn Pair.stepped(self, who: Who, direction: Direction) -> Pair {
  claim result.square(who) == @square(who).next(direction)
  claim result.square(who.friend()) == @square(who.friend())

  match who {
    :juno => Pair { ..self, juno: @juno.next(direction) }
    :otis => Pair { ..self, otis: @otis.next(direction) }
  }
}

// Whether a pupil with their own eyes could walk this way: there's no barrier or furniture, and no
// more than a stair to climb.
pub fn has_way(plan: Plan, from: Square, direction: Direction) -> Bool {
  claim result == is_open_way(plan, from, direction)

  // Nobody walks through anything but a door, or off the edge of a balcony.
  claim if result {
    plan.barrier(from, direction) is :open | :doorway | :swing_door
  }

  claim if result {
    plan.tile(from).floor - plan.tile(from.next(direction)).floor < balcony_height
  }

  to = from.next(direction)
  plan.barrier(from, direction).is_passable
    and plan.is_free(to)
    and (plan.tile(to).floor - plan.tile(from).floor).abs() <= stair_rise
}

pub type Refusal = blocked | friend_in_way | out_of_sight | game_over

// Why this step can't be taken, or none if it can.
pub fn refusal(plan: Plan, pair: Pair, who: Who, direction: Direction) -> Refusal? {
  claim (result is none) == is_allowed(plan, pair, who, direction)

  // The players are told the true reason.
  claim result != :game_over
  claim (result == :blocked) == not is_open_way(plan, pair.square(who), direction)
  claim (result == :friend_in_way)
    == (result != :blocked and pair.square(who).next(direction) == pair.square(who.friend()))

  (from, friend) = (pair.square(who), pair.square(who.friend()))
  to = from.next(direction)
  if not has_way(plan, from, direction) { return :blocked }
  if to == friend { return :friend_in_way }
  if not can_see(plan, friend, to) or not can_see(plan, friend, from) { return :out_of_sight }
  none
}

pub fn Pair.can_stand_in(self, plan: Plan) -> Bool {
  claim result == is_safe(plan, self)

  @juno != @otis and plan.is_free(@juno) and plan.is_free(@otis) and can_see(plan, @juno, @otis)
}

// The pupils are next to each other, with nothing in between.
pub fn are_side_by_side(plan: Plan, pair: Pair) -> Bool {
  claim result == are_together(plan, pair)

  pair.juno.direction_to(pair.otis) is some(direction) and has_way(plan, pair.juno, direction)
}

// The README's words for a way. It names the barriers and the heights itself, so that a slip in
// `has_way` or in the table of barriers can't change both.
pub spec fn is_open_way(plan: Plan, from: Square, direction: Direction) -> Bool {
  (here, there) = (plan.tile(from), plan.tile(from.next(direction)))
  plan.has(from.next(direction))
    and there.furniture is none
    and plan.barrier(from, direction) is :open | :doorway | :swing_door
    and here.floor - stair_rise <= there.floor <= here.floor + stair_rise
}

// The brief's rule. A step goes to a vacant square next door, and is allowed exactly when the
// friend has a clear line of sight to both of its squares.
pub spec fn is_allowed(plan: Plan, pair: Pair, who: Who, direction: Direction) -> Bool {
  (from, friend) = (pair.square(who), pair.square(who.friend()))
  to = from.next(direction)
  is_open_way(plan, from, direction)
    and to != friend
    and has_line_of_sight(plan, friend, from)
    and has_line_of_sight(plan, friend, to)
}

// One pupil could walk straight onto the other's square, if it were vacant.
pub spec fn are_together(plan: Plan, pair: Pair) -> Bool {
  any direction: Direction {
    pair.otis.x - pair.juno.x == direction.dx
      and pair.otis.y - pair.juno.y == direction.dy
      and is_open_way(plan, pair.juno, direction)
  }
}

// Each pupil has a square of their own inside the building, and they can see each other.
pub spec fn is_safe(plan: Plan, pair: Pair) -> Bool {
  pair.juno != pair.otis
    and plan.has(pair.juno)
    and plan.is_free(pair.juno)
    and plan.has(pair.otis)
    and plan.is_free(pair.otis)
    and has_line_of_sight(plan, pair.juno, pair.otis)
    and has_line_of_sight(plan, pair.otis, pair.juno)
}

// No step strands the pupils. They stay in sight of each other, and it can always be walked back.
pub proof fn no_step_strands(plan: Plan, pair: Pair, who: Who, direction: Direction) {
  require is_safe(plan, pair) and is_allowed(plan, pair, who, direction)
  claim is_safe(plan, pair.stepped(who, direction))
  claim is_allowed(plan, pair.stepped(who, direction), who, direction.opposite())
  claim pair.stepped(who, direction).stepped(who, direction.opposite()) == pair
}
