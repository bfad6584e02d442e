import random
import ../architect/architect
import ../architect/layout { Scale }
import ./search { Search }
import ./sketches { Feature, at, plan_with, sketch }

test "a pupil's range stops where the friend's sight does" {
  rooms = """
    . . . . .
    - - d - -
    . . . . .

    . . . . .
    """
  plan = sketch(rooms)
  range = Range(plan, Pair { juno: at(2, 1), otis: at(2, 0) }, :juno)
  expect plan.squares().filter(square => range.has(square)) == [at(1, 2), at(2, 2), at(3, 2)]
  expect range.steps_to(at(3, 2)) == [:south, :east]
  expect range.steps_to(at(3, 1)).is_empty() and range.steps_to(at(0, 0)).is_empty()
}

// The plain way: find everywhere that's one step away, then two, and so on.
fn fewest_steps(plan: Plan, start: Pair, who: Who) -> Map<Square, Int> {
  var fewest = Map<Square, Int>(), frontier: List<Pair> = [start], steps = 0
  while not frontier.is_empty() {
    for pair in frontier { fewest[pair.square(who)] = steps }
    further = frontier.flat_map(pair => {
      Direction.all
        .filter(direction => refusal(plan, pair, who, direction) is none)
        .map(direction => pair.stepped(who, direction))
    })

    frontier = Set.of(further).filter(pair => not fewest.has(pair.square(who))).into_list()
    steps += 1
  }

  fewest
}

fn expect_shortest_ways(plan: Plan, start: Pair, who: Who) {
  (range, fewest) = (Range(plan, start, who), fewest_steps(plan, start, who))
  for goal in plan.squares() {
    steps = range.steps_to(goal)
    expect steps.size == (fewest.get(goal) else 0) and range.has(goal) == not steps.is_empty()

    var pair = start
    for direction in steps {
      expect refusal(plan, pair, who, direction) is none
      pair = pair.stepped(who, direction)
    }

    if range.has(goal) { expect pair.square(who) == goal }
  }
}

test "the way to each dot is a shortest one" (features: List<Feature>, who: Who) {
  expect_shortest_ways(plan_with(features), Pair { juno: at(1, 1), otis: at(2, 1) }, who)
}

test "the ways are shortest all over a real school" {
  set_time_limit(120s)
  school = architect.design(each(Scale.small, Scale.medium, Scale.large), 2)
  var rng = random.new(0)
  for visit in rng.sample(Search(school.plan, school.start).visits, 100) {
    for who in Who.all { expect_shortest_ways(school.plan, visit.pair, who) }
  }
}
