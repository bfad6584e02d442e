import random
import ../architect/architect
import ../architect/layout { Scale }
import ../rules/game { Scene }
import ../rules/pair { Pair }
import ../rules/range { Range }
import ../rules/search { Search }
import ../rules/sight
import ../rules/sketches { at, unfurnished }
import ../scene/probing

// A school that's ready to be looked at.
data Model { game: Game, cells: List<Cell> }

fn model_of(scale: Scale, number: Int) -> Model {
  school = architect.design(scale, number)
  Model { cells: scenery.build(school), game: Game(school) }
}

// Otis walks, and Juno watches him.
fn stage_for(model: Model, pair: Pair) -> Stage {
  Stage.of(model.game.school.plan, Scene { ..model.game.now, pair }, :otis)
}

data Sighting { spots_showing: Int, is_painted: Bool, is_ghosted: Bool }

// What Juno's eyes show of Otis. Each spot is so far to the right of his feet, and so far up.
fn look(model: Model, stage: Stage, spots: [(F64, F64)]) -> Sighting {
  (camera, feet) = (stage.juno.camera(600.0, 340.0), Frame(stage.otis.position, stage.juno.yaw))
  pixels = spots
    .filter_map(((right, up)) => camera.project(feet.point(right, 0.0, up))?.0)
    .filter(pixel => not camera.misses([pixel]))
  signs = Signs { range: Range.nowhere(:otis), refused: none, hinted: none }

  var shows_otis = List.filled(pixels.size, false), is_painted = false, is_ghosted = false
  far_to_near(camera, model.game, model.cells, stage, :juno, signs, layer => {
    if layer is :friend(_) { is_painted = true }
    if layer is :ghost(_) { is_ghosted = true }
    if layer is :shell(faces) | :thing(faces) | :friend(faces) {
      for i, is_covered in probing.covered(camera, faces, pixels) {
        if is_covered { shows_otis[i] = layer is :friend(_) }
      }
    }
  })

  Sighting { spots_showing: shows_otis.count(it => it), is_painted, is_ghosted }
}

const head = [-18.0, -9.0, 0.0, 9.0, 18.0].flat_map(x => [105.0, 125.0, 140.0].map(z => (x, z)))

test "wherever the pupils can get to, the watcher's view shows the friend" {
  set_time_limit(120s)
  model = model_of(each(Scale.small, Scale.medium, Scale.large), 1)
  school = model.game.school
  pairs = Set.of(Search(school.plan, school.start).visits.map(visit => visit.pair))

  var plain = 0
  for pair in pairs {
    sighting = look(model, stage_for(model, pair), head)
    expect sighting.is_painted and (sighting.is_ghosted or sighting.spots_showing >= head.size / 5)
    if not sighting.is_ghosted { plain += 1 }
  }

  // The ghost is a last resort, and mustn't stand in for a view that's gone wrong.
  expect plain > pairs.size * 3 / 4
}

test "a friend who's in sight, but behind a doorpost or the end of a screen, is ghosted in" {
  (scale, number, pair) = each(
    (Scale.small, 2, Pair { juno: at(9, 7), otis: at(13, 3) }),
    (Scale.small, 10, Pair { juno: at(14, 7), otis: at(10, 3) }),
    (Scale.medium, 1, Pair { juno: at(24, 5), otis: at(12, 4) }),
  )
  model = model_of(scale, number)
  expect sight.can_see(model.game.school.plan, pair.juno, pair.otis)
  expect look(model, stage_for(model, pair), head)
    == Sighting { spots_showing: 0, is_painted: true, is_ghosted: true }
}

test "a friend who's out of sight is hidden in the view too" {
  set_time_limit(120s)
  model = model_of(each(Scale.small, Scale.medium, Scale.large), 1)
  (plan, building) = (model.game.school.plan, unfurnished(model.game.school.plan))
  free = plan.squares().filter(square => plan.is_free(square))
  pairs = free
    .flat_map(juno => free.map(otis => Pair { juno, otis }))
    .filter(pair => { not sight.can_see(plan, pair.juno, pair.otis) })

  // Few pairs are hidden by furniture alone, so those are all tried.
  behind_furniture = pairs.filter(pair => sight.can_see(building, pair.juno, pair.otis))
  behind_walls = pairs.filter(pair => {
    culling.steps_between(pair.juno, pair.otis) <= 8
      and not sight.can_see(building, pair.juno, pair.otis)
  })

  expect not behind_furniture.is_empty()

  // A line that only grazes an edge is blocked, so it's enough that one of these is hidden.
  around_eyes = [(-2.0, 123.0), (2.0, 123.0), (-2.0, 127.0), (2.0, 127.0)]
  var rng = random.new(0)
  for pair in behind_furniture + rng.sample(behind_walls, 4000) {
    var stage = stage_for(model, pair)
    stage.juno.lean = 0.0
    expect look(model, stage, around_eyes).spots_showing < around_eyes.size
  }
}

test "a friend who's out of sight behind the machine's corner isn't in plain view" {
  (model, pair) = (model_of(:small, 1), Pair { juno: at(7, 14), otis: at(9, 12) })
  expect not sight.can_see(model.game.school.plan, pair.juno, pair.otis)
  expect look(model, stage_for(model, pair), head).spots_showing < head.size * 2 / 3
}
