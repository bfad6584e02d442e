import ../rules/pair { Pair }
import ../rules/sketches { at, sketch }

const row = sketch(". . .")

fn juno_at(x: Int) -> Scene {
  Scene {
    pair: Pair { juno: at(x, 0), otis: at(0, 0) },
    juno_facing: :east,
    otis_facing: :south,
    missing: [],
  }
}

test "the leader looks ahead, and the friend turns their head to watch" {
  stage = Stage.of(row, juno_at(2), :juno)
  expect stage.juno.yaw == 0.0
    and stage.otis.yaw == 0.0
    and stage.otis.body.is_near(pi / 2.0, 0.001)
  expect Stage.of(row, juno_at(2), none).juno.yaw.is_near(pi, 0.001)
}

test "the actors come to rest within a second" {
  var stage = Stage.of(row, juno_at(1), none)
  goal = Stage.of(row, juno_at(2), :juno)
  for _ in 0..60 { stage.approach(goal, 1.0 / 60.0) }
  expect stage == goal
}
