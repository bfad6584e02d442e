// The pupils as they're shown. The rules move a pupil a whole square at once, and an actor catches
// up over the next few frames.
import math { pi }
import ../rules/game { Scene }
import ../rules/pair { Who }
import ../rules/plan { Plan }
import ../rules/sight { eye_height }
import ./camera { Camera }
import ./space { Point, square_size, turn_between }

// The body faces one way, and the head, which carries the camera, may be turned another. The
// camera leans ahead of the square's middle, or back from it if `lean` is negative.
pub data Actor { position: Point, body: F64, yaw: F64, pitch: F64, zoom: F64, lean: F64 }

// From the back of a square, a wall doesn't fill the view, and a friend next door fits in it.
const lean_back = -55.0
const lean_over_railing = 45.0

pub data Stage { juno: Actor, otis: Actor }

pub fn Stage.actor(self, who: Who) -> Actor {
  if who == :juno { @juno } else { @otis }
}

// How the actors should end up. The leader looks where they're going, and anyone else watches their
// friend.
pub fn Stage.of(plan: Plan, scene: Scene, leader: Who?) -> Stage {
  Stage {
    juno: pose(plan, scene, :juno, leader == :juno),
    otis: pose(plan, scene, :otis, leader == :otis),
  }
}

fn pose(plan: Plan, scene: Scene, who: Who, is_leading: Bool) -> Actor {
  position = feet(plan, scene, who)
  body = space.angle_of(scene.facing(who))
  if is_leading {
    return Actor { position, body, yaw: body, pitch: -0.14, zoom: 1.0, lean: lean_back }
  }

  gap = feet(plan, scene, who.friend()) - position
  lean = if gap.z < -F64(eye_height) { lean_over_railing } else { lean_back }
  to_chest = gap.z - 35.0
  Actor {
    position,
    body,
    yaw: gap.angle(),
    pitch: to_chest.atan2(gap.ground_length() - lean),
    zoom: (gap.length() / (4.0 * square_size)).clamp(1.0, 2.2),
    lean,
  }
}

fn feet(plan: Plan, scene: Scene, who: Who) -> Point {
  square = scene.pair.square(who)
  space.middle_of(square, plan.tile(square).floor)
}

// A turn of a pupil's head that a player is making by hand.
pub data Glance { who: Who, yaw: F64 = 0.0, pitch: F64 = 0.0 }

pub fn Stage.glancing(take self, glance: Glance) -> Stage {
  edit actor = if glance.who == :juno { @juno } else { @otis }
  actor.yaw += glance.yaw
  actor.pitch = (actor.pitch + glance.pitch).clamp(-1.2, 1.2)
  self
}

// Moves the actors on by so many seconds. They get to the goal exactly, within about a second.
pub fn Stage.approach(edit self, goal: Stage, seconds: F64) {
  @juno.approach(goal.juno, seconds)
  @otis.approach(goal.otis, seconds)
}

fn Actor.approach(edit self, goal: Actor, seconds: F64) {
  (brisk, gentle) = (1.0 - (-12.0 * seconds).exp(), 1.0 - (-9.0 * seconds).exp())
  gap = goal.position - @position
  @position = if gap.length() < 0.5 { goal.position } else { @position + gap * brisk }
  @body = ease(@body, goal.body, turn_between(@body, goal.body), brisk)
  @yaw = ease(@yaw, goal.yaw, turn_between(@yaw, goal.yaw), gentle)
  @pitch = ease(@pitch, goal.pitch, goal.pitch - @pitch, gentle)
  @zoom = ease(@zoom, goal.zoom, goal.zoom - @zoom, gentle)
  @lean = if (goal.lean - @lean).abs() < 0.5 {
    goal.lean
  } else {
    @lean + (goal.lean - @lean) * gentle
  }
}

fn ease(value: F64, goal: F64, gap: F64, share: F64) -> F64 {
  if gap.abs() < 0.002 { goal } else { value + gap * share }
}

// How far the limbs are swung, from -1 to 1. They're still in the middle of a square.
pub fn Actor.stride(self) -> F64 { ((@position.x + @position.y) / square_size * pi).sin() }

pub fn Actor.camera(self, width: F64, height: F64) -> Camera {
  eye = @position.raised(F64(eye_height)) + space.toward(@yaw) * @lean
  Camera(eye, @yaw, @pitch, @zoom, width, height)
}
