// A pupil, built from boxes. Each wears their own color, and has their friend's in their eyes until
// they're cured.
import ../rules/pair { Who }
import ./color { Color, ink, rgb, white }
import ./floor_marks
import ./palette { color_of }
import ./shapes { Face, Prop, block, panel, sides }
import ./space { Frame, Point }
import ./stage { Actor }

const hip = 48.0
const shoulder = 100.0
const head_size = 44.0
const widest_twist = 1.9

table skin(who: Who) -> Color {
  :juno => rgb(0xb97a52)
  :otis => rgb(0xffd2ae)
}

table hair(who: Who) -> Color {
  :juno => rgb(0x3a2432)
  :otis => rgb(0xc9622e)
}

// The parts are put in order for someone who looks from `eye`.
pub fn model(who: Who, actor: Actor, eye: Point, is_cured: Bool) -> Prop {
  // The shoulders go round with a head that's turned a long way. The arrow keeps the true facing.
  twist = space.turn_between(actor.body, actor.yaw).clamp(-widest_twist, widest_twist)
  body = Frame(actor.position, actor.yaw - twist)
  arrow = floor_marks.pointer(Frame(actor.position, actor.body), color_of(who))
  neck = Frame(actor.position.raised(shoulder), actor.yaw)
  iris = color_of(if is_cured { who } else { who.friend() })
  layers = [legs(body, actor.stride()), trunk(who, body, actor.stride()), head(who, neck, iris)]
  faces = layers.flat_map(parts => shapes.far_to_near(parts, eye).flat_map(part => part.faces))
  shadow = floor_marks.dot(actor.position, 30.0, ink.faded(0.18))
  Prop { anchor: actor.position, faces: [shadow, arrow] + faces }
}

fn part(frame: Frame, take faces: List<Face>) -> Prop { Prop { anchor: frame.origin, faces } }

fn legs(body: Frame, stride: F64) -> List<Prop> {
  [-1.0, 1.0].map(hand => {
    foot = body.moved(hand * 10.0, hand * stride * 16.0, 0.0)
    shoe = block(foot.moved(0.0, 4.0, 0.0), 15.0, 24.0, 9.0, ink)
    part(foot, shoe + block(foot.moved(0.0, 0.0, 9.0), 14.0, 14.0, hip - 9.0, rgb(0x46507a)))
  })
}

fn trunk(who: Who, body: Frame, stride: F64) -> List<Prop> {
  waist = body.moved(0.0, 0.0, hip)
  (chest, _) = sides(waist, 40.0, 24.0)[2]
  jumper = block(waist, 40.0, 24.0, shoulder - hip, color_of(who)) + [
    panel(chest, -9.0, 9.0, 40.0, 52.0, white),
    panel(chest, -3.0, 3.0, 20.0, 48.0, palette.door_red),
  ]

  satchel = waist.moved(0.0, -19.0, 8.0)
  (flap, _) = sides(satchel, 30.0, 14.0)[0]
  bag = block(satchel, 30.0, 14.0, 36.0, palette.dark_wood) + [
    panel(flap, -15.0, 15.0, 18.0, 36.0, palette.wood),
    panel(flap, -3.0, 3.0, 13.0, 22.0, palette.gold),
  ]

  arms = [-1.0, 1.0].map(hand => {
    wrist = waist.moved(hand * 26.0, -hand * stride * 12.0, 0.0)
    sleeve = block(wrist.moved(0.0, 0.0, 10.0), 12.0, 13.0, 40.0, color_of(who).darker(0.12))
    part(wrist, block(wrist, 10.0, 11.0, 10.0, skin(who)) + sleeve)
  })

  arms + [part(waist, jumper), part(satchel, bag)]
}

fn head(who: Who, neck: Frame, iris: Color) -> List<Prop> {
  half = head_size / 2.0
  var faces = block(neck, head_size, head_size, head_size, hair(who))
  [_, (left, _), (front, _), (right, _)] =
    sides(neck, head_size, head_size) else panic("a box has four sides")
  faces.push(panel(left, -half, 0.0, 0.0, 27.0, skin(who)))
  faces.push(panel(right, 0.0, half, 0.0, 27.0, skin(who)))
  faces.append(features(who, front, iris))

  bunches = if who == :juno {
    [-1.0, 1.0].map(hand => neck.moved(hand * 29.0, -6.0, 22.0))
  } else {
    []
  }

  bunches.map(bunch => part(bunch, block(bunch, 15.0, 18.0, 19.0, hair(who)))) + [part(neck, faces)]
}

fn features(who: Who, front: Frame, iris: Color) -> List<Face> {
  half = head_size / 2.0
  eyes = [-10.0, 10.0].flat_map(x => [
    panel(front, x - 6.5, x + 6.5, 16.0, 29.0, white),
    panel(front, x - 4.5, x + 4.5, 17.0, 27.0, iris),
    panel(front, x - 2.0, x + 2.0, 19.5, 24.5, ink),
  ])

  smile = [(-5.0, 5.0, 5.0), (-8.0, -5.0, 7.5), (5.0, 8.0, 7.5)].map(((left, right, bottom)) => {
    panel(front, left, right, bottom, bottom + 3.0, rgb(0x7c2f3c))
  })

  [panel(front, -half, half, 0.0, 34.0, skin(who))] + eyes + smile
}
