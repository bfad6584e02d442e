// What goes into a pupil's view, and in what order. No canvas is needed for that, so tests can ask
// what shows from thousands of places.
import ../rules/game { Game }
import ../rules/grid { Direction, Square }
import ../rules/pair { Who }
import ../rules/plan { Plan, stair_rise }
import ../rules/school { Equipment }
import ../scene/camera { Camera }
import ../scene/culling
import ../scene/figure
import ../scene/floor_marks
import ../scene/palette { color_of }
import ../scene/scenery { Cell }
import ../scene/shapes { Face }
import ../scene/space { Frame, Point, square_size }
import ../scene/stage { Stage }
import ../scene/walls
import ./signs { Signs }

// No doorpost, window frame or partition stands out this far from a corner.
const widest_post = 8.0

// The ghost is the friend again, faintly, over everything else.
pub type Layer =
  | shell([Face])
  | thing([Face])
  | equipment(Equipment, Point)
  | friend([Face])
  | ghost([Face])

// Each layer is to be painted over the last.
pub fn far_to_near(
  camera: Camera,
  game: Game,
  cells: [Cell],
  stage: Stage,
  eyes: Who,
  signs: Signs,
  paint: fn(Layer),
) {
  plan = game.school.plan
  friend = figure.model(eyes.friend(), stage.actor(eyes.friend()), camera.eye, game.is_won())
  friend_square = nearest_square_under(friend.anchor, camera.eye)
  for square in culling.squares_to_paint(plan, camera.eye) {
    middle = space.middle_of(square, plan.tile(square).floor)
    if not camera.may_show(middle.raised(150.0), 3.0 * square_size) { continue }

    cell = cells[plan.index(square)]
    paint(:shell(cell.shell))
    paint(:thing(signs_on(square, middle, signs)))
    for door in cell.doors {
      paint(:thing(walls.door_leaves(door, opening_of(door, stage))))
    }

    // Whatever stands in the middle of the square goes between its far props and its near ones.
    props = shapes.far_to_near(cell.props, camera.eye)
    distance = (middle - camera.eye).ground_length()
    near = props.partition_point(prop => (prop.anchor - camera.eye).ground_length() >= distance)
    for prop in props[..near] { paint(:thing(prop.faces)) }
    if game.now.missing.first_where(piece => piece.square == square) is some(piece) {
      paint(:equipment(piece.equipment, middle))
    }

    if square == friend_square { paint(:friend(friend.faces)) }
    for prop in props[near..] { paint(:thing(prop.faces)) }
  }

  if may_be_hidden(plan, stage) { paint(:ghost(friend.faces)) }
}

// The rules go by a thin line, and their barriers have no frames or thickness. So between a balcony
// and a maze, little more than a head may show, and a doorpost may cover a pupil who's far off.
fn may_be_hidden(plan: Plan, stage: Stage) -> Bool {
  (from, to) = (stage.juno.position, stage.otis.position)
  if (to.z - from.z).abs() > F64(stair_rise) { return true }

  (a, b, sideways) = (from.square(), to.square(), Frame(from, (to - from).angle()).right())
  for y in min(a.y, b.y)..max(a.y, b.y) {
    for x in min(a.x, b.x)..max(a.x, b.x) {
      corner = Point { x: F64(x + 1) * square_size, y: F64(y + 1) * square_size }
      if (corner - from).dot(sideways).abs() < widest_post and has_post(plan, Square { x, y }) {
        return true
      }
    }
  }

  false
}

// Whether there's a frame, or the end of a partition, at the square's southeast corner.
fn has_post(plan: Plan, square: Square) -> Bool {
  opposite = square.next(:east).next(:south)
  [
    (square, Direction.east),
    (square, Direction.south),
    (opposite, Direction.west),
    (opposite, Direction.north),
  ].any(((at, side)) => plan.barrier(at, side) is :doorway | :window | :partition)
}

fn signs_on(square: Square, middle: Point, signs: Signs) -> List<Face> {
  if signs.refused == square { return floor_marks.cross(middle) }
  if signs.hinted == square { return floor_marks.star(middle) }
  if signs.range.has(square) {
    [floor_marks.dot(middle, 11.0, color_of(signs.range.who))]
  } else {
    []
  }
}

// A pupil who's between two squares is painted with the nearer, or its floor would cover their
// feet.
fn nearest_square_under(position: Point, eye: Point) -> Square {
  under = Direction.all.map(side => (position + space.toward(space.angle_of(side)) * 35.0).square())
  under.min_by(square => culling.steps_between(square, eye.square())) else position.square()
}

// A door swings open only while somebody is going through it.
fn opening_of(door: Frame, stage: Stage) -> F64 {
  gap = min(
    (stage.juno.position - door.origin).length(),
    (stage.otis.position - door.origin).length(),
  )
  ((walls.half - 2.0 - gap) / 35.0).clamp(0.0, 1.0)
}
