import ../architect/architect
import ../architect/layout { Scale }
import ../rules/plan { Barrier, Furniture }
import ../rules/sight
import ../rules/sketches { unfurnished }
import ./camera { Camera, Pixel }
import ./probing
import ./space { Point }

// Whether the faces hide a point from someone who looks straight at it, from half a square back.
fn hides(faces: [Face], frame: Frame, right: F64, height: F64) -> Bool {
  camera = Camera(frame.point(right, -74.0, height), frame.ahead.angle(), 0.0, 1.0, 100.0, 100.0)
  probing.covered(camera, faces, [Pixel { x: 50.0, y: 50.0 }])[0]
}

test "each side of each square is solid in the picture just where it is to the rule" {
  set_time_limit(120s)
  school = architect.design(each(Scale.small, Scale.medium, Scale.large), each(1, 2))
  (plan, cells) = (unfurnished(school.plan), build(school))
  var barriers = Set<Barrier>()
  for square in school.rooms.flat_map(room => room.squares()) {
    (tile, cell) = (plan.tile(square), cells[plan.index(square)])
    leaves = cell.doors.flat_map(door => walls.door_leaves(door, 0.0))
    for side in Direction.all {
      barriers.add(plan.barrier(square, side))
      frame = walls.side_frame(square, 0, side)
      props = cell.props.filter(prop => (prop.anchor - frame.origin).ground_length() < 1.0)
      faces = cell.shell + leaves + props.flat_map(prop => prop.faces)

      // These points miss the frames and the bars of railings, which the rule leaves out.
      for height in tile.floor + 2..tile.ceiling by 20 {
        is_solid = not sight.lets_sight_through(plan, square, side, height)
        for right in [-65.0, -25.0, 10.0, 65.0] {
          expect hides(faces, frame, right, F64(height)) == is_solid
        }
      }
    }
  }

  expect barriers.size == Barrier.all.size
}

test "furniture that's above a pupil's eyes hides all of its square's width, and no other does" {
  piece = Furniture.all[each(0..Furniture.all.size)]
  faces = furniture.model(piece, Frame(Point {}, 0.0), 0).faces
  for side in Direction.all {
    edge = Frame(Point {}, space.angle_of(side)).moved(0.0, -walls.half, 0.0)
    for right in [-74.5, -64.0, 0.0, 64.0, 74.5] {
      expect hides(faces, edge, right, F64(sight.eye_height)) == (piece.height > sight.eye_height)
    }
  }
}
