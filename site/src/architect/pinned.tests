// A saved game is a school's number and a list of moves, and players pass numbers to each other. So
// a size and a number have to give the same school in every version. If a test here fails, the
// change would spoil saved games: mend the change, and leave the expected values alone.
import codec
import sha256
import ../rules/grid { Square }
import ../rules/plan { Barrier, Furniture, Tile, stair_rise }
import ../rules/school { School }
import ./architect { design }
import ./layout { Scale }

// The plan is drawn as in rules/sketches.tests, with the pupils' initials and `*` for equipment.
fn drawing_of(school: School) -> Text {
  var lines = List<Text>()
  for row in school.plan.squares().chunks(school.plan.width) {
    tiles = row.map(square => (square, school.plan.tile(square)))
    lines.push(tiles.map(((at, tile)) => mark_at(school, at) + mark_of(tile.east, "|")).join(""))
    lines.push(tiles.map(((_, tile)) => mark_of(tile.south, "-") + " ").join(""))
  }

  lines.map(line => line.trim_end()).join("\n").trim_end() + "\n"
}

fn mark_at(school: School, square: Square) -> Text {
  tile = school.plan.tile(square)
  if square == school.start.juno { return "J" }
  if square == school.start.otis { return "O" }
  if school.pieces().any(piece => piece.square == square) { return "*" }
  match tile.furniture {
    some(:lawn) => ","
    some(_) => "#"
    none => if tile.floor > 0 { "{tile.floor / stair_rise}" } else { "." }
  }
}

table mark_of(barrier: Barrier, wall: Str) -> Text {
  :open       | _ => " "
  :doorway    | _ => "d"
  :swing_door | _ => "D"
  :wall       | _ => wall
  :window     | _ => "w"
  :railing    | _ => "r"
  :partition  | _ => "p"
}

// The drawing, and all that it leaves out.
fn description_of(school: School) -> Text {
  var text = drawing_of(school)
  for square in school.plan.squares() {
    tile = school.plan.tile(square)
    text.add("{tile.floor} {tile.top()} {tile.ceiling} {tile.furniture?.name else "free"}\n")
  }

  for room in school.rooms {
    text.add("{room.kind.name} {room.left} {room.top} {room.width} {room.depth}\n")
  }

  for piece in school.pieces() {
    text.add("{piece.equipment.name} {piece.square.x} {piece.square.y}\n")
  }

  text
}

// Stands for the first dozen schools of a size, and a dozen more from all over the range.
fn fingerprint(scale: Scale) -> Text {
  numbers = List.filled_by(12, i => i + 1) + List.filled_by(12, i => 9999 - 833 * i)
  text = numbers.map(number => description_of(design(scale, number))).join("")
  codec.hex(sha256.sha256(text.bytes)[..8])
}

const village: [u8] = embed "pinned/village-1.txt"
const town: [u8] = embed "pinned/town-1.txt"
const city: [u8] = embed "pinned/city-1.txt"

test "the first school of each size is as it's always been" {
  set_time_limit(120s)
  expect drawing_of(design(:small, 1)) == village.utf8_lossy()
  expect drawing_of(design(:medium, 1)) == town.utf8_lossy()
  expect drawing_of(design(:large, 1)) == city.utf8_lossy()
}

test "other numbers give the schools that they always have" {
  set_time_limit(120s)
  (scale, expected) = each(
    (Scale.small, "16c4efeba268b1b9"),
    (Scale.medium, "735c706817500128"),
    (Scale.large, "68960714950c2723"),
  )
  expect fingerprint(scale) == expected
}
