// The rooms of a school, each of which is a rectangle of squares.
import ./grid { Square }

pub table Kind | title: Str {
  lab          | "Science lab"
  corridor     | "Corridor"
  library      | "Library"
  garden       | "Garden"
  gym          | "Gym"
  art          | "Art room"
  music        | "Music room"
  canteen      | "Canteen"
  maths        | "Maths"
  history      | "History"
  cloakroom    | "Cloakroom"
}

pub fn Kind.has_balcony(self) -> Bool { self is :library | :garden | :gym }

pub data Room { kind: Kind, left: Int, top: Int, width: Int, depth: Int }

pub fn Room.has(self, square: Square) -> Bool {
  @left <= square.x < @left + @width and @top <= square.y < @top + @depth
}

pub fn Room.squares(self) -> List<Square> {
  var squares = List<Square>()
  for y in @top..@top + @depth {
    for x in @left..@left + @width { squares.push(Square { x, y }) }
  }

  squares
}
