// What hangs on the walls, which helps to tell one room from another.
import ../rules/room { Kind }
import ./color { rgb, white }
import ./furniture
import ./palette
import ./shapes { Face, lettering, panel }
import ./space { Frame, Point }

table chalk_lines(kind: Kind) -> List<Text> {
  :lab       => ["DO NOT look", "into the beam"]
  :maths     => ["1 pupil + 1 pupil", "= 4 eyes"]
  :history   => ["1066: keep an", "eye on arrows"]
  :canteen   => ["Today: carrots", "(for eyesight)"]
  :music     => ["Duets", "at 3 o’clock"]
  :art       => ["Draw what", "you see"]
  :library   => ["Quiet,", "please"]
  :gym       => ["Today:", "leapfrog"]
  :corridor  => ["Look where", "you’re going"]
  :cloakroom => ["Lost: 2 pairs", "of eyes"]
  :garden    => ["Mind", "the hedges"]
}

// Most stretches of wall stay bare.
pub fn on_wall(kind: Kind, side: Frame, variety: Int) -> List<Face> {
  match variety % 7 {
    0 if variety % 2 == 0 => blackboard(side, chalk_lines(kind))
    2 | 5 if kind != :garden => furniture.painting(side.moved(0.0, 0.0, 120.0), variety / 7)
    3 if kind is :corridor | :cloakroom => coats(side, variety / 7)
    else => []
  }
}

fn blackboard(side: Frame, lines: [Text]) -> List<Face> {
  [
    panel(side, -70.0, 70.0, 100.0, 200.0, palette.wood),
    panel(side, -65.0, 65.0, 105.0, 195.0, rgb(0x2f5d50)),
  ]
    + lettering(side, 61.0, 153.0, 173.0, white, lines[0])
    + lettering(side, 61.0, 127.0, 147.0, white, lines[1])
}

// Flags brighten the top half of a tall room.
pub fn bunting(side: Frame, variety: Int) -> List<Face> {
  [(-50.0, 0.0), (0.0, -12.0), (50.0, 0.0)].map(((x, sag)) => {
    flag = side.moved(x, 0.0, sag)
    corners: List<Point> = [
      flag.point(-20.0, 0.0, 0.0), flag.point(20.0, 0.0, 0.0), flag.point(0.0, 0.0, -42.0),
    ]
    Face(corners, side.ahead * -1.0, palette.assorted(variety + x.to_int_clamped()))
  })
}

fn coats(side: Frame, variety: Int) -> List<Face> {
  hanging = [-1, 0, 1].map(i => {
    panel(
      side,
      F64(i) * 42.0 - 14.0,
      F64(i) * 42.0 + 14.0,
      85.0,
      148.0,
      palette.assorted(variety + i),
    )
  })

  [panel(side, -66.0, 66.0, 144.0, 154.0, palette.dark_wood)] + hanging
}
