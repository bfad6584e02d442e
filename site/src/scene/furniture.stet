// Models of the furniture and the partitions. Each is as tall as the rules take it to be, apart
// from small things that stand on top.
import ../rules/plan { Barrier, Furniture }
import ../rules/room { Kind }
import ./color { Color, ink, rgb, white }
import ./palette { assorted, dark_wood, leaf_green, steel, wood }
import ./shapes { Face, Prop, block, lettering, mat, panel, sides }
import ./space { Frame, square_size }

// `variety` is any number, and chooses among colors.
pub fn model(furniture: Furniture, frame: Frame, variety: Int) -> Prop {
  height = F64(furniture.height)
  top = frame.moved(0.0, 0.0, height)
  faces = match furniture {
    :desk => table_of(frame, 115.0, 85.0, height, wood) + books(top, variety)
    :dining_table => table_of(frame, 146.0, 100.0, height, white) + lunch(top, variety)
    :lab_bench => topped(frame, 140.0, height, rgb(0xf3efe2), steel) + flasks(top, variety)
    :drum => topped(frame, 70.0, height, assorted(variety), rgb(0xf4ecd8))
    :planter => topped(frame, 110.0, height, rgb(0xc76b4a), leaf_green) + flowers(top, variety)
    :vaulting_box => topped(frame, 100.0, height, wood, rgb(0x9b4a3c))
    :piano => piano(frame, height)
    :cupboard => cupboard(frame, height)
    :machine => machine(frame, height)
    :lawn => []
  }

  Prop { anchor: frame.origin, faces: [mat(frame, 132.0, 118.0, ink.faded(0.14))] + faces }
}

fn table_of(frame: Frame, width: F64, depth: F64, height: F64, color: Color) -> List<Face> {
  legs = [(-1.0, -1.0), (1.0, -1.0), (1.0, 1.0), (-1.0, 1.0)].flat_map(((x, y)) => {
    block(
      frame.moved(x * (width / 2.0 - 7.0), y * (depth / 2.0 - 7.0), 0.0),
      5.0,
      5.0,
      height - 6.0,
      steel,
    )
  })

  legs + block(frame.moved(0.0, 0.0, height - 6.0), width, depth, 6.0, color)
}

fn topped(frame: Frame, size: F64, height: F64, body: Color, top: Color) -> List<Face> {
  block(frame, size - 10.0, size - 10.0, height - 10.0, body)
    + block(frame.moved(0.0, 0.0, height - 10.0), size, size, 10.0, top)
}

fn books(top: Frame, variety: Int) -> List<Face> {
  [mat(top.moved(24.0, 0.0, 0.0).turned(0.3), 24.0, 32.0, white)]
    + block(top.moved(-22.0, 6.0, 0.0).turned(F64(variety)), 24.0, 32.0, 6.0, assorted(variety))
}

fn lunch(top: Frame, variety: Int) -> List<Face> {
  [mat(top, 52.0, 38.0, assorted(variety))] + block(top, 11.0, 11.0, 14.0, assorted(variety + 3))
}

fn flasks(top: Frame, variety: Int) -> List<Face> {
  [-1, 1].flat_map(hand => {
    flask = top.moved(F64(hand) * 30.0, F64(hand) * 18.0, 0.0).turned(0.6)
    block(flask, 16.0, 16.0, 13.0, assorted(variety + hand))
      + block(flask.moved(0.0, 0.0, 13.0), 6.0, 6.0, 13.0, palette.glass)
  })
}

fn flowers(top: Frame, variety: Int) -> List<Face> {
  List.filled_by(6, i => i).flat_map(i => {
    block(top.turned(F64(i) * 1.05).moved(0.0, 34.0, 0.0), 12.0, 12.0, 12.0, assorted(variety + i))
  })
}

// A box with the same markings on each of its sides. It's tall enough to hide a pupil, so it fills
// its square, as the rule for sight takes it to.
fn cabinet(
  frame: Frame,
  height: F64,
  color: Color,
  markings: fn(Frame) -> List<Face>,
) -> List<Face> {
  block(frame, square_size, square_size, height, color)
    + sides(frame, square_size, square_size).flat_map(((side, _)) => markings(side))
}

fn piano(frame: Frame, height: F64) -> List<Face> {
  cabinet(frame, height, rgb(0x3b3347), side => {
    sharps = [-5, -4, -2, -1, 0, 2, 3, 5].map(key => F64(key) * 10.0)
    [
      panel(side, -60.0, 60.0, 66.0, 84.0, white),
      panel(side, -18.0, 18.0, 98.0, 126.0, rgb(0xf4ecd8)),
    ] + sharps.map(x => panel(side, x - 2.5, x + 2.5, 73.0, 84.0, ink))
  })
}

fn cupboard(frame: Frame, height: F64) -> List<Face> {
  cabinet(frame, height, dark_wood, side => [-1.0, 1.0].flat_map(hand => [
    panel(side, hand * 2.0, hand * 68.0, 10.0, height - 8.0, wood),
    panel(side, hand * 8.0, hand * 12.0, 90.0, 115.0, steel),
  ]))
}

// The machine that caused all this.
fn machine(frame: Frame, height: F64) -> List<Face> {
  cabinet(frame, height, rgb(0x6a55b8), side => {
    eyes = [(-28.0, palette.color_of(:juno)), (28.0, palette.color_of(:otis))].flat_map(
      ((x, color)) => [
        panel(side, x - 20.0, x + 20.0, 118.0, 152.0, white),
        panel(side, x - 12.0, x + 12.0, 122.0, 148.0, color),
        panel(side, x - 5.0, x + 5.0, 130.0, 140.0, ink),
      ]
    )
    lamps = List.filled_by(
      6,
      i => panel(side, F64(i) * 19.0 - 53.0, F64(i) * 19.0 - 42.0, 80.0, 92.0, assorted(i)),
    )
    [panel(side, -58.0, 58.0, 108.0, 162.0, ink), panel(side, -58.0, 58.0, 20.0, 60.0, steel)]
      + eyes
      + lamps
      + lettering(side, 62.0, 172.0, 198.0, palette.gold, "SWAP-O-MATIC")
  })
}

// The half of a partition that's in one square. The frame is that of the square's side.
pub fn partition(kind: Kind, side: Frame, variety: Int) -> Prop {
  (thickness, height) = (7.0, F64(Barrier.partition.sill))
  front = side.moved(0.0, -thickness, 0.0)
  (color, markings) = match kind {
    :library => (dark_wood, shelves(front, variety))
    :garden => (leaf_green, leaves(front, variety))
    :art => (rgb(0xf4ecd8), painting(front.moved(0.0, 0.0, 55.0), variety))
    :cloakroom => (steel, lockers(front, variety))
    else => (rgb(0x3f6fc4), crash_mats(front))
  }

  slab = block(side.moved(0.0, -thickness / 2.0, 0.0), square_size, thickness, height, color)

  // A pale top makes a maze easier to follow from the balcony.
  top = mat(side.moved(0.0, -thickness / 2.0, height), square_size, thickness, color.lighter(0.45))
  Prop { anchor: side.origin, faces: slab + markings + [top] }
}

fn shelves(front: Frame, variety: Int) -> List<Face> {
  var faces = List<Face>()
  for shelf in 0..3 {
    bottom = 10.0 + F64(shelf) * 46.0
    faces.push(panel(front, -68.0, 68.0, bottom, bottom + 40.0, dark_wood.darker(0.5)))
    for book in 0..6 {
      (left, pick) = (F64(book) * 22.0 - 65.0, variety + shelf * 5 + book * book)
      faces.push(
        panel(front, left, left + 19.0, bottom, bottom + 26.0 + F64(pick % 4) * 4.0, assorted(pick))
      )
    }
  }

  faces
}

fn leaves(front: Frame, variety: Int) -> List<Face> {
  List.filled_by(8, i => {
    (x, z) = (F64((variety + i * 47) % 120) - 68.0, 10.0 + F64(i) * 16.0)
    if i % 4 == 3 {
      panel(front, x, x + 8.0, z, z + 8.0, rgb(0xffd9e8))
    } else {
      panel(front, x, x + 17.0, z, z + 12.0, leaf_green.lighter(0.2))
    }
  })
}

fn crash_mats(front: Frame) -> List<Face> {
  [8.0, 78.0].map(bottom => panel(front, -68.0, 68.0, bottom, bottom + 64.0, rgb(0x5b8ce0)))
}

fn lockers(front: Frame, variety: Int) -> List<Face> {
  [-1, 0, 1].flat_map(i => {
    x = F64(i) * 48.0
    [
      panel(front, x - 22.0, x + 22.0, 8.0, 144.0, assorted(variety + i)),
      panel(front, x - 12.0, x + 12.0, 120.0, 126.0, steel),
    ]
  })
}

// A picture whose bottom edge is at the frame's origin.
pub fn painting(frame: Frame, variety: Int) -> List<Face> {
  sun = F64(variety % 5) * 12.0 - 30.0
  [
    panel(frame, -42.0, 42.0, 0.0, 72.0, dark_wood),
    panel(frame, -38.0, 38.0, 4.0, 68.0, assorted(variety).lighter(0.45)),
    panel(frame, -38.0, 38.0, 4.0, 26.0, assorted(variety + 2)),
    panel(frame, sun, sun + 16.0, 40.0, 56.0, assorted(variety + 1)),
    panel(frame, -sun - 14.0, -sun + 4.0, 14.0, 38.0, assorted(variety + 4)),
  ]
}
