// The colors of the rooms and the pupils, which the views and the map share.
import ../rules/pair { Who }
import ../rules/room { Kind }
import ./color { Color, rgb }

pub data Decor { floor: Color, wall: Color, dado: Color }

fn decor(floor: Int, wall: Int, dado: Int) -> Decor {
  Decor { floor: rgb(floor), wall: rgb(wall), dado: rgb(dado) }
}

pub table decor_of(kind: Kind) -> Decor {
  :lab       => decor(0xb4d4cf, 0xf4f6dc, 0x58ab94)
  :corridor  => decor(0xd9cdb8, 0xfcf1d8, 0x7c93b8)
  :library   => decor(0xb5767a, 0xf5e3c3, 0x8a5a44)
  :garden    => decor(0x9fcb76, 0xdb9678, 0xb06f5a)
  :gym       => decor(0xe8bd80, 0xdfe9f7, 0xd4695e)
  :art       => decor(0xdccbdc, 0xfff6ee, 0xe98fae)
  :music     => decor(0xa79bcb, 0xefe6fb, 0x6f5fa8)
  :canteen   => decor(0xeadba8, 0xfff8df, 0xe9b949)
  :maths     => decor(0xa9bfd9, 0xeaf3fd, 0x5f8fc7)
  :history   => decor(0xc9a27c, 0xf6ead2, 0x86995f)
  :cloakroom => decor(0xb7bcc4, 0xe9efe4, 0x9aa864)
}

// style.css has these too.
pub table color_of(who: Who) -> Color {
  :juno => rgb(0xff8a3d)
  :otis => rgb(0x22b8e0)
}

pub const wood = rgb(0xd9a566)
pub const dark_wood = rgb(0x7a5140)
pub const steel = rgb(0x5d6478)
pub const glass = rgb(0x9fdcff)
pub const door_red = rgb(0xd6455d)
pub const alarm = rgb(0xf0304f)
pub const leaf_green = rgb(0x4f9d55)
pub const gold = rgb(0xffd24a)

const bright = [0xe85d5d, 0xf2b84b, 0x5bb381, 0x4f8fdb, 0x9b6fd1, 0xf08fb4, 0xf4ecd8]

// One of several cheerful colors, for books, posters and the like.
pub fn assorted(number: Int) -> Color { rgb(bright[number.floor_mod(bright.size)]) }
