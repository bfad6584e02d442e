// Colors that can be shaded and mixed before they're given to a canvas.

pub data Color { red: F64, green: F64, blue: F64, opacity: F64 = 1.0 }

pub fn rgb(hex: Int) -> Color {
  Color { red: F64((hex >> 16) & 255), green: F64((hex >> 8) & 255), blue: F64(hex & 255) }
}

pub const white = rgb(0xffffff)
pub const ink = rgb(0x2b2540)

pub fn Color.mixed(self, other: Color, share: F64) -> Color {
  Color {
    red: @red + (other.red - @red) * share,
    green: @green + (other.green - @green) * share,
    blue: @blue + (other.blue - @blue) * share,
    opacity: @opacity,
  }
}

// Shadows lean toward violet, which is livelier than gray.
pub fn Color.darker(self, share: F64) -> Color { @mixed(ink, share) }
pub fn Color.lighter(self, share: F64) -> Color { @mixed(white, share) }
pub fn Color.faded(self, opacity: F64) -> Color { Color { ..self, opacity } }

// A canvas reads this form faster than `rgb(…)`.
pub fn Color.css(self) -> Text {
  "#{byte(@red)}{byte(@green)}{byte(@blue)}{byte(@opacity * 255.0)}"
}

fn byte(value: F64) -> Text { value.round().to_int_clamped(0, 255).hex(2) }
