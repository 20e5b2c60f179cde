import ./png { Color }

pub const white: Color = 0xffffff

// Formulas take these in turn.
pub table Hue | color: Color {
  blue        | 0x1a4fa3
  red         | 0xc0281e
  green       | 0x14783c
  purple      | 0x7a3296
  orange      | 0xd06a00
  teal        | 0x007c86
}

pub fn hue_of_formula(index: Size) -> Hue { Hue.all[index % Hue.all.size] }

// Lays `top` over `under`. An opacity of 255 hides what's under it.
pub fn mix(under: Color, top: Color, opacity: u8) -> Color {
  by_channel(under, top, (a, b) => (a * (255 - opacity) + b * opacity + 127) / 255)
}

// Darkens `under` as a sheet of tinted glass would, so that overlapping regions both show.
pub fn filter(under: Color, tint: Color) -> Color { by_channel(under, tint, (a, b) => a * b / 255) }

inline fn by_channel(a: Color, b: Color, combine: fn(Int, Int) -> Int) -> Color {
  red = combine(Int(a >> 16), Int(b >> 16))
  green = combine(Int((a >> 8) & 0xff), Int((b >> 8) & 0xff))
  blue = combine(Int(a & 0xff), Int(b & 0xff))
  Color((red << 16) | (green << 8) | blue)
}

expect mix(0x123456, 0xabcdef, 255) == 0xabcdef and mix(0x123456, 0xabcdef, 0) == 0x123456
expect mix(white, 0x000080, 51) == 0xcccce6
expect filter(white, 0x123456) == 0x123456 and filter(0x808080, 0xff8000) == 0x804000
