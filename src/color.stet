// Colors, and the ways that one is laid over another.

// 0xRRGGBB
pub type Color = u32 where it <= 0xffffff

pub const white: Color = 0xffffff

// Formulas take these in turn.
pub table Hue | color: Color {
  blue        | 0x1a4fa3
  red         | 0xc0281e
  green       | 0x14783c
  purple      | 0x7a3296
  orange      | 0xd06a00
  teal        | 0x007c86
}

pub fn hue_of_formula(index: Size) -> Hue { Hue.all[index % Hue.all.size] }

// Lays `top` over `under`. An opacity of 255 hides what's under it.
pub fn mix(under: Color, top: Color, opacity: u8) -> Color {
  by_channel(under, top, (a, b) => (a * (255 - opacity) + b * opacity + 127) / 255)
}

// Darkens `under` as a sheet of tinted glass would, so that overlapping regions both show.
pub fn filter(under: Color, tint: Color) -> Color { by_channel(under, tint, (a, b) => a * b / 255) }

// Dark text can be read on a color with this much white in it. Pale ink has more.
const least_whiteness = 112

// Prints a pixel of a white label over `under`, so that neither hides the other. What's too dark to
// read on is faded first. Then `top` only darkens the white in it, which leaves its hue showing.
pub fn overprint(under: Color, top: Color) -> Color {
  // It blanks nothing, and on blank paper it's just the label.
  claim (result == white) == (under == white and top == white)
  claim if under == white { result == top }

  // Away from the text, light shading and pale ink stay as they are.
  claim if top == white and whiteness(under) >= 112 { result == under }

  // Whatever is under them, the patch is light and the text is dark.
  claim if top == white { whiteness(result) >= 112 }
  claim if top == 0x282828 { whiteness(result) <= 0x28 }

  had = whiteness(under)
  faded = max(had, least_whiteness)
  by_channel(under, top, (a, b) => {
    ground = if had == faded { a } else { faded + (a - had) * (255 - faded) / (255 - had) }
    ground - faded * (255 - b) / 255
  })
}

// How much white is mixed into a color.
fn whiteness(shade: Color) -> Int {
  claim result == min(shade / 65_536, min(shade / 256 % 256, shade % 256))

  Int(min(shade >> 16, min((shade >> 8) & 0xff, shade & 0xff)))
}

inline fn by_channel(a: Color, b: Color, combine: fn(Int, Int) -> Int) -> Color {
  red = combine(Int(a >> 16), Int(b >> 16))
  green = combine(Int((a >> 8) & 0xff), Int((b >> 8) & 0xff))
  blue = combine(Int(a & 0xff), Int(b & 0xff))
  of_channels(red, green, blue)
}

inline fn of_channels(red: Int, green: Int, blue: Int) -> Color {
  claim if 0 <= red <= 255 and 0 <= green <= 255 and 0 <= blue <= 255 {
    result >> 16 == red and (result >> 8) & 0xff == green and result & 0xff == blue
  }

  Color((red << 16) | (green << 8) | blue)
}

expect mix(0x123456, 0xabcdef, 255) == 0xabcdef and mix(0x123456, 0xabcdef, 0) == 0x123456
expect mix(white, 0x000080, 51) == 0xcccce6
expect filter(white, 0x123456) == 0x123456 and filter(0x808080, 0xff8000) == 0x804000
expect overprint(0x1a4fa3, white) == 0x7091c5 and overprint(0x1a4fa3, 0x282828) == 0x123367
