// The few characters that an axis needs, drawn as strokes so that they're smooth at any size.
import ./color { Color }

// A digit is 10 units tall, and y goes up from the baseline.
type Stroke =
  | line(F64, F64, F64, F64)           // from one point to another
  | arc(F64, F64, F64, F64, F64, F64)  // an ellipse's center, its radii, and two angles in degrees

const characters = "0123456789-.exy"

fn strokes_of(character: u8) -> List<Stroke> {
  match character {
    '0' => [:arc(3.0, 5.0, 3.0, 5.0, 0.0, 360.0)]
    '1' => [:line(1.0, 8.0, 3.4, 10.0), :line(3.4, 10.0, 3.4, 0.0)]
    '2' => [
      :arc(3.0, 7.3, 2.8, 2.7, 165.0, -40.0),
      :line(5.14, 5.56, 0.0, 0.0),
      :line(0.0, 0.0, 6.0, 0.0),
    ]
    '3' => [:arc(2.9, 7.6, 2.6, 2.4, 155.0, -90.0), :arc(2.9, 2.6, 3.0, 2.6, 90.0, -160.0)]
    '4' => [:line(4.6, 0.0, 4.6, 10.0), :line(4.6, 10.0, 0.0, 3.0), :line(0.0, 3.0, 6.2, 3.0)]
    '5' => [
      :line(5.4, 10.0, 1.0, 10.0),
      :line(1.0, 10.0, 0.6, 5.46),
      :arc(2.8, 3.2, 3.1, 3.2, 135.0, -150.0),
    ]
    '6' => [:arc(3.0, 3.1, 3.0, 3.1, 0.0, 360.0), :arc(4.5, 3.1, 4.5, 6.9, 85.0, 180.0)]
    '7' => [:line(0.0, 10.0, 6.0, 10.0), :line(6.0, 10.0, 2.0, 0.0)]
    '8' => [:arc(3.0, 7.7, 2.5, 2.3, 0.0, 360.0), :arc(3.0, 2.7, 3.0, 2.7, 0.0, 360.0)]
    '9' => [:arc(3.0, 6.9, 3.0, 3.1, 0.0, 360.0), :arc(1.5, 6.9, 4.5, 6.9, 0.0, -95.0)]
    '-' => [:line(0.0, 4.5, 5.6, 4.5)]
    '.' => [:arc(0.6, 0.3, 0.3, 0.3, 0.0, 360.0)]
    'e' => [:line(0.2, 3.6, 5.8, 3.6), :arc(3.0, 3.5, 2.8, 3.5, 0.0, 320.0)]
    'x' => [:line(1.2, 8.0, 5.2, 0.0), :line(6.4, 8.0, -0.2, 0.0)]
    'y' => [:line(1.0, 8.0, 2.8, 0.4), :line(6.4, 8.0, 1.5, -2.2), :line(1.5, -2.2, 0.0, -2.7)]
    else => panic("the font has no {Char(character)}")
  }
}

const stroke_width = 1.2

// Each glyph is drawn in a cell that reaches this far beyond a digit.
const left_bearing = 1.2
const headroom = 1.0
const footroom = 4.0

data Glyph { width: Int, opacities: List<u8> }

pub type Font {
  pub readonly height: Int,  // of a cell, in pixels
  pub readonly middle: Int,  // the row of a cell that's halfway up a digit
  glyphs: List<Glyph>,
}

// Smaller digits can't be read.
pub const min_digit_height = 10

pub fn Font.new(digit_height: Int) -> Font {
  require digit_height >= min_digit_height

  scale = F64(digit_height) / 10.0
  height = whole_pixels((headroom + 10.0 + footroom) * scale)
  Font {
    height,
    middle: whole_pixels((headroom + 5.0) * scale),
    glyphs: characters.bytes.map(character => rasterize(character, scale, height)),
  }
}

fn whole_pixels(length: F64) -> Int {
  length.floor().to_int() else panic("a glyph's size is finite")
}

fn rasterize(character: u8, scale: F64, height: Int) -> Glyph {
  width = whole_pixels((if character == '.' { 4.0 } else { 8.6 }) * scale)
  var glyph = Glyph { width, opacities: List.filled(width * height, u8(0)) }
  for stroke in strokes_of(character) {
    // The half pixel centers a horizontal stroke on a row, which keeps small text crisp.
    points = points_along(stroke)
      .map(((x, y)) => ((left_bearing + x) * scale, (headroom + 10.0 - y) * scale + 0.5))
    for i in 1..points.size {
      glyph.draw_segment(points[i - 1], points[i], stroke_width * scale / 2.0)
    }
  }

  glyph
}

const segments_per_arc = 32

fn points_along(stroke: Stroke) -> List<(F64, F64)> {
  match stroke {
    :line(x0, y0, x1, y1) => [(x0, y0), (x1, y1)]
    :arc(x, y, x_radius, y_radius, from, to) => List.filled_by(segments_per_arc + 1, i => {
      angle = (from + (to - from) * F64(i) / F64(segments_per_arc)).to_radians()
      (x + x_radius * angle.cos(), y + y_radius * angle.sin())
    })
  }
}

fn Glyph.draw_segment(edit self, from: (F64, F64), to: (F64, F64), radius: F64) {
  (dx, dy) = (to.0 - from.0, to.1 - from.1)
  (left, right) = pixels_near(from.0, to.0, radius, @width)
  (top, bottom) = pixels_near(from.1, to.1, radius, @opacities.size / @width)
  for row in top..bottom {
    for column in left..right {
      (x, y) = (F64(column) + 0.5 - from.0, F64(row) + 0.5 - from.1)
      nearest = ((x * dx + y * dy) / (dx * dx + dy * dy)).clamp(0.0, 1.0)
      distance = ((x - nearest * dx).powi(2) + (y - nearest * dy).powi(2)).sqrt()
      edit opacity = @opacities[row * @width + column]
      opacity = max(opacity, u8((255.0 * (radius + 0.5 - distance)).to_int_clamped(0, 255)))
    }
  }
}

fn pixels_near(a: F64, b: F64, radius: F64, count: Int) -> (Int, Int) {
  (
    (min(a, b) - radius - 1.0).to_int_clamped(0, count),
    (max(a, b) + radius + 2.0).to_int_clamped(0, count),
  )
}

fn Font.glyph(self, character: u8) -> read Glyph {
  @glyphs[characters.find(character) else panic("the font has no {Char(character)}")]
}

pub fn can_write(text: Str) -> Bool { text.bytes.all(character => characters.bytes.has(character)) }

pub fn Font.width_of(self, text: Str) -> Int {
  require can_write(text)

  text.bytes.sum(character => @glyph(character).width)
}

// Paints row `y` of the text's cells, from the start of `row`.
pub fn Font.draw(self, text: Str, ink: Color, y: Int, edit row: [Color]) {
  require can_write(text), @width_of(text) <= row.size

  var left = 0
  for character in text.bytes {
    glyph = @glyph(character)
    for x, opacity in glyph.opacities[y * glyph.width..(y + 1) * glyph.width] {
      if opacity > 0 { row[left + x] = color.mix(row[left + x], ink, opacity) }
    }

    left += glyph.width
  }
}
