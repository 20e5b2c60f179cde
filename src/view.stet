// The part of the plane that's drawn, and the grid that divides it.
import ./ratio { Ratio }

pub const max_pixels = 65_535
pub type PixelCount = Int where 1 <= it <= max_pixels

// A pixel can be halved 20 times, so this many grid units make up its side.
pub const units_per_pixel = 1 << 20

// `start` is the value at the outer edge of the first pixel, and `end` at that of the last.
pub data Axis { start: Ratio, end: Ratio, pixels: PixelCount }

// Rows count from the top, so `y.start` is the greatest y.
pub data View { x: Axis, y: Axis }

// How much the value changes from one grid line to the next.
pub fn Axis.unit(self) -> Ratio {
  @end.minus(@start).over(ratio.whole(@pixels * units_per_pixel))
}

// A range of values as it's typed, such as -2..2.5.
pub type Span { low: Ratio, high: Ratio, typed: Text }

pub Span is Shown {
  fn text(self) -> Text { @typed }
}

pub Span is FromText {
  misfit = "must be LOW..HIGH, as in -2..2.5, with LOW below HIGH"

  fn read(text: Str) -> Span? {
    if text.contains("...") { return none }  // 0...5 could end at 5 or at .5.
    (before, after) = text.cut_text("..")
    (low, high) = (try ratio.parse(before), try ratio.parse(try after))
    if low.is_below(high) { Span { low, high, typed: text } } else { none }
  }
}

// Gives the longer span `size` pixels, and draws the other to the same scale, so that circles are
// round. A picture that would be a sliver is stretched to a quarter of `size`.
pub fn fit(x: Span, y: Span, size: PixelCount) -> View {
  (width, height) = (x.high.minus(x.low), y.high.minus(y.low))
  longer = if width.is_below(height) { height } else { width }
  View {
    x: Axis { start: x.low, end: x.high, pixels: share_of(size, width.over(longer)) },
    y: Axis { start: y.high, end: y.low, pixels: share_of(size, height.over(longer)) },
  }
}

fn share_of(size: PixelCount, share: Ratio) -> PixelCount {
  pixels = share.times(ratio.whole(size)).ceiling().to_int() else panic("a share is at most 1")
  max(pixels, size.ceil_div(4))
}
