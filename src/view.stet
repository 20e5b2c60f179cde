// The part of the plane that's drawn, and the grid that divides it.
import ./ratio { Ratio }

pub const max_pixels = 65_535
pub type PixelCount = Int where 1 <= it <= max_pixels

// A pixel can be halved 20 times, so this many grid units make up its side.
pub const units_per_pixel = 1 << 20

// `start` is the value at the outer edge of the first pixel, and `end` at that of the last.
pub data Axis { start: Ratio, end: Ratio, pixels: PixelCount }

// Rows count from the top, so `y.start` is the greatest y.
pub data View { x: Axis, y: Axis }

// How much the value changes from one grid line to the next.
pub fn Axis.unit(self) -> Ratio {
  @end.minus(@start).over(ratio.whole(@pixels * units_per_pixel))
}
