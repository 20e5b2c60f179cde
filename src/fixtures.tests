// Views, frames and pictures that the tests of several modules share.
import ./frame { Frame }
import ./layout
import ./pen
import ./picture
import ./png_reader
import ./rectangle { Rectangle }
import ./sliding
import ./subdivide { Layer }
import ./view { PixelCount, Span, View }

// The view that the command takes from its two ranges and its size.
pub fn fitted(x: Str, y: Str, size: PixelCount) -> View {
  (some(across), some(up)) = (Span.read(x), Span.read(y)) else panic("those aren't spans")
  view.fit(across, up, size)
}

// That view's frame, with the numbers on the border.
pub fn framed(x: Str, y: Str, size: PixelCount) -> Frame { layout.frame_for(fitted(x, y, size)) }

// The numbers are on the axes, and have slid aside from the ticks.
pub fn on_axes(area: View) -> Frame {
  sliding.numbers_aside(layout.frame_for(area, numbers_on_axes: true), [])
}

// A range for generated tests, which may be tiny, huge or far from the origin.
pub data Range { start: i32, length: u16, exponent: i8 }

pub fn Range.text(self) -> Text {
  "{@start}e{@exponent}..{Int(@start) + @length + 1}e{@exponent}"
}

// A Range seldom has 0 in it. This mostly does, and often at an end or just beyond one.
pub data NearZero { below: u8, above: u8, shift: i8, exponent: i8 }

pub fn NearZero.text(self) -> Text {
  low = Int(@shift) % 3 - @below
  "{low}e{@exponent}..{low + max(Int(@below) + @above, 1)}e{@exponent}"
}

pub type Modest = Int where 1 <= it <= 2500

// A picture that's been read back. As in its frame, positions count from the plot's corner.
pub data Sheet { rows: List<List<Int>>, whole: Rectangle, plot: Rectangle }

pub fn Sheet.new(take rows: List<List<Int>>, frame: Frame) -> Sheet {
  expect (rows[0].size, rows.size) == (frame.picture.width, frame.picture.height)
  Sheet { rows, whole: frame.picture, plot: frame.plot }
}

pub fn Sheet.at(self, x: Int, y: Int) -> Int { @rows[y - @whole.top][x - @whole.left] }

// Row `y` of an area.
pub fn Sheet.row_of(self, area: Rectangle, y: Int) -> [Int] {
  @rows[y - @whole.top][area.left - @whole.left..area.right() - @whole.left]
}

// The pixels of an area, row by row.
pub fn Sheet.within(self, area: Rectangle) -> List<Int> {
  var pixels = List<Int>()
  for y in area.top..area.bottom() { pixels.extend(@row_of(area, y)) }
  pixels
}

pub fn Sheet.plot_pixels(self) -> List<Int> { @within(@plot) }

pub fn figure_sheet(layers: [Layer], frame: Frame, pen_width: pen.Width) -> Sheet {
  Sheet(png_reader.decode(picture.figure(layers, frame, pen_width)), frame)
}
