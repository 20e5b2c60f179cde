import ./fixtures { Modest, NearZero, Range, figure_sheet, fitted, on_axes }
import ./frame_reader { expect_room_for_all, middle_of, number_labels }
import ./layout
import ./model
import ./pen
import ./sliding_model { expect_numbers_aside }
import ./subdivide { Layer, Mark, Run }
import ./view { Axis, View }

type Side = Int where 1 <= it <= 260

// The numbers of a far axis are long, and the other axis is out of view.
type Extent = near(NearZero, Side) | far(Range, Side)

fn Extent.axis(self) -> Axis {
  (text, pixels) = match self {
    :near(range, side) => (range.text(), side)
    :far(range, side) => (range.text(), side)
  }

  Axis { ..fitted(text, text, 1).x, pixels }
}

fn view_of(x: Extent, y: Extent) -> View {
  up = y.axis()
  View { x: x.axis(), y: Axis { ..up, start: up.end, end: up.start } }
}

// ---- Aside from the ticks ----

fn expect_nothing_touches(frame: Frame) {
  expect_room_for_all(frame)

  // The rest of a cell is for the tail of the y.
  height = 2 * frame.lettering.middle + 1
  digits = number_labels(frame).map(label => Rectangle { ..label.cell, height })
  for line in frame.axes {
    expect not digits.any(cell => cell.overlaps(line))
    expect not frame.numbers.any(number => number.patch.overlaps(line))
  }
}

test "numbers on the axes fit in the picture, and touch no axis, tick or other label" (
  x: NearZero,
  y: NearZero,
  size: Modest,
) {
  expect_nothing_touches(on_axes(fitted(x.text(), y.text(), size)))
}

test "a number that has moved up from a tick doesn't touch it" {
  expect_nothing_touches(on_axes(fitted("-3..0", "1e5..2e5", 297)))
}

test "a number moves the shortest way from a tick, and every tick is whole" (x: Extent, y: Extent) {
  expect_numbers_aside(view_of(x, y), [], 2)
}

test "a long y number clears the x ticks, however near the bottom it is" {
  x = Extent.near(NearZero { below: each(2, 3), above: 1, shift: 0, exponent: 0 }, 200)
  y = Extent.far(Range { start: 1_000_000_000 - each(0, 1, 6, 7, 8), length: 99, exponent: 0 }, 100)
  expect_numbers_aside(view_of(x, y), [], 2)
}

// ---- Aside from curves and dots ----

// Each reaches this far from its middle, and leans by so many columns in a row.
table Shape | across: Int | down: Int | lean: Int {
  upright   | 0           | 300       | 0
  level     | 300         | 0         | 0
  dot       | 0           | 0         | 0
  rising    | 0           | 300       | -1
  shallow   | 2           | 300       | 5
  dash      | 4           | 0         | 0
  pillar    | 12          | 300       | 0
  slab      | 25          | 14        | 0
  flood     | 300         | 300       | 0
}

// One formula's marks, which are aimed at one of the numbers.
data Stroke { shape: Shape, number: u8, dx: i8, dy: i8, mark: Mark, is_strict: Bool }

fn Stroke.layer(self, frame: Frame) -> Layer {
  numbers = number_labels(frame)
  (x, y) = middle_of(frame, numbers[Int(@number) % numbers.size])
  is_strict = @is_strict and @mark != :inside
  rows: List<List<Run>> = List.filled_by(frame.plot.height, row => {
    below = row - (y + Int(@dy) % 20)
    middle = x + Int(@dx) % 20 + @shape.lean * below
    (start, end) =
      (max(middle - @shape.across, 0), min(middle + @shape.across + 1, frame.plot.width))
    if below.abs() > @shape.down or start >= end { return [] }
    [Run { start: u16(start), end: u16(end), mark: @mark, is_strict }]
  })

  Layer { rows }
}

fn through(number: Int, shape: Shape, dx: i8 = 0) -> Stroke {
  Stroke { shape, number: u8(number), dx, dy: 0, mark: :boundary, is_strict: false }
}

fn expect_aside_from(strokes: [Stroke], area: View, pen_width: pen.Width) {
  frame = layout.frame_for(area, numbers_on_axes: true)
  expect_numbers_aside(area, strokes.map(stroke => stroke.layer(frame)), pen_width)
}

type Strokes = List<Stroke> where it.size <= 6

test "a number takes the nearest place that no curve or dot is behind, in any view" (
  strokes: Strokes,
  x: Extent,
  y: Extent,
  pen_width: pen.Width,
) {
  expect_aside_from(strokes, view_of(x, y), pen_width)
}

type Fine = Int where 1 <= it <= 8

// These numbers are as close together as they can be.
fn crowded() -> View { fitted("10000.3..10004.8", "-0.5..0.5", 270) }

test "numbers that are close together never touch" (strokes: Strokes, pen_width: Fine) {
  expect_aside_from(strokes, fitted("-2..2", "-2..2", 200), pen_width)
  expect_aside_from(strokes, crowded(), pen_width)
}

test "a number takes the room that its neighbor leaves, on either side" {
  dx: i8 = each(-3, 3)
  expect_aside_from(List.filled_by(4, at => through(at, :upright, dx)), crowded(), 2)
}

test "numbers move aside at print sizes, with thick ticks" {
  strokes = [through(0, :upright), through(1, :dot), through(2, :rising), through(7, :dash)]
  expect_aside_from(strokes, fitted("-1..1", "-0.2..0.3", 1600), 4)
}

test "a number that has nowhere to go hides the tick that's in its patch" {
  area = fitted("-2..0", "1000000..1000001", 100)
  frame = layout.frame_for(area, numbers_on_axes: true)
  line = Layer { rows: List.filled(50, [Run { start: 70, end: 71, mark: :boundary }]) }
  expect_numbers_aside(area, [line], 2)

  // This is the tick of -1.
  (x, y) = (50, frame.plot.bottom() + 1)
  expect figure_sheet([], frame, 2).at(x, y) == 0x686868
  expect figure_sheet([line], frame, 2).at(x, y) != 0x686868
}

test "the whole width of the pen counts, even where pale ink is too faint to show" {
  area = View { x: model.square_view("0", "1", 122).x, y: model.square_view("-1", "0", 28).y }
  expect_aside_from([Stroke { ..through(0, :dash), dy: 11, is_strict: true }], area, 32)
}
