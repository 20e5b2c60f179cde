import ./fixtures { Sheet, figure_sheet, fitted, framed }
import ./layout
import ./model
import ./pen
import ./ratio
import ./sliding
import ./subdivide { Layer, Mark, Run }
import ./view { Axis, View }

// The pixels of row `y`, from column `from` up to `to`.
fn Frame.painted(self, y: Int, from: Int, to: Int) -> List<Color> {
  var row = List.filled(@picture.width, Color(0))
  @paint_background(y, edit row)
  @paint_text(y, edit row)
  copy row[from - @picture.left..to - @picture.left]
}

fn Frame.color_at(self, x: Int, y: Int) -> Color { @painted(y, x, x + 1)[0] }

test "the axes go through the origin, and the grid through the ticks" {
  frame = framed("-1..3", "-3..1", 400)
  expect frame.color_at(100, 7) == axis_color and frame.color_at(7, 100) == axis_color
  expect frame.color_at(200, 7) == grid_color and frame.color_at(7, 300) == grid_color
  expect frame.color_at(101, 7) == color.white and frame.color_at(7, 99) == color.white
}

fn Frame.number_labels(self) -> List<Label> { @numbers.map(number => number.label) }

fn Frame.cell_of(self, text: Str) -> Rectangle {
  @number_labels().first_where(label => label.text == text)?.cell else panic("{text} isn't marked")
}

test "each number is centered on its tick" {
  frame = framed("1..5", "11..15", 400)
  (across, up) = (frame.cell_of("2"), frame.cell_of("14"))
  expect across.left + frame.lettering.width_of("2") / 2 == 100
  expect up.top + frame.lettering.middle == 100
}

test "a stretched axis has more numbers than 0" {
  expect framed("-5..5", "-0.9..0.9", 800).number_labels().count(label => label.text.contains("0."))
    == 2
}

test "there's no axis if the origin is out of view" {
  (low, high) = each(("1", "2"), ("0.1", "0.9"), ("-20", "-0.01"))
  frame = layout.frame_for(model.square_view(low, high, each(60, 200)))
  expect not frame.plot.width.any_below(i => frame.color_at(i, i) == axis_color)
}

test "each axis has its name at its far end" {
  frame = framed("-1..3", "-3..1", 400)
  expect frame.names.map(name => name.text) == ["x", "y"]
  (x, y) = (frame.names[0].cell, frame.names[1].cell)
  expect x.left > 400 and y.top < 0
  expect x.top < 100 < x.top + frame.lettering.height
  expect y.left < 100 < y.left + frame.lettering.width_of("y")
}

test "each label is painted whole, where it was placed" {
  frame = framed("-1.5..2", "-3e-9..1e-9", each(400, 900))
  for label in frame.number_labels() + frame.names {
    cell = label.cell
    for y in 0..cell.height {
      var wanted = List.filled(cell.width, color.white)
      frame.lettering.draw(label.text, text_color, y, edit wanted)
      expect frame.painted(cell.top + y, cell.left, cell.right()) == wanted
    }
  }
}

data Range { start: i32, length: u16, exponent: i8 }

fn Range.text(self) -> Text {
  "{@start}e{@exponent}..{Int(@start) + @length + 1}e{@exponent}"
}

type Modest = Int where 1 <= it <= 2500

// Everything is inside the picture, and no label touches another.
fn Frame.expect_room_for_all(self) {
  labels = @number_labels() + @names
  for Label { text, cell } in labels {
    expect (cell.width, cell.height) == (@lettering.width_of(text), @lettering.height)
  }

  cells = labels.map(label => label.cell)
  for part in cells + @grid + @border + @axes + @numbers.map(number => number.patch) {
    expect part.left >= @picture.left and part.right() <= @picture.right()
    expect part.top >= @picture.top and part.bottom() <= @picture.bottom()
  }

  for at, cell in cells { expect not cells[..at].any(other => other.overlaps(cell)) }
}

test "everything fits in the picture, and no label touches the plot or another" (
  x: Range,
  y: Range,
  size: Modest,
) {
  frame = framed(x.text(), y.text(), size)
  frame.expect_room_for_all()
  expect not (frame.number_labels() + frame.names).any(label => label.cell.overlaps(frame.plot))
  expect not frame.numbers.any(number => number.patch.overlaps(frame.plot))
}

fn symbol(ink: Color) -> Str {
  if ink == axis_color {
    "A"
  } else if ink == grid_color {
    "g"
  } else if ink == border_color {
    "b"
  } else if ink == color.white {
    "."
  } else {
    "?"
  }
}

fn Frame.across(self, y: Int, from: Int, to: Int) -> Text {
  @painted(y, from, to).map(ink => symbol(ink)).join("")
}

fn Frame.down(self, x: Int, from: Int, to: Int) -> Text {
  List.filled_by(to - from, i => symbol(@color_at(x, from + i))).join("")
}

test "thick axes and grid lines are centered on their values, and the border just touches the plot" {
  (size, axis, grid, first_edge, last_edge) = each(
    (1600, "..AA...", "..gg...", "..bb", "bb.."),
    (2400, "..AAA..", "..ggg..", ".bbb", "bbb."),
    (3200, ".AAAA..", ".gggg..", "bbbb", "bbbb"),
  )

  // The origin is a quarter of the way along each axis, and the line for 1 is halfway.
  frame = framed("-1..3", "-3..1", view.PixelCount(size))
  for (at, line) in [(size / 4, axis), (size / 2, grid)] {
    expect frame.across(20, at - 3, at + 4) == line and frame.down(20, at - 3, at + 4) == line
  }

  expect frame.across(20, -4, 0) == first_edge and frame.down(20, -4, 0) == first_edge
  expect frame.across(20, size, size + 4) == last_edge
    and frame.down(20, size, size + 4) == last_edge
}

// The pixel that holds a number's value. The very end of the axis is in the last one.
fn place_of(text: Str, axis: Axis) -> Int {
  share = model.number(text).minus(axis.start).over(axis.end.minus(axis.start))
  pixel = share.times(ratio.whole(axis.pixels)).floor().to_int() else panic("it's far out of view")
  expect 0 <= pixel <= axis.pixels
  min(pixel, axis.pixels - 1)
}

// The x numbers stand in one row, half a top margin below the `x_axis` that they've moved to, or
// else below the plot. This is for a number that hasn't slid.
fn is_on_x(frame: Frame, label: Label, x_axis: Int? = none) -> Bool {
  row = (x_axis else (frame.plot.height - 1)) + 1 - frame.picture.top / 2
  if frame.middle_of(label).1 == row { return true }

  expect label.cell.top < frame.plot.height
  false
}

fn expect_numbers_in_place(area: View) {
  frame = layout.frame_for(area)
  (plot, weight) = (frame.plot, frame.grid[0].width)

  // Just outside the border there's nothing but ticks. This is one, with its value in the middle.
  tick = ".".repeat(weight - weight / 2) + "A".repeat(weight) + ".".repeat(weight / 2 + 1)
  for label in frame.number_labels() {
    cell = label.cell
    if not is_on_x(frame, label) {
      expect cell.right() <= 0
      y = place_of(label.text, area.y)
      expect cell.top + frame.lettering.middle == y
      expect frame.down(-weight - 1, y - weight, y + weight + 1) == tick
    } else {
      x = place_of(label.text, area.x)
      expect cell.left + cell.width / 2 == x
      expect frame.across(plot.height + weight, x - weight, x + weight + 1) == tick
    }
  }
}

type Printable = Int where 1 <= it <= 4200

test "each number and its tick stand where its value is" (x: Range, y: Range, size: Printable) {
  expect_numbers_in_place(fitted(x.text(), y.text(), size))
}

type Legible = Int where 640 <= it <= 2500

// Its numbers have at most five characters.
data ShortRange { start: i8, length: u8 }

fn ShortRange.text(self) -> Text { "{@start}e-2..{Int(@start) + @length + 1}e-2" }

// It takes two numbers to show a scale. Only the x axis needs more room for longer ones.
test "each axis has at least two numbers" (x: ShortRange, y: Range, size: Legible) {
  frame = framed(x.text(), y.text(), size)
  numbers = frame.number_labels()
  expect numbers.count(label => is_on_x(frame, label)) >= 2
  expect numbers.count(label => not is_on_x(frame, label)) >= 2
}

test "each axis has a number, however small the picture and long the numbers" (
  x: Range,
  y: Range,
  size: Modest,
) {
  frame = framed(x.text(), y.text(), size)
  expect frame.number_labels().any(label => is_on_x(frame, label))
  expect frame.number_labels().any(label => not is_on_x(frame, label))
}

test "the numbers stand where their values are at print sizes" {
  expect_numbers_in_place(fitted("-1.3..2.9", "999.5..1002", each(1599, 1600, 2401, 4000, 8000)))
}

fn on_axes(area: View) -> Frame {
  sliding.numbers_aside(layout.frame_for(area, numbers_on_axes: true), [])
}

fn Frame.middle_of(self, label: Label) -> (Int, Int) {
  (label.cell.left + @lettering.width_of(label.text) / 2, label.cell.top + @lettering.middle)
}

fn Frame.listed(self) -> Text {
  @number_labels()
    .map(label => {
      (x, y) = @middle_of(label)
      "{label.text}@{x},{y}"
    })
    .join(" ")
}

test "numbers move to the axes that are in view, and two axes share a 0" {
  (x, y, numbers) = each(
    ("-1..1", "-1..1", "-1@0,66 1@99,66 -1@35,99 0@39,66 1@39,0"),
    ("-1..1", "1..3", "-1@0,115 0@50,115 1@99,115 1@39,99 2@39,50 3@39,0"),
    ("1..3", "-1..1", "1@0,66 2@50,66 3@99,66 -1@-15,99 0@-11,50 1@-11,0"),
    ("0..2", "0..2", "1@50,115 2@99,115 0@-11,115 1@-11,50 2@-11,0"),
    ("-2..0", "-2..0", "-2@0,16 -1@50,16 -2@84,99 -1@84,50 0@88,16"),
    ("1e-9..2", "-2..-1e-9", "1@49,115 2@99,115 -2@-15,99 -1@-15,49"),
  )

  expect on_axes(fitted(x, y, 100)).listed() == numbers
}

// A Range seldom has 0 in it. This mostly does, and often at an end or just beyond one.
data NearZero { below: u8, above: u8, shift: i8, exponent: i8 }

fn NearZero.text(self) -> Text {
  low = Int(@shift) % 3 - @below
  "{low}e{@exponent}..{low + max(Int(@below) + @above, 1)}e{@exponent}"
}

// The pixel that holds 0, if that's in view.
fn zero_of(axis: Axis) -> Int? {
  if axis.start.sign() * axis.end.sign() > 0 { return none }
  place_of("0", axis)
}

// Slides each number from the border to its axis, where its tick has to be too.
fn expect_numbers_moved(area: View) {
  (before, frame) = (layout.frame_for(area), on_axes(area))
  (plot, weight) = (frame.plot, frame.grid[0].width)
  (row, column) = (zero_of(area.y), zero_of(area.x))
  (bottom, left) = (row else (plot.height - 1), column else 0)
  has_origin = row is not none and column is not none
  tick = "A".repeat(weight)

  // A long number on one axis may stand where a tick of the other was.
  unlabeled = Frame { ..frame, numbers: [], names: [] }

  var wanted = List<(Text, Int, Int)>()
  for label in before.number_labels() {
    if has_origin and label.text == "0" { continue }
    if not is_on_x(before, label) {
      wanted.push((label.text, label.cell.left + left, label.cell.top))
      first = place_of(label.text, area.y) - weight / 2
      expect frame.down(left - weight - 1, first, first + weight) == tick
      if label.cell.left + left > 0 { expect unlabeled.color_at(-weight - 1, first) == color.white }
    } else {
      wanted.push((label.text, label.cell.left, label.cell.top + bottom - (plot.height - 1)))
      first = place_of(label.text, area.x) - weight / 2
      expect frame.across(bottom + weight + 1, first, first + weight) == tick
      if bottom < plot.height - 2 * frame.lettering.height {
        expect unlabeled.color_at(first, plot.height + weight) == color.white
      }
    }
  }

  // This is before any of them makes way for a tick.
  moved = layout.frame_for(area, numbers_on_axes: true)
    .number_labels()
    .filter(label => not has_origin or label.text != "0")
  expect moved.map(label => (label.text, label.cell.left, label.cell.top)) == wanted
  if has_origin {
    [zero] =
      frame.number_labels().filter(label => label.text == "0") else panic("0 isn't there once")
    cell = zero.cell
    expect 0 < left - (cell.left + cell.width) < cell.height
    expect 0 < cell.top - bottom < cell.height
  }

  expect (frame.picture, plot) == (before.picture, before.plot)
  expect frame.names == before.names
}

test "each number and its tick move straight to the axis, and the size and the names stay" (
  x: NearZero,
  y: NearZero,
  size: Printable,
) {
  expect_numbers_moved(fitted(x.text(), y.text(), size))
}

test "the x ticks leave the border, though a y number reaches over where one was" {
  expect_numbers_moved(fitted("-8..6", "-1e4..0", 768))
}

fn expect_nothing_touches(frame: Frame) {
  frame.expect_room_for_all()

  // The rest of a cell is for the tail of the y.
  height = 2 * frame.lettering.middle + 1
  digits = frame.number_labels().map(label => Rectangle { ..label.cell, height })
  for line in frame.axes {
    expect not digits.any(cell => cell.overlaps(line))
    expect not frame.numbers.any(number => number.patch.overlaps(line))
  }
}

test "numbers on the axes fit in the picture, and touch no axis, tick or other label" (
  x: NearZero,
  y: NearZero,
  size: Modest,
) {
  expect_nothing_touches(on_axes(fitted(x.text(), y.text(), size)))
}

test "a number that has moved up from a tick doesn't touch it" {
  expect_nothing_touches(on_axes(fitted("-3..0", "1e5..2e5", 297)))
}

// Each number is painted as it is on blank paper, and so is a pixel all around its text.
fn expect_numbers_clear(frame: Frame) {
  for label in frame.number_labels() {
    cell = label.cell
    for y in -1..=2 * frame.lettering.middle + 1 {
      var wanted = List.filled(cell.width + 2, color.white)
      if y >= 0 {
        frame.lettering.draw(label.text, text_color, y, edit wanted[1..])
      }

      expect frame.painted(cell.top + y, cell.left - 1, cell.right() + 1) == wanted
    }
  }
}

test "no line strikes through a number" (x: NearZero, y: NearZero, size: Modest) {
  expect_numbers_clear(on_axes(fitted(x.text(), y.text(), size)))
}

test "the border doesn't strike through the numbers of an axis that's near it" {
  below = each(0..40)
  span = "-{below}..{200 - below}"
  expect_numbers_clear(on_axes(fitted(span, span, 200)))
}

test "a patch leaves the tick before it, and the grid line after it" {
  frame = on_axes(fitted("-1..3", "-3..1", 400))
  expect frame.down(200, 99, 111) == "gAAAAAAggg.?" and frame.down(200, 122, 126) == "?.gg"
  expect frame.across(200, 72, 77) == "gg..." and frame.across(200, 93, 102) == ".gAAAAAAg"
}

// A number as it stands when nothing is in its way, with its own tick and the others on its axis.
data Mover { home: Number, slides_across: Bool, tick: Int, other_ticks: List<Int> }

fn movers_of(area: View, frame: Frame) -> List<Mover> {
  on_border = layout.frame_for(area)
  frame.numbers.map(home => {
    slides_across = is_on_x(frame, home.label, zero_of(area.y))
    axis = if slides_across { area.x } else { area.y }
    others = on_border.number_labels().filter(other => {
      is_on_x(on_border, other) == slides_across and other.text != home.label.text
    })

    other_ticks = others.map(other => place_of(other.text, axis))
    Mover { home, slides_across, tick: place_of(home.label.text, axis), other_ticks }
  })
}

fn Mover.slid(self, by_pixels: Int) -> Number {
  (dx, dy) = if @slides_across { (by_pixels, 0) } else { (0, by_pixels) }
  (cell, patch) = (@home.label.cell, @home.patch)
  Number {
    ..@home,
    label: Label {
      ..@home.label,
      cell: Rectangle { ..cell, left: cell.left + dx, top: cell.top + dy },
    },
    patch: Rectangle { ..patch, left: patch.left + dx, top: patch.top + dy },
  }
}

// Lists each place that's in the picture and nearest to the number's own tick, the best one first.
fn Mover.places(self, frame: Frame) -> List<Number> {
  List
    .filled_by(
      2 * max(frame.picture.width, frame.picture.height),
      i => @slid(if i % 2 == 0 { i / 2 } else { -(i + 1) / 2 }),
    )
    .filter(number => {
      (patch, middle) = (number.patch, frame.middle_of(number.label))
      at = if @slides_across { middle.0 } else { middle.1 }
      frame.picture.left <= patch.left <= frame.picture.right() - patch.width
        and frame.picture.top <= patch.top <= frame.picture.bottom() - patch.height
        and @other_ticks.all(other => (at - @tick).abs() < (at - other).abs())
    })
}

// Says whether the number's patch is `shown` with just its text and what's `behind` it.
fn Frame.shows(self, number: Number, shown: Sheet, behind: Sheet) -> Bool {
  (cell, patch) = (number.label.cell, number.patch)
  is_in_plot = patch.overlaps(@plot)

  // The middle rows come first, since they soon rule out a wrong place.
  not patch.height.any_below(i => {
    y = patch.top + (i + patch.height / 2) % patch.height
    under = behind.row_of(patch, y).map(rgb => Color(rgb))
    var printed = if is_in_plot { List.filled(patch.width, color.white) } else { copy under }
    if cell.has_row(y) {
      @lettering.draw(
        number.label.text,
        text_color,
        y - cell.top,
        edit printed[cell.left - patch.left..],
      )
    }

    wanted = List.filled_by(patch.width, x => {
      Int(if is_in_plot { color.overprint(under[x], printed[x]) } else { printed[x] })
    })

    shown.row_of(patch, y) != wanted
  })
}

// Reads each number's place back from the figure, and tries every other place that it could have.
fn expect_numbers_aside(area: View, layers: [Layer], pen_width: pen.Width) {
  frame = layout.frame_for(area, numbers_on_axes: true)
  movers = movers_of(area, frame)
  bare = Frame { ..frame, grid: [], border: [], axes: [], numbers: [], names: [] }
  shown = figure_sheet(layers, frame, pen_width)
  behind = figure_sheet(layers, bare, pen_width)

  // The faintest edge of a pale stroke rounds to white, so this has them all in full ink.
  unshaded = layers.map(layer => {
    rows = layer.rows.map(runs => runs.filter(run => run.mark != :inside))
    Layer { rows: rows.map(runs => runs.map(run => Run { ..run, is_strict: false })) }
  })

  inked = figure_sheet(unshaded, bare, pen_width)
  placed = movers.map(mover => {
    found = mover.places(frame).filter(place => frame.shows(place, shown, behind))
    expect found.size == 1
    found[0]
  })

  is_all_ink = unshaded.any(layer => {
    layer.rows.all(runs => runs.sum(run => Int(run.end - run.start)) == frame.plot.width)
  })

  for at, mover in movers {
    best = mover.places(frame).first_where(place => {
      patch = place.patch
      inked.within(patch).all(rgb => rgb == color.white)
        and not frame.axes.any(line => line.overlaps(patch))
        and not frame.names.any(name => name.cell.overlaps(place.label.cell))
        and not placed.size.any_below(other => other != at and placed[other].patch.overlaps(patch))
    })

    may_move = mover.home.patch.overlaps(frame.plot) and not is_all_ink
    expect placed[at] == if may_move { best else mover.home } else { mover.home }
  }

  // Outside the patches, it's as if there were no numbers.
  unnumbered = figure_sheet(layers, Frame { ..frame, numbers: [] }, pen_width)
  for y in frame.picture.top..frame.picture.bottom() {
    for x in frame.picture.left..frame.picture.right() {
      if shown.at(x, y) == unnumbered.at(x, y) { continue }
      pixel = Rectangle { left: x, top: y, width: 1, height: 1 }
      expect placed.any(number => number.patch.overlaps(pixel))
    }
  }
}

type Side = Int where 1 <= it <= 260

// The numbers of a far axis are long, and the other axis is out of view.
type Extent = near(NearZero, Side) | far(Range, Side)

fn Extent.axis(self) -> Axis {
  (text, pixels) = match self {
    :near(range, side) => (range.text(), side)
    :far(range, side) => (range.text(), side)
  }

  Axis { ..fitted(text, text, 1).x, pixels }
}

fn view_of(x: Extent, y: Extent) -> View {
  up = y.axis()
  View { x: x.axis(), y: Axis { ..up, start: up.end, end: up.start } }
}

test "a number moves the shortest way from a tick, and every tick is whole" (x: Extent, y: Extent) {
  expect_numbers_aside(view_of(x, y), [], 2)
}

test "a long y number clears the x ticks, however near the bottom it is" {
  x = Extent.near(NearZero { below: each(2, 3), above: 1, shift: 0, exponent: 0 }, 200)
  y = Extent.far(Range { start: 1_000_000_000 - each(0, 1, 6, 7, 8), length: 99, exponent: 0 }, 100)
  expect_numbers_aside(view_of(x, y), [], 2)
}

// Each reaches this far from its middle, and leans by so many columns in a row.
table Shape | across: Int | down: Int | lean: Int {
  upright   | 0           | 300       | 0
  level     | 300         | 0         | 0
  dot       | 0           | 0         | 0
  rising    | 0           | 300       | -1
  shallow   | 2           | 300       | 5
  dash      | 4           | 0         | 0
  pillar    | 12          | 300       | 0
  slab      | 25          | 14        | 0
  flood     | 300         | 300       | 0
}

// One formula's marks, which are aimed at one of the numbers.
data Stroke { shape: Shape, number: u8, dx: i8, dy: i8, mark: Mark, is_strict: Bool }

fn Stroke.layer(self, frame: Frame) -> Layer {
  numbers = frame.number_labels()
  (x, y) = frame.middle_of(numbers[Int(@number) % numbers.size])
  is_strict = @is_strict and @mark != :inside
  rows: List<List<Run>> = List.filled_by(frame.plot.height, row => {
    below = row - (y + Int(@dy) % 20)
    middle = x + Int(@dx) % 20 + @shape.lean * below
    (start, end) =
      (max(middle - @shape.across, 0), min(middle + @shape.across + 1, frame.plot.width))
    if below.abs() > @shape.down or start >= end { return [] }
    [Run { start: u16(start), end: u16(end), mark: @mark, is_strict }]
  })

  Layer { rows }
}

fn expect_aside_from(strokes: [Stroke], area: View, pen_width: pen.Width) {
  frame = layout.frame_for(area, numbers_on_axes: true)
  expect_numbers_aside(area, strokes.map(stroke => stroke.layer(frame)), pen_width)
}

type Strokes = List<Stroke> where it.size <= 6

test "a number takes the nearest place that no curve or dot is behind, in any view" (
  strokes: Strokes,
  x: Extent,
  y: Extent,
  pen_width: pen.Width,
) {
  expect_aside_from(strokes, view_of(x, y), pen_width)
}

type Fine = Int where 1 <= it <= 8

// These numbers are as close together as they can be.
fn crowded() -> View { fitted("10000.3..10004.8", "-0.5..0.5", 270) }

test "numbers that are close together never touch" (strokes: Strokes, pen_width: Fine) {
  expect_aside_from(strokes, fitted("-2..2", "-2..2", 200), pen_width)
  expect_aside_from(strokes, crowded(), pen_width)
}

fn through(number: Int, shape: Shape, dx: i8 = 0) -> Stroke {
  Stroke { shape, number: u8(number), dx, dy: 0, mark: :boundary, is_strict: false }
}

test "a number takes the room that its neighbor leaves, on either side" {
  dx: i8 = each(-3, 3)
  expect_aside_from(List.filled_by(4, at => through(at, :upright, dx)), crowded(), 2)
}

test "numbers move aside at print sizes, with thick ticks" {
  strokes = [through(0, :upright), through(1, :dot), through(2, :rising), through(7, :dash)]
  expect_aside_from(strokes, fitted("-1..1", "-0.2..0.3", 1600), 4)
}

test "a number that has nowhere to go hides the tick that's in its patch" {
  area = fitted("-2..0", "1000000..1000001", 100)
  frame = layout.frame_for(area, numbers_on_axes: true)
  line = Layer { rows: List.filled(50, [Run { start: 70, end: 71, mark: :boundary }]) }
  expect_numbers_aside(area, [line], 2)

  // This is the tick of -1.
  (x, y) = (50, frame.plot.bottom() + 1)
  expect figure_sheet([], frame, 2).at(x, y) == axis_color
  expect figure_sheet([line], frame, 2).at(x, y) != axis_color
}

test "the whole width of the pen counts, even where pale ink is too faint to show" {
  area = View { x: model.square_view("0", "1", 122).x, y: model.square_view("-1", "0", 28).y }
  expect_aside_from([Stroke { ..through(0, :dash), dy: 11, is_strict: true }], area, 32)
}
