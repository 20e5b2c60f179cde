// What surrounds the plot and lies under it: the margins, the grid, the axes and their labels.
//
// Every position counts from the plot's top left corner, as a layer's do, so the top and left
// margins are negative. Only `render` and `within` know where that is in the picture.
import ./color
import ./font { Font }
import ./png { Color }
import ./rectangle { Rectangle }
import ./ticks { Tick }
import ./view { View }

const grid_color: Color = 0xececec
const border_color: Color = 0xb4b4b4
const axis_color: Color = 0x686868
const text_color: Color = 0x282828

type Weight = Int where it >= 1

// Some text, and the cell that the font draws it in.
data Label { text: Text, cell: Rectangle }

// A number on an axis. It stands on a white patch, which may slide within the lane.
data Number { label: Label, patch: Rectangle, lane: Rectangle }

fn Number.moved_to(self, place: Rectangle) -> Number {
  cell = @label.cell.moved_by(place.left - @patch.left, place.top - @patch.top)
  Number { ..self, label: Label { ..@label, cell }, patch: place }
}

// The row of the x axis and the column of the y axis, for each one that has its numbers and ticks
// beside it. Otherwise they're on the border.
data NumberedAxes { row: Int? = none, column: Int? = none }

// The x numbers and their ticks hang from the top of this row.
fn NumberedAxes.top(self, plot: Rectangle) -> Int { @row.map(row => row + 1) else plot.height }

// The y numbers and their ticks end before this column.
fn NumberedAxes.right(self) -> Int { @column else 0 }

pub type Frame {
  pub readonly plot: Rectangle,
  pub readonly picture: Rectangle,  // the plot and its margins
  weight: Weight,                   // how thick the lines are
  lettering: Font,
  grid: List<Rectangle> = [],
  border: List<Rectangle> = [],
  axes: List<Rectangle> = [],  // and their ticks
  numbers: List<Number> = [],
  names: List<Label> = [],  // of the axes
}

pub fn Frame.new(area: View, numbers_on_axes: Bool = false) -> Frame {
  size = max(area.x.pixels, area.y.pixels)
  em = max(size / 64, font.min_digit_height)
  lettering = Font.new(em)
  x_ticks = ticks.choose(area.x, label => max(lettering.width_of(label) + 2 * em, 5 * em))
  y_ticks = ticks.choose(area.y, _ => 5 * em)

  // A label at either end of the x axis sticks out by half its width.
  overhang = widest(x_ticks, lettering) / 2 + em
  left = max(widest(y_ticks, lettering) + 2 * em, overhang)
  plot = Rectangle { left: 0, top: 0, width: area.x.pixels, height: area.y.pixels }
  var frame = Frame {
    plot,
    picture: Rectangle {
      left: -left,
      top: -3 * em,
      width: left + plot.width + max(overhang, 3 * em),
      height: plot.height + 6 * em,
    },
    weight: max(size / 800, 1),
    lettering,
  }

  numbered = if numbers_on_axes {
    NumberedAxes { row: origin(y_ticks), column: origin(x_ticks) }
  } else {
    NumberedAxes {}
  }

  frame.add_grid(x_ticks, y_ticks)
  frame.add_numbers(x_ticks, y_ticks, numbered, em)
  frame.add_axes(x_ticks, y_ticks, numbered, em)
  frame
}

fn widest(marked: [Tick], lettering: Font) -> Int {
  marked.map(tick => lettering.width_of(tick.label)).max() else 0
}

// Where the other axis crosses this one, if that's in view.
fn origin(marked: [Tick]) -> Int? { marked.first_where(tick => tick.is_zero)?.pixel }

fn Frame.add_grid(edit self, x_ticks: [Tick], y_ticks: [Tick]) {
  (width, height) = (@plot.width, @plot.height)
  for tick in x_ticks { @grid.push(@vertical(tick.pixel, 0, height)) }
  for tick in y_ticks { @grid.push(@horizontal(tick.pixel, 0, width)) }

  // The border's inner edge just touches the plot.
  before = @weight / 2 - @weight
  for x in [before, width + @weight / 2] { @border.push(@vertical(x, -@weight, height + @weight)) }

  for y in [before, height + @weight / 2] { @border.push(@horizontal(y, 0, width)) }
}

fn Frame.add_numbers(edit self, x_ticks: [Tick], y_ticks: [Tick], numbered: NumberedAxes, em: Int) {
  (middle, right) = (numbered.top(@plot) + 3 * em / 2, numbered.right() - 3 * em / 4)

  // Each axis would strike through the other's 0, so one goes where the two lines of numbers meet.
  shares_zero = numbered.row is not none and numbered.column is not none
  for tick in x_ticks {
    if shares_zero and tick.is_zero { continue }
    @add_number(tick.label, tick.pixel, middle, em, @row_near(tick.pixel, x_ticks, middle))
  }

  for tick in y_ticks {
    x = right - @lettering.width_of(tick.label) / 2
    if shares_zero and tick.is_zero {
      @add_number(tick.label, x, middle, em, @row_near(numbered.right(), x_ticks, middle))
    } else {
      @add_number(tick.label, x, tick.pixel, em, @column_near(tick.pixel, y_ticks, x))
    }
  }
}

// The part of row `y` that's nearer to the tick at `x` than to any other.
fn Frame.row_near(self, x: Int, marked: [Tick], y: Int) -> Rectangle {
  (left, width) = stretch_near(x, marked, @picture.left, @picture.right())
  Rectangle { left, top: y, width, height: 1 }
}

fn Frame.column_near(self, y: Int, marked: [Tick], x: Int) -> Rectangle {
  (top, height) = stretch_near(y, marked, @picture.top, @picture.bottom())
  Rectangle { left: x, top, width: 1, height }
}

// Returns the start and the length of the part of `from..to` that's nearest to the tick at `pixel`.
fn stretch_near(pixel: Int, marked: [Tick], from: Int, to: Int) -> (Int, Int) {
  var start = from, end = to
  for other in marked {
    if other.pixel < pixel { start = max(start, (other.pixel + pixel) / 2 + 1) }
    if other.pixel > pixel { end = min(end, (other.pixel + pixel + 1) / 2) }
  }

  (start, end - start)
}

fn Frame.add_axes(edit self, x_ticks: [Tick], y_ticks: [Tick], numbered: NumberedAxes, em: Int) {
  (top, right, tick_length) = (numbered.top(@plot), numbered.right(), em / 2)
  for tick in x_ticks { @axes.push(@vertical(tick.pixel, top, top + tick_length)) }

  for tick in y_ticks {
    @axes.push(@horizontal(tick.pixel, right - tick_length, right))
  }

  if origin(x_ticks) is some(x) { @axes.push(@vertical(x, -tick_length, @plot.height)) }
  if origin(y_ticks) is some(y) { @axes.push(@horizontal(y, 0, @plot.width + tick_length)) }

  @names.push(
    @label_at("x", @plot.width + 3 * em / 2, (origin(y_ticks) else @plot.height) - em / 8)
  )
  @names.push(@label_at("y", origin(x_ticks) else 0, -2 * em))
}

// Says whether a line from `first` on has as many pixels before `pixel` as after it, or one more.
spec fn is_centered(first: Int, thickness: Int, pixel: Int) -> Bool {
  (before, after) = (pixel - first, first + thickness - 1 - pixel)
  0 <= after <= before <= after + 1
}

// These four take the middle of what they place.
fn Frame.vertical(self, x: Int, from: Int, to: Int) -> Rectangle {
  claim is_centered(result.left, result.width, x)

  Rectangle { left: x - @weight / 2, top: from, width: @weight, height: to - from }
}

fn Frame.horizontal(self, y: Int, from: Int, to: Int) -> Rectangle {
  claim is_centered(result.top, result.height, y)

  Rectangle { left: from, top: y - @weight / 2, width: to - from, height: @weight }
}

fn Frame.label_at(self, text: Str, x: Int, y: Int) -> Label {
  width = @lettering.width_of(text)
  (left, top) = (x - width / 2, y - @lettering.middle)
  Label { text, cell: Rectangle { left, top, width, height: @lettering.height } }
}

// `leeway` is where the number's middle may slide to.
fn Frame.add_number(edit self, text: Str, x: Int, y: Int, em: Int, leeway: Rectangle) {
  // There's more room before the text, where a line that came close would look like a minus sign.
  (width, before, after, reach) = (@lettering.width_of(text), em / 3, em / 8, 3 * em / 4)
  patch = Rectangle {
    left: x - width / 2 - before,
    top: y - reach,
    width: before + width + after,
    height: 2 * reach + 1,
  }

  lane = Rectangle {
    ..patch.moved_by(leeway.left - x, leeway.top - y),
    width: patch.width + leeway.width - 1,
    height: patch.height + leeway.height - 1,
  }

  @numbers.push(Number { label: @label_at(text, x, y), patch, lane: lane.cut_to(@picture) })
}

// Slides each number that's in the plot to the nearest place that's clear, if it has one. No lane
// comes near the name of an axis.
pub fn Frame.with_numbers_aside(self, ink_within: fn(Rectangle) -> List<Rectangle>) -> Frame {
  var numbers = copy @numbers

  // A number that moves may make room for another. None ever moves to a worse place, so this ends.
  loop {
    before = copy numbers
    for at, home in @numbers {
      if not home.patch.overlaps(@plot) { continue }

      var obstacles = ink_within(home.lane)
      obstacles.extend(@axes)
      obstacles.extend((numbers[..at] + numbers[at + 1..]).map(other => other.patch))
      place = home.patch.nearest_place(home.lane, obstacles) else continue
      numbers[at] = home.moved_to(place)
    }

    if numbers == before { return Frame { ..self, numbers } }
  }
}

// Makes a PNG file. `paint` is given each row of the whole picture, with the background already
// there, and the text goes over what it paints.
pub fn Frame.render(self, paint: pure fn(Int, edit [Color])) -> List<u8> {
  png.encode(@picture.width, @picture.height, (index, edit row) => {
    y = @picture.top + index
    @paint_background(y, edit row)
    paint(y, edit row)
    @paint_text(y, edit row)
  })
}

// `paint` is given the part of the picture's row `y` that's in `area`, if there is one.
pub inline fn Frame.within(
  self,
  area: Rectangle,
  y: Int,
  edit row: [Color],
  paint: fn(edit [Color]),
) {
  if area.has_row(y) {
    paint(edit row[area.left - @picture.left..area.right() - @picture.left])
  }
}

// A number's white patch hides any line, but it's under the shading and the ink, so it can't blank
// a solution.
pub fn Frame.paint_background(self, y: Int, edit row: [Color]) {
  row.fill(color.white)
  for line in @grid { @fill(line, grid_color, y, edit row) }
  for line in @border { @fill(line, border_color, y, edit row) }
  for line in @axes { @fill(line, axis_color, y, edit row) }
  for number in @numbers { @fill(number.patch, color.white, y, edit row) }
}

inline fn Frame.fill(self, area: Rectangle, ink: Color, y: Int, edit row: [Color]) {
  @within(area, y, edit row, (edit part) => part.fill(ink))
}

// Writes the numbers and the names of the axes over what's in the row.
pub fn Frame.paint_text(self, y: Int, edit row: [Color]) {
  for number in @numbers {
    if number.patch.overlaps(@plot) {
      @overprint(number, y, edit row)
    } else {
      @write(number.label, y, edit row)
    }
  }

  for name in @names { @write(name, y, edit row) }
}

fn Frame.write(self, label: Label, y: Int, edit row: [Color]) {
  @within(label.cell, y, edit row, (edit part) => {
    @lettering.draw(label.text, text_color, y - label.cell.top, edit part)
  })
}

// In the plot, solid text could hide a solution, and would be lost on a curve or a dark region.
fn Frame.overprint(self, number: Number, y: Int, edit row: [Color]) {
  (cell, patch) = (number.label.cell, number.patch)
  @within(patch, y, edit row, (edit part) => {
    var printed = List.filled(patch.width, color.white)
    if cell.has_row(y) {
      @lettering.draw(
        number.label.text,
        text_color,
        y - cell.top,
        edit printed[cell.left - patch.left..],
      )
    }

    for x, edit pixel in part { pixel = color.overprint(pixel, printed[x]) }
  })
}
