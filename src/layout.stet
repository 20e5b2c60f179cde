// Works out where the parts of a frame go. Positions count from the plot's top left corner.
import ./font { Font }
import ./frame { Frame, Label, Number }
import ./rectangle { Rectangle }
import ./ticks { Tick }
import ./view { View }

pub fn frame_for(area: View, numbers_on_axes: Bool = false) -> Frame {
  layout = Layout.new(area, numbers_on_axes)
  Frame {
    plot: layout.plot,
    picture: layout.picture,
    lettering: layout.lettering,
    grid: layout.grid(),
    border: layout.border(),
    axes: layout.axes(),
    numbers: layout.numbers(),
    names: layout.names(),
  }
}

type Weight = Int where it >= 1

// The measurements that every part is placed by.
type Layout {
  plot: Rectangle,
  picture: Rectangle,
  em: Int,         // the height of a digit
  weight: Weight,  // how thick the lines are
  lettering: Font,
  x_ticks: List<Tick>,
  y_ticks: List<Tick>,
  numbers_on_axes: Bool,
}

fn Layout.new(area: View, numbers_on_axes: Bool) -> Layout {
  size = max(area.x.pixels, area.y.pixels)
  em = max(size / 64, font.min_digit_height)
  lettering = Font.new(em)
  x_ticks = ticks.choose(area.x, label => max(lettering.width_of(label) + 2 * em, 5 * em))
  y_ticks = ticks.choose(area.y, _ => 5 * em)

  // A number at either end of the x axis sticks out by half its width.
  overhang = widest(x_ticks, lettering) / 2 + em
  left_margin = max(widest(y_ticks, lettering) + 2 * em, overhang)
  plot = Rectangle { left: 0, top: 0, width: area.x.pixels, height: area.y.pixels }
  picture = Rectangle {
    left: -left_margin,
    top: -3 * em,
    width: left_margin + plot.width + max(overhang, 3 * em),
    height: plot.height + 6 * em,
  }

  weight = max(size / 800, 1)
  Layout { plot, picture, em, weight, lettering, x_ticks, y_ticks, numbers_on_axes }
}

fn widest(marked: [Tick], lettering: Font) -> Int {
  marked.map(tick => lettering.width_of(tick.label)).max() else 0
}

// The row of the x axis and the column of the y axis, if they're in view.
fn Layout.x_axis(self) -> Int? { @y_ticks.first_where(tick => tick.is_zero)?.pixel }
fn Layout.y_axis(self) -> Int? { @x_ticks.first_where(tick => tick.is_zero)?.pixel }

// The x ticks and numbers hang from the top of this row, just below their axis or the plot.
fn Layout.x_ticks_top(self) -> Int {
  if @numbers_on_axes and @x_axis() is some(row) { row + 1 } else { @plot.height }
}

// The y ticks and numbers end before this column, just left of their axis or the plot.
fn Layout.y_ticks_right(self) -> Int {
  if @numbers_on_axes and @y_axis() is some(column) { column } else { 0 }
}

fn Layout.grid(self) -> List<Rectangle> {
  @x_ticks.map(tick => @vertical(tick.pixel, 0, @plot.height))
    + @y_ticks.map(tick => @horizontal(tick.pixel, 0, @plot.width))
}

// The border's inner edge just touches the plot.
fn Layout.border(self) -> List<Rectangle> {
  (before, after) = (@weight / 2 - @weight, @weight / 2)
  [
    @vertical(before, -@weight, @plot.height + @weight),
    @vertical(@plot.width + after, -@weight, @plot.height + @weight),
    @horizontal(before, 0, @plot.width),
    @horizontal(@plot.height + after, 0, @plot.width),
  ]
}

// The ticks, and each axis that's in view.
fn Layout.axes(self) -> List<Rectangle> {
  (top, right, tick_length) = (@x_ticks_top(), @y_ticks_right(), @em / 2)
  var lines = @x_ticks.map(tick => @vertical(tick.pixel, top, top + tick_length))
    + @y_ticks.map(tick => @horizontal(tick.pixel, right - tick_length, right))
  if @y_axis() is some(x) { lines.push(@vertical(x, -tick_length, @plot.height)) }
  if @x_axis() is some(y) { lines.push(@horizontal(y, 0, @plot.width + tick_length)) }
  lines
}

// Says whether a line from `first` on has as many pixels before `pixel` as after it, or one more.
spec fn is_centered(first: Int, thickness: Int, pixel: Int) -> Bool {
  (before, after) = (pixel - first, first + thickness - 1 - pixel)
  0 <= after <= before <= after + 1
}

fn Layout.vertical(self, x: Int, from: Int, to: Int) -> Rectangle {
  claim is_centered(result.left, result.width, x)

  Rectangle { left: x - @weight / 2, top: from, width: @weight, height: to - from }
}

fn Layout.horizontal(self, y: Int, from: Int, to: Int) -> Rectangle {
  claim is_centered(result.top, result.height, y)

  Rectangle { left: from, top: y - @weight / 2, width: to - from, height: @weight }
}

fn Layout.names(self) -> List<Label> {
  [
    @label_at("x", @plot.width + 3 * @em / 2, (@x_axis() else @plot.height) - @em / 8),
    @label_at("y", @y_axis() else 0, -2 * @em),
  ]
}

// Lists x before y and low before high, which is the order that they slide in.
fn Layout.numbers(self) -> List<Number> {
  (middle, right) = (@x_ticks_top() + 3 * @em / 2, @y_ticks_right() - 3 * @em / 4)

  // Each axis would strike through the other's 0, so one goes where the two lines of numbers meet.
  shares_zero = @numbers_on_axes and @x_axis() is not none and @y_axis() is not none
  var numbers = List<Number>()
  for tick in @x_ticks {
    if shares_zero and tick.is_zero { continue }
    numbers.push(@number_at(tick.label, tick.pixel, middle, @row_near(tick.pixel, middle)))
  }

  for tick in @y_ticks {
    x = right - @lettering.width_of(tick.label) / 2
    if shares_zero and tick.is_zero {
      numbers.push(@number_at(tick.label, x, middle, @row_near(@y_ticks_right(), middle)))
    } else {
      numbers.push(@number_at(tick.label, x, tick.pixel, @column_near(tick.pixel, x)))
    }
  }

  numbers
}

// The part of row `y` that's nearer to the x tick at `x` than to any other.
fn Layout.row_near(self, x: Int, y: Int) -> Rectangle {
  (left, width) = stretch_near(x, @x_ticks, @picture.left, @picture.right())
  Rectangle { left, top: y, width, height: 1 }
}

// The part of column `x` that's nearer to the y tick at `y` than to any other.
fn Layout.column_near(self, y: Int, x: Int) -> Rectangle {
  (top, height) = stretch_near(y, @y_ticks, @picture.top, @picture.bottom())
  Rectangle { left: x, top, width: 1, height }
}

// Returns the start and the length of the part of `from..to` that's nearest to the tick at `pixel`.
fn stretch_near(pixel: Int, marked: [Tick], from: Int, to: Int) -> (Int, Int) {
  var start = from, end = to
  for other in marked {
    if other.pixel < pixel { start = max(start, (other.pixel + pixel) / 2 + 1) }
    if other.pixel > pixel { end = min(end, (other.pixel + pixel + 1) / 2) }
  }

  (start, end - start)
}

// Puts the text's middle at `x` and `y`.
fn Layout.label_at(self, text: Str, x: Int, y: Int) -> Label {
  width = @lettering.width_of(text)
  (left, top) = (x - width / 2, y - @lettering.middle)
  Label { text, cell: Rectangle { left, top, width, height: @lettering.height } }
}

// The same for a number, whose middle may slide to anywhere in `leeway`.
fn Layout.number_at(self, text: Str, x: Int, y: Int, leeway: Rectangle) -> Number {
  label = @label_at(text, x, y)

  // There's more room before the text, where a line that came close would look like a minus sign.
  (before, after, reach) = (@em / 3, @em / 8, 3 * @em / 4)
  patch = Rectangle {
    left: label.cell.left - before,
    top: y - reach,
    width: before + label.cell.width + after,
    height: 2 * reach + 1,
  }

  lane = Rectangle {
    ..patch.moved_by(leeway.left - x, leeway.top - y),
    width: patch.width + leeway.width - 1,
    height: patch.height + leeway.height - 1,
  }

  Number { label, patch, lane: lane.cut_to(@picture) }
}
