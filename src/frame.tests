import ./model
import ./ratio
import ./view { Axis, Span }

fn fitted(x: Str, y: Str, size: view.PixelCount) -> View {
  (some(across), some(up)) = (Span.read(x), Span.read(y)) else panic("those aren't spans")
  view.fit(across, up, size)
}

fn framed(x: Str, y: Str, size: view.PixelCount) -> Frame { Frame.new(fitted(x, y, size)) }

fn Frame.paint(self, y: Int, edit row: [Color]) {
  @paint_lines(y, edit row)
  @paint_labels(y, edit row)
}

fn Frame.color_at(self, x: Int, y: Int) -> Color {
  var row = List.filled(@width, Color(0))
  @paint(@plot.top + y, edit row)
  row[@plot.left + x]
}

test "the axes go through the origin, and the grid through the ticks" {
  frame = framed("-1..3", "-3..1", 400)
  expect frame.color_at(100, 7) == axis_color and frame.color_at(7, 100) == axis_color
  expect frame.color_at(200, 7) == grid_color and frame.color_at(7, 300) == grid_color
  expect frame.color_at(101, 7) == color.white and frame.color_at(7, 99) == color.white
}

test "each number is centered on its tick" {
  frame = framed("1..5", "11..15", 400)
  across = frame.labels.first_where(label => label.text == "2") else panic("2 isn't marked")
  up = frame.labels.first_where(label => label.text == "14") else panic("14 isn't marked")
  expect across.left + frame.lettering.width_of("2") / 2 == frame.plot.left + 100
  expect up.top + frame.lettering.middle == frame.plot.top + 100
}

test "a stretched axis has more numbers than 0" {
  expect framed("-5..5", "-0.9..0.9", 800).labels.count(label => label.text.contains("0.")) == 2
}

test "there's no axis if the origin is out of view" {
  (low, high) = each(("1", "2"), ("0.1", "0.9"), ("-20", "-0.01"))
  frame = Frame.new(model.square_view(low, high, each(60, 200)))
  expect not frame.plot.width.any_below(i => frame.color_at(i, i) == axis_color)
}

test "each axis has its name at its far end" {
  frame = framed("-1..3", "-3..1", 400)
  x = frame.labels.first_where(label => label.text == "x") else panic("x isn't named")
  y = frame.labels.first_where(label => label.text == "y") else panic("y isn't named")
  expect x.left > frame.plot.left + 400 and y.top < frame.plot.top
  expect x.top < frame.plot.top + 100 < x.top + frame.lettering.height
  expect y.left < frame.plot.left + 100 < y.left + frame.lettering.width_of("y")
}

test "each label is painted whole, where it was placed" {
  frame = framed("-1.5..2", "-3e-9..1e-9", each(400, 900))
  var row = List.filled(frame.width, Color(0))
  for label in frame.labels {
    cell = label.cell(frame.lettering)
    for y in 0..cell.height {
      var wanted = List.filled(cell.width, color.white)
      frame.lettering.draw(label.text, text_color, y, edit wanted)
      frame.paint(cell.top + y, edit row)
      expect row[cell.left..cell.left + cell.width] == wanted
    }
  }
}

fn Label.cell(self, lettering: Font) -> Rectangle {
  Rectangle { left: @left, top: @top, width: lettering.width_of(@text), height: lettering.height }
}

fn Rectangle.overlaps(self, other: Rectangle) -> Bool {
  max(@left, other.left) < min(@left + @width, other.left + other.width)
    and max(@top, other.top) < min(@top + @height, other.top + other.height)
}

data Range { start: i32, length: u16, exponent: i8 }

fn Range.text(self) -> Text {
  "{@start}e{@exponent}..{Int(@start) + @length + 1}e{@exponent}"
}

type Modest = Int where 1 <= it <= 2500

test "everything fits in the picture, and no label touches the plot or another" (
  x: Range,
  y: Range,
  size: Modest,
) {
  frame = framed(x.text(), y.text(), size)
  cells = frame.labels.map(label => label.cell(frame.lettering))
  for part in cells + frame.lines.map(line => line.0) {
    expect part.left >= 0 and part.left + part.width <= frame.width
    expect part.top >= 0 and part.top + part.height <= frame.height
  }

  for at, cell in cells {
    expect not cell.overlaps(frame.plot) and not cells[..at].any(other => other.overlaps(cell))
  }
}

fn symbol(ink: Color) -> Str {
  if ink == axis_color {
    "A"
  } else if ink == grid_color {
    "g"
  } else if ink == border_color {
    "b"
  } else if ink == color.white {
    "."
  } else {
    "?"
  }
}

fn Frame.across(self, y: Int, from: Int, to: Int) -> Text {
  var row = List.filled(@width, Color(0))
  @paint(@plot.top + y, edit row)
  row[@plot.left + from..@plot.left + to].map(ink => symbol(ink)).join("")
}

fn Frame.down(self, x: Int, from: Int, to: Int) -> Text {
  List.filled_by(to - from, i => symbol(@color_at(x, from + i))).join("")
}

test "thick axes and grid lines are centered on their values, and the border just touches the plot" {
  (size, axis, grid, first_edge, last_edge) = each(
    (1600, "..AA...", "..gg...", "..bb", "bb.."),
    (2400, "..AAA..", "..ggg..", ".bbb", "bbb."),
    (3200, ".AAAA..", ".gggg..", "bbbb", "bbbb"),
  )

  // The origin is a quarter of the way along each axis, and the line for 1 is halfway.
  frame = framed("-1..3", "-3..1", view.PixelCount(size))
  for (at, line) in [(size / 4, axis), (size / 2, grid)] {
    expect frame.across(20, at - 3, at + 4) == line and frame.down(20, at - 3, at + 4) == line
  }

  expect frame.across(20, -4, 0) == first_edge and frame.down(20, -4, 0) == first_edge
  expect frame.across(20, size, size + 4) == last_edge
    and frame.down(20, size, size + 4) == last_edge
}

// The pixel that holds a label's value. The very end of the axis is in the last one.
fn place_of(label: Label, axis: Axis) -> Int {
  share = model.number(label.text).minus(axis.start).over(axis.end.minus(axis.start))
  pixel = share.times(ratio.whole(axis.pixels)).floor().to_int() else panic("it's far out of view")
  expect 0 <= pixel <= axis.pixels
  min(pixel, axis.pixels - 1)
}

fn expect_numbers_in_place(area: View) {
  frame = Frame.new(area)
  (plot, weight) = (frame.plot, frame.weight)

  // Just outside the border there's nothing but ticks. This is one, with its value in the middle.
  tick = ".".repeat(weight - weight / 2) + "A".repeat(weight) + ".".repeat(weight / 2 + 1)
  for label in frame.labels.filter(label => label.text != "x" and label.text != "y") {
    cell = label.cell(frame.lettering)
    if cell.left + cell.width <= plot.left and cell.top < plot.top + plot.height {
      y = place_of(label, area.y)
      expect cell.top + frame.lettering.middle == plot.top + y
      expect frame.down(-weight - 1, y - weight, y + weight + 1) == tick
    } else {
      x = place_of(label, area.x)
      expect cell.left + cell.width / 2 == plot.left + x
      expect frame.across(plot.height + weight, x - weight, x + weight + 1) == tick
    }
  }
}

type Printable = Int where 1 <= it <= 4200

test "each number and its tick stand where its value is" (x: Range, y: Range, size: Printable) {
  expect_numbers_in_place(fitted(x.text(), y.text(), size))
}

type Legible = Int where 640 <= it <= 2500

// Its numbers have at most five characters.
data ShortRange { start: i8, length: u8 }

fn ShortRange.text(self) -> Text { "{@start}e-2..{Int(@start) + @length + 1}e-2" }

// It takes two numbers to show a scale. Only the x axis needs more room for longer ones.
test "each axis has at least two numbers" (x: ShortRange, y: Range, size: Legible) {
  frame = framed(x.text(), y.text(), size)
  numbers = frame.labels.filter(label => label.text != "x" and label.text != "y")
  expect numbers.count(label => label.top >= frame.plot.top + frame.plot.height) >= 2
  expect numbers.count(label => label.top < frame.plot.top + frame.plot.height) >= 2
}

test "the numbers stand where their values are at print sizes" {
  expect_numbers_in_place(fitted("-1.3..2.9", "999.5..1002", each(1599, 1600, 2401, 4000, 8000)))
}
