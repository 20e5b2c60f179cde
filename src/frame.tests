import ./model
import ./view { Span }

fn framed(x: Str, y: Str, size: view.PixelCount) -> Frame {
  (some(across), some(up)) = (Span.read(x), Span.read(y)) else panic("those aren't spans")
  Frame.new(view.fit(across, up, size))
}

fn Frame.color_at(self, x: Int, y: Int) -> Color {
  var row = List.filled(@width, Color(0))
  @paint(@plot.top + y, edit row)
  row[@plot.left + x]
}

test "the axes go through the origin, and the grid through the ticks" {
  frame = framed("-1..3", "-3..1", 400)
  expect frame.color_at(100, 7) == axis_color and frame.color_at(7, 100) == axis_color
  expect frame.color_at(200, 7) == grid_color and frame.color_at(7, 300) == grid_color
  expect frame.color_at(101, 7) == color.white and frame.color_at(7, 99) == color.white
}

test "each number is centered on its tick" {
  frame = framed("1..5", "11..15", 400)
  across = frame.labels.first_where(label => label.text == "2") else panic("2 isn't marked")
  up = frame.labels.first_where(label => label.text == "14") else panic("14 isn't marked")
  expect across.left + frame.lettering.width_of("2") / 2 == frame.plot.left + 100
  expect up.top + frame.lettering.middle == frame.plot.top + 100
}

test "there's no axis if the origin is out of view" {
  frame = Frame.new(model.square_view("1", "2", 60))
  expect not Int(60).any_below(i => frame.color_at(i, i) == axis_color)
}

fn Label.cell(self, lettering: Font) -> Rectangle {
  Rectangle { left: @left, top: @top, width: lettering.width_of(@text), height: lettering.height }
}

fn Rectangle.overlaps(self, other: Rectangle) -> Bool {
  max(@left, other.left) < min(@left + @width, other.left + other.width)
    and max(@top, other.top) < min(@top + @height, other.top + other.height)
}

data Range { start: i32, length: u16, exponent: i8 }

fn Range.text(self) -> Text {
  "{@start}e{@exponent}..{Int(@start) + @length + 1}e{@exponent}"
}

type Modest = Int where 1 <= it <= 2500

test "everything fits in the picture, and no label touches the plot or another" (
  x: Range,
  y: Range,
  size: Modest,
) {
  frame = framed(x.text(), y.text(), size)
  cells = frame.labels.map(label => label.cell(frame.lettering))
  for part in cells + frame.lines.map(line => line.0) {
    expect part.left >= 0 and part.left + part.width <= frame.width
    expect part.top >= 0 and part.top + part.height <= frame.height
  }

  for at, cell in cells {
    expect not cell.overlaps(frame.plot) and not cells[..at].any(other => other.overlaps(cell))
  }
}
