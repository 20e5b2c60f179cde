import ./color
import ./fixtures { Modest, NearZero, Range, fitted, framed, on_axes }
import ./frame_reader {
  across, color_at, down, expect_room_for_all, is_on_x, middle_of, number_labels, place_of, zero_of,
}
import ./model

const axis_color = 0x686868
const grid_color = 0xececec

// ---- The lines and the names ----

test "the axes go through the origin, and the grid through the ticks" {
  frame = framed("-1..3", "-3..1", 400)
  expect color_at(frame, 100, 7) == axis_color and color_at(frame, 7, 100) == axis_color
  expect color_at(frame, 200, 7) == grid_color and color_at(frame, 7, 300) == grid_color
  expect color_at(frame, 101, 7) == color.white and color_at(frame, 7, 99) == color.white
}

test "there's no axis if the origin is out of view" {
  (low, high) = each(("1", "2"), ("0.1", "0.9"), ("-20", "-0.01"))
  frame = frame_for(model.square_view(low, high, each(60, 200)))
  expect not frame.plot.width.any_below(i => color_at(frame, i, i) == axis_color)
}

test "thick axes and grid lines are centered on their values, and the border just touches the plot" {
  (size, axis, grid, first_edge, last_edge) = each(
    (1600, "..AA...", "..gg...", "..bb", "bb.."),
    (2400, "..AAA..", "..ggg..", ".bbb", "bbb."),
    (3200, ".AAAA..", ".gggg..", "bbbb", "bbbb"),
  )

  // The origin is a quarter of the way along each axis, and the line for 1 is halfway.
  frame = framed("-1..3", "-3..1", view.PixelCount(size))
  for (at, line) in [(size / 4, axis), (size / 2, grid)] {
    expect across(frame, 20, at - 3, at + 4) == line and down(frame, 20, at - 3, at + 4) == line
  }

  expect across(frame, 20, -4, 0) == first_edge and down(frame, 20, -4, 0) == first_edge
  expect across(frame, 20, size, size + 4) == last_edge
    and down(frame, 20, size, size + 4) == last_edge
}

test "each axis has its name at its far end" {
  frame = framed("-1..3", "-3..1", 400)
  expect frame.names.map(name => name.text) == ["x", "y"]
  (x, y) = (frame.names[0].cell, frame.names[1].cell)
  expect x.left > 400 and y.top < 0
  expect x.top < 100 < x.top + frame.lettering.height
  expect y.left < 100 < y.left + frame.lettering.width_of("y")
}

test "everything fits in the picture, and no label touches the plot or another" (
  x: Range,
  y: Range,
  size: Modest,
) {
  frame = framed(x.text(), y.text(), size)
  expect_room_for_all(frame)
  expect not (number_labels(frame) + frame.names).any(label => label.cell.overlaps(frame.plot))
  expect not frame.numbers.any(number => number.patch.overlaps(frame.plot))
}

// ---- Numbers on the border ----

fn cell_of(frame: Frame, text: Str) -> Rectangle {
  number_labels(frame).first_where(label => label.text == text)?.cell
    else panic("{text} isn't marked")
}

test "each number is centered on its tick" {
  frame = framed("1..5", "11..15", 400)
  (across, up) = (cell_of(frame, "2"), cell_of(frame, "14"))
  expect across.left + frame.lettering.width_of("2") / 2 == 100
  expect up.top + frame.lettering.middle == 100
}

fn expect_numbers_in_place(area: View) {
  frame = frame_for(area)
  (plot, weight) = (frame.plot, frame.grid[0].width)

  // Just outside the border there's nothing but ticks. This is one, with its value in the middle.
  tick = ".".repeat(weight - weight / 2) + "A".repeat(weight) + ".".repeat(weight / 2 + 1)
  for label in number_labels(frame) {
    cell = label.cell
    if not is_on_x(frame, label) {
      expect cell.right() <= 0
      y = place_of(label.text, area.y)
      expect cell.top + frame.lettering.middle == y
      expect down(frame, -weight - 1, y - weight, y + weight + 1) == tick
    } else {
      x = place_of(label.text, area.x)
      expect cell.left + cell.width / 2 == x
      expect across(frame, plot.height + weight, x - weight, x + weight + 1) == tick
    }
  }
}

type Printable = Int where 1 <= it <= 4200

test "each number and its tick stand where its value is" (x: Range, y: Range, size: Printable) {
  expect_numbers_in_place(fitted(x.text(), y.text(), size))
}

test "the numbers stand where their values are at print sizes" {
  expect_numbers_in_place(fitted("-1.3..2.9", "999.5..1002", each(1599, 1600, 2401, 4000, 8000)))
}

test "a stretched axis has more numbers than 0" {
  expect number_labels(framed("-5..5", "-0.9..0.9", 800)).count(label => label.text.contains("0."))
    == 2
}

type Legible = Int where 640 <= it <= 2500

// Its numbers have at most five characters.
data ShortRange { start: i8, length: u8 }

fn ShortRange.text(self) -> Text { "{@start}e-2..{Int(@start) + @length + 1}e-2" }

// It takes two numbers to show a scale. Only the x axis needs more room for longer ones.
test "each axis has at least two numbers" (x: ShortRange, y: Range, size: Legible) {
  frame = framed(x.text(), y.text(), size)
  numbers = number_labels(frame)
  expect numbers.count(label => is_on_x(frame, label)) >= 2
  expect numbers.count(label => not is_on_x(frame, label)) >= 2
}

test "each axis has a number, however small the picture and long the numbers" (
  x: Range,
  y: Range,
  size: Modest,
) {
  frame = framed(x.text(), y.text(), size)
  expect number_labels(frame).any(label => is_on_x(frame, label))
  expect number_labels(frame).any(label => not is_on_x(frame, label))
}

// ---- Numbers on the axes ----

fn listed(frame: Frame) -> Text {
  number_labels(frame)
    .map(label => {
      (x, y) = middle_of(frame, label)
      "{label.text}@{x},{y}"
    })
    .join(" ")
}

test "numbers move to the axes that are in view, and two axes share a 0" {
  (x, y, numbers) = each(
    ("-1..1", "-1..1", "-1@0,66 1@99,66 -1@35,99 0@39,66 1@39,0"),
    ("-1..1", "1..3", "-1@0,115 0@50,115 1@99,115 1@39,99 2@39,50 3@39,0"),
    ("1..3", "-1..1", "1@0,66 2@50,66 3@99,66 -1@-15,99 0@-11,50 1@-11,0"),
    ("0..2", "0..2", "1@50,115 2@99,115 0@-11,115 1@-11,50 2@-11,0"),
    ("-2..0", "-2..0", "-2@0,16 -1@50,16 -2@84,99 -1@84,50 0@88,16"),
    ("1e-9..2", "-2..-1e-9", "1@49,115 2@99,115 -2@-15,99 -1@-15,49"),
  )

  expect listed(on_axes(fitted(x, y, 100))) == numbers
}

// Slides each number from the border to its axis, where its tick has to be too.
fn expect_numbers_moved(area: View) {
  (before, frame) = (frame_for(area), on_axes(area))
  (plot, weight) = (frame.plot, frame.grid[0].width)
  (row, column) = (zero_of(area.y), zero_of(area.x))
  (bottom, left) = (row else (plot.height - 1), column else 0)
  has_origin = row is not none and column is not none
  tick = "A".repeat(weight)

  // A long number on one axis may stand where a tick of the other was.
  unlabeled = Frame { ..frame, numbers: [], names: [] }

  var wanted = List<(Text, Int, Int)>()
  for label in number_labels(before) {
    if has_origin and label.text == "0" { continue }
    if not is_on_x(before, label) {
      wanted.push((label.text, label.cell.left + left, label.cell.top))
      first = place_of(label.text, area.y) - weight / 2
      expect down(frame, left - weight - 1, first, first + weight) == tick
      if label.cell.left + left > 0 {
        expect color_at(unlabeled, -weight - 1, first) == color.white
      }
    } else {
      wanted.push((label.text, label.cell.left, label.cell.top + bottom - (plot.height - 1)))
      first = place_of(label.text, area.x) - weight / 2
      expect across(frame, bottom + weight + 1, first, first + weight) == tick
      if bottom < plot.height - 2 * frame.lettering.height {
        expect color_at(unlabeled, first, plot.height + weight) == color.white
      }
    }
  }

  // This is before any of them makes way for a tick.
  moved = number_labels(frame_for(area, numbers_on_axes: true))
    .filter(label => not has_origin or label.text != "0")
  expect moved.map(label => (label.text, label.cell.left, label.cell.top)) == wanted
  if has_origin {
    [zero] =
      number_labels(frame).filter(label => label.text == "0") else panic("0 isn't there once")
    cell = zero.cell
    expect 0 < left - (cell.left + cell.width) < cell.height
    expect 0 < cell.top - bottom < cell.height
  }

  expect (frame.picture, plot) == (before.picture, before.plot)
  expect frame.names == before.names
}

test "each number and its tick move straight to the axis, and the size and the names stay" (
  x: NearZero,
  y: NearZero,
  size: Printable,
) {
  expect_numbers_moved(fitted(x.text(), y.text(), size))
}

test "the x ticks leave the border, though a y number reaches over where one was" {
  expect_numbers_moved(fitted("-8..6", "-1e4..0", 768))
}
