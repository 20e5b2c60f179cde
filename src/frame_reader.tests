// Reads back what a frame paints and where its numbers are, for the tests of several modules.
import ./color { Color }
import ./frame { Frame, Label }
import ./model
import ./ratio
import ./view { Axis }

// The pixels of row `y`, from column `from` up to `to`.
pub fn painted(frame: Frame, y: Int, from: Int, to: Int) -> List<Color> {
  var row = List.filled(frame.picture.width, Color(0))
  frame.paint_background(y, edit row)
  frame.paint_text(y, edit row)
  copy row[from - frame.picture.left..to - frame.picture.left]
}

pub fn color_at(frame: Frame, x: Int, y: Int) -> Color { painted(frame, y, x, x + 1)[0] }

table symbol(ink: Color) -> Str {
  0x686868 => "A"  // an axis or a tick
  0xececec => "g"  // the grid
  0xb4b4b4 => "b"  // the border
  0xffffff => "."
  else     => "?"
}

// Sketches part of a row.
pub fn across(frame: Frame, y: Int, from: Int, to: Int) -> Text {
  painted(frame, y, from, to).map(ink => symbol(ink)).join("")
}

// Sketches part of a column.
pub fn down(frame: Frame, x: Int, from: Int, to: Int) -> Text {
  List.filled_by(to - from, i => symbol(color_at(frame, x, from + i))).join("")
}

pub fn number_labels(frame: Frame) -> List<Label> { frame.numbers.map(number => number.label) }

pub fn middle_of(frame: Frame, label: Label) -> (Int, Int) {
  (
    label.cell.left + frame.lettering.width_of(label.text) / 2,
    label.cell.top + frame.lettering.middle,
  )
}

// The x numbers stand in one row, half a top margin below the `x_axis` that they've moved to, or
// else below the plot. This is for a number that hasn't slid.
pub fn is_on_x(frame: Frame, label: Label, x_axis: Int? = none) -> Bool {
  row = (x_axis else (frame.plot.height - 1)) + 1 - frame.picture.top / 2
  if middle_of(frame, label).1 == row { return true }

  expect label.cell.top < frame.plot.height
  false
}

// The pixel that holds a number's value. The very end of the axis is in the last one.
pub fn place_of(text: Str, axis: Axis) -> Int {
  share = model.number(text).minus(axis.start).over(axis.end.minus(axis.start))
  pixel = share.times(ratio.whole(axis.pixels)).floor().to_int() else panic("it's far out of view")
  expect 0 <= pixel <= axis.pixels
  min(pixel, axis.pixels - 1)
}

// The pixel that holds 0, if that's in view.
pub fn zero_of(axis: Axis) -> Int? {
  if axis.start.sign() * axis.end.sign() > 0 { return none }
  place_of("0", axis)
}

// Everything is inside the picture, and no label touches another.
pub fn expect_room_for_all(frame: Frame) {
  labels = number_labels(frame) + frame.names
  for Label { text, cell } in labels {
    expect (cell.width, cell.height) == (frame.lettering.width_of(text), frame.lettering.height)
  }

  cells = labels.map(label => label.cell)
  for part in cells
      + frame.grid
      + frame.border
      + frame.axes
      + frame.numbers.map(number => number.patch) {
    expect part.left >= frame.picture.left and part.right() <= frame.picture.right()
    expect part.top >= frame.picture.top and part.bottom() <= frame.picture.bottom()
  }

  for at, cell in cells { expect not cells[..at].any(other => other.overlaps(cell)) }
}
