import ./fixtures { Modest, NearZero, fitted, framed, on_axes }
import ./frame_reader { across, down, number_labels, painted }

test "each label is painted whole, where it was placed" {
  frame = framed("-1.5..2", "-3e-9..1e-9", each(400, 900))
  for label in number_labels(frame) + frame.names {
    cell = label.cell
    for y in 0..cell.height {
      var wanted = List.filled(cell.width, color.white)
      frame.lettering.draw(label.text, text_color, y, edit wanted)
      expect painted(frame, cell.top + y, cell.left, cell.right()) == wanted
    }
  }
}

// Each number is painted as it is on blank paper, and so is a pixel all around its text.
fn expect_numbers_clear(frame: Frame) {
  for label in number_labels(frame) {
    cell = label.cell
    for y in -1..=2 * frame.lettering.middle + 1 {
      var wanted = List.filled(cell.width + 2, color.white)
      if y >= 0 {
        frame.lettering.draw(label.text, text_color, y, edit wanted[1..])
      }

      expect painted(frame, cell.top + y, cell.left - 1, cell.right() + 1) == wanted
    }
  }
}

test "no line strikes through a number" (x: NearZero, y: NearZero, size: Modest) {
  expect_numbers_clear(on_axes(fitted(x.text(), y.text(), size)))
}

test "the border doesn't strike through the numbers of an axis that's near it" {
  below = each(0..40)
  span = "-{below}..{200 - below}"
  expect_numbers_clear(on_axes(fitted(span, span, 200)))
}

test "a patch leaves the tick before it, and the grid line after it" {
  frame = on_axes(fitted("-1..3", "-3..1", 400))
  expect down(frame, 200, 99, 111) == "gAAAAAAggg.?" and down(frame, 200, 122, 126) == "?.gg"
  expect across(frame, 200, 72, 77) == "gg..." and across(frame, 200, 93, 102) == ".gAAAAAAg"
}
