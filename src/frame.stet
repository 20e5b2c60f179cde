// What surrounds the plot and lies under it: the margins, the grid, the axes and their labels.
// This paints a frame. layout.stet makes one, and sliding.stet moves its numbers aside.
//
// Every position counts from the plot's top left corner, as a layer's do, so the top and left
// margins are negative. Only `render` and `within` know where that is in the picture.
import ./color { Color }
import ./font { Font }
import ./png
import ./rectangle { Rectangle }

const grid_color: Color = 0xececec
const border_color: Color = 0xb4b4b4
const axis_color: Color = 0x686868
const text_color: Color = 0x282828

pub data Frame {
  plot: Rectangle,
  picture: Rectangle,  // the plot and its margins
  lettering: Font,
  grid: List<Rectangle>,
  border: List<Rectangle>,
  axes: List<Rectangle>,  // and their ticks
  numbers: List<Number>,
  names: List<Label>,  // of the axes
}

// Some text, and the cell that the font draws it in.
pub data Label { text: Text, cell: Rectangle }

// A number on an axis. It stands on a white patch, which may slide within the lane.
pub data Number { label: Label, patch: Rectangle, lane: Rectangle }

// Makes a PNG file. `paint` is given each row of the whole picture, with the background already
// there, and the text goes over what it paints.
pub fn Frame.render(self, paint: pure fn(Int, edit [Color])) -> List<u8> {
  png.encode(@picture.width, @picture.height, (index, edit row) => {
    y = @picture.top + index
    @paint_background(y, edit row)
    paint(y, edit row)
    @paint_text(y, edit row)
  })
}

// `paint` is given the part of the picture's row `y` that's in `area`, if there is one.
pub inline fn Frame.within(
  self,
  area: Rectangle,
  y: Int,
  edit row: [Color],
  paint: fn(edit [Color]),
) {
  if area.has_row(y) {
    paint(edit row[area.left - @picture.left..area.right() - @picture.left])
  }
}

// A number's white patch hides any line, but it's under the shading and the ink, so it can't blank
// a solution.
pub fn Frame.paint_background(self, y: Int, edit row: [Color]) {
  row.fill(color.white)
  for line in @grid { @fill(line, grid_color, y, edit row) }
  for line in @border { @fill(line, border_color, y, edit row) }
  for line in @axes { @fill(line, axis_color, y, edit row) }
  for number in @numbers { @fill(number.patch, color.white, y, edit row) }
}

inline fn Frame.fill(self, area: Rectangle, ink: Color, y: Int, edit row: [Color]) {
  @within(area, y, edit row, (edit part) => part.fill(ink))
}

// Writes the numbers and the names of the axes over what's in the row.
pub fn Frame.paint_text(self, y: Int, edit row: [Color]) {
  for number in @numbers {
    if number.patch.overlaps(@plot) {
      @overprint(number, y, edit row)
    } else {
      @write(number.label, y, edit row)
    }
  }

  for name in @names { @write(name, y, edit row) }
}

fn Frame.write(self, label: Label, y: Int, edit row: [Color]) {
  @within(label.cell, y, edit row, (edit part) => {
    @lettering.draw(label.text, text_color, y - label.cell.top, edit part)
  })
}

// In the plot, solid text could hide a solution, and would be lost on a curve or a dark region.
fn Frame.overprint(self, number: Number, y: Int, edit row: [Color]) {
  (cell, patch) = (number.label.cell, number.patch)
  @within(patch, y, edit row, (edit part) => {
    var printed = List.filled(patch.width, color.white)
    if cell.has_row(y) {
      @lettering.draw(
        number.label.text,
        text_color,
        y - cell.top,
        edit printed[cell.left - patch.left..],
      )
    }

    for x, edit pixel in part { pixel = color.overprint(pixel, printed[x]) }
  })
}
