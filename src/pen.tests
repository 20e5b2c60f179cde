import ./subdivide { Run }

// Draws one black pixel on a white square of five, and returns how dark each pixel is.
fn dot(width: Width, x: u16, y: Int) -> List<List<Int>> {
  var layer = Layer { rows: List.filled(5, List<Run>()) }
  layer.rows[y].push(Run { start: x, end: x + 1, mark: :boundary })
  List.filled_by(5, at => {
    var row = List.filled(5, color.white)
    Pen.new(width).draw(layer, run => run.mark == :boundary, 0, at, edit row)
    row.map(pixel => 255 - Int(pixel & 0xff))
  })
}

test "the thinnest pen inks just the marked pixel" {
  expect dot(1, 3, 1).flat_map(row => row) == List.filled_by(25, i => if i == 8 { 255 } else { 0 })
}

test "a wider pen is round, with a soft edge" {
  expect dot(2, 2, 2) == [
    [0, 0, 0, 0, 0],
    [0, 21, 127, 21, 0],
    [0, 127, 255, 127, 0],
    [0, 21, 127, 21, 0],
    [0, 0, 0, 0, 0],
  ]
}

test "every pen gives the marked pixel the full color, even at the picture's edge" {
  (x, y) = (each(0, 2, 4), each(0, 4))
  expect dot(each(1, 2, 3, 8, 255), u16(x), y)[y][x] == 255
}
