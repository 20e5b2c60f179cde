import ./compile
import ./formula
import ./model

fn dot_pixels(text: Str) -> Int {
  (source, area) = (formula.parse(text), model.square_view("-2", "2", 40))
  found = of(subdivide.plot(compile.compile_formula(source, area), area, 64))
  subdivide.Mark.all.sum(mark => found.count(mark))
}

test "points, holes and tiny loops are dots" {
  expect dot_pixels("y^2 = x^2(x - 1)") == 4
  expect dot_pixels("x^2 + y^2 > 0") == 4
  expect dot_pixels("(x - 1/3)^2 + (y - 1/7)^2 = {each("0", "1e-6")}") == 1
}

test "a point at any edge of the plot is a dot" {
  (x, y) = each(("1.99", "0.33"), ("-1.99", "0.33"), ("0.33", "1.99"), ("0.33", "-1.99"))
  expect dot_pixels("(x - {x})^2 + (y - {y})^2 = 0") == 1
}

test "a curve is a dot if what's in view of it fits in 2 by 2 pixels" {
  expect dot_pixels("x + y = 3.99") == 1
  expect dot_pixels("x + y = 3.81") == 3
}

test "longer curves aren't dots, even where little of them is in view" {
  expect dot_pixels(each("x^2 + y^2 = 0.02", "y = x + 0.01", "x = 0.01", "x + y = 3.79", "x < 9"))
    == 0
}

type Side = Int where 1 <= it <= 7
type Scattered = List<(u8, u8, subdivide.Mark)> where it.size <= 6

// Moves the marks right and down by `margin`, and leaves as much room on their other sides.
fn padded_layer(marks: Scattered, side: Side, margin: Int) -> Layer {
  var rows = List.filled(side + 2 * margin, List<Run>())
  for at in 0..side * side {
    (x, y) = (at % side, at / side)
    (_, _, mark) = marks.first_where(((u, v, _)) => u % side == x and v % side == y) else continue
    rows[y + margin].push(Run { start: u16(x + margin), end: u16(x + margin + 1), mark })
  }

  Layer { rows }
}

test "the same marks are dots at the edge as in the middle" (marks: Scattered, side: Side) {
  in_middle = of(padded_layer(marks, side, 5)).rows[5..5 + side]
    .map(runs => runs.map(run => Run { ..run, start: run.start - 5, end: run.end - 5 }))
  expect of(padded_layer(marks, side, 0)).rows == in_middle
}
