import ./compile
import ./formula
import ./model

fn speck_pixels(text: Str) -> Int {
  (source, area) = (formula.parse(text), model.square_view("-2", "2", 40))
  found = of(subdivide.plot(compile.compile(source, area), source.relation, area, 64), 40)
  subdivide.Mark.all.sum(mark => found.count(mark))
}

test "points, holes and tiny loops are specks" {
  expect speck_pixels("y^2 = x^2(x - 1)") == 4
  expect speck_pixels("x^2 + y^2 > 0") == 4
  expect speck_pixels("(x - 1/3)^2 + (y - 1/7)^2 = {each("0", "1e-6")}") == 1
}

test "ink at any edge of the picture isn't a speck" {
  (x, y) = each(("1.99", "0.33"), ("-1.99", "0.33"), ("0.33", "1.99"), ("0.33", "-1.99"))
  expect speck_pixels("(x - {x})^2 + (y - {y})^2 = 0") == 0
}

test "curves aren't specks, even where little of them is in view" {
  expect speck_pixels(each("x^2 + y^2 = 0.02", "y = x + 0.01", "x = 0.01", "x + y = 3.99", "x < 9"))
    == 0
}
