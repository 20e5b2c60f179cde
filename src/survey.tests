import ./compile
import ./model
import ./view

const pixel = view.units_per_pixel

// The view runs from -4 to 4, and a pixel is 1 wide.
fn surveyed(text: Str, column: Int, row: Int) -> Findings? {
  source = model.comparison(text)
  code = compile.compile(source, model.square_view("-4", "4", 8))
  var surveyor = Surveyor.new(code, source.relation)
  surveyor.survey(Block { u: column * pixel, v: row * pixel, side: pixel })
}

fn Signs.has(self, sign: Int) -> Bool {
  if sign < 0 { @negative } else if sign == 0 { @zero } else { @positive }
}

type Eighth = Int where 0 <= it < 8

test "every sign in a block is called possible, and every sign that's seen is there" (
  moves: model.Moves,
  column: Eighth,
  row: Eighth,
) {
  text = "{model.polynomial(moves)} = 0"
  findings = surveyed(text, column, row) else panic("nothing this small overflows")
  (source, area) = (model.comparison(text), model.square_view("-4", "4", 8))
  var present = Set<Int>()
  for i in 0..=6 {
    for j in 0..=6 {
      (x, y) = (model.along(area.x, 6 * column + i, 6), model.along(area.y, 6 * row + j, 6))
      present.add(model.sign_at(source, x, y))
    }
  }

  for sign in -1..=1 {
    if present.has(sign) { expect findings.possible.has(sign) }
    if findings.seen.has(sign) { expect present.has(sign) }
  }
}

test "slopes clear a block where terms cancel" {
  // With x in 3..4 and y in 0..1, the direct bounds are -1..15.
  expect surveyed("x^2 - 2xy + y^2 = 2", 7, 3)?.possible == Signs { positive: true }
}

test "a block that only touches the curve is told from one that crosses it" {
  expect surveyed("x^2 + y^2 = 1", 5, 3)?.seen == Signs { zero: true, positive: true }
  expect surveyed("x^2 + y^2 = 1", 4, 3)?.seen == Signs { negative: true, positive: true }
}

expect surveyed("x^5000 = y", 7, 3) is none

test "remembered trends go to a block's parts, and to no other block" {
  code = compile.compile(model.comparison("x^2 + y^2 = 2"), model.square_view("-4", "4", 8))
  var surveyor = Surveyor.new(code, :equal)
  whole = Block { u: 4 * pixel, v: 2 * pixel, side: 2 * pixel }
  findings = surveyor.survey(whole) else panic("nothing this small overflows")
  surveyor.remember_trends(findings.block)

  (column, row) = (each(3..=6), each(1..=4))
  block = Block { u: column * pixel, v: row * pixel, side: pixel }
  is_part = column is 4 | 5 and row is 2 | 3
  expect surveyor.with_trends(block)
    == if is_part { Block { ..block, along_u: :rising, along_v: :falling } } else { block }
}
