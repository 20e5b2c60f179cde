import ./compile
import ./formula { Comparison }
import ./model
import ./view { Axis }

fn plotted(text: Str, area: View, effort: Effort = 256) -> Layer {
  plot(compile.compile_formula(formula.parse(text), area), area, effort)
}

fn Layer.mark_at(self, column: Int, row: Int) -> Mark? {
  @rows[row].first_where(run => run.start <= column < run.end)?.mark
}

table symbol(mark: Mark?) -> Str {
  none             => "."
  some(:inside)    => "+"
  some(:boundary)  => "#"
  some(:unsettled) => "?"
  some(:overflow)  => "!"
}

// Draws -2.5..2.5 in five pixels each way, with a space after each row.
fn sketch(text: Str, effort: Effort = 256) -> Text {
  layer = plotted(text, model.square_view("-2.5", "2.5", 5), effort)
  List
    .filled_by(5, row => List.filled_by(5, column => symbol(layer.mark_at(column, row))).join(""))
    .join(" ")
}

test "a curve is inked, and a region is shaded" {
  expect sketch("x^2 + y^2 = 4") == ".###. ##.## #...# ##.## .###."
  expect sketch("x^2 + y^2 < 4") == ".###. ##+## #+++# ##+## .###."
  expect sketch("y > 1") == "+++++ ##### ..... ..... ....."
}

test "an edge between two pixels belongs to both" {
  expect sketch("x = 0.5") == "..##. ".repeat(5).trim()
  expect sketch("x < 0.5") == "++#.. ".repeat(5).trim()
  expect sketch("x <= 0.5") == "+++#. ".repeat(5).trim()
}

test "all the ink of a strict comparison is strict, and nothing else is" {
  (relation, side) = (each("=", "<", "<=", ">", ">="), each("x - y", "(x - 1/3)^2", "x^99999"))
  for runs in plotted("{side} {relation} 0", model.square_view("-2.5", "2.5", 5)).rows {
    for run in runs {
      expect run.is_strict == (run.mark != :inside and relation is "<" | ">")
    }
  }
}

test "an isolated point is kept, and is settled if it's on the grid" {
  expect sketch("(x - 1)^2 + (y - 2)^2 = 0") == "...#. ..... ..... ..... ....."
  expect sketch("(x - 1.1)^2 + (y - 7/3)^2 = 0") == "...?. ..... ..... ..... ....."
  expect sketch("(x - 0.5)^2 + (x - 0.5)(y - 0.5) + (y - 0.5)^2 = 0")
    == "..... ..##. ..##. ..... ....."
  expect sketch("x^2 + y^2 > 0") == "+++++ +++++ ++#++ +++++ +++++"
}

test "a loop far smaller than a pixel is found, and one that isn't there is ruled out" {
  expect sketch("(x - 1.1)^2 + (y - 7/3)^2 = 1e-10") == "...#. ..... ..... ..... ....."
  expect sketch("x^2 - 2.2x + 1.21 + y^2 = -1e-10") == "..... ..... ..... ..... ....."
}

test "running out of effort leaves a pixel unsettled" {
  expect sketch("(x - 1.1)^2 + (y - 7/3)^2 = 1e-10", effort: 8) == "...?. ..... ..... ..... ....."
}

test "the effort pays for the pixel itself, and for four blocks at each split" {
  (effort, splits) = each((1, 0), (4, 0), (5, 1), (8, 1), (9, 2), (256, 63))
  var budget = Budget.new(Effort(effort))
  expect not budget.pay_to_split(Block { u: 0, v: 0, side: 1 })

  block = Block { u: 0, v: 0, side: 2 }
  for _ in 0..splits { expect budget.pay_to_split(block) }
  expect not budget.pay_to_split(block)
}

test "a curve with no change of sign stays thin" {
  expect sketch("x^2 - 2x/3 + 1/9 = 0") == "..?.. ".repeat(5).trim()
}

test "formulas that are always or never true" {
  expect sketch(each("0 = 0", "1 < 2", "x^2 >= 0")) == "+++++ ".repeat(5).trim()
  expect sketch(each("0 = 1", "x < x", "x^2 + y^2 < 0")) == "..... ".repeat(5).trim()
}

test "overflow is never taken for an answer" {
  relation = each("=", "<", "<=", ">", ">=")
  expect sketch("x^99999 {relation} y") == "!!!!! ".repeat(5).trim()
}

// A grid unit is 1 in this view, and its first pixel has x from 0 to 2^20.
fn unit_view() -> View { model.square_view("0", "2097152", 2) }

test "only the blocks that overflow are given up" {
  // The power has 20 * 3200 bits at x = 2^20, and 21 * 3200 at 2^21.
  layer = plotted("x^3200 >= 0", unit_view())
  expect (layer.mark_at(0, 0), layer.mark_at(1, 0)) == (:inside, :overflow)
}

test "overflow in the slopes alone gives up the pixel" {
  // The powers cancel, so their steps come after the value's, and are only run with the slopes'.
  // The pixel is positive at its corners, so slopes that were never worked out would blank it.
  layer = plotted("((x - 500000)^2 - 100) + y^3300 - y^3300 = 0", unit_view())
  expect (layer.mark_at(0, 0), layer.mark_at(1, 0)) == (:overflow, none)
}

test "overflow in narrowing by the slopes gives up the pixel" {
  // The value has 65,528 bits, and its slope times half a pixel has 12 more.
  expect plotted("32768(x - 524288)^3448 = 1", unit_view()).mark_at(0, 0) == :overflow
  expect plotted("2(x - 524288)^3448 = 1", unit_view()).mark_at(0, 0) == :boundary
}

// No plot gets here. Corners are only tried once a block around them has been bounded, and the
// parts of such a block don't overflow (see interval.tests). So this pixel is
// given its true trends by hand, and the survey only tries the two corners where the powers are 0.
test "overflow at a corner gives up the pixel" {
  cancelled = "(x + y - 2097152)^3300 - (x + y - 2097152)^3300"
  source = model.comparison("{cancelled} + (x + 1e30)^2 - (y + 1e30)^2 = 0")
  code = compile.compile(source, unit_view())
  var surveyor = Surveyor.new(code, :equal), queue = Deque<Block>()
  pixel = Block { u: 0, v: 0, side: units_per_pixel, along_u: :rising, along_v: :rising }
  expect surveyor.survey(pixel) is not none
  expect settle(edit surveyor, pixel, 1, edit queue) == :overflow
}

test "blocks that overhang the picture stay out of it" {
  layer = plotted("x < 9", model.square_view("0", "1", 37))
  expect layer.rows == List.filled(37, [Run { start: 0, end: 37, mark: :inside }].map(run => run))
}

table Operator | text: Str | signs: [Int] {
  equal        | "="       | [0]
  less         | "<"       | [-1]
  at_most      | "<="      | [-1, 0]
  greater      | ">"       | [1]
  at_least     | ">="      | [0, 1]
}

type SmallEffort = Int where 1 <= it <= 40

// Says whether a pixel with these signs has a point of the curve, or both sides of a region's edge.
fn Operator.is_boundary(self, present: Set<Int>) -> Bool {
  if self == :equal {
    return present.has(0) or (present.has(-1) and present.has(1))
  }

  present.any(sign => @signs.has(sign)) and present.any(sign => not @signs.has(sign))
}

// Looks for points that exact arithmetic shows to make a boundary. The surveyor only says where to
// look, so a mistake of its own can make this miss a boundary, but never find a false one.
fn has_boundary(source: Comparison, operator: Operator, area: View, column: Int, row: Int) -> Bool {
  code = compile.compile(source, area)
  var guide = Surveyor.new(code, source.relation), present = Set<Int>(), blocks = Deque<Block>()
  blocks.push_back(Block {
    u: column * units_per_pixel,
    v: row * units_per_pixel,
    side: units_per_pixel,
  })

  for _ in 0..200 {
    block = blocks.pop_front() else break
    for u in [block.u, block.u + block.side / 2, block.u + block.side] {
      for v in [block.v, block.v + block.side / 2, block.v + block.side] {
        present.add(model.sign_in_view(source, area, u, v, units_per_pixel))
      }
    }

    if operator.is_boundary(present) { return true }
    if guide.survey(block) is some(found)
        and found.possible.verdict(source.relation) == :uncertain {
      for quarter in found.block.quarters() { blocks.push_back(quarter) }
    }
  }

  false
}

fn expect_true_marks(polynomial: Str, operator: Operator, area: View, effort: Effort) {
  text = "{polynomial} {operator.text} 0"
  (source, layer) = (model.comparison(text), plotted(text, area, effort))
  samples = List.filled_by(3 * area.y.pixels + 1, j => {
    List.filled_by(3 * area.x.pixels + 1, i => model.sign_in_view(source, area, i, j, 3))
  })

  for row in 0..area.y.pixels {
    for column in 0..area.x.pixels {
      var present = Set<Int>()
      for line in samples[3 * row..=3 * row + 3] {
        present.extend(line[3 * column..=3 * column + 3])
      }

      if present.has(-1) and present.has(1) { present.add(0) }

      mark = layer.mark_at(column, row)
      expect mark != :overflow
      if present.any(sign => operator.signs.has(sign)) { expect mark is not none }
      if mark == :inside { expect present.all(sign => operator.signs.has(sign)) }
      if mark == :boundary {
        expect operator.is_boundary(present) or has_boundary(source, operator, area, column, row)
      }
    }
  }
}

test "no mark contradicts exact arithmetic" (
  moves: model.Moves,
  operator: Operator,
  effort: SmallEffort,
) {
  expect_true_marks(model.polynomial(moves), operator, model.square_view("-1.5", "2", 7), effort)
}

test "no mark contradicts exact arithmetic, whatever the view" (
  scene: model.Scene,
  operator: Operator,
  effort: SmallEffort,
) {
  expect_true_marks(scene.polynomial(), operator, scene.view(), effort)
}

test "an oblong picture of several tiles has true marks" {
  area = View {
    x: Axis { start: model.number("999997"), end: model.number("1000004"), pixels: 35 },
    y: Axis { start: model.number("2e-9"), end: model.number("-1.3e-9"), pixels: 66 },
  }

  expect_true_marks("(x - 1e6)^2/11 + (1e9y)^3 - 1", :at_most, area, 40)
}

test "a joined formula's lines are only inked where they're part of it or of its edge" {
  expect sketch("x > -1 and y > -1") == ".#+++ .#+++ .#+++ .#### ....."
  expect sketch("x > 1 or y > 1") == "+++++ ####+ ...#+ ...#+ ...#+"
  expect sketch("y = 0 and x > 0") == "..... ..... ..### ..... ....."
  expect sketch("y = 0 or x > 0") == "..#++ ..#++ ###++ ..#++ ..#++"
}

test "a comparison that overflows is unknown, on either side" {
  (a, b) = each(("x > 1", "y < x^99999"), ("y = 10^99999 x", "x > 1"))
  expect sketch("{a} and {b}") == "...!! ".repeat(5).trim()
  expect sketch("{a} or {b}") == "!!!!+ ".repeat(5).trim()
}

test "where one of two comparisons is decided, the other is settled as it would be alone" (
  moves: [model.Moves; 2],
  operators: [Operator; 2],
  is_and: Bool,
  effort: SmallEffort,
) {
  area = model.square_view("-1.5", "2", 7)
  texts = [0, 1].map(at => "{model.polynomial(moves[at])} {operators[at].text} 0")
  alone = texts.map(text => plotted(text, area, effort))
  together = plotted(texts.join(if is_and { " and " } else { " or " }), area, effort)
  for row in 0..7 {
    for column in 0..7 {
      marks = alone.map(layer => layer.mark_at(column, row))
      mark = together.mark_at(column, row)
      for at in [0, 1] {
        if marks[at] is none {
          expect mark == if is_and { none } else { marks[1 - at] }
        }

        if marks[at] == :inside {
          expect mark == if is_and { marks[1 - at] } else { :inside }
        }
      }
    }
  }
}

test "comparisons that hold at different points of a pixel have no solution in it" {
  text = each("y = x + 0.1 and y = x + 0.4", "0.2 <= x <= 0.1", "y = 0.1 and (y > 0.2 or y < 0)")
  expect sketch(text) == "..... ".repeat(5).trim()
  expect sketch(text, effort: 1).has('?') and not sketch(text, effort: 1).has('#')
}

test "comparisons that fill a pixel between them shade it, even around an equation" {
  expect sketch("x <= 0.2 or x >= 0.1{each("", " or y = x", " or y = 9")}")
    == "+++++ ".repeat(5).trim()
}

test "a strip, an arc or a hole that's smaller than a pixel is found" {
  expect sketch("0.1 < x < 0.2") == "..#.. ".repeat(5).trim()
  expect sketch("y = x^2 + 1/7 and 0.1 < x < 0.11") == "..... ..... ..#.. ..... ....."
  expect sketch("x < 0.1 or x > 0.11 or y < 0.1 or y > 0.11") == "+++++ +++++ ++#++ +++++ +++++"
}

test "a crossing is kept, and is settled if it's on the grid" {
  expect sketch("y = x and y = 0.5 - x") == "..... ..... ..#.. ..... ....."
  expect sketch("y = x and y = 1/3 - x") == "..... ..... ..?.. ..... ....."
}

test "curves that coincide are never blank or shaded, and have no solution that isn't there" {
  expect sketch("x = 1/3 or 3x = 1") == "..#.. ".repeat(5).trim()
  text = each("x = 1/3 and 3x = 1", "x = 1/3 and x > 1/3", "1/3 < x < 1/3")
  expect sketch(text) == "..?.. ".repeat(5).trim()
  expect sketch("x < 1/3 or x > 1/3") == "++?++ ".repeat(5).trim()
}

test "several comparisons can decide a pixel where another overflows, and a curve alone can't" {
  (before, after) = each(("y < x^99999 @ (", ")"), ("(", ") @ y = 10^99999 x"))
  (inner, joint, row) = each(
    ("0.2 <= x <= 0.1", "and", "..... "),
    ("x <= 0.2 or x >= 0.1", "or", "+++++ "),
    ("0.1 <= x <= 0.2", "and", "..!.. "),
    ("x = 0", "or", "!!!!! "),
  )
  expect sketch("{before}{inner}{after}".replace("@", joint)) == row.repeat(5).trim()
}

test "a comparison that overflows in a pixel stays unknown in its parts" {
  // The power fits where x is near 2^20, at the pixel's left.
  expect plotted("x^3200 >= 0 and x < 1100000", unit_view()).mark_at(1, 0) == :overflow
}

fn is_middle_strict(text: Str) -> Bool? {
  layer = plotted(text, model.square_view("-2.5", "2.5", 5))
  layer.rows[2].first_where(run => run.start <= 2 < run.end and run.mark != :inside)?.is_strict
}

test "an edge is strict if its own comparison is, whatever other line shares its pixel" {
  (a, b) = (each(">", ">="), each(">", ">="))
  (first, second) = each(("x {a} 0.1", "x {b} 0.2"), ("x {b} 0.2", "x {a} 0.1"))
  expect is_middle_strict("{first} and {second}") == (b == ">")
  expect is_middle_strict("{first} or {second}") == (a == ">")
}

test "where edges meet, the pixel is only strict if they all are" {
  (a, b) = (each(">", ">="), each(">", ">="))
  expect is_middle_strict(
    each("x {a} 0.1 and y {b} 0.1", "x {a} 0.1 or y {b} 0.1", "0.2 {a} x {b} 0.1")
  ) == (a == ">" and b == ">")
}

test "an equation's curve isn't strict, even at an end that's left out" {
  expect is_middle_strict("y = x/3 and x > {each("0", "0.1", "0.4999999")}") == false
}

test "a comparison that overflows counts toward the ink, unless it's been ruled out" {
  expect is_middle_strict("x > 0 and y < x^99999") == true
  expect is_middle_strict("x > 0 and y <= x^99999") == false
  expect is_middle_strict("x > 0 or y <= x^99999 and y > 1") == true
}

// Joins one more comparison to a formula. One that overflows has the same solutions as otherwise.
data Link { moves: model.Moves, operator: Operator, is_and: Bool, is_first: Bool, overflows: Bool }

type Links = List<Link> where 2 <= it.size <= 4

fn joined_text(links: Links, sides: [Text]) -> Text {
  var text = ""
  for at, link in links {
    own = "{if link.overflows { "10^99999" } else { "" }}({sides[at]}) {link.operator.text} 0"
    word = if link.is_and { "and" } else { "or" }
    text = if at == 0 {
      own
    } else if link.is_first {
      "{own} {word} ({text})"
    } else {
      "({text}) {word} {own}"
    }
  }

  text
}

fn is_solution(links: Links, signs_at_point: [Int]) -> Bool {
  var holds = false
  for at, link in links {
    own = link.operator.signs.has(signs_at_point[at])
    holds = if at == 0 { own } else if link.is_and { holds and own } else { holds or own }
  }

  holds
}

test "a joined formula leaves no solution blank and shades nothing else, whatever overflows" (
  scene: model.Scene,
  links: Links,
  effort: SmallEffort,
) {
  area = scene.view()
  sides = links.map(link => model.Scene { ..scene, moves: link.moves }.polynomial())
  sources = sides.map(side => model.comparison("{side} = 0"))
  layer = plotted(joined_text(links, sides), area, effort)
  samples = List.filled_by(3 * area.y.pixels + 1, j => {
    List.filled_by(3 * area.x.pixels + 1, i => {
      is_solution(links, sources.map(source => model.sign_in_view(source, area, i, j, 3)))
    })
  })

  for row in 0..area.y.pixels {
    for column in 0..area.x.pixels {
      answers =
        samples[3 * row..=3 * row + 3].flat_map(line => copy line[3 * column..=3 * column + 3])
      mark = layer.mark_at(column, row)
      if mark is none { expect not answers.has(true) }
      if mark == :inside { expect not answers.has(false) }
      if mark == :overflow { expect links.any(link => link.overflows) }
    }
  }
}
