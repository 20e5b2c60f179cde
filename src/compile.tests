import ./interval { Interval }
import ./model

// Returns the bounds on the value and the two slopes at a point of the grid.
fn evaluate(code: Tape, u: Int, v: Int) -> [Interval; 3]? {
  var registers = List.filled(code.steps.size, interval.zero)
  if not tape.run(code.steps, 0, interval.exactly(u), interval.exactly(v), edit registers) {
    return none
  }

  [registers[code.value], registers[code.slope_u], registers[code.slope_v]]
}

fn compiled(text: Str) -> Tape {
  compile(model.comparison(text), model.square_view("-1", "1", 20))
}

test "the tape's bounds allow the formula's true sign" (
  left: model.Moves,
  right: model.Moves,
  u: u32,
  v: u32,
) {
  source = model.comparison("{model.polynomial(left)} = {model.polynomial(right)}")
  area = model.square_view("-1.7", "2.3", 3000)
  x = model.along(area.x, u, view.units_per_pixel)
  y = model.along(area.y, v, view.units_per_pixel)
  [value, _, _] = evaluate(compile(source, area), u, v) else panic("nothing this small overflows")
  expect value.low.sign() <= model.sign_at(source, x, y) <= value.high.sign()
}

test "the tape's bounds allow the formula's true sign, whatever the view" (
  scene: model.Scene,
  across: u16,
  down: u16,
) {
  (source, area) = (model.comparison("{scene.polynomial()} = 0"), scene.view())

  // Multiplying by a large prime spreads small numbers all over the view.
  u = Int(across) * 1_000_003 % (area.x.pixels * view.units_per_pixel + 1)
  v = Int(down) * 1_000_003 % (area.y.pixels * view.units_per_pixel + 1)
  [value, _, _] = evaluate(compile(source, area), u, v) else panic("nothing this small overflows")
  expect value.low.sign()
    <= model.sign_in_view(source, area, u, v, view.units_per_pixel)
    <= value.high.sign()
}

test "decimals and thirds are exact" {
  // At this corner x is 0.3 and y is 0.4.
  (u, v) = (13 * view.units_per_pixel, 6 * view.units_per_pixel)
  text = each("x = 0.1 + 0.2", "x^2 + y^2 = 0.25", "x/3 = y/4", "x - x = 0", "0^0 = x^0")
  [value, _, _] = evaluate(compiled(text), u, v) else panic("nothing this small overflows")
  expect value == interval.zero
}

test "the slopes are the partial derivatives" {
  // In this view x is u, and y is -v.
  side = ratio.whole(view.units_per_pixel)
  area = View {
    x: Axis { start: ratio.whole(0), end: side, pixels: 1 },
    y: Axis { start: ratio.whole(0), end: side.negated(), pixels: 1 },
  }

  code = compile(model.comparison("x^3 y - 5(x + y)^2 = 7"), area)
  expect evaluate(code, 2, -3)
    == [interval.exactly(-108), interval.exactly(-14), interval.exactly(42)]
}

test "constants that round alike aren't taken for the same one" {
  // This is negative only where x is between two numbers that share their first 62 bits.
  text = "(x - 1e30 - 1)(x - 1e30 - 3) = 0"
  area = model.square_view("1000000000000000000000000000002", "1000000000000000000000000000003", 1)
  [value, _, _] =
    evaluate(compile(model.comparison(text), area), 0, 0) else panic("it doesn't overflow")
  expect value.low < 0
}

test "overflow in a constant or in a step gives no bounds" {
  text =
    each("y = x^9223372036854775807", "y = 10^20000 x", "y = x/7^30000", "y = (1000x + 1)^2500")
  expect evaluate(compiled(text), 0, 0) is none
}

test "a constant that overflows is never dropped, wherever it's worked out" {
  text = each(
    "y = 10^19000 * 10^19000 x",    // a product
    "y = x/3^30000 + x/5^20000",    // like terms
    "y = x/3^30000 + y^2/5^20000",  // a common denominator
    "y = x/10^20000",               // a divisor
  )
  expect evaluate(compiled(text), 0, 0) is none
}

test "a view whose numbers overflow gives no bounds" {
  source = model.comparison(each("x = 1", "y = 1"))
  expect evaluate(compile(source, model.square_view("1e-9999", "1e9999", 20)), 0, 0) is none
}

test "a coefficient that only overflows once the denominators are cleared gives no bounds" {
  code = compiled("y = 1e9999x + 1e-9999")
  expect code.steps.size > 1 and code.steps.has(:overflow) and evaluate(code, 0, 0) is none
}

expect compiled("y = x/(0.1 + 0.2 - 0.3)") fails DivisionByZero {}

test "division by zero is refused, even after a constant that overflows" {
  expect compiled("y = 10^99999 + x/0") fails DivisionByZero {}
}

// Each of these wraps a formula in something that overflows, divides, or both.
table Hazard    | before: Str     | after: Str             | divides_by_zero: Bool {
  huge_first    | "10^99999 + "   | ""                     | false
  huge_last     | ""              | " - 7^99999"           | false
  huge_factor   | "0.1^99999("    | ")"                    | false
  huge_sum      | "(1/3^30000 + " | "+ 1/5^20000)"         | false
  huge_divisor  | "("             | ")/(10^99999 - 1)"     | false
  huge_power    | "(3 + 3("       | "))^99999"             | false
  zeroth_power  | "("             | ")^0"                  | false
  plain_divisor | "("             | ")/(0.3 - 0.1)"        | false
  zero_first    | "x/0 + "        | ""                     | true
  zero_last     | "("             | ")/(0.1 + 0.2 - 0.3)"  | true
  zero_in_huge  | "("             | ")/(10^99999 + 1/0^2)" | true
}

type Hazards = List<Hazard> where it.size <= 5

test "a formula is refused just if it divides by zero, whatever else overflows" (
  left: Hazards,
  right: Hazards,
  view_overflows: Bool,
) {
  sides = [left, right].map(hazards => {
    var text = "x"
    for hazard in hazards { text = "{hazard.before}{text}{hazard.after}" }
    text
  })

  source = model.comparison(sides.join(" = "))
  area = model.square_view("1e-9999", if view_overflows { "1e9999" } else { "2e-9999" }, 20)
  if (left + right).any(hazard => hazard.divides_by_zero) {
    expect compile(source, area) fails DivisionByZero {}
  } else {
    _ = compile(source, area)
  }
}
