// A slow and plain account of formulas in exact fractions, for other tests to compare with.
import ./formula { Expr, Formula }
import ./ratio { Ratio }
import ./view { Axis, View }

pub fn number(text: Str) -> Ratio { ratio.parse(text) else panic("{text} isn't a number") }

pub fn square_view(low: Str, high: Str, pixels: view.PixelCount) -> View {
  View {
    x: Axis { start: number(low), end: number(high), pixels },
    y: Axis { start: number(high), end: number(low), pixels },
  }
}

// The value that's `numerator / denominator` pixels along the axis.
pub fn along(axis: Axis, numerator: Int, denominator: Int) -> Ratio {
  share = ratio.whole(numerator).over(ratio.whole(denominator * axis.pixels))
  axis.start.plus(axis.end.minus(axis.start).times(share))
}

fn value(expr: Expr, x: Ratio, y: Ratio) -> Ratio {
  var total = ratio.whole(if expr is :sum(_) { 0 } else { 1 })
  match expr {
    :number(n) => total = n
    :x => total = x
    :y => total = y
    :sum(parts) => for part in parts { total = total.plus(value(part, x, y)) }
    :product(parts) => for part in parts { total = total.times(value(part, x, y)) }
    :negated(inner) => total = value(inner, x, y).negated()
    :reciprocal(inner) => total = total.over(value(inner, x, y))
    :power(base, exponent) => {
      factor = value(base, x, y)
      for _ in 0..exponent { total = total.times(factor) }
    }
  }

  total
}

// The sign of the left side minus the right side.
pub fn sign_at(source: Formula, x: Ratio, y: Ratio) -> Int {
  value(source.left, x, y).minus(value(source.right, x, y)).sign()
}

// Generated tests build a polynomial from a list of these, each of which changes it in one way.
pub table Move | before: Str | after: Str {
  add_x        | ""          | " + x"
  subtract_y   | ""          | " - y"
  add_tenths   | ""          | " + 0.3"
  subtract_one | ""          | " - 1"
  add_circle   | ""          | " + x^2 + y^2"
  subtract_xy  | ""          | " - 2xy"
  add_cube     | ""          | " + y^3/7"
  add_speck    | ""          | " + 1e-25"
  negate       | "-("        | ")"
  times_x      | "x("        | ")"
  times_line   | "("         | ")(y - x/3 + 0.1)"
  divide       | "("         | ")/-3"
  square       | "("         | ")^2"
}

pub type Moves = List<Move> where it.size <= 6

pub fn polynomial(moves: Moves) -> Text {
  var text = "0"
  for move in moves { text = "{move.before}{text}{move.after}" }
  text
}
