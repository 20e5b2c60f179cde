// A slow and plain account of formulas in exact fractions, for other tests to compare with.
import ./formula { Expr, Comparison }
import ./ratio { Ratio }
import ./view { Axis, View }

pub fn number(text: Str) -> Ratio { ratio.parse(text) else panic("{text} isn't a number") }

pub fn comparison(text: Str) -> Comparison { formula.parse(text).comparisons[0] }

pub fn square_view(low: Str, high: Str, pixels: view.PixelCount) -> View {
  View {
    x: Axis { start: number(low), end: number(high), pixels },
    y: Axis { start: number(high), end: number(low), pixels },
  }
}

// The value that's `numerator / denominator` pixels along the axis.
pub fn along(axis: Axis, numerator: Int, denominator: Int) -> Ratio {
  share = ratio.whole(numerator).over(ratio.whole(denominator * axis.pixels))
  axis.start.plus(axis.end.minus(axis.start).times(share))
}

fn value(expr: Expr, x: Ratio, y: Ratio) -> Ratio {
  var total = ratio.whole(if expr is :sum(_) { 0 } else { 1 })
  match expr {
    :number(n) => total = n
    :x => total = x
    :y => total = y
    :sum(parts) => for part in parts { total = total.plus(value(part, x, y)) }
    :product(parts) => for part in parts { total = total.times(value(part, x, y)) }
    :negated(inner) => total = value(inner, x, y).negated()
    :reciprocal(inner) => total = total.over(value(inner, x, y))
    :power(base, exponent) => {
      factor = value(base, x, y)
      for _ in 0..exponent { total = total.times(factor) }
    }
  }

  total
}

// The sign of the left side minus the right side.
pub fn sign_at(source: Comparison, x: Ratio, y: Ratio) -> Int {
  value(source.left, x, y).minus(value(source.right, x, y)).sign()
}

// Generated tests build a polynomial from a list of these, each of which changes it in one way.
pub table Move | before: Str | after: Str {
  add_x        | ""          | " + x"
  subtract_y   | ""          | " - y"
  add_tenths   | ""          | " + 0.3"
  subtract_one | ""          | " - 1"
  add_circle   | ""          | " + x^2 + y^2"
  subtract_xy  | ""          | " - 2xy"
  add_cube     | ""          | " + y^3/7"
  add_tiny     | ""          | " + 1e-25"
  negate       | "-("        | ")"
  times_x      | "x("        | ")"
  times_line   | "("         | ")(y - x/3 + 0.1)"
  divide       | "("         | ")/-3"
  square       | "("         | ")^2"
}

pub type Moves = List<Move> where it.size <= 6

pub fn polynomial(moves: Moves) -> Text {
  var text = "0"
  for move in moves { text = "{move.before}{text}{move.after}" }
  text
}

// Generated views are oblong, stretched, tiny, huge, and far from the origin. Some are so narrow
// for their distance that bounds can't tell one pixel from the next.
pub table Middle | text: Str {
  origin         | "0"
  near           | "-0.7"
  far            | "1000000.1"
  farther        | "-3e13"
  farthest       | "7e25"
}

pub table Zoom | text: Str {
  plain        | "1"
  close        | "0.03"
  tiny         | "7e-12"
  tiniest      | "1e-40"
  wide         | "30"
  huge         | "1e20"
}

type Tenths = Int where 0 <= it <= 20
type Fewer = Int where 0 <= it <= 6

// An axis of 7 pixels that's 4 zooms long, less what's trimmed off. Generated numbers are mostly
// small, so most axes are still long enough to show much of a curve.
pub data Stretch {
  middle: Middle,
  zoom: Zoom,
  trimmed_below: Tenths,
  trimmed_above: Tenths,
  fewer_pixels: Fewer,
}

fn Stretch.axis(self) -> Axis {
  Axis { start: @at(@trimmed_below - 20), end: @at(21 - @trimmed_above), pixels: 7 - @fewer_pixels }
}

fn Stretch.at(self, tenths: Int) -> Ratio {
  number(@middle.text).plus(number(@zoom.text).times(number("{tenths}e-1")))
}

// Few curves would cross most of these views, so a scene's curve moves with its view unless it's
// fixed.
pub data Scene { x: Stretch, y: Stretch, moves: Moves, is_fixed: Bool }

pub fn Scene.view(self) -> View {
  upward = @y.axis()
  View { x: @x.axis(), y: Axis { start: upward.end, end: upward.start, pixels: upward.pixels } }
}

pub fn Scene.polynomial(self) -> Text {
  text = polynomial(@moves)
  if @is_fixed { return text }
  text
    .replace("x", "((x - {@x.middle.text})/{@x.zoom.text})")
    .replace("y", "((y - {@y.middle.text})/{@y.zoom.text})")
}

// The sign at a point that's counted in `parts` of a pixel from the view's top left corner.
pub fn sign_in_view(source: Comparison, area: View, across: Int, down: Int, parts: Int) -> Int {
  sign_at(source, along(area.x, across, parts), along(area.y, down, parts))
}
