// Polynomials in u and v with exact values, for claims to speak of.
import ./fraction { Fraction }

part proofs/polynomial

// The point at `u / scale` and `v / scale`. Every rational point can be written this way.
pub spec data Position { u: Int, v: Int, scale: Int } where scale > 0

pub spec data Box { left: Int, right: Int, top: Int, bottom: Int }

// A box includes its edges.
pub spec fn Box.has(self, point: Position) -> Bool {
  @left * point.scale <= point.u <= @right * point.scale
    and @top * point.scale <= point.v <= @bottom * point.scale
}

pub spec fn Box.contains(self, inner: Box) -> Bool {
  @left <= inner.left and inner.right <= @right and @top <= inner.top and inner.bottom <= @bottom
}

pub proof fn contains_its_points(outer: Box, inner: Box) {
  require outer.contains(inner)
  claim every point: Position {
    if inner.has(point) { outer.has(point) }
  }
}

pub spec type Polynomial =
  | u
  | v
  | constant(Int)
  | sum(Polynomial, Polynomial)
  | difference(Polynomial, Polynomial)
  | product(Polynomial, Polynomial)

pub spec fn Polynomial.at(self, point: Position) -> Fraction {
  match self {
    :u => Fraction { numerator: point.u, denominator: point.scale }
    :v => Fraction { numerator: point.v, denominator: point.scale }
    :constant(n) => Fraction { numerator: n, denominator: 1 }
    :sum(a, b) => a.at(point).plus(b.at(point))
    :difference(a, b) => a.at(point).plus(b.at(point).negated())
    :product(a, b) => a.at(point).times(b.at(point))
  }
}

pub spec fn Polynomial.agrees_with(self, other: Polynomial) -> Bool {
  every point: Position { @at(point).is_same_number(other.at(point)) }
}

pub type Variable = u | v

pub spec fn Polynomial.derivative(self, variable: Variable) -> Polynomial {
  match self {
    :u => :constant(if variable == :u { 1 } else { 0 })
    :v => :constant(if variable == :v { 1 } else { 0 })
    :constant(_) => :constant(0)
    :sum(a, b) => :sum(a.derivative(variable), b.derivative(variable))
    :difference(a, b) => :difference(a.derivative(variable), b.derivative(variable))
    :product(a, b) => :sum(:product(b, a.derivative(variable)), :product(a, b.derivative(variable)))
  }
}

// Says whether the polynomial's slope along `variable` is at least `slope` all over the box.
pub spec fn Polynomial.slope_is_at_least(self, slope: Int, variable: Variable, box: Box) -> Bool {
  every point: Position {
    if box.has(point) { @derivative(variable).at(point).is_at_least(slope) }
  }
}

pub spec fn Polynomial.slope_is_at_most(self, slope: Int, variable: Variable, box: Box) -> Bool {
  every point: Position {
    if box.has(point) { @derivative(variable).at(point).is_at_most(slope) }
  }
}

// Moves by `distance / scale`.
pub spec fn Position.moved(self, variable: Variable, distance: Int) -> Position {
  match variable {
    :u => Position { ..self, u: @u + distance }
    :v => Position { ..self, v: @v + distance }
  }
}

// The same point, on a grid that's `factor` times as fine.
pub spec fn Position.refined(self, factor: Int) -> Position {
  require factor > 0

  Position { u: @u * factor, v: @v * factor, scale: @scale * factor }
}

// How much the value grows from one point to another that has the same scale.
pub spec fn Polynomial.change(self, from: Position, to: Position) -> Fraction {
  Fraction { ..@at(from), numerator: @at(to).numerator - @at(from).numerator }
}

pub proof fn denominator_depends_on_scale(f: Polynomial, a: Position, b: Position) {
  require a.scale == b.scale
  claim f.at(a).denominator == f.at(b).denominator
}

pub proof fn refining_keeps_value(f: Polynomial, point: Position, factor: Int) {
  require factor > 0
  claim f.at(point).is_same_number(f.at(point.refined(factor)))

  finer = point.refined(factor)
  if f is :sum(a, b) | :difference(a, b) | :product(a, b) {
    refining_keeps_value(a, point, factor)
    refining_keeps_value(b, point, factor)
    fraction.same_operands_give_same_number(a.at(point), b.at(point), a.at(finer), b.at(finer))
  }
}

// The mean value theorem: over any distance, a polynomial rises by at least its least slope.
pub proof fn rises_by_least_slope(
  f: Polynomial,
  slope: Int,
  variable: Variable,
  box: Box,
  from: Position,
  distance: Int,
) {
  spec to = from.moved(variable, distance)

  require f.slope_is_at_least(slope, variable, box), box.has(from), box.has(to), distance >= 0

  claim from.scale * (f.at(to).numerator - f.at(from).numerator)
    >= slope * distance * f.at(from).denominator

  // The grid is made so fine that the error of all the steps together is less than one unit.
  error = bound(f, box.reach())
  factor = error * distance * f.at(from).denominator + 1
  (start, end) = (from.refined(factor), to.refined(factor))
  prove end == start.moved(variable, distance * factor)
  refining_stays_inside(box, from, factor)
  rises_step_by_step(f, slope, variable, box, start, distance * factor)
  refining_keeps_value(f, from, factor)
  refining_keeps_value(f, to, factor)
  denominator_depends_on_scale(f, from, to)
  denominator_depends_on_scale(f, start, end)
  error_vanishes(
    f.change(from, to),
    f.change(start, end),
    from.scale,
    start.scale,
    distance,
    distance * factor,
    factor,
    slope,
    error,
  )
}

pub proof fn rises_by_greatest_slope(
  f: Polynomial,
  slope: Int,
  variable: Variable,
  box: Box,
  from: Position,
  distance: Int,
) {
  spec to = from.moved(variable, distance)

  require f.slope_is_at_most(slope, variable, box), box.has(from), box.has(to), distance >= 0

  claim from.scale * (f.at(to).numerator - f.at(from).numerator)
    <= slope * distance * f.at(from).denominator

  negated: Polynomial = :difference(:constant(0), f)

  rises_by_least_slope(negated, -slope, variable, box, from, distance)
}

pub proof fn operands_can_be_replaced(
  f: Polynomial,
  a: Polynomial,
  b: Polynomial,
  c: Polynomial,
  d: Polynomial,
) {
  require a.agrees_with(c), b.agrees_with(d)
  claim if f.agrees_with(:sum(a, b)) { f.agrees_with(:sum(c, d)) }
  claim if f.agrees_with(:difference(a, b)) { f.agrees_with(:difference(c, d)) }
  claim if f.agrees_with(:product(a, b)) { f.agrees_with(:product(c, d)) }

  prove every point: Position {
    (if f.at(point).is_same_number(a.at(point).plus(b.at(point))) {
      f.at(point).is_same_number(c.at(point).plus(d.at(point)))
    })
      and (if f.at(point).is_same_number(a.at(point).plus(b.at(point).negated())) {
        f.at(point).is_same_number(c.at(point).plus(d.at(point).negated()))
      })
      and (if f.at(point).is_same_number(a.at(point).times(b.at(point))) {
        f.at(point).is_same_number(c.at(point).times(d.at(point)))
      })
  } by {
    fraction.operands_can_be_replaced(
      f.at(point),
      a.at(point),
      b.at(point),
      c.at(point),
      d.at(point),
    )
  }
}

// `slope` is the sum of two terms, each of which is one factor times the other's slope.
pub proof fn product_rule(
  slope: Polynomial,
  left: Polynomial,
  right: Polynomial,
  a: Polynomial,
  a_slope: Polynomial,
  b: Polynomial,
  b_slope: Polynomial,
  variable: Variable,
) {
  require a_slope.agrees_with(a.derivative(variable)), b_slope.agrees_with(b.derivative(variable))
  require left.agrees_with(:product(b, a_slope)), right.agrees_with(:product(a, b_slope))
  require slope.agrees_with(:sum(left, right))
  claim slope.agrees_with(Polynomial.product(a, b).derivative(variable))

  (a_term, b_term) =
    (Polynomial.product(b, a.derivative(variable)), Polynomial.product(a, b.derivative(variable)))
  operands_can_be_replaced(left, b, a_slope, b, a.derivative(variable))
  operands_can_be_replaced(right, a, b_slope, a, b.derivative(variable))
  operands_can_be_replaced(slope, left, right, a_term, b_term)
}
