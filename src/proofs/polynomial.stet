// Proves the mean value theorem with integers alone. The points of one grid share a denominator,
// and from each to the next, a polynomial's numerator changes by its `rate` and a small error.
part of polynomial

// The derivative of the value's numerator by the point's.
spec fn rate(f: Polynomial, variable: Variable, point: Position) -> Int {
  match f {
    :u => if variable == :u { 1 } else { 0 }
    :v => if variable == :v { 1 } else { 0 }
    :constant(_) => 0
    :sum(a, b) => rate(a, variable, point) * b.at(point).denominator
      + rate(b, variable, point) * a.at(point).denominator
    :difference(a, b) => rate(a, variable, point) * b.at(point).denominator
      - rate(b, variable, point) * a.at(point).denominator
    :product(a, b) => rate(a, variable, point) * b.at(point).numerator
      + a.at(point).numerator * rate(b, variable, point)
  }
}

spec fn slope_by_rate(f: Polynomial, variable: Variable, point: Position) -> Fraction {
  Fraction { ..f.at(point), numerator: point.scale * rate(f, variable, point) }
}

proof fn rate_gives_derivative(f: Polynomial, variable: Variable, point: Position) {
  spec slope = f.derivative(variable).at(point)
  claim slope.is_same_number(slope_by_rate(f, variable, point))

  if f is :sum(a, b) | :difference(a, b) | :product(a, b) {
    rate_gives_derivative(a, variable, point)
    rate_gives_derivative(b, variable, point)
    (a_slope, b_slope) = (a.derivative(variable).at(point), b.derivative(variable).at(point))
    (a_rate, b_rate) = (slope_by_rate(a, variable, point), slope_by_rate(b, variable, point))
    fraction.same_operands_give_same_number(a_slope, b_slope, a_rate, b_rate)
    if f is :product(_, _) {
      product_rule_keeps_number(a.at(point), b.at(point), a_slope, b_slope, a_rate, b_rate)
    }
  }
}

proof fn product_rule_keeps_number(
  a: Fraction,
  b: Fraction,
  a_slope: Fraction,
  b_slope: Fraction,
  a_rate: Fraction,
  b_rate: Fraction,
) {
  require a_slope.is_same_number(a_rate), b_slope.is_same_number(b_rate)
  require a_rate.denominator == a.denominator, b_rate.denominator == b.denominator
  claim b.times(a_slope).plus(a.times(b_slope)).is_same_number(Fraction {
    numerator: a_rate.numerator * b.numerator + a.numerator * b_rate.numerator,
    denominator: a.denominator * b.denominator,
  })
}

// No coordinate in the box is farther from zero than this.
spec fn Box.reach(self) -> Int { max(max(max(-@left, @right), max(-@top, @bottom)), 1) }

// Within `reach` of the origin, this limits the polynomial, its slope and its curvature.
spec fn bound(f: Polynomial, reach: Int) -> Int {
  claim result >= 0

  match f {
    :u | :v => max(reach, 1)
    :constant(n) => max(n, -n)
    :sum(a, b) | :difference(a, b) => bound(a, reach) + bound(b, reach)
    :product(a, b) => 3 * bound(a, reach) * bound(b, reach)
  }
}

spec fn is_within(n: Int, limit: Int) -> Bool { -limit <= n <= limit }

// A numerator at one point of a grid and at the next, and its rate at the first.
spec data Stride { here: Int, next: Int, rate: Int }

spec fn stride(f: Polynomial, variable: Variable, point: Position) -> Stride {
  Stride {
    here: f.at(point).numerator,
    next: f.at(point.moved(variable, 1)).numerator,
    rate: rate(f, variable, point),
  }
}

spec fn Stride.is_nearly_linear(self, scale: Int, limit: Int) -> Bool {
  is_within(@here, limit)
    and is_within(@next, limit)
    and is_within(scale * (@next - @here), limit)
    and is_within(scale * scale * (@next - @here - @rate), limit)
}

spec fn Stride.weighted_sum(self, weight: Int, other: Stride, other_weight: Int) -> Stride {
  Stride {
    here: @here * weight + other.here * other_weight,
    next: @next * weight + other.next * other_weight,
    rate: @rate * weight + other.rate * other_weight,
  }
}

spec fn Stride.times(self, other: Stride) -> Stride {
  Stride {
    here: @here * other.here,
    next: @next * other.next,
    rate: @rate * other.here + @here * other.rate,
  }
}

proof fn product_is_within(a: Int, a_limit: Int, b: Int, b_limit: Int) {
  require is_within(a, a_limit), is_within(b, b_limit)
  claim is_within(a * b, a_limit * b_limit)
}

proof fn sum_is_nearly_linear(
  a: Stride,
  a_limit: Int,
  a_weight: Int,
  b: Stride,
  b_limit: Int,
  b_weight: Int,
  scale: Int,
) {
  spec limit = a_limit * a_weight + b_limit * b_weight

  require a.is_nearly_linear(scale, a_limit), b.is_nearly_linear(scale, b_limit)
  require a_weight > 0, b_weight > 0

  claim a.weighted_sum(a_weight, b, b_weight).is_nearly_linear(scale, limit)
  claim a.weighted_sum(a_weight, b, -b_weight).is_nearly_linear(scale, limit)
}

proof fn product_is_nearly_linear(a: Stride, a_limit: Int, b: Stride, b_limit: Int, scale: Int) {
  require a.is_nearly_linear(scale, a_limit), b.is_nearly_linear(scale, b_limit)
  claim a.times(b).is_nearly_linear(scale, 3 * a_limit * b_limit)

  (a_change, b_change) = (scale * (a.next - a.here), scale * (b.next - b.here))
  product_is_within(a.here, a_limit, b.here, b_limit)
  product_is_within(a.next, a_limit, b.next, b_limit)

  // The product's change has two terms.
  product_is_within(a_change, a_limit, b.next, b_limit)
  product_is_within(a.here, a_limit, b_change, b_limit)

  // Its error has three.
  product_is_within(a_change, a_limit, b_change, b_limit)
  product_is_within(scale * (a_change - scale * a.rate), a_limit, b.here, b_limit)
  product_is_within(a.here, a_limit, scale * (b_change - scale * b.rate), b_limit)
}

proof fn stride_is_nearly_linear(f: Polynomial, variable: Variable, box: Box, point: Position) {
  require box.has(point), box.has(point.moved(variable, 1))
  claim stride(f, variable, point)
    .is_nearly_linear(point.scale, bound(f, box.reach()) * f.at(point).denominator)

  if f is :sum(a, b) | :difference(a, b) | :product(a, b) {
    stride_is_nearly_linear(a, variable, box, point)
    stride_is_nearly_linear(b, variable, box, point)
    denominator_depends_on_scale(a, point, point.moved(variable, 1))
    denominator_depends_on_scale(b, point, point.moved(variable, 1))
    (left, right) = (stride(a, variable, point), stride(b, variable, point))
    (a_under, b_under) = (a.at(point).denominator, b.at(point).denominator)
    (a_limit, b_limit) = (bound(a, box.reach()) * a_under, bound(b, box.reach()) * b_under)
    if f is :product(_, _) {
      product_is_nearly_linear(left, a_limit, right, b_limit, point.scale)
      prove stride(f, variable, point) == left.times(right)
    } else {
      sum_is_nearly_linear(left, a_limit, b_under, right, b_limit, a_under, point.scale)
      prove stride(f, variable, point)
        == left.weighted_sum(b_under, right, if f is :sum(_, _) { a_under } else { -a_under })
    }
  }
}

proof fn rises_in_one_step(
  f: Polynomial,
  slope: Int,
  variable: Variable,
  box: Box,
  from: Position,
) {
  spec to = from.moved(variable, 1)

  require f.slope_is_at_least(slope, variable, box), box.has(from), box.has(to)

  claim from.scale * from.scale * (f.at(to).numerator - f.at(from).numerator)
    >= (slope * from.scale - bound(f, box.reach())) * f.at(from).denominator

  stride_is_nearly_linear(f, variable, box, from)
  rate_gives_derivative(f, variable, from)
  prove f.derivative(variable).at(from).is_at_least(slope)
  prove slope_by_rate(f, variable, from).is_at_least(slope)
}

proof fn rises_step_by_step(
  f: Polynomial,
  slope: Int,
  variable: Variable,
  box: Box,
  from: Position,
  steps: Int,
) {
  spec to = from.moved(variable, steps)

  require f.slope_is_at_least(slope, variable, box), box.has(from), box.has(to), steps >= 0
  decreases steps

  claim from.scale * from.scale * (f.at(to).numerator - f.at(from).numerator)
    >= steps * (slope * from.scale - bound(f, box.reach())) * f.at(from).denominator

  if steps == 0 { return }

  before = from.moved(variable, steps - 1)
  rises_step_by_step(f, slope, variable, box, from, steps - 1)
  rises_in_one_step(f, slope, variable, box, before)
  denominator_depends_on_scale(f, from, before)
}

proof fn refining_stays_inside(box: Box, point: Position, factor: Int) {
  require factor > 0, box.has(point)
  claim box.has(point.refined(factor))
}

proof fn error_vanishes(
  rise: Fraction,
  fine_rise: Fraction,
  scale: Int,
  fine_scale: Int,
  distance: Int,
  steps: Int,
  factor: Int,
  slope: Int,
  error: Int,
) {
  require rise.is_same_number(fine_rise), scale > 0, factor > 0
  require fine_scale == scale * factor, steps == distance * factor
  require factor > error * distance * rise.denominator
  require fine_scale * fine_scale * fine_rise.numerator
    >= steps * (slope * fine_scale - error) * fine_rise.denominator
  claim scale * rise.numerator >= slope * distance * rise.denominator

  prove scale * fine_scale * fine_rise.numerator
    >= distance * (slope * fine_scale - error) * fine_rise.denominator
  prove scale * fine_scale * rise.numerator
    >= distance * (slope * fine_scale - error) * rise.denominator
}
