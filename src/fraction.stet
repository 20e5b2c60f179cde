// Fractions for claims, which have to speak of the points between the grid's lines too.

pub spec data Fraction { numerator: Int, denominator: Int } where denominator > 0

pub spec fn Fraction.is_between(self, low: Int, high: Int) -> Bool {
  low * @denominator <= @numerator <= high * @denominator
}

pub spec fn Fraction.is_at_least(self, n: Int) -> Bool { n * @denominator <= @numerator }
pub spec fn Fraction.is_at_most(self, n: Int) -> Bool { @numerator <= n * @denominator }

// Fractions aren't kept in lowest terms, so `==` would say too much.
pub spec fn Fraction.is_same_number(self, other: Fraction) -> Bool {
  @numerator * other.denominator == other.numerator * @denominator
}

pub spec fn Fraction.negated(self) -> Fraction { Fraction { ..self, numerator: -@numerator } }

pub spec fn Fraction.plus(self, other: Fraction) -> Fraction {
  Fraction {
    numerator: @numerator * other.denominator + other.numerator * @denominator,
    denominator: @denominator * other.denominator,
  }
}

pub spec fn Fraction.times(self, other: Fraction) -> Fraction {
  Fraction {
    numerator: @numerator * other.numerator,
    denominator: @denominator * other.denominator,
  }
}

pub proof fn sum_is_between(
  a: Fraction,
  a_low: Int,
  a_high: Int,
  b: Fraction,
  b_low: Int,
  b_high: Int,
  low: Int,
  high: Int,
) {
  require a.is_between(a_low, a_high), b.is_between(b_low, b_high)
  require low <= a_low + b_low, a_high + b_high <= high
  claim a.plus(b).is_between(low, high)
}

// A product is least and greatest at the corners of its factors' ranges.
pub proof fn product_is_between(
  a: Fraction,
  a_low: Int,
  a_high: Int,
  b: Fraction,
  b_low: Int,
  b_high: Int,
  low: Int,
  high: Int,
) {
  require a.is_between(a_low, a_high), b.is_between(b_low, b_high)
  require low <= a_low * b_low <= high, low <= a_low * b_high <= high
  require low <= a_high * b_low <= high, low <= a_high * b_high <= high
  claim a.times(b).is_between(low, high)

  multiple_is_between(a, a_low, a_high, b_low, low, high)
  multiple_is_between(a, a_low, a_high, b_high, low, high)
  multiple_is_between(b, b_low, b_high, a.numerator, low * a.denominator, high * a.denominator)
}

pub proof fn multiple_is_between(
  a: Fraction,
  a_low: Int,
  a_high: Int,
  n: Int,
  low: Int,
  high: Int,
) {
  require a.is_between(a_low, a_high), low <= a_low * n <= high, low <= a_high * n <= high
  claim low * a.denominator <= a.numerator * n <= high * a.denominator
}

pub proof fn square_is_between(a: Fraction, a_low: Int, a_high: Int, low: Int, high: Int) {
  spec near = max(max(a_low, -a_high), 0)
  spec far = max(-a_low, a_high)

  require a.is_between(a_low, a_high), low <= near * near, far * far <= high

  claim a.times(a).is_between(low, high)

  size = if a.numerator < 0 { a.negated() } else { a }
  product_is_between(size, near, far, size, near, far, low, high)
}

pub proof fn same_number_is_between(a: Fraction, b: Fraction, low: Int, high: Int) {
  require a.is_same_number(b), a.is_between(low, high)
  claim b.is_between(low, high)
}

pub proof fn same_operands_give_same_number(a: Fraction, b: Fraction, c: Fraction, d: Fraction) {
  require a.is_same_number(c), b.is_same_number(d)
  claim a.plus(b).is_same_number(c.plus(d))
  claim a.plus(b.negated()).is_same_number(c.plus(d.negated()))
  claim a.times(b).is_same_number(c.times(d))
}

pub proof fn operands_can_be_replaced(
  n: Fraction,
  a: Fraction,
  b: Fraction,
  c: Fraction,
  d: Fraction,
) {
  require a.is_same_number(c), b.is_same_number(d)
  claim if n.is_same_number(a.plus(b)) { n.is_same_number(c.plus(d)) }
  claim if n.is_same_number(a.plus(b.negated())) { n.is_same_number(c.plus(d.negated())) }
  claim if n.is_same_number(a.times(b)) { n.is_same_number(c.times(d)) }
}
