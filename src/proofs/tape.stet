part of tape

proof fn step_is_enclosed(
  step: Step,
  at: Int,
  u: Interval,
  v: Interval,
  registers: [Interval],
  values: [Fraction],
) {
  claim if is_exact(step, at, u, v, values)
      and encloses(registers, values, at)
      and bounds_of(step, u, v, registers) is some(bounds) {
    bounds.holds(values[at])
  }

  if not (is_exact(step, at, u, v, values) and encloses(registers, values, at)) { return }

  // Each kind of step has a lemma that carries its operands' bounds to its result.
  if step is :add(a, b) {
    sum_is_enclosed(registers[a], values[a], registers[b], values[b])
  }

  if step is :subtract(a, b) {
    sum_is_enclosed(registers[a], values[a], registers[b].negated(), values[b].negated())
  }

  if step is :multiply(a, b) {
    product_is_enclosed(registers[a], values[a], registers[b], values[b])
  }

  if step is :square(a) { square_is_enclosed(registers[a], values[a]) }
}

proof fn sum_is_enclosed(left: Interval, a: Fraction, right: Interval, b: Fraction) {
  require left.holds(a), right.holds(b)
  claim if left.plus(right) is some(sum) { sum.holds(a.plus(b)) }

  if left.plus(right) is some(sum) {
    fraction.sum_is_between(
      a,
      left.least(),
      left.greatest(),
      b,
      right.least(),
      right.greatest(),
      sum.least(),
      sum.greatest(),
    )
  }
}

proof fn product_is_enclosed(left: Interval, a: Fraction, right: Interval, b: Fraction) {
  require left.holds(a), right.holds(b)
  claim if left.times(right) is some(product) { product.holds(a.times(b)) }

  if left.times(right) is some(product) {
    fraction.product_is_between(
      a,
      left.least(),
      left.greatest(),
      b,
      right.least(),
      right.greatest(),
      product.least(),
      product.greatest(),
    )
  }
}

proof fn square_is_enclosed(bounds: Interval, a: Fraction) {
  require bounds.holds(a)
  claim if bounds.squared() is some(square) { square.holds(a.times(a)) }

  if bounds.squared() is some(square) {
    fraction.square_is_between(
      a,
      bounds.least(),
      bounds.greatest(),
      square.least(),
      square.greatest(),
    )
  }
}
