// Integer intervals whose bounds are rounded outward.
//
// The two bounds share a scale: they're `low << shift` and `high << shift`. So a result is exact
// while it has at most 62 significant bits, and beyond that it only loses its lowest bits. An
// operation returns none if its result overflows.
import big
import ./fraction { Fraction }

part proofs/interval

const precision = 62

// A number with more bits than this has overflowed.
pub const max_bits = 1 << 16

pub type Mantissa = Int where -(1 << precision) <= it <= 1 << precision
pub type Shift = Int where 0 <= it <= max_bits - precision

pub data Interval { low: Mantissa, high: Mantissa, shift: Shift = 0 } where low <= high

// No product of two mantissas is larger than this, and nor is their sum at a common scale.
const max_wide: i128 = 1 << (2 * precision)

// The bounds that an interval stands for.
pub spec fn Interval.least(self) -> Int { scaled(@low, @shift) }
pub spec fn Interval.greatest(self) -> Int { scaled(@high, @shift) }

pub spec fn scaled(n: Int, shift: Int) -> Int { n * Int(2).power(shift) }

pub spec fn Interval.holds(self, value: Fraction) -> Bool {
  value.is_between(@least(), @greatest())
}

pub const zero = Interval { low: 0, high: 0 }

pub fn exactly(n: Mantissa) -> Interval { Interval { low: n, high: n } }

// Returns the narrowest interval around `n`.
pub fn around(n: big.Integer) -> Interval? {
  claim if result is some(bounds) { bounds.least() <= n.value() <= bounds.greatest() }
  claim (result is none) == (n.magnitude.bit_length() > max_bits)

  shift = try Shift.of(max(n.magnitude.bit_length() - precision, 0))
  low = n.shr(shift).to_int() else panic("62 bits fit in an Int")
  minus_high = n.neg().shr(shift).to_int() else panic("62 bits fit in an Int")
  proof powers_agree(shift)
  Interval { low, high: -minus_high, shift }
}

// Cuts both bounds down to mantissas, rounding `low` down and `high` up.
inline fn rounded_outward(low: i128, high: i128, shift: Size) -> Interval? {
  proved require -max_wide <= low <= high <= max_wide
  claim if result is some(bounds) {
    bounds.least() <= scaled(low, shift) and scaled(high, shift) <= bounds.greatest()
  }

  magnitude = max(-low, high)
  overhang = Int(magnitude >> precision)
  if overhang == 0 {
    // At a large scale, zero would push the low bits out of whatever it's added to.
    if magnitude == 0 { return zero }
    return Interval { low: Int(low), high: Int(high), shift: try Shift.of(shift) }
  }

  excess = overhang.bit_width()
  proof {
    rounds_down(low, excess, shift)
    rounds_down(-high, excess, shift)
  }

  Interval {
    low: Int(low >> excess),
    high: Int(-(-high >> excess)),
    shift: try Shift.of(shift + excess),
  }
}

pub inline fn Interval.negated(self) -> Interval {
  claim result.least() == -@greatest() and result.greatest() == -@least()

  Interval { low: -@high, high: -@low, shift: @shift }
}

pub inline fn Interval.plus(self, other: Interval) -> Interval? {
  claim if result is some(sum) {
    sum.least() <= @least() + other.least() and @greatest() + other.greatest() <= sum.greatest()
  }

  (coarse, fine) = if @shift >= other.shift { (self, other) } else { (other, self) }

  // The coarse operand moves up as far as there's room, and the fine one makes up the difference.
  gap = coarse.shift - fine.shift
  up = min(gap, precision - 1)
  down = min(gap - up, precision + 1)
  proof {
    aligned_sum_rounds_down(coarse.low, coarse.shift, fine.low, fine.shift, up, down)
    aligned_sum_rounds_down(-coarse.high, coarse.shift, -fine.high, fine.shift, up, down)
  }

  rounded_outward(
    i128(coarse.low) * (1 << up) + (fine.low >> down),
    i128(coarse.high) * (1 << up) - (-fine.high >> down),
    coarse.shift - up,
  )
}

pub inline fn Interval.minus(self, other: Interval) -> Interval? { @plus(other.negated()) }

pub inline fn Interval.times(self, other: Interval) -> Interval? {
  claim if result is some(product) {
    product.least() <= @least() * other.least() <= product.greatest()
      and product.least() <= @least() * other.greatest() <= product.greatest()
      and product.least() <= @greatest() * other.least() <= product.greatest()
      and product.least() <= @greatest() * other.greatest() <= product.greatest()
  }

  // The signs say which two of the four products are the extremes.
  (low, high) = if @low >= 0 {
    (
      i128(other.low) * (if other.low >= 0 { @low } else { @high }),
      i128(other.high) * (if other.high >= 0 { @high } else { @low }),
    )
  } else if @high <= 0 {
    (
      i128(other.high) * (if other.high >= 0 { @low } else { @high }),
      i128(other.low) * (if other.low >= 0 { @high } else { @low }),
    )
  } else {
    (
      min(i128(@low) * other.high, i128(@high) * other.low),
      max(i128(@low) * other.low, i128(@high) * other.high),
    )
  }

  proof {
    product_scales(low, high, @low, @shift, other.low, other.shift)
    product_scales(low, high, @low, @shift, other.high, other.shift)
    product_scales(low, high, @high, @shift, other.low, other.shift)
    product_scales(low, high, @high, @shift, other.high, other.shift)
  }

  rounded_outward(low, high, @shift + other.shift)
}

// This is narrower than `times`, since both factors are the same number.
pub inline fn Interval.squared(self) -> Interval? {
  spec near = max(max(@least(), -@greatest()), 0)
  spec far = max(-@least(), @greatest())
  claim if result is some(square) {
    square.least() <= near * near and far * far <= square.greatest()
  }

  nearest = max(max(@low, -@high), 0)
  farthest = max(-@low, @high)
  proof {
    prove near == scaled(nearest, @shift) and far == scaled(farthest, @shift)
    scaled_product(nearest, @shift, nearest, @shift)
    scaled_product(farthest, @shift, farthest, @shift)
  }

  rounded_outward(i128(nearest) * nearest, i128(farthest) * farthest, 2 * @shift)
}
