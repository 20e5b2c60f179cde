// Exact fractions, for the numbers in a formula and the edges of the view.
import big { Integer, Nat }

// It's always in lowest terms, so `==` compares values.
pub type Ratio { pub readonly numerator: Integer, pub readonly denominator: Integer }

pub fn whole(n: Int) -> Ratio { of_integer(Integer.from_int(n)) }

pub fn of_integer(take n: Integer) -> Ratio {
  Ratio { numerator: n, denominator: Integer.from_int(1) }
}

fn floor_quotient(a: Integer, b: Integer) -> Integer {
  (a.div_rem_floor(b) else panic("the divisor isn't zero")).quotient
}

fn gcd(a: Integer, b: Integer) -> Integer { a.magnitude.gcd(b.magnitude).to_integer() }

fn reduced(numerator: Integer, denominator: Integer) -> Ratio {
  common = gcd(numerator, denominator).mul_int(denominator.sign())
  Ratio {
    numerator: floor_quotient(numerator, common),
    denominator: floor_quotient(denominator, common),
  }
}

pub fn Ratio.sign(self) -> Int { @numerator.sign() }
pub fn Ratio.floor(self) -> Integer { floor_quotient(@numerator, @denominator) }
pub fn Ratio.ceiling(self) -> Integer { @negated().floor().neg() }
pub fn Ratio.is_below(self, other: Ratio) -> Bool { @minus(other).sign() < 0 }

// Returns none unless it's a whole number.
pub fn Ratio.to_integer(self) -> Integer? {
  if @denominator == Integer.from_int(1) { @numerator } else { none }
}

// The size of the longer of its two parts.
pub fn Ratio.bit_length(self) -> Int {
  max(@numerator.magnitude.bit_length(), @denominator.magnitude.bit_length())
}

pub fn Ratio.negated(self) -> Ratio { Ratio { ..copy self, numerator: @numerator.neg() } }

pub fn Ratio.plus(self, other: Ratio) -> Ratio {
  sum = @numerator.mul(other.denominator).add(other.numerator.mul(@denominator))
  reduced(sum, @denominator.mul(other.denominator))
}

pub fn Ratio.minus(self, other: Ratio) -> Ratio { @plus(other.negated()) }

pub fn Ratio.times(self, other: Ratio) -> Ratio {
  reduced(@numerator.mul(other.numerator), @denominator.mul(other.denominator))
}

pub fn Ratio.over(self, divisor: Ratio) -> Ratio {
  require divisor.sign() != 0

  reduced(@numerator.mul(divisor.denominator), @denominator.mul(divisor.numerator))
}

// Returns the largest fraction that goes into both a whole number of times.
pub fn Ratio.common_measure(self, other: Ratio) -> Ratio {
  shared_part = gcd(@numerator.mul(other.denominator), other.numerator.mul(@denominator))
  reduced(shared_part, @denominator.mul(other.denominator))
}

pub fn power_of_ten(exponent: Int) -> Ratio {
  power = of_integer(Integer.from_int(10).pow(exponent.abs()))
  if exponent < 0 { whole(1).over(power) } else { power }
}

// A power of ten that's much larger would overflow an interval before anything was done with it.
pub const max_exponent = 9999

// Reads a number such as 12, -0.5 or 2.5e-7.
pub fn parse(text: Str) -> Ratio? {
  (mantissa, exponent_text) = text.cut('e')
  exponent = try (exponent_text else "0").to_int()
  if not (-max_exponent <= exponent <= max_exponent) { return none }

  (units, after_point) = mantissa.trim_prefix("-").cut('.')
  decimals = after_point else ""
  digits = try Nat.parse_decimal("{units}{decimals}", max_digits: text.size)
  numerator = Integer.from_sign_and_magnitude(mantissa.starts_with("-"), digits)
  of_integer(numerator).times(power_of_ten(exponent - decimals.size))
}
