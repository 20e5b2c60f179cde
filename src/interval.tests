import big { Integer }

fn Interval.bottom(self) -> Integer { Integer.from_int(@low).shl(@shift) }
fn Interval.top(self) -> Integer { Integer.from_int(@high).shl(@shift) }

// Generated numbers are mostly small, so this multiplies them up to any width.
data Sample { a: i32, b: i32, factor: u32, shift: u8 }

fn Sample.interval(self) -> Interval {
  (a, b) = (Int(@a) * ((@factor / 2) | 1), Int(@b) * ((@factor / 2) | 1))
  Interval { low: min(a, b), high: max(a, b), shift: Int(@shift) }
}

// Expects `result` to hold every value, and to reach less than two of its units beyond them.
fn expect_tight(result: Interval?, values: [Integer]) {
  bounds = result else panic("nothing this small overflows")
  slack = Integer.from_int(2).shl(bounds.shift)
  expect values.all(n => bounds.bottom().compare(n) <= 0 and n.compare(bounds.top()) <= 0)
  expect values.any(n => n.sub(bounds.bottom()).compare(slack) < 0)
  expect values.any(n => bounds.top().sub(n).compare(slack) < 0)
}

test "each operation agrees with exact arithmetic" (first: Sample, second: Sample) {
  (a, b) = (first.interval(), second.interval())
  expect_tight(a.plus(b), [a.bottom().add(b.bottom()), a.top().add(b.top())])
  expect_tight(a.minus(b), [a.bottom().sub(b.top()), a.top().sub(b.bottom())])
  expect_tight(a.times(b), [
    a.bottom().mul(b.bottom()),
    a.bottom().mul(b.top()),
    a.top().mul(b.bottom()),
    a.top().mul(b.top()),
  ])

  var squares: List<Integer> = [a.bottom().pow(2), a.top().pow(2)]
  if a.low <= 0 <= a.high { squares.push(Integer.from_int(0)) }
  expect_tight(a.squared(), squares)
}

test "a big number is enclosed" (base: Int, exponent: u8) {
  n = Integer.from_int(base).pow(Int(exponent))
  expect_tight(around(n), [n])
}

test "the widest mantissas are rounded outward" {
  n = each(-(1 << 62), 1 - (1 << 62), (1 << 62) - 1, 1 << 62)
  m = each(-(1 << 62), -1, 1, (1 << 62) - 1, 1 << 62)
  a = Interval { low: n, high: n, shift: each(0, 1, 60, 61, 62, 123, 124, 125, 500) }
  expect_tight(a.plus(exactly(m)), [a.top().add_int(m)])
  expect_tight(a.times(exactly(m)), [a.top().mul_int(m)])
  expect_tight(a.squared(), [a.top().pow(2)])
}

test "results of up to 62 bits are exact" {
  expect exactly((1 << 31) - 1).squared() == exactly((1 << 62) - (1 << 32) + 1)
  expect exactly(1 << 61).plus(exactly(-1)) == exactly((1 << 61) - 1)
  expect Interval { low: 5, high: 5, shift: 900 }.times(zero) == zero
}

test "overflow gives no answer" {
  largest = Interval { low: 1 << 61, high: 1 << 61, shift: max_bits - 62 }
  expect largest.plus(zero) == largest
  expect largest.plus(largest) is none
  expect largest.minus(largest.negated()) is none
  expect largest.times(exactly(-2)) is none
  expect largest.squared() is none
  expect around(Integer.from_int(1).shl(max_bits - 1)) == largest
  expect around(Integer.from_int(1).shl(max_bits)) is none
}

// Its values are among the other's, and its scale is no coarser.
fn Interval.is_within(self, other: Interval) -> Bool {
  @shift <= other.shift
    and other.bottom().compare(@bottom()) <= 0
    and @top().compare(other.top()) <= 0
}

type Part = whole | bottom | top | middle

// Returns a part of the interval, at a scale that's up to `finer` bits finer.
fn Interval.part(self, part: Part, finer: u8) -> Interval {
  (low, high) = match part {
    :whole => (@low, @high)
    :bottom => (@low, @low)
    :top => (@high, @high)
    :middle => ((@low + @high) / 2, (@low + @high) / 2)
  }

  bits = min(min(Int(finer), @shift), max(precision - max(-low, high).bit_width(), 0))
  Interval { low: low * (1 << bits), high: high * (1 << bits), shift: @shift - bits }
}

// Overflow depends only on a result's scale. So by induction over a tape's steps, this is why no
// part of a block overflows if the block doesn't.
test "narrower operands give a narrower result, at a scale that's no coarser" (
  first: Sample,
  second: Sample,
  parts: (Part, Part),
  finer: (u8, u8),
) {
  (a, b) = (first.interval(), second.interval())
  (c, d) = (a.part(parts.0, finer.0), b.part(parts.1, finer.1))
  expect c.is_within(a) and d.is_within(b)
  for results in [
    (a.plus(b), c.plus(d)),
    (a.minus(b), c.minus(d)),
    (a.times(b), c.times(d)),
    (a.squared(), c.squared()),
  ] {
    (some(wide), some(narrow)) = results else panic("nothing this small overflows")
    expect narrow.is_within(wide)
  }
}
