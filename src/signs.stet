// Sets of signs, and what they say about a relation.
import ./formula { Relation }
import ./fraction { Fraction }
import ./interval { Interval }
import ./polynomial { Box, Polynomial, Position }

pub data Signs { negative: Bool = false, zero: Bool = false, positive: Bool = false }

pub spec fn Signs.has_sign_of(self, n: Int) -> Bool {
  if n < 0 { @negative } else if n == 0 { @zero } else { @positive }
}

// This is written apart from Relation's columns, so that it checks them.
pub spec fn satisfies(difference: Int, relation: Relation) -> Bool {
  match relation {
    :equal => difference == 0
    :less => difference < 0
    :at_most => difference <= 0
    :greater => difference > 0
    :at_least => difference >= 0
  }
}

// Claims can only name rational points, and `(x^2 - 2)^2 + y^2 = 0` has no rational solution. So
// these three ask for a margin of 1 wherever zero is ruled out. The values that each allows then
// include their limits, so what's true at a box's rational points is true at all its real ones.
pub spec fn Signs.allow(self, value: Fraction) -> Bool {
  @has_sign_of(value.numerator) and (@zero or value.is_at_most(-1) or value.is_at_least(1))
}

pub spec fn surely_satisfies(difference: Fraction, relation: Relation) -> Bool {
  match relation {
    :equal => difference.is_between(0, 0)
    :less => difference.is_at_most(-1)
    :at_most => difference.is_at_most(0)
    :greater => difference.is_at_least(1)
    :at_least => difference.is_at_least(0)
  }
}

pub spec fn surely_violates(difference: Fraction, relation: Relation) -> Bool {
  match relation {
    :equal => difference.is_at_most(-1) or difference.is_at_least(1)
    :less => difference.is_at_least(0)
    :at_most => difference.is_at_least(1)
    :greater => difference.is_at_most(0)
    :at_least => difference.is_at_most(-1)
  }
}

// The polynomial has no other sign in the box.
pub spec fn Signs.cover(self, f: Polynomial, box: Box) -> Bool {
  every point: Position {
    if box.has(point) { @allow(f.at(point)) }
  }
}

// It has each of these signs somewhere in the box.
pub spec fn Signs.occur(self, f: Polynomial, box: Box) -> Bool {
  (not @negative or any point: Position { box.has(point) and f.at(point).numerator < 0 })
    and (not @zero or any point: Position { box.has(point) and f.at(point).numerator == 0 })
    and (not @positive or any point: Position { box.has(point) and f.at(point).numerator > 0 })
}

// The signs of the numbers between the bottom of `lowest` and the top of `highest`.
pub fn between(lowest: Interval, highest: Interval) -> Signs {
  claim every value: Fraction {
    if value.is_between(lowest.least(), highest.greatest()) { result.allow(value) }
  }

  Signs {
    negative: lowest.low < 0,
    zero: lowest.low <= 0 <= highest.high,
    positive: highest.high > 0,
  }
}

// The sign that a number within these bounds is sure to have, if there is one.
pub fn certain(bounds: Interval) -> Signs {
  claim every value: Fraction {
    if bounds.holds(value) {
      every sign in -1..=1 {
        if result.has_sign_of(sign) {
          sign * value.numerator > 0 or (sign == 0 and value.numerator == 0)
        }
      }
    }
  }

  Signs {
    negative: bounds.high < 0,
    zero: bounds.low == 0 and bounds.high == 0,
    positive: bounds.low > 0,
  }
}

pub fn Signs.union(self, other: Signs) -> Signs {
  Signs {
    negative: @negative or other.negative,
    zero: @zero or other.zero,
    positive: @positive or other.positive,
  }
}

pub fn Signs.intersection(self, other: Signs) -> Signs {
  Signs {
    negative: @negative and other.negative,
    zero: @zero and other.zero,
    positive: @positive and other.positive,
  }
}

fn Signs.any_satisfies(self, relation: Relation) -> Bool {
  (@negative and relation.if_negative)
    or (@zero and relation.if_zero)
    or (@positive and relation.if_positive)
}

fn Signs.any_violates(self, relation: Relation) -> Bool {
  (@negative and not relation.if_negative)
    or (@zero and not relation.if_zero)
    or (@positive and not relation.if_positive)
}

pub type Verdict = outside | inside | uncertain

// Judges a block in which only these signs are possible.
pub fn Signs.verdict(self, relation: Relation) -> Verdict {
  // No solution is dropped, and nothing but solutions is shaded.
  claim every n: Int {
    if @has_sign_of(n) and satisfies(n, relation) { result != :outside }
  }

  claim every n: Int {
    if @has_sign_of(n) and not satisfies(n, relation) { result != :inside }
  }

  claim every value: Fraction {
    if @allow(value) and result == :outside { surely_violates(value, relation) }
  }

  claim every value: Fraction {
    if @allow(value) and result == :inside { surely_satisfies(value, relation) }
  }

  // It only gives up if the signs allow both.
  claim if result == :uncertain {
    (any sign in -1..=1 { @has_sign_of(sign) and satisfies(sign, relation) })
      and (any sign in -1..=1 { @has_sign_of(sign) and not satisfies(sign, relation) })
  }

  if not @any_satisfies(relation) { return :outside }
  if not @any_violates(relation) { return :inside }
  :uncertain
}

// Says whether a block in which these signs were seen has a point of an equation's curve, or points
// on both sides of an inequality's edge.
pub fn Signs.prove_boundary(self, relation: Relation) -> Bool {
  claim result
    == if relation == :equal {
      @zero or (@negative and @positive)
    } else {
      (any sign in -1..=1 { @has_sign_of(sign) and satisfies(sign, relation) })
        and (any sign in -1..=1 { @has_sign_of(sign) and not satisfies(sign, relation) })
    }

  // A polynomial can't get from one sign to the other without passing through zero.
  present = Signs { ..self, zero: @zero or (@negative and @positive) }
  present.any_satisfies(relation) and (relation == :equal or present.any_violates(relation))
}
