// Sets of signs, and what they say about a relation.
import ./formula { Relation }
import ./interval { Interval }

pub data Signs { negative: Bool = false, zero: Bool = false, positive: Bool = false }

// The signs of the numbers between the bottom of `lowest` and the top of `highest`.
pub fn between(lowest: Interval, highest: Interval) -> Signs {
  Signs {
    negative: lowest.low < 0,
    zero: lowest.low <= 0 <= highest.high,
    positive: highest.high > 0,
  }
}

// The sign that a number within these bounds is sure to have, if there is one.
pub fn certain(bounds: Interval) -> Signs {
  Signs {
    negative: bounds.high < 0,
    zero: bounds.low == 0 and bounds.high == 0,
    positive: bounds.low > 0,
  }
}

pub fn Signs.union(self, other: Signs) -> Signs {
  Signs {
    negative: @negative or other.negative,
    zero: @zero or other.zero,
    positive: @positive or other.positive,
  }
}

pub fn Signs.intersection(self, other: Signs) -> Signs {
  Signs {
    negative: @negative and other.negative,
    zero: @zero and other.zero,
    positive: @positive and other.positive,
  }
}

fn Signs.any_satisfies(self, relation: Relation) -> Bool {
  (@negative and relation.if_negative)
    or (@zero and relation.if_zero)
    or (@positive and relation.if_positive)
}

fn Signs.any_violates(self, relation: Relation) -> Bool {
  (@negative and not relation.if_negative)
    or (@zero and not relation.if_zero)
    or (@positive and not relation.if_positive)
}

pub type Verdict = outside | inside | uncertain

// Judges a block in which only these signs are possible.
pub fn Signs.verdict(self, relation: Relation) -> Verdict {
  if not @any_satisfies(relation) { return :outside }
  if not @any_violates(relation) { return :inside }
  :uncertain
}

// Says whether a block in which these signs were seen has a point of an equation's curve, or points
// on both sides of an inequality's edge.
pub fn Signs.prove_boundary(self, relation: Relation) -> Bool {
  // A polynomial can't get from one sign to the other without passing through zero.
  present = Signs { ..self, zero: @zero or (@negative and @positive) }
  present.any_satisfies(relation) and (relation == :equal or present.any_violates(relation))
}
