// What it takes for a pixel's mark to be true. The claims in subdivide.stet are in these terms.
import ./formula { Relation }
import ./polynomial { Box, Polynomial, Position }
import ./signs { Signs }

// A polynomial, and how it's compared with zero.
pub spec data Condition { f: Polynomial, relation: Relation }

pub spec fn Condition.holds_nowhere_in(self, box: Box) -> Bool {
  every point: Position {
    if box.has(point) { signs.surely_violates(@f.at(point), @relation) }
  }
}

pub spec fn Condition.holds_all_over(self, box: Box) -> Bool {
  every point: Position {
    if box.has(point) { signs.surely_satisfies(@f.at(point), @relation) }
  }
}

// An equation's solutions may all be irrational, but there's one between any two such points.
pub spec fn Condition.has_boundary_in(self, box: Box) -> Bool {
  if @relation == :equal {
    (any point: Position { box.has(point) and @f.at(point).numerator <= 0 })
      and (any point: Position { box.has(point) and @f.at(point).numerator >= 0 })
  } else {
    (any point: Position { box.has(point) and @holds_at(point) })
      and (any point: Position { box.has(point) and not @holds_at(point) })
  }
}

pub spec fn Condition.holds_at(self, point: Position) -> Bool {
  signs.satisfies(@f.at(point).numerator, @relation)
}

pub proof fn verdict_is_true(goal: Condition, box: Box, possible: Signs) {
  require possible.cover(goal.f, box)
  claim if possible.verdict(goal.relation) == :outside { goal.holds_nowhere_in(box) }
  claim if possible.verdict(goal.relation) == :inside { goal.holds_all_over(box) }
}

pub proof fn boundary_is_true(goal: Condition, box: Box, seen: Signs) {
  require seen.occur(goal.f, box)
  claim if seen.prove_boundary(goal.relation) { goal.has_boundary_in(box) }
}
