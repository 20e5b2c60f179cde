// What it takes for a pixel's mark to be true. The claims in subdivide.stet are in these terms.
import ./formula { Relation }
import ./polynomial { Box, Polynomial, Position }
import ./signs { Signs }
import ./subdivide { Mark, Run }
import ./view { units_per_pixel }

// A polynomial, and how it's compared with zero.
pub spec data Condition { f: Polynomial, relation: Relation }

pub spec fn Condition.holds_nowhere_in(self, box: Box) -> Bool {
  every point: Position {
    if box.has(point) { signs.surely_violates(@f.at(point), @relation) }
  }
}

pub spec fn Condition.holds_all_over(self, box: Box) -> Bool {
  every point: Position {
    if box.has(point) { signs.surely_satisfies(@f.at(point), @relation) }
  }
}

// An equation's solutions may all be irrational, but there's one between any two such points.
pub spec fn Condition.has_boundary_in(self, box: Box) -> Bool {
  if @relation == :equal {
    (any point: Position { box.has(point) and @f.at(point).numerator <= 0 })
      and (any point: Position { box.has(point) and @f.at(point).numerator >= 0 })
  } else {
    (any point: Position { box.has(point) and @holds_at(point) })
      and (any point: Position { box.has(point) and not @holds_at(point) })
  }
}

pub spec fn Condition.holds_at(self, point: Position) -> Bool {
  signs.satisfies(@f.at(point).numerator, @relation)
}

pub spec fn is_true_mark(mark: Mark?, goal: Condition, box: Box) -> Bool {
  match mark {
    none => goal.holds_nowhere_in(box)
    some(:inside) => goal.holds_all_over(box)
    some(:boundary) => goal.has_boundary_in(box)
    some(:unsettled) | some(:overflow) => true
  }
}

pub spec fn box_of_pixel(column: Int, row: Int) -> Box {
  Box {
    left: column * units_per_pixel,
    right: (column + 1) * units_per_pixel,
    top: row * units_per_pixel,
    bottom: (row + 1) * units_per_pixel,
  }
}

// The runs are in order, their marks are true, and they leave no solution blank before `end`.
pub spec fn is_true_row(runs: [Run], goal: Condition, row: Int, end: Int) -> Bool {
  opaque
  (every run in runs { run.start < run.end <= end })
    and (every at in 1..runs.size { runs[at - 1].end <= runs[at].start })
    and (every run in runs { is_true_run(run, goal, row) })
    and every column in 0..end {
      is_marked(runs, column) or goal.holds_nowhere_in(box_of_pixel(column, row))
    }
}

pub spec fn is_marked(runs: [Run], column: Int) -> Bool {
  any run in runs { run.start <= column < run.end }
}

pub spec fn is_true_run(run: Run, goal: Condition, row: Int) -> Bool {
  every column in Int(run.start)..Int(run.end) {
    is_true_mark(run.mark, goal, box_of_pixel(column, row))
  }
}

pub spec fn misses_nothing(runs: [Run], goal: Condition, row: Int, width: Int) -> Bool {
  every column in 0..width {
    every point: Position {
      if box_of_pixel(column, row).has(point) and goal.holds_at(point) { is_marked(runs, column) }
    }
  }
}

pub spec fn shades_only_solutions(runs: [Run], goal: Condition, row: Int) -> Bool {
  every run in runs {
    every column in Int(run.start)..Int(run.end) {
      every point: Position {
        if run.mark == :inside and box_of_pixel(column, row).has(point) { goal.holds_at(point) }
      }
    }
  }
}

pub proof fn verdict_is_true(goal: Condition, box: Box, possible: Signs) {
  require possible.cover(goal.f, box)
  claim if possible.verdict(goal.relation) == :outside { goal.holds_nowhere_in(box) }
  claim if possible.verdict(goal.relation) == :inside { goal.holds_all_over(box) }
}

pub proof fn boundary_is_true(goal: Condition, box: Box, seen: Signs) {
  require seen.occur(goal.f, box)
  claim if seen.prove_boundary(goal.relation) { goal.has_boundary_in(box) }
}
