// What it takes for a pixel's mark to be true. The claims in subdivide.stet are in these terms.
import ./compile { Check }
import ./formula { Relation }
import ./logic { Logic }
import ./polynomial { Box, Polynomial, Position }
import ./signs { Signs }
import ./subdivide { Mark, Run }
import ./view { units_per_pixel }

// A polynomial, and how it's compared with zero.
pub spec data Condition { f: Polynomial, relation: Relation }

pub spec fn Condition.holds_at(self, point: Position) -> Bool {
  signs.satisfies(@f.at(point).numerator, @relation)
}

// What a whole formula says about a point.
pub spec type Statement =
  | constant(Bool)
  | single(Condition)
  | both(Statement, Statement)
  | either(Statement, Statement)

pub spec fn meaning(logic: Logic, conditions: [Condition]) -> Statement {
  match logic {
    :known(value) => :constant(value)
    :comparison(at) | :overflowed(at) => if at < conditions.size {
      :single(conditions[at])
    } else {
      :constant(false)
    }
    :joined(:both, a, b) => :both(meaning(a, conditions), meaning(b, conditions))
    :joined(:either, a, b) => :either(meaning(a, conditions), meaning(b, conditions))
  }
}

pub spec fn conditions_of(checks: [Check]) -> [Condition] {
  checks.map(check => Condition { f: check.code.polynomial(), relation: check.relation })
}

pub spec fn Statement.holds_at(self, point: Position) -> Bool {
  match self {
    :constant(value) => value
    :single(condition) => condition.holds_at(point)
    :both(a, b) => a.holds_at(point) and b.holds_at(point)
    :either(a, b) => a.holds_at(point) or b.holds_at(point)
  }
}

// These two keep the margins of signs.stet, so they carry over to irrational points in the same
// way.
pub spec fn Statement.surely_holds_at(self, point: Position) -> Bool {
  claim if result { @holds_at(point) }

  match self {
    :constant(value) => value
    :single(condition) => signs.surely_satisfies(condition.f.at(point), condition.relation)
    :both(a, b) => a.surely_holds_at(point) and b.surely_holds_at(point)
    :either(a, b) => a.surely_holds_at(point) or b.surely_holds_at(point)
  }
}

pub spec fn Statement.surely_fails_at(self, point: Position) -> Bool {
  claim if result { not @holds_at(point) }

  match self {
    :constant(value) => not value
    :single(condition) => signs.surely_violates(condition.f.at(point), condition.relation)
    :both(a, b) => a.surely_fails_at(point) or b.surely_fails_at(point)
    :either(a, b) => a.surely_fails_at(point) and b.surely_fails_at(point)
  }
}

pub spec fn Statement.holds_nowhere_in(self, box: Box) -> Bool {
  every point: Position {
    if box.has(point) { @surely_fails_at(point) }
  }
}

pub spec fn Statement.holds_all_over(self, box: Box) -> Bool {
  every point: Position {
    if box.has(point) { @surely_holds_at(point) }
  }
}

// The point would be a solution if only `f` were zero there.
pub spec fn Statement.only_needs_zero(self, f: Polynomial, point: Position) -> Bool {
  claim if result and f.at(point).numerator == 0 { @holds_at(point) }
  claim if @surely_holds_at(point) { result }

  match self {
    :constant(value) => value
    :single(condition) => condition == Condition { f, relation: :equal } or @surely_holds_at(point)
    :both(a, b) => a.only_needs_zero(f, point) and b.only_needs_zero(f, point)
    :either(a, b) => a.only_needs_zero(f, point) or b.only_needs_zero(f, point)
  }
}

// An equation's solutions may all be irrational, but there's one between any two such points.
pub spec fn reaches_zero(f: Polynomial, box: Box) -> Bool {
  (any point: Position { box.has(point) and f.at(point).numerator <= 0 })
    and (any point: Position { box.has(point) and f.at(point).numerator >= 0 })
}

// `f` is zero somewhere in the box, and wherever that is, it's a solution.
pub spec fn Statement.has_arc_in(self, box: Box, f: Polynomial) -> Bool {
  reaches_zero(f, box) and every point: Position {
    if box.has(point) { @only_needs_zero(f, point) }
  }
}

// One and the same point of the box satisfies the whole statement.
pub spec fn Statement.has_solution_in(self, box: Box) -> Bool {
  (any point: Position { box.has(point) and @holds_at(point) }) or any part: Box {
    any f: Polynomial { box.contains(part) and @has_arc_in(part, f) }
  }
}

pub spec fn Statement.has_exception_in(self, box: Box) -> Bool {
  any point: Position { box.has(point) and not @holds_at(point) }
}

pub spec fn Statement.has_equation(self) -> Bool {
  match self {
    :constant(_) => false
    :single(condition) => condition.relation == :equal
    :both(a, b) | :either(a, b) => a.has_equation() or b.has_equation()
  }
}

pub spec fn Statement.has_boundary_in(self, box: Box) -> Bool {
  @has_solution_in(box) and (@has_equation() or @has_exception_in(box))
}

// What that comes to for one comparison.
pub proof fn boundary_of_one(condition: Condition, box: Box) {
  require Statement.single(condition).has_boundary_in(box)
  claim if condition.relation == :equal {
    reaches_zero(condition.f, box)
  } else {
    (any point: Position { box.has(point) and condition.holds_at(point) })
      and (any point: Position { box.has(point) and not condition.holds_at(point) })
  }
}

pub spec fn is_true_mark(mark: Mark?, goal: Statement, box: Box) -> Bool {
  match mark {
    none => goal.holds_nowhere_in(box)
    some(:inside) => goal.holds_all_over(box)
    some(:boundary) => goal.has_boundary_in(box)
    some(:unsettled) | some(:overflow) => true
  }
}

pub spec fn box_of_pixel(column: Int, row: Int) -> Box {
  Box {
    left: column * units_per_pixel,
    right: (column + 1) * units_per_pixel,
    top: row * units_per_pixel,
    bottom: (row + 1) * units_per_pixel,
  }
}

// The runs are in order, their marks are true, and they leave no solution blank before `end`.
pub spec fn is_true_row(runs: [Run], goal: Statement, row: Int, end: Int) -> Bool {
  opaque
  (every run in runs { run.start < run.end <= end })
    and (every at in 1..runs.size { runs[at - 1].end <= runs[at].start })
    and (every run in runs { is_true_run(run, goal, row) })
    and every column in 0..end {
      is_marked(runs, column) or goal.holds_nowhere_in(box_of_pixel(column, row))
    }
}

pub spec fn is_marked(runs: [Run], column: Int) -> Bool {
  any run in runs { run.start <= column < run.end }
}

pub spec fn is_true_run(run: Run, goal: Statement, row: Int) -> Bool {
  every column in Int(run.start)..Int(run.end) {
    is_true_mark(run.mark, goal, box_of_pixel(column, row))
  }
}

pub spec fn misses_nothing(runs: [Run], goal: Statement, row: Int, width: Int) -> Bool {
  every column in 0..width {
    every point: Position {
      if box_of_pixel(column, row).has(point) and goal.holds_at(point) { is_marked(runs, column) }
    }
  }
}

pub spec fn shades_only_solutions(runs: [Run], goal: Statement, row: Int) -> Bool {
  every run in runs {
    every column in Int(run.start)..Int(run.end) {
      every point: Position {
        if run.mark == :inside and box_of_pixel(column, row).has(point) { goal.holds_at(point) }
      }
    }
  }
}

pub spec fn has_solutions_on_curve(runs: [Run], goal: Statement, row: Int) -> Bool {
  every run in runs {
    every column in Int(run.start)..Int(run.end) {
      if run.mark == :boundary { goal.has_solution_in(box_of_pixel(column, row)) }
    }
  }
}

pub proof fn verdict_is_true(goal: Condition, box: Box, possible: Signs) {
  require possible.cover(goal.f, box)
  claim if possible.verdict(goal.relation) == :outside {
    Statement.single(goal).holds_nowhere_in(box)
  }

  claim if possible.verdict(goal.relation) == :inside { Statement.single(goal).holds_all_over(box) }
}

pub proof fn boundary_is_true(goal: Condition, box: Box, seen: Signs) {
  require seen.occur(goal.f, box)
  claim if seen.prove_boundary(goal.relation) { Statement.single(goal).has_boundary_in(box) }
}
