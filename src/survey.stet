// Finds out which signs a polynomial can have in a square block, including its edges.
import ./formula { Relation }
import ./fraction { Fraction }
import ./interval { Interval }
import ./polynomial { Box, Polynomial, Position, Variable }
import ./signs { Signs }
import ./tape { Tape }

part proofs/survey

// Which way the polynomial goes along one axis. What holds for a block holds for all its parts.
pub type Trend = rising | falling | unknown

// A position or a length in grid units. The range leaves room for any view.
pub type Units = Int where 0 <= it <= 1 << 40

pub data Block {
  u: Units,
  v: Units,
  side: Units,
  along_u: Trend = :unknown,
  along_v: Trend = :unknown,
}

pub spec fn Block.box(self) -> Box {
  Box { left: @u, right: @u + @side, top: @v, bottom: @v + @side }
}

pub spec fn Block.has_true_trends(self, f: Polynomial) -> Bool {
  is_true_trend(@along_u, f, :u, @box()) and is_true_trend(@along_v, f, :v, @box())
}

pub spec fn is_true_trend(direction: Trend, f: Polynomial, variable: Variable, box: Box) -> Bool {
  match direction {
    :rising => f.slope_is_at_least(0, variable, box)
    :falling => f.slope_is_at_most(0, variable, box)
    :unknown => true
  }
}

pub data Findings {
  possible: Signs,  // No other sign occurs in the block.
  seen: Signs,      // Each of these does occur in it.
  block: Block,     // It has any trends that were found.
}

pub spec fn Findings.are_true(self, f: Polynomial, block: Block) -> Bool {
  @possible.cover(f, block.box())
    and @seen.occur(f, block.box())
    and @block.box() == block.box()
    and @block.has_true_trends(f)
}

pub fn Block.quarters(self) -> [Block; 4] {
  claim every quarter in result { @box().contains(quarter.box()) and quarter.side == @side / 2 }

  // No point falls between them.
  claim if @side % 2 == 0 {
    every point: Position {
      if @box().has(point) {
        any quarter in result { quarter.box().has(point) }
      }
    }
  }

  claim every f: Polynomial {
    if @has_true_trends(f) {
      every quarter in result { quarter.has_true_trends(f) }
    }
  }

  side = @side / 2
  quarters = [
    Block { ..self, side },
    Block { ..self, side, u: @u + side },
    Block { ..self, side, v: @v + side },
    Block { ..self, side, u: @u + side, v: @v + side },
  ]

  prove every f: Polynomial {
    if @has_true_trends(f) {
      every quarter in quarters { quarter.has_true_trends(f) }
    }
  } by {
    prove every quarter in quarters { quarter.has_true_trends(f) } by {
      parts_keep_trends(f, self, quarter)
    }
  }

  quarters
}

pub type Surveyor {
  pub readonly code: read Tape,
  pub readonly relation: Relation,
  registers: List<Interval>,
  remembered: Block = Block { u: 0, v: 0, side: 0 },
}
  claim @remembered.has_true_trends(@code.polynomial())

pub fn Surveyor.new(code: Tape, relation: Relation) -> Surveyor {
  Surveyor { code, relation, registers: List.filled(code.steps.size, interval.zero) }
}

// Comparisons that share a block have different trends in it, so each one's surveyor keeps its own.
// Only those of a monotonic block save any work.
pub inline fn Surveyor.remember_trends(edit self, block: Block) {
  proved require block.has_true_trends(@code.polynomial())

  if block.is_monotonic() and not @remembered.contains(block) { @remembered = block }
}

// Returns the block with just the trends that are remembered for it.
pub inline fn Surveyor.with_trends(self, block: Block) -> Block {
  claim result.box() == block.box(), result.has_true_trends(@code.polynomial())

  (u, v, side) = (block.u, block.v, block.side)
  if not @remembered.contains(block) { return Block { u, v, side } }

  part = Block { ..@remembered, u, v, side }
  proof parts_keep_trends(@code.polynomial(), @remembered, part)
  part
}

fn Block.contains(self, part: Block) -> Bool {
  @u <= part.u <= @u + @side - part.side and @v <= part.v <= @v + @side - part.side
}

// Returns none if any of the arithmetic overflows.
pub fn Surveyor.survey(edit self, block: Block) -> Findings? {
  spec f = (old @code).polynomial()
  proved require block.has_true_trends(f)
  claim if result is some(findings) { findings.are_true(f, block) }
  claim if tape.run returned false { result is none }

  if block.is_monotonic() { return @survey_monotonic(block) }

  u = Interval { low: block.u, high: block.u + block.side }
  v = Interval { low: block.v, high: block.v + block.side }
  direct = try @value_over(u, v)
  possible = signs.between(direct, direct)
  prove box_of(u, v) == block.box()
  prove possible.cover(f, block.box())
  proof certain_signs_occur(f, block.box(), Point { u: block.u, v: block.v }, direct)
  if possible.verdict(@relation) != :uncertain {
    return Findings { possible, seen: signs.certain(direct), block }
  }

  // The direct bounds are too wide where terms cancel, and the slopes give narrower ones.
  spec before = @registers
  if not tape.run(@code.steps, @code.value + 1, u, v, edit @registers) { return none }
  prove every point: Position {
    if block.box().has(point) {
      tape.encloses(@registers, @code.values_at(point, @code.steps.size), @code.steps.size)
    }
  } by {
    tape.values_are_exact(@code, @code.steps.size, u, v, point)
    prove tape.encloses(before, @code.values_at(point, @code.value + 1), @code.value + 1)
    prove tape.encloses(before, @code.values_at(point, @code.steps.size), @code.value + 1)
  }

  (slope_u, slope_v) = (@registers[@code.slope_u], @registers[@code.slope_v])
  proof {
    slope_is_enclosed(@code, @registers, @code.slope_u, :u, block.box())
    slope_is_enclosed(@code, @registers, @code.slope_v, :v, block.box())
    trend_is_true(slope_u, f, :u, block.box())
    trend_is_true(slope_v, f, :v, block.box())
  }

  sloped = Block { ..block, along_u: trend(slope_u), along_v: trend(slope_v) }
  if sloped.is_monotonic() { return @survey_monotonic(sloped) }

  (low_point, high_point) = sloped.extremes()
  at_low = try @value_at(low_point)
  at_high = if high_point == low_point { at_low } else { try @value_at(high_point) }
  lowest = try at_low.plus(try block.change_from(low_point, slope_u, slope_v))
  highest = try at_high.plus(try block.change_from(high_point, slope_u, slope_v))
  proof {
    slopes_enclose(f, block, low_point, at_low, slope_u, slope_v, lowest)
    slopes_enclose(f, block, high_point, at_high, slope_u, slope_v, highest)
    bounds_cover(f, block.box(), lowest, highest)
    certain_signs_occur(f, block.box(), low_point, at_low)
    certain_signs_occur(f, block.box(), high_point, at_high)
  }

  Findings {
    possible: possible.intersection(signs.between(lowest, highest)),
    seen: signs.certain(at_low).union(signs.certain(at_high)),
    block: sloped,
  }
}

// The least and greatest values are at opposite corners, so those two points are all it takes.
fn Surveyor.survey_monotonic(edit self, block: Block) -> Findings? {
  spec f = (old @code).polynomial()
  proved require block.is_monotonic(), block.has_true_trends(f)
  claim if result is some(findings) { findings.are_true(f, block) }

  (low_point, high_point) = block.extremes()
  lowest = try @value_at(low_point)
  highest = try @value_at(high_point)
  proof {
    extremes_enclose(f, block, low_point, high_point, lowest, highest)
    certain_signs_occur(f, block.box(), low_point, lowest)
    certain_signs_occur(f, block.box(), high_point, highest)
  }

  seen = signs.certain(lowest).union(signs.certain(highest))
  Findings { possible: signs.between(lowest, highest), seen, block }
}

// Returns the signs that are certain at the block's corners, or none on overflow.
pub fn Surveyor.corner_signs(edit self, block: Block) -> Signs? {
  spec f = (old @code).polynomial()
  claim if result is some(seen) { seen.occur(f, block.box()) }
  claim if tape.run returned false { result is none }

  var seen = Signs {}
  for u in [block.u, block.u + block.side] {
    for v in [block.v, block.v + block.side] {
      bounds = try @value_at(Point { u, v })
      proof certain_signs_occur(f, block.box(), Point { u, v }, bounds)
      seen = seen.union(signs.certain(bounds))
    }
  }

  seen
}

data Point { u: Units, v: Units }

spec fn Point.position(self) -> Position { Position { u: @u, v: @v, scale: 1 } }

spec fn box_of(u: Interval, v: Interval) -> Box {
  Box { left: u.least(), right: u.greatest(), top: v.least(), bottom: v.greatest() }
}

fn Surveyor.value_at(edit self, point: Point) -> Interval? {
  claim if result is some(bounds) { bounds.holds(@code.polynomial().at(point.position())) }

  @value_over(interval.exactly(point.u), interval.exactly(point.v))
}

fn Surveyor.value_over(edit self, u: Interval, v: Interval) -> Interval? {
  spec count = Int(old @code.value) + 1
  claim if result is some(bounds) {
    every point: Position {
      if box_of(u, v).has(point) {
        bounds.holds(@code.polynomial().at(point))
          and tape.encloses(@registers, @code.values_at(point, count), count)
      }
    }
  }

  if not tape.run(@code.steps[..=@code.value], 0, u, v, edit @registers) { return none }
  prove every point: Position {
    if box_of(u, v).has(point) {
      tape.encloses(@registers, @code.values_at(point, count), count)
    }
  } by {
    tape.values_are_exact(@code, count, u, v, point)
  }

  @registers[@code.value]
}

// Bounds how far the value gets from the one at `point`, by the mean value theorem.
fn Block.change_from(self, point: Point, slope_u: Interval, slope_v: Interval) -> Interval? {
  across = try slope_u.times(Interval { low: @u - point.u, high: @u + @side - point.u })
  down = try slope_v.times(Interval { low: @v - point.v, high: @v + @side - point.v })
  across.plus(down)
}

fn trend(slope: Interval) -> Trend {
  if slope.low >= 0 { :rising } else if slope.high <= 0 { :falling } else { :unknown }
}

fn Block.is_monotonic(self) -> Bool { @along_u != :unknown and @along_v != :unknown }

// Returns the best guesses at where the value is least and where it's greatest.
fn Block.extremes(self) -> (Point, Point) {
  (low_u, high_u) = ends(@u, @side, @along_u)
  (low_v, high_v) = ends(@v, @side, @along_v)
  (Point { u: low_u, v: low_v }, Point { u: high_u, v: high_v })
}

fn ends(start: Units, side: Units, direction: Trend) -> (Units, Units) {
  match direction {
    :rising => (start, start + side)
    :falling => (start + side, start)
    :unknown => (start + side / 2, start + side / 2)
  }
}
