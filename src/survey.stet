// Finds out which signs a polynomial can have in a square block, including its edges.
import ./formula { Relation }
import ./interval { Interval }
import ./signs { Signs }
import ./tape { Tape }

// Which way the polynomial goes along one axis. What holds for a block holds for all its parts.
pub type Trend = rising | falling | unknown

// A position or a length in grid units. The range leaves room for any view.
pub type Units = Int where 0 <= it <= 1 << 40

pub data Block {
  u: Units,
  v: Units,
  side: Units,
  along_u: Trend = :unknown,
  along_v: Trend = :unknown,
}

pub data Findings {
  possible: Signs,  // No other sign occurs in the block.
  seen: Signs,      // Each of these does occur in it.
  block: Block,     // It has any trends that were found.
}

pub fn Block.quarters(self) -> [Block; 4] {
  side = @side / 2
  [
    Block { ..self, side },
    Block { ..self, side, u: @u + side },
    Block { ..self, side, v: @v + side },
    Block { ..self, side, u: @u + side, v: @v + side },
  ]
}

pub type Surveyor { code: read Tape, pub readonly relation: Relation, registers: List<Interval> }

pub fn Surveyor.new(code: Tape, relation: Relation) -> Surveyor {
  Surveyor { code, relation, registers: List.filled(code.steps.size, interval.zero) }
}

// Returns none if any of the arithmetic overflows.
pub fn Surveyor.survey(edit self, block: Block) -> Findings? {
  if block.is_monotonic() { return @survey_monotonic(block) }

  u = Interval { low: block.u, high: block.u + block.side }
  v = Interval { low: block.v, high: block.v + block.side }
  direct = try @value_over(u, v)
  possible = signs.between(direct, direct)
  if possible.verdict(@relation) != :uncertain {
    return Findings { possible, seen: signs.certain(direct), block }
  }

  // The direct bounds are too wide where terms cancel, and the slopes give narrower ones.
  if not tape.run(@code.steps, @code.value + 1, u, v, edit @registers) { return none }
  (slope_u, slope_v) = (@registers[@code.slope_u], @registers[@code.slope_v])
  sloped = Block { ..block, along_u: trend(slope_u), along_v: trend(slope_v) }
  if sloped.is_monotonic() { return @survey_monotonic(sloped) }

  (low_point, high_point) = sloped.extremes()
  at_low = try @value_at(low_point)
  at_high = if high_point == low_point { at_low } else { try @value_at(high_point) }
  lowest = try at_low.plus(try block.change_from(low_point, slope_u, slope_v))
  highest = try at_high.plus(try block.change_from(high_point, slope_u, slope_v))
  Findings {
    possible: possible.intersection(signs.between(lowest, highest)),
    seen: signs.certain(at_low).union(signs.certain(at_high)),
    block: sloped,
  }
}

// The least and greatest values are at opposite corners, so those two points are all it takes.
fn Surveyor.survey_monotonic(edit self, block: Block) -> Findings? {
  (low_point, high_point) = block.extremes()
  lowest = try @value_at(low_point)
  highest = try @value_at(high_point)
  seen = signs.certain(lowest).union(signs.certain(highest))
  Findings { possible: signs.between(lowest, highest), seen, block }
}

// Returns the signs that are certain at the block's corners, or none on overflow.
pub fn Surveyor.corner_signs(edit self, block: Block) -> Signs? {
  var seen = Signs {}
  for u in [block.u, block.u + block.side] {
    for v in [block.v, block.v + block.side] {
      seen = seen.union(signs.certain(try @value_at(Point { u, v })))
    }
  }

  seen
}

data Point { u: Units, v: Units }

fn Surveyor.value_at(edit self, point: Point) -> Interval? {
  @value_over(interval.exactly(point.u), interval.exactly(point.v))
}

fn Surveyor.value_over(edit self, u: Interval, v: Interval) -> Interval? {
  if not tape.run(@code.steps[..=@code.value], 0, u, v, edit @registers) { return none }
  @registers[@code.value]
}

// Bounds how far the value gets from the one at `point`, by the mean value theorem.
fn Block.change_from(self, point: Point, slope_u: Interval, slope_v: Interval) -> Interval? {
  across = try slope_u.times(Interval { low: @u - point.u, high: @u + @side - point.u })
  down = try slope_v.times(Interval { low: @v - point.v, high: @v + @side - point.v })
  across.plus(down)
}

fn trend(slope: Interval) -> Trend {
  if slope.low >= 0 { :rising } else if slope.high <= 0 { :falling } else { :unknown }
}

fn Block.is_monotonic(self) -> Bool { @along_u != :unknown and @along_v != :unknown }

// Returns the best guesses at where the value is least and where it's greatest.
fn Block.extremes(self) -> (Point, Point) {
  (low_u, high_u) = ends(@u, @side, @along_u)
  (low_v, high_v) = ends(@v, @side, @along_v)
  (Point { u: low_u, v: low_v }, Point { u: high_u, v: high_v })
}

fn ends(start: Units, side: Units, direction: Trend) -> (Units, Units) {
  match direction {
    :rising => (start, start + side)
    :falling => (start + side, start)
    :unknown => (start + side / 2, start + side / 2)
  }
}
