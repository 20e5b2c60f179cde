part of survey

spec fn slope_is_within(f: Polynomial, variable: Variable, box: Box, slope: Interval) -> Bool {
  f.slope_is_at_least(slope.least(), variable, box)
    and f.slope_is_at_most(slope.greatest(), variable, box)
}

spec fn stays_between(f: Polynomial, box: Box, low: Int, high: Int) -> Bool {
  every point: Position {
    if box.has(point) { f.at(point).is_between(low, high) }
  }
}

proof fn bounds_cover(f: Polynomial, box: Box, lowest: Interval, highest: Interval) {
  require every point: Position {
    if box.has(point) { f.at(point).is_at_least(lowest.least()) }
  }

  require every point: Position {
    if box.has(point) { f.at(point).is_at_most(highest.greatest()) }
  }

  claim signs.between(lowest, highest).cover(f, box)
}

proof fn certain_signs_occur(f: Polynomial, box: Box, point: Point, bounds: Interval) {
  require box.has(point.position()), bounds.holds(f.at(point.position()))
  claim signs.certain(bounds).occur(f, box)
}

proof fn slope_is_enclosed(
  code: Tape,
  registers: [Interval],
  slot: tape.Slot,
  variable: Variable,
  box: Box,
) {
  spec f = code.polynomial()
  spec count = code.steps.size

  require slot < count <= registers.size, code.meanings[slot].agrees_with(f.derivative(variable))
  require every point: Position {
    if box.has(point) {
      tape.encloses(registers, code.values_at(point, count), count)
    }
  }

  claim slope_is_within(f, variable, box, registers[slot])

  prove every point: Position {
    if box.has(point) { registers[slot].holds(f.derivative(variable).at(point)) }
  } by {
    fraction.same_number_is_between(
      code.meanings[slot].at(point),
      f.derivative(variable).at(point),
      registers[slot].least(),
      registers[slot].greatest(),
    )
  }
}

proof fn trend_is_true(slope: Interval, f: Polynomial, variable: Variable, box: Box) {
  require slope_is_within(f, variable, box, slope)
  claim is_true_trend(trend(slope), f, variable, box)
}

// Going either way along one axis, the value changes as its trend says.
proof fn follows_trend(
  f: Polynomial,
  direction: Trend,
  variable: Variable,
  box: Box,
  from: Position,
  distance: Int,
) {
  spec to = from.moved(variable, distance)
  spec change = f.change(from, to).numerator
  spec uphill = if direction == :rising { distance } else { -distance }

  require direction != :unknown, is_true_trend(direction, f, variable, box)
  require box.has(from), box.has(to)

  claim if uphill >= 0 { change >= 0 }
  claim if uphill <= 0 { change <= 0 }

  start = if distance >= 0 { from } else { to }
  if direction == :rising {
    polynomial.rises_by_least_slope(f, 0, variable, box, start, max(distance, -distance))
  } else {
    polynomial.rises_by_greatest_slope(f, 0, variable, box, start, max(distance, -distance))
  }
}

// Any point is reached from a grid point by one move along u, and then one along v.
spec data Route { start: Position, across: Int, turn: Position, down: Int }

spec fn route(anchor: Point, point: Position) -> Route {
  start = anchor.position().refined(point.scale)
  across = point.u - start.u
  Route { start, across, turn: start.moved(:u, across), down: point.v - start.v }
}

proof fn route_is_sound(
  f: Polynomial,
  box: Box,
  anchor: Point,
  at_anchor: Interval,
  point: Position,
) {
  spec way = route(anchor, point)

  require box.has(anchor.position()), box.has(point), at_anchor.holds(f.at(anchor.position()))

  claim box.has(way.start), box.has(way.turn), way.turn.moved(:v, way.down) == point
  claim at_anchor.holds(f.at(way.start))
  claim f.at(way.start).denominator == f.at(point).denominator
  claim f.at(way.turn).denominator == f.at(point).denominator

  polynomial.refining_keeps_value(f, anchor.position(), point.scale)
  polynomial.denominator_depends_on_scale(f, way.start, point)
  polynomial.denominator_depends_on_scale(f, way.turn, point)
  fraction.same_number_is_between(
    f.at(anchor.position()),
    f.at(way.start),
    at_anchor.least(),
    at_anchor.greatest(),
  )
}

proof fn follows_trends(
  f: Polynomial,
  block: Block,
  anchor: Point,
  at_anchor: Interval,
  point: Position,
) {
  spec way = route(anchor, point)
  spec across = if block.along_u == :rising { way.across } else { -way.across }
  spec down = if block.along_v == :rising { way.down } else { -way.down }

  require block.is_monotonic(), block.has_true_trends(f)
  require block.box().has(anchor.position()),
    block.box().has(point),
    at_anchor.holds(f.at(anchor.position()))

  claim if across >= 0 and down >= 0 { f.at(point).is_at_least(at_anchor.least()) }
  claim if across <= 0 and down <= 0 { f.at(point).is_at_most(at_anchor.greatest()) }

  route_is_sound(f, block.box(), anchor, at_anchor, point)
  follows_trend(f, block.along_u, :u, block.box(), way.start, way.across)
  follows_trend(f, block.along_v, :v, block.box(), way.turn, way.down)
}

proof fn extremes_enclose(
  f: Polynomial,
  block: Block,
  low_point: Point,
  high_point: Point,
  lowest: Interval,
  highest: Interval,
) {
  require block.is_monotonic(),
    block.has_true_trends(f),
    block.extremes() == (low_point, high_point)
  require lowest.holds(f.at(low_point.position())), highest.holds(f.at(high_point.position()))
  claim stays_between(f, block.box(), lowest.least(), highest.greatest())

  prove every point: Position {
    if block.box().has(point) { f.at(point).is_between(lowest.least(), highest.greatest()) }
  } by {
    follows_trends(f, block, low_point, lowest, point)
    follows_trends(f, block, high_point, highest, point)
  }
}

// A move by any distance within `offsets` changes the value by some amount within `change`.
proof fn move_is_enclosed(
  f: Polynomial,
  variable: Variable,
  box: Box,
  from: Position,
  distance: Int,
  slope: Interval,
  offsets: Interval,
  change: Interval,
) {
  spec to = from.moved(variable, distance)

  require slope_is_within(f, variable, box, slope), box.has(from), box.has(to)
  require offsets.holds(Fraction { numerator: distance, denominator: from.scale })
  require slope.times(offsets) == change

  claim change.holds(f.change(from, to))

  start = if distance >= 0 { from } else { to }
  polynomial.rises_by_least_slope(f, slope.least(), variable, box, start, max(distance, -distance))
  polynomial.rises_by_greatest_slope(
    f,
    slope.greatest(),
    variable,
    box,
    start,
    max(distance, -distance),
  )
  polynomial.denominator_depends_on_scale(f, from, to)
  run = Fraction { numerator: distance, denominator: from.scale }
  fraction.multiple_is_between(
    run,
    offsets.least(),
    offsets.greatest(),
    slope.least(),
    change.least(),
    change.greatest(),
  )
  fraction.multiple_is_between(
    run,
    offsets.least(),
    offsets.greatest(),
    slope.greatest(),
    change.least(),
    change.greatest(),
  )
  if distance >= 0 {
    lies_between(
      f.change(from, to),
      from.scale,
      slope.least() * distance,
      slope.greatest() * distance,
      change,
    )
  } else {
    lies_between(
      f.change(from, to),
      from.scale,
      slope.greatest() * distance,
      slope.least() * distance,
      change,
    )
  }
}

proof fn lies_between(value: Fraction, scale: Int, low: Int, high: Int, bounds: Interval) {
  require scale > 0, low * value.denominator <= scale * value.numerator <= high * value.denominator
  require bounds.least() * scale <= low, high <= bounds.greatest() * scale
  claim bounds.holds(value)
}

proof fn changes_add_up(
  start: Fraction,
  turn: Fraction,
  end: Fraction,
  at_start: Interval,
  across: Interval,
  down: Interval,
  total: Interval,
) {
  require start.denominator == end.denominator, turn.denominator == end.denominator
  require at_start.holds(start)
  require across.holds(Fraction { ..start, numerator: turn.numerator - start.numerator })
  require down.holds(Fraction { ..turn, numerator: end.numerator - turn.numerator })
  require total.least() <= at_start.least() + across.least() + down.least()
  require total.greatest() >= at_start.greatest() + across.greatest() + down.greatest()
  claim total.holds(end)
}

proof fn slopes_enclose(
  f: Polynomial,
  block: Block,
  anchor: Point,
  at_anchor: Interval,
  slope_u: Interval,
  slope_v: Interval,
  bounds: Interval,
) {
  spec box = block.box()

  require slope_is_within(f, :u, box, slope_u), slope_is_within(f, :v, box, slope_v)
  require box.has(anchor.position()), at_anchor.holds(f.at(anchor.position()))
  require block.change_from(anchor, slope_u, slope_v) is some(change)
    and at_anchor.plus(change) == bounds

  claim stays_between(f, box, bounds.least(), bounds.greatest())

  u_offsets = Interval { low: box.left - anchor.u, high: box.right - anchor.u }
  v_offsets = Interval { low: box.top - anchor.v, high: box.bottom - anchor.v }
  if slope_u.times(u_offsets) is some(across) and slope_v.times(v_offsets) is some(down) {
    prove bounds.least() <= at_anchor.least() + across.least() + down.least()
    prove bounds.greatest() >= at_anchor.greatest() + across.greatest() + down.greatest()
    prove every point: Position {
      if box.has(point) { bounds.holds(f.at(point)) }
    } by {
      way = route(anchor, point)
      route_is_sound(f, box, anchor, at_anchor, point)
      prove v_offsets.least() == box.top - anchor.v, v_offsets.greatest() == box.bottom - anchor.v
      prove u_offsets.holds(Fraction { numerator: way.across, denominator: point.scale })
      move_is_enclosed(f, :u, box, way.start, way.across, slope_u, u_offsets, across)
      move_is_enclosed(f, :v, box, way.turn, way.down, slope_v, v_offsets, down)
      changes_add_up(f.at(way.start), f.at(way.turn), f.at(point), at_anchor, across, down, bounds)
    }
  }
}

proof fn parts_keep_trends(f: Polynomial, whole: Block, part: Block) {
  require whole.has_true_trends(f), whole.box().contains(part.box())
  require part.along_u == whole.along_u, part.along_v == whole.along_v
  claim part.has_true_trends(f)

  polynomial.contains_its_points(whole.box(), part.box())
}
