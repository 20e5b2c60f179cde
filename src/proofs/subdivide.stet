part of subdivide

// Only such a side can be halved again and again with nothing left over.
spec fn is_power_of_two(n: Int) -> Bool {
  n == 1 or (n > 1 and n % 2 == 0 and is_power_of_two(n / 2))
}

spec fn is_whole_pixels(block: Block) -> Bool {
  block.u % units_per_pixel == 0
    and block.v % units_per_pixel == 0
    and block.side % units_per_pixel == 0
    and is_power_of_two(block.side / units_per_pixel)
}

spec fn parts_left(next: Block?, later: [Block]) -> [Block] {
  if next is some(block) { [block] + later } else { [] }
}

spec fn are_parts_of(pixel: Block, parts: [Block], f: Polynomial) -> Bool {
  every part in parts {
    pixel.box().contains(part.box()) and is_power_of_two(part.side) and part.has_true_trends(f)
  }
}

// Each point of the box has one of the signs found so far, or is in a part that's still waiting.
spec fn is_accounted_for(box: Box, possible: Signs, waiting: [Block], f: Polynomial) -> Bool {
  every point: Position {
    if box.has(point) {
      possible.allow(f.at(point)) or any part in waiting { part.box().has(point) }
    }
  }
}

proof fn seen_in_part(f: Polynomial, whole: Box, seen: Signs, part: Box, more: Signs) {
  require whole.contains(part), seen.occur(f, whole), more.occur(f, part)
  claim seen.union(more).occur(f, whole)
}

proof fn splitting_loses_nothing(
  pixel: Block,
  possible: Signs,
  first: Block,
  rest: [Block],
  surveyed: Block,
  quarters: [Block],
  f: Polynomial,
) {
  require are_parts_of(pixel, [first] + rest, f),
    is_accounted_for(pixel.box(), possible, [first] + rest, f)
  require first.side > 1, surveyed.box() == first.box(), surveyed.has_true_trends(f)
  require surveyed.quarters() returns _, surveyed.quarters() == quarters
  claim are_parts_of(pixel, rest + quarters, f)
  claim is_accounted_for(pixel.box(), possible, rest + quarters, f)
}

proof fn judging_loses_nothing(
  box: Box,
  possible: Signs,
  first: Block,
  rest: [Block],
  found: Signs,
  f: Polynomial,
) {
  require is_accounted_for(box, possible, [first] + rest, f), found.cover(f, first.box())
  claim is_accounted_for(box, possible.union(found), rest, f)
}

// The block's box, counted in pixels.
spec fn pixels_of(block: Block) -> Box {
  (left, top, side) =
    (block.u / units_per_pixel, block.v / units_per_pixel, block.side / units_per_pixel)
  Box { left, right: left + side, top, bottom: top + side }
}

// How many pixels of a block's row its first `quarters` quarters cover.
spec fn width_done(quarters: Int, side: Int, row: Int) -> Int {
  halves = if row < side / 2 { quarters } else { quarters - 2 }
  if halves <= 0 { 0 } else if halves == 1 { side / 2 } else { side }
}

proof fn quarters_are_whole_pixels(block: Block, quarters: [Block]) {
  spec whole = pixels_of(block)
  spec half = block.side / units_per_pixel / 2

  require is_whole_pixels(block), block.side / units_per_pixel != 1
  require block.quarters() returns _, block.quarters() == quarters

  claim whole.right == whole.left + 2 * half, half >= 1
  claim every quarter in quarters { is_whole_pixels(quarter) }
  claim pixels_of(quarters[0])
    == Box { ..whole, right: whole.left + half, bottom: whole.top + half }
  claim pixels_of(quarters[1]) == Box { ..whole, left: whole.left + half, bottom: whole.top + half }
  claim pixels_of(quarters[2]) == Box { ..whole, right: whole.left + half, top: whole.top + half }
  claim pixels_of(quarters[3]) == Box { ..whole, left: whole.left + half, top: whole.top + half }

  prove is_power_of_two(half), block.side / 2 == half * units_per_pixel
}

proof fn pixels_share_verdict(goal: Statement, box: Box, row: Int, start: Int, end: Int) {
  require box.left <= start * units_per_pixel, end * units_per_pixel <= box.right
  require box.top <= row * units_per_pixel, (row + 1) * units_per_pixel <= box.bottom
  claim every column in start..end {
    (if goal.holds_nowhere_in(box) { goal.holds_nowhere_in(box_of_pixel(column, row)) })
      and (if goal.holds_all_over(box) { goal.holds_all_over(box_of_pixel(column, row)) })
  }
}

proof fn true_row_does_no_harm(runs: [Run], goal: Statement, row: Int, width: Int) {
  require is_true_row(runs, goal, row, width)
  claim misses_nothing(runs, goal, row, width), shades_only_solutions(runs, goal, row)
  claim has_solutions_on_curve(runs, goal, row)
}
