part of subdivide

// Only such a side can be halved again and again with nothing left over.
spec fn is_power_of_two(n: Int) -> Bool {
  n == 1 or (n > 1 and n % 2 == 0 and is_power_of_two(n / 2))
}

spec fn is_whole_pixels(block: Block) -> Bool {
  block.u % units_per_pixel == 0
    and block.v % units_per_pixel == 0
    and block.side % units_per_pixel == 0
    and is_power_of_two(block.side / units_per_pixel)
}

spec fn are_parts_of(pixel: Block, parts: [Block], f: Polynomial) -> Bool {
  every part in parts {
    pixel.box().contains(part.box()) and is_power_of_two(part.side) and part.has_true_trends(f)
  }
}

// Each point of the box has one of the signs found so far, or is in a part that's still waiting.
spec fn is_accounted_for(box: Box, possible: Signs, waiting: [Block], f: Polynomial) -> Bool {
  every point: Position {
    if box.has(point) {
      possible.allow(f.at(point)) or any part in waiting { part.box().has(point) }
    }
  }
}

proof fn seen_in_part(f: Polynomial, whole: Box, seen: Signs, part: Box, more: Signs) {
  require whole.contains(part), seen.occur(f, whole), more.occur(f, part)
  claim seen.union(more).occur(f, whole)

  polynomial.contains_its_points(whole, part)
}

proof fn splitting_loses_nothing(
  pixel: Block,
  possible: Signs,
  first: Block,
  rest: [Block],
  surveyed: Block,
  quarters: [Block],
  f: Polynomial,
) {
  require are_parts_of(pixel, [first] + rest, f),
    is_accounted_for(pixel.box(), possible, [first] + rest, f)
  require first.side > 1, surveyed.box() == first.box(), surveyed.has_true_trends(f)
  require surveyed.quarters() returns _, surveyed.quarters() == quarters
  claim are_parts_of(pixel, rest + quarters, f)
  claim is_accounted_for(pixel.box(), possible, rest + quarters, f)

  prove ([first] + rest)[0] == first
  prove surveyed.side % 2 == 0, is_power_of_two(surveyed.side / 2)
}

proof fn judging_loses_nothing(
  box: Box,
  possible: Signs,
  first: Block,
  rest: [Block],
  found: Signs,
  f: Polynomial,
) {
  require is_accounted_for(box, possible, [first] + rest, f), found.cover(f, first.box())
  claim is_accounted_for(box, possible.union(found), rest, f)
}
