part of subdivide

// Whatever is shown of `rest` in the box is true of `whole` there.
spec fn stands_for(rest: Statement, whole: Statement, box: Box) -> Bool {
  opaque
  (if rest.has_equation() { whole.has_equation() }) and every point: Position {
    if box.has(point) {
      rest.holds_at(point) == whole.holds_at(point)
        and (if rest.surely_holds_at(point) { whole.surely_holds_at(point) })
        and (if rest.surely_fails_at(point) { whole.surely_fails_at(point) })
        and every f: Polynomial {
          if rest.only_needs_zero(f, point) { whole.only_needs_zero(f, point) }
        }
    }
  }
}

proof fn stands_for_itself(whole: Statement, box: Box) { claim stands_for(whole, whole, box) }

proof fn stands_for_both(rest: Statement, middle: Statement, whole: Statement, box: Box) {
  require stands_for(rest, middle, box), stands_for(middle, whole, box)
  claim stands_for(rest, whole, box)
}

proof fn stands_for_in_part(rest: Statement, whole: Statement, box: Box, part: Box) {
  require stands_for(rest, whole, box), box.contains(part)
  claim stands_for(rest, whole, part)
}

proof fn verdict_stands_for(whole: Statement, box: Box) {
  claim if whole.holds_all_over(box) { stands_for(:constant(true), whole, box) }
  claim if whole.holds_nowhere_in(box) { stands_for(:constant(false), whole, box) }
}

proof fn join_stands_for(
  joint: Joint,
  a: Logic,
  b: Logic,
  first: Logic,
  second: Logic,
  conditions: [Condition],
  box: Box,
) {
  require stands_for(meaning(first, conditions), meaning(a, conditions), box)
  require stands_for(meaning(second, conditions), meaning(b, conditions), box)
    or first == :known(joint.deciding)
  claim stands_for(
    meaning(logic.join(joint, first, second), conditions),
    meaning(:joined(joint, a, b), conditions),
    box,
  )
}

proof fn findings_carry_over(rest: Statement, whole: Statement, box: Box) {
  require stands_for(rest, whole, box)
  claim if rest.holds_all_over(box) { whole.holds_all_over(box) }
  claim if rest.holds_nowhere_in(box) { whole.holds_nowhere_in(box) }
  claim if rest.has_solution_in(box) { whole.has_solution_in(box) }
  claim if rest.has_exception_in(box) { whole.has_exception_in(box) }
  claim if rest.has_equation() { whole.has_equation() }
}

proof fn evidence_in_part(seen: Evidence, goal: Statement, box: Box, part: Box) {
  require box.contains(part), seen.is_true(goal, part)
  claim seen.is_true(goal, box)
}

proof fn verdict_is_evidence(value: Bool, block: Block) {
  claim Evidence { has_solution: value, has_exception: not value }.is_true(
    :constant(value),
    block.box(),
  )

  corner = Position { u: block.u, v: block.v, scale: 1 }
  prove block.box().has(corner), Statement.constant(value).holds_at(corner) == value
}

spec fn can_be_halved_within(pixel: Block, parts: [Block]) -> Bool {
  every part in parts {
    pixel.box().contains(part.box()) and is_power_of_two(part.side)
  }
}

// Each point of the box is of a kind that's been seen, or is in a part that's still waiting.
spec fn is_decided_or_waiting(box: Box, seen: Evidence, waiting: [Block], goal: Statement) -> Bool {
  every point: Position {
    if box.has(point) {
      (seen.has_solution and goal.surely_holds_at(point))
        or (seen.has_exception and goal.surely_fails_at(point))
        or any part in waiting { part.box().has(point) }
    }
  }
}

proof fn quarters_lose_nothing(
  box: Box,
  seen: Evidence,
  more: Evidence,
  first: Block,
  later: [Block],
  quarters: [Block],
  goal: Statement,
) {
  require is_decided_or_waiting(box, seen, [first] + later, goal), first.side % 2 == 0
  require first.quarters() returns _, first.quarters() == quarters
  claim is_decided_or_waiting(box, seen.union(more), later + quarters, goal)
}
