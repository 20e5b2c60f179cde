// Judges one pixel, given what's left of the formula once the blocks around it have decided what
// they can. To settle a pixel is to split it until its mark is proved, or its budget is spent.
//
// `judge` is the way in. If just one comparison is left, `settle_alone` finds that one's surveyor
// and has `settle` do the splitting. Otherwise `judge_joined` takes up to three steps:
// 1. `settle_each` runs `settle_alone` on each comparison, and drops those that turn out to be true
//    or false all over the pixel. If no more than one is left, that gives the mark.
// 2. If several are left, `settle_together` splits the pixel again for all of them at once, since
//    they may hold at different points. If it can't tell, the pixel stays unsettled or overflowed.
// 3. If the pixel is inked, `is_edge_strict` chooses between pale and full ink.
//
// Each of those searches starts with a whole `Budget`.
part of subdivide

// A pixel's mark, and whether any edge in it comes from a strict comparison.
data Judgment { mark: Mark, is_strict: Bool }

// Only ink can be strict, so the edge is only looked into where there is some.
inline fn Judgment.new(mark: Mark, is_edge_strict: fn() -> Bool) -> Judgment {
  claim result.mark == mark

  Judgment { mark, is_strict: mark.is_ink and is_edge_strict() }
}

// Returns none if the pixel holds no solution.
inline fn Band.judge(edit self, whole: Logic, pixel: Block) -> Judgment? {
  spec conditions = (old self).conditions()
  proved require is_power_of_two(pixel.side)
  claim @conditions() == conditions
  claim is_true_mark(result?.mark, meaning(whole, conditions), pixel.box())

  // `judge_joined` would give the same answer for one comparison, but that's the usual case, and
  // going that way made a formula that overflows everywhere 30% slower.
  :comparison(at) = whole else return @judge_joined(whole, pixel)
  Judgment.new(try @settle_alone(at, pixel), () => @is_strict(at))
}

fn Band.judge_joined(edit self, whole: Logic, pixel: Block) -> Judgment? {
  spec conditions = (old self).conditions()
  proved require is_power_of_two(pixel.side)
  claim @conditions() == conditions
  claim is_true_mark(result?.mark, meaning(whole, conditions), pixel.box())

  ruling = @settle_each(whole, pixel)
  var mark = ruling.mark
  if ruling.rest is :joined(_, _, _) {
    closer = @settle_together(ruling.rest, pixel)
    if closer != :unsettled { mark = closer }
  }

  proof findings_carry_over(
    meaning(ruling.rest, conditions),
    meaning(whole, conditions),
    pixel.box(),
  )

  var budget = Budget.new(@effort)
  Judgment.new(try mark, () => {
    ruling.rest.has(at => @is_strict(at)) and @is_edge_strict(ruling.rest, pixel, edit budget)
  })
}

// Runs `settle` for the comparison at this position in the formula.
inline fn Band.settle_alone(edit self, at: Size, pixel: Block) -> Mark? {
  spec conditions = (old self).conditions()
  proved require is_power_of_two(pixel.side)
  claim @conditions() == conditions
  claim is_true_mark(result, meaning(:comparison(at), conditions), pixel.box())

  edit surveyor = @surveyors[at]
  settle(edit surveyor, surveyor.with_trends(pixel), @effort, edit @queue)
}

// Splits a pixel, largest parts first, until it's settled for one comparison or the effort is
// spent. Returns none if it holds no solution.
inline fn settle(
  edit surveyor: Surveyor,
  pixel: Block,
  effort: Effort,
  edit queue: Deque<Block>,
) -> Mark? {
  spec goal = condition_of(old surveyor)
  proved require pixel.has_true_trends(goal.f), is_power_of_two(pixel.side)
  claim condition_of(surveyor) == goal
  claim is_true_mark(result, :single(goal), pixel.box())
  claim (result == :overflow)
    == (survey.Surveyor.survey returned none or survey.Surveyor.corner_signs returned none)

  relation = surveyor.relation
  var possible = Signs {}, seen = Signs {}, budget = Budget.new(effort)
  var next: Block? = pixel  // Most pixels are settled without the queue.
  queue.clear()
  while next is some(block) {
    invariant are_parts_of(pixel, parts_left(next, queue.items()), goal.f)
    invariant is_accounted_for(pixel.box(), possible, parts_left(next, queue.items()), goal.f)

    // A boundary rests on this.
    invariant seen.occur(goal.f, pixel.box())

    spec rest = queue.items()
    findings = surveyor.survey(block) else return :overflow
    is_uncertain = findings.possible.verdict(relation) == :uncertain
    proof seen_in_part(goal.f, pixel.box(), seen, block.box(), findings.seen)
    seen = seen.union(findings.seen)

    // Splitting never lands on a crossing or a cusp that's exactly at the pixel's corner.
    if is_uncertain and block.side == pixel.side and not seen.prove_boundary(relation) {
      seen = seen.union(surveyor.corner_signs(pixel) else return :overflow)
    }

    proof truth.boundary_is_true(goal, pixel.box(), seen)
    if is_uncertain and seen.prove_boundary(relation) { return :boundary }

    if is_uncertain and budget.pay_to_split(block) {
      quarters = findings.block.quarters()
      for at, quarter in quarters {
        invariant queue.items() == rest + quarters[..at]

        queue.push_back(quarter)
      }

      proof splitting_loses_nothing(pixel, possible, block, rest, findings.block, quarters, goal.f)
    } else {
      proof judging_loses_nothing(pixel.box(), possible, block, rest, findings.possible, goal.f)
      possible = possible.union(findings.possible)
    }

    next = queue.pop_front()
  }

  match possible.verdict(relation) {
    :outside => none
    :inside => :inside
    :uncertain => if seen.prove_boundary(relation) { :boundary } else { :unsettled }
  }
}

// What's left of the effort, in one search of a pixel.
type Budget { blocks_left: Int }

// The pixel itself is the first block that's tried.
inline fn Budget.new(effort: Effort) -> Budget { Budget { blocks_left: effort - 1 } }

// Pays for trying the block's four quarters. Returns false if it can't, or if the block is as small
// as the grid allows.
inline fn Budget.pay_to_split(edit self, block: Block) -> Bool {
  claim if result { block.side > 1 }

  if block.side <= 1 or @blocks_left < 4 { return false }
  @blocks_left -= 4
  true
}

// What's left of a formula in a pixel, and the mark that it earns.
data Ruling { rest: Logic, mark: Mark? }

// Settles each comparison by itself. That settles the pixel, unless several are left in doubt.
fn Band.settle_each(edit self, whole: Logic, pixel: Block) -> Ruling {
  spec conditions = (old self).conditions()
  spec goal = meaning(whole, conditions)
  proved require is_power_of_two(pixel.side)
  claim @conditions() == conditions
  claim stands_for(meaning(result.rest, conditions), goal, pixel.box())
  claim is_true_mark(result.mark, meaning(result.rest, conditions), pixel.box())

  match whole {
    :known(value) => Ruling { rest: whole, mark: if value { :inside } else { none } }
    :overflowed(_) => Ruling { rest: whole, mark: :overflow }
    :comparison(at) => {
      mark = @settle_alone(at, pixel)
      Ruling { rest: rest_after(mark, at), mark }
    }
    :joined(joint, a, b) => {
      first = @settle_each(a, pixel)
      if first.rest == :known(joint.deciding) { return first }

      second = @settle_each(b, pixel)
      proof join_stands_for(joint, a, b, first.rest, second.rest, conditions, pixel.box())
      first.join(joint, second)
    }
  }
}

fn rest_after(mark: Mark?, at: Size) -> Logic {
  match mark {
    none => :known(false)
    some(:inside) => :known(true)
    some(:boundary | :unsettled) => :comparison(at)
    some(:overflow) => :overflowed(at)
  }
}

fn Ruling.join(take self, joint: Joint, take other: Ruling) -> Ruling {
  if @rest is :known(value) {
    return if value == joint.deciding { self } else { other }
  }

  if other.rest is :known(value) {
    return if value == joint.deciding { other } else { self }
  }

  mark: Mark = if @mark == :overflow or other.mark == :overflow { :overflow } else { :unsettled }
  Ruling { rest: :joined(joint, take @rest, take other.rest), mark }
}

// Which kinds of point a block is proved to have. An exception is a point that's no solution.
data Evidence { has_solution: Bool = false, has_exception: Bool = false }

spec fn Evidence.is_true(self, goal: Statement, box: Box) -> Bool {
  (if @has_solution { goal.has_solution_in(box) })
    and (if @has_exception { goal.has_exception_in(box) })
}

fn Evidence.union(self, other: Evidence) -> Evidence {
  Evidence {
    has_solution: @has_solution or other.has_solution,
    has_exception: @has_exception or other.has_exception,
  }
}

// Splits a pixel as `settle` does, but for several comparisons at once. It takes an exception to
// make a boundary, even with an equation, since the other comparisons may fill the pixel.
fn Band.settle_together(edit self, whole: Logic, pixel: Block) -> Mark? {
  spec conditions = (old self).conditions()
  spec goal = meaning(whole, conditions)
  proved require is_power_of_two(pixel.side)
  claim @conditions() == conditions
  claim is_true_mark(result, goal, pixel.box())

  var seen = Evidence {}, is_in_doubt = false, budget = Budget.new(@effort), queue = Deque<Block>()
  queue.push_back(pixel)
  while queue.pop_front() is some(block) {
    invariant @conditions() == conditions, can_be_halved_within(pixel, queue.items())
    invariant seen.is_true(goal, pixel.box()), not (seen.has_solution and seen.has_exception)
    invariant is_in_doubt or is_decided_or_waiting(pixel.box(), seen, queue.items(), goal)

    spec later = queue.items()
    spec before = seen
    rest = @narrow(whole, block)
    more = @evidence(rest, block)
    proof {
      findings_carry_over(meaning(rest, conditions), goal, block.box())
      evidence_in_part(more, goal, pixel.box(), block.box())
    }

    seen = seen.union(more)
    if seen.has_solution and seen.has_exception { return :boundary }

    if rest.is_open() and budget.pay_to_split(block) {
      quarters = block.quarters()
      for at, quarter in quarters {
        invariant queue.items() == later + quarters[..at]

        queue.push_back(quarter)
      }

      proof if not is_in_doubt {
        quarters_lose_nothing(pixel.box(), before, more, block, later, quarters, goal)
      }
    } else {
      is_in_doubt = is_in_doubt or rest is not :known(_)
    }
  }

  if is_in_doubt { :unsettled } else if seen.has_solution { :inside } else { none }
}

// Signs that comparisons have at different points prove nothing, so all are tried at each corner.
fn Band.evidence(edit self, rest: Logic, block: Block) -> Evidence {
  spec conditions = (old self).conditions()
  spec goal = meaning(rest, conditions)
  claim @conditions() == conditions
  claim result.is_true(goal, block.box())
  claim if rest is :known(value) {
    result.has_solution == value and result.has_exception != value
  }

  proof if rest is :known(value) { verdict_is_evidence(value, block) }
  if rest is :known(value) {
    return Evidence { has_solution: value, has_exception: not value }
  }

  var seen = Evidence { has_solution: @is_crossed(rest, block) }
  for u in [block.u, block.u + block.side] {
    invariant @conditions() == conditions, seen.is_true(goal, block.box())

    for v in [block.v, block.v + block.side] {
      corner = Block { u, v, side: 0 }
      if @narrow(rest, corner) is :known(value) {
        more = Evidence { has_solution: value, has_exception: not value }
        proof {
          verdict_is_evidence(value, corner)
          findings_carry_over(:constant(value), goal, corner.box())
          evidence_in_part(more, goal, block.box(), corner.box())
        }

        seen = seen.union(more)
      }
    }
  }

  seen
}

// Says whether the block's corners show the boundary of a comparison that's enough by itself.
fn Band.is_crossed(edit self, rest: Logic, block: Block) -> Bool {
  spec conditions = (old self).conditions()
  claim @conditions() == conditions
  claim if result { meaning(rest, conditions).has_solution_in(block.box()) }

  match rest {
    :comparison(at) => {
      edit surveyor = @surveyors[at]
      seen = surveyor.corner_signs(block) else return false
      proof truth.boundary_is_true(conditions[at], block.box(), seen)
      seen.prove_boundary(surveyor.relation)
    }
    :joined(:either, a, b) => @is_crossed(a, block) or @is_crossed(b, block)
    :joined(:both, _, _) | :known(_) | :overflowed(_) => false
  }
}

// Says whether all of the edge in the block is shown to come from strict comparisons. Another one's
// line may cross the block without being part of the edge, and it takes splitting to see that.
fn Band.is_edge_strict(edit self, rest: Logic, block: Block, edit budget: Budget) -> Bool {
  claim @conditions() == (old self).conditions()

  if not rest.has(at => not @is_strict(at)) { return true }
  if not rest.is_open() or not budget.pay_to_split(block) { return false }

  block.quarters().all(quarter => @is_edge_strict(@narrow(rest, quarter), quarter, edit budget))
}

fn Band.is_strict(self, at: Size) -> Bool { @surveyors[at].relation.is_strict() }
