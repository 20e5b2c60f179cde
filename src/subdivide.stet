// Decides what each pixel holds, by splitting the blocks that their bounds leave in doubt.
import ./formula { Relation }
import ./polynomial { Box, Polynomial, Position }
import ./signs { Signs }
import ./survey { Block, Surveyor }
import ./tape { Tape }
import ./truth { Condition }
import ./view { View, units_per_pixel }

part proofs/subdivide

// What's known of a pixel. One that has no mark is proved to hold no solution.
pub table Mark | is_settled: Bool {
  inside       | true  // Every point satisfies the formula.
  boundary     | true  // It has a point of the curve, or points on both sides of the region's edge.
  unsettled    | false  // It may or may not hold a solution.
  overflow     | false  // The same, because the arithmetic overflowed.
}

pub spec fn is_true_mark(mark: Mark?, goal: Condition, box: Box) -> Bool {
  match mark {
    none => goal.holds_nowhere_in(box)
    some(:inside) => goal.holds_all_over(box)
    some(:boundary) => goal.has_boundary_in(box)
    some(:unsettled) | some(:overflow) => true
  }
}

// The pixels of a row from `start` up to, but not including, `end`.
pub data Run { start: u16, end: u16, mark: Mark }

// One formula's marks. Each row has its runs in order.
pub data Layer { relation: Relation, rows: List<List<Run>> }

// How many blocks may be tried within one pixel.
pub type Effort = Int where it >= 1

// The side of the largest blocks, in pixels. Each band of them is one job for a core.
const tile_side = 32

pub fn plot(code: Tape, relation: Relation, area: View, effort: Effort) -> Layer {
  (width, height) = (area.x.pixels, area.y.pixels)
  var rows = List.filled(height, List<Run>())
  rows.parallel_chunks(tile_side, (top, edit band_rows) => {
    var band = Band { surveyor: Surveyor.new(code, relation), top, width, effort }
    for left in 0..width by tile_side {
      tile = Block {
        u: left * units_per_pixel,
        v: top * units_per_pixel,
        side: tile_side * units_per_pixel,
      }

      prove is_power_of_two(tile_side) by { unfold is_power_of_two(tile_side) 6 }
      band.fill(tile, edit band_rows)
    }
  })

  Layer { relation, rows }
}

type Band {
  surveyor: Surveyor,
  top: Int,
  width: Int,
  effort: Effort,
  queue: Deque<Block> = Deque(),
}

spec fn Band.goal(self) -> Condition {
  Condition { f: @surveyor.code.polynomial(), relation: @surveyor.relation }
}

// Quarters come left before right, so each row gets its runs in order.
fn Band.fill(edit self, block: Block, edit rows: [List<Run>]) {
  spec f = (old @surveyor).code.polynomial()
  proved require block.has_true_trends(f), is_whole_pixels(block)
  claim @surveyor.code.polynomial() == f

  (left, row, side) =
    (block.u / units_per_pixel, block.v / units_per_pixel - @top, block.side / units_per_pixel)
  if left >= @width or row >= rows.size { return }

  if side == 1 {
    prove is_power_of_two(units_per_pixel) by { unfold is_power_of_two(units_per_pixel) 21 }
    if @settle(block) is some(mark) { add_run(edit rows[row], left, left + 1, mark) }
    return
  }

  // The parts of a block that overflows may not overflow themselves.
  findings = @surveyor.survey(block)
  match findings?.possible.verdict(@surveyor.relation) else :uncertain {
    :outside => {}
    :inside => for edit runs in rows[row..min(row + side, rows.size)] {
      add_run(edit runs, left, min(left + side, @width), :inside)
    }
    :uncertain => for quarter in (findings?.block else block).quarters() {
      invariant @surveyor.code.polynomial() == f

      @fill(quarter, edit rows)
    }
  }
}

fn add_run(edit runs: List<Run>, start: Int, end: Int, mark: Mark) {
  if edit runs.last() is some(last) and last.end == start and last.mark == mark {
    last.end = u16(end)
  } else {
    runs.push(Run { start: u16(start), end: u16(end), mark })
  }
}

// Splits a pixel, largest parts first, until it's settled or the effort is spent. Returns none if
// it holds no solution.
fn Band.settle(edit self, pixel: Block) -> Mark? {
  spec goal = (old self).goal()
  proved require pixel.has_true_trends(goal.f), is_power_of_two(pixel.side)
  claim is_true_mark(result, goal, pixel.box())
  claim (result == :overflow)
    == (survey.Surveyor.survey returned none or survey.Surveyor.corner_signs returned none)

  relation = @surveyor.relation
  var possible = Signs {}, seen = Signs {}, effort_left = @effort - 1
  @queue.clear()
  @queue.push_back(pixel)
  while @queue.pop_front() is some(block) {
    invariant are_parts_of(pixel, @queue.items(), goal.f)
    invariant seen.occur(goal.f, pixel.box())
    invariant is_accounted_for(pixel.box(), possible, @queue.items(), goal.f)

    spec rest = @queue.items()
    prove are_parts_of(pixel, [block] + rest, goal.f)
    prove ([block] + rest)[0] == block
    findings = @surveyor.survey(block) else return :overflow
    is_uncertain = findings.possible.verdict(relation) == :uncertain
    proof seen_in_part(goal.f, pixel.box(), seen, block.box(), findings.seen)
    seen = seen.union(findings.seen)

    // Splitting never lands on a crossing or a cusp that's exactly at the pixel's corner.
    if is_uncertain and block.side == pixel.side and not seen.prove_boundary(relation) {
      seen = seen.union(@surveyor.corner_signs(pixel) else return :overflow)
    }

    proof truth.boundary_is_true(goal, pixel.box(), seen)
    if is_uncertain and seen.prove_boundary(relation) { return :boundary }

    if is_uncertain and block.side > 1 and effort_left >= 4 {
      effort_left -= 4
      quarters = findings.block.quarters()
      for at, quarter in quarters {
        invariant @queue.items() == rest + quarters[..at]

        @queue.push_back(quarter)
      }

      proof splitting_loses_nothing(pixel, possible, block, rest, findings.block, quarters, goal.f)
    } else {
      proof judging_loses_nothing(pixel.box(), possible, block, rest, findings.possible, goal.f)
      possible = possible.union(findings.possible)
    }
  }

  proof {
    truth.verdict_is_true(goal, pixel.box(), possible)
    truth.boundary_is_true(goal, pixel.box(), seen)
  }

  match possible.verdict(relation) {
    :outside => none
    :inside => :inside
    :uncertain => if seen.prove_boundary(relation) { :boundary } else { :unsettled }
  }
}

pub fn Layer.count(self, mark: Mark) -> Int {
  @rows.sum(runs => runs.sum(run => if run.mark == mark { Int(run.end - run.start) } else { 0 }))
}
