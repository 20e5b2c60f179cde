// Decides what each pixel holds, by splitting the blocks that their bounds leave in doubt.
// This file goes from the whole plot down to single pixels, and judge.stet takes over there.
import ./compile { Compiled }
import ./logic { Joint, Logic }
import ./polynomial { Box, Polynomial, Position }
import ./signs { Signs }
import ./survey { Block, Surveyor }
import ./truth {
  Condition, Statement, box_of_pixel, has_solutions_on_curve, is_true_mark, is_true_row, meaning,
  misses_nothing, shades_only_solutions,
}
import ./view { View, units_per_pixel }

part judge, proofs/joined, proofs/subdivide

// What's known of a pixel. One that has no mark is proved to hold no solution. The figure inks any
// pixel that may hold one, unless it's proved to be inside a region.
pub table Mark | is_settled: Bool | is_ink: Bool {
  // Every point satisfies the formula.
  inside       | true             | false
  // It has a point of the curve, or points on both sides of the region's edge.
  boundary     | true             | true
  // It may or may not hold a solution.
  unsettled    | false            | true
  // The same, because the arithmetic overflowed.
  overflow     | false            | true
}

// The pixels of a row from `start` up to, but not including, `end`. `is_strict` says that any edge
// in them comes from a strict comparison, and is false for pixels that are inside.
pub data Run { start: u16, end: u16, mark: Mark, is_strict: Bool = false }

// One formula's marks. Each row has its runs in order.
pub data Layer { rows: List<List<Run>> }

// How many blocks may be tried within one pixel.
pub type Effort = Int where it >= 1

// The side of the largest blocks, in pixels. Each band of them is one job for a core.
const tile_side = 32

pub fn plot(formula: Compiled, area: View, effort: Effort) -> Layer {
  spec goal = meaning(formula.logic, truth.conditions_of(formula.checks))
  claim result.rows.size == area.y.pixels
  claim every row, runs in result.rows { is_true_row(runs, goal, row, area.x.pixels) }

  // A pixel that contains a solution is never left blank.
  claim every row, runs in result.rows { misses_nothing(runs, goal, row, area.x.pixels) }

  // Nothing but solutions is shaded.
  claim every row, runs in result.rows { shades_only_solutions(runs, goal, row) }

  // In a pixel that's on the curve, one and the same point satisfies the whole formula.
  claim every row, runs in result.rows { has_solutions_on_curve(runs, goal, row) }

  (width, height) = (area.x.pixels, area.y.pixels)
  var rows = List.filled(height, List<Run>())
  rows.parallel_chunks(tile_side, (top, edit band_rows) => {
    invariant every row in 0..min(top, height) { is_true_row(rows[row], goal, row, width) }

    surveyors = formula.checks.map(check => Surveyor.new(check.code, check.relation))
    var band = Band { surveyors, top, width, effort }
    band.fill_tiles(formula.logic, edit band_rows)
  })

  prove every row, runs in rows {
    misses_nothing(runs, goal, row, width)
      and shades_only_solutions(runs, goal, row)
      and has_solutions_on_curve(runs, goal, row)
  } by {
    true_row_does_no_harm(runs, goal, row, width)
  }

  Layer { rows }
}

type Band {
  surveyors: List<Surveyor>,  // one for each comparison
  top: Int,
  width: Int,
  effort: Effort,
  queue: Deque<Block> = Deque(),
}

spec fn Band.conditions(self) -> [Condition] { @surveyors.map(surveyor => condition_of(surveyor)) }

spec fn condition_of(surveyor: Surveyor) -> Condition {
  Condition { f: surveyor.code.polynomial(), relation: surveyor.relation }
}

fn Band.fill_tiles(edit self, whole: Logic, edit rows: [List<Run>]) {
  spec goal = meaning(whole, (old self).conditions())
  require every runs in rows { runs.is_empty() }
  proved require @width >= 0, rows.size <= tile_side
  claim every row, runs in rows { is_true_row(runs, goal, @top + row, @width) }

  for column in 0..@width.ceil_div(tile_side) {
    invariant @conditions() == (old self).conditions()
    invariant every row, runs in rows {
      is_true_row(runs, goal, @top + row, min(column * tile_side, @width))
    }

    tile = Block {
      u: column * tile_side * units_per_pixel,
      v: @top * units_per_pixel,
      side: tile_side * units_per_pixel,
    }

    @fill(whole, tile, edit rows, proof_only(goal))
  }
}

// Quarters come left before right, so each row gets its runs in order. `whole` is what's left of
// the formula in this block.
fn Band.fill(
  edit self,
  whole: Logic,
  block: Block,
  edit rows: [List<Run>],
  goal: ProofOnly<Statement>,
) {
  spec conditions = (old self).conditions()
  spec pixels = pixels_of(block)
  proved require stands_for(meaning(whole, conditions), goal, block.box())
  proved require is_whole_pixels(block), pixels.top >= @top
  proved require every at, runs in rows {
    if pixels.top <= @top + at < pixels.bottom {
      is_true_row(runs, goal, @top + at, min(pixels.left, @width))
    }
  }

  claim @conditions() == conditions
  claim every at, runs in rows {
    if pixels.top <= @top + at < pixels.bottom {
      is_true_row(runs, goal, @top + at, min(pixels.right, @width))
    } else {
      runs == (old rows)[at]
    }
  }

  (left, row, side) =
    (block.u / units_per_pixel, block.v / units_per_pixel - @top, block.side / units_per_pixel)
  if left >= @width or row >= rows.size { return }

  if side == 1 {
    found = @judge(whole, block)
    proof findings_carry_over(meaning(whole, conditions), goal, block.box())
    if found is some(judgment) {
      add_run(edit rows[row], left, left + 1, judgment.mark, judgment.is_strict)
    }

    return
  }

  rest = @narrow(whole, block)
  proof stands_for_both(meaning(rest, conditions), meaning(whole, conditions), goal, block.box())
  (right, bottom) = (min(left + side, @width), min(row + side, rows.size))
  match rest {
    :known(false) => {}
    :known(true) => for at in row..bottom {
      // The rows so far are shaded, and the others are as they were.
      invariant every other, runs in rows {
        if row <= other < at {
          is_true_row(runs, goal, @top + other, right)
        } else {
          runs == (old rows)[other]
        }
      }

      proof pixels_share_verdict(goal, block.box(), @top + at, left, right)
      add_run(edit rows[at], left, right, :inside, false)
    }
    else => {
      quarters = block.quarters()
      proof quarters_are_whole_pixels(block, quarters)
      for done, quarter in quarters {
        invariant @conditions() == conditions
        invariant every at, runs in rows {
          if row <= at < row + side {
            is_true_row(runs, goal, @top + at, min(left + width_done(done, side, at - row), @width))
          } else {
            runs == (old rows)[at]
          }
        }

        proof stands_for_in_part(meaning(rest, conditions), goal, block.box(), quarter.box())
        @fill(rest, quarter, edit rows, goal)
      }
    }
  }
}

// Returns what's left of the formula once the comparisons that the block's bounds decide are gone.
fn Band.narrow(edit self, whole: Logic, block: Block) -> Logic {
  spec conditions = (old self).conditions()
  spec goal = meaning(whole, conditions)
  claim @conditions() == conditions
  claim stands_for(meaning(result, conditions), goal, block.box())

  proof stands_for_itself(goal, block.box())
  match whole {
    :known(_) | :overflowed(_) => whole
    :comparison(at) => {
      edit surveyor = @surveyors[at]

      // The parts of a block that overflows may not overflow themselves.
      findings = surveyor.survey(surveyor.with_trends(block)) else return :comparison(at)
      surveyor.remember_trends(findings.block)
      proof {
        truth.verdict_is_true(conditions[at], block.box(), findings.possible)
        verdict_stands_for(goal, block.box())
      }

      match findings.possible.verdict(surveyor.relation) {
        :outside => :known(false)
        :inside => :known(true)
        :uncertain => :comparison(at)
      }
    }
    :joined(joint, a, b) => {
      first = @narrow(a, block)
      proof join_stands_for(joint, a, b, first, b, conditions, block.box())
      if first == :known(joint.deciding) { return first }

      second = @narrow(b, block)
      proof join_stands_for(joint, a, b, first, second, conditions, block.box())
      logic.join(joint, first, second)
    }
  }
}

fn add_run(edit runs: List<Run>, start: Int, end: Int, mark: Mark, is_strict: Bool) {
  proved require 0 <= start < end
  claim every goal: Statement {
    every row: Int {
      if is_true_row(old runs, goal, row, start)
          and (every column in start..end { is_true_mark(mark, goal, box_of_pixel(column, row)) }) {
        is_true_row(runs, goal, row, end)
      }
    }
  }

  if edit runs.last() is some(last)
      and last.end == start
      and last.mark == mark
      and last.is_strict == is_strict {
    last.end = u16(end)
  } else {
    runs.push(Run { start: u16(start), end: u16(end), mark, is_strict })
  }
}

pub fn Layer.count(self, mark: Mark) -> Int { @count_where(run => run.mark == mark) }

// Counts the pixels of the runs that are `chosen`.
pub fn Layer.count_where(self, chosen: fn(Run) -> Bool) -> Int {
  @rows.sum(runs => runs.sum(run => if chosen(run) { Int(run.end - run.start) } else { 0 }))
}
