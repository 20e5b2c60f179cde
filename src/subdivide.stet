// Decides what each pixel holds, by splitting the blocks that their bounds leave in doubt.
import ./formula { Relation }
import ./signs { Signs }
import ./survey { Block, Surveyor }
import ./tape { Tape }
import ./view { View, units_per_pixel }

// What's known of a pixel. One that has no mark is proved to hold no solution.
pub table Mark | is_settled: Bool {
  inside       | true  // Every point satisfies the formula.
  boundary     | true  // It has a point of the curve, or points on both sides of the region's edge.
  unsettled    | false  // It may or may not hold a solution.
  overflow     | false  // The same, because the arithmetic overflowed.
}

// The pixels of a row from `start` up to, but not including, `end`.
pub data Run { start: u16, end: u16, mark: Mark }

// One formula's marks. Each row has its runs in order.
pub data Layer { relation: Relation, rows: List<List<Run>> }

// How many blocks may be tried within one pixel.
pub type Effort = Int where it >= 1

// The side of the largest blocks, in pixels. Each band of them is one job for a core.
const tile_side = 32

pub fn plot(code: Tape, relation: Relation, area: View, effort: Effort) -> Layer {
  (width, height) = (area.x.pixels, area.y.pixels)
  var rows = List.filled(height, List<Run>())
  rows.parallel_chunks(tile_side, (top, edit band_rows) => {
    var band = Band { surveyor: Surveyor.new(code, relation), top, width, effort }
    for left in 0..width by tile_side {
      tile = Block {
        u: left * units_per_pixel,
        v: top * units_per_pixel,
        side: tile_side * units_per_pixel,
      }

      band.fill(tile, edit band_rows)
    }
  })

  Layer { relation, rows }
}

type Band {
  surveyor: Surveyor,
  top: Int,
  width: Int,
  effort: Effort,
  queue: Deque<Block> = Deque(),
}

// Quarters come left before right, so each row gets its runs in order.
fn Band.fill(edit self, block: Block, edit rows: [List<Run>]) {
  spec f = (old @surveyor).code.polynomial()
  proved require block.has_true_trends(f)
  claim @surveyor.code.polynomial() == f

  (left, row, side) =
    (block.u / units_per_pixel, block.v / units_per_pixel - @top, block.side / units_per_pixel)
  if left >= @width or row >= rows.size { return }

  if side == 1 {
    if @settle(block) is some(mark) { add_run(edit rows[row], left, left + 1, mark) }
    return
  }

  // The parts of a block that overflows may not overflow themselves.
  findings = @surveyor.survey(block)
  match findings?.possible.verdict(@surveyor.relation) else :uncertain {
    :outside => {}
    :inside => for edit runs in rows[row..min(row + side, rows.size)] {
      add_run(edit runs, left, min(left + side, @width), :inside)
    }
    :uncertain => for quarter in (findings?.block else block).quarters() {
      invariant @surveyor.code.polynomial() == f

      @fill(quarter, edit rows)
    }
  }
}

fn add_run(edit runs: List<Run>, start: Int, end: Int, mark: Mark) {
  if edit runs.last() is some(last) and last.end == start and last.mark == mark {
    last.end = u16(end)
  } else {
    runs.push(Run { start: u16(start), end: u16(end), mark })
  }
}

// Splits a pixel, largest parts first, until it's settled or the effort is spent. Returns none if
// it holds no solution.
fn Band.settle(edit self, pixel: Block) -> Mark? {
  spec f = (old @surveyor).code.polynomial()
  proved require pixel.has_true_trends(f)

  relation = @surveyor.relation
  var possible = Signs {}, seen = Signs {}, effort_left = @effort - 1
  @queue.clear()
  @queue.push_back(pixel)
  while @queue.pop_front() is some(block) {
    invariant every waiting in @queue.items() { waiting.has_true_trends(f) }

    findings = @surveyor.survey(block) else return :overflow
    is_uncertain = findings.possible.verdict(relation) == :uncertain
    seen = seen.union(findings.seen)

    // Splitting never lands on a crossing or a cusp that's exactly at the pixel's corner.
    if is_uncertain and block.side == pixel.side and not seen.prove_boundary(relation) {
      seen = seen.union(@surveyor.corner_signs(pixel) else return :overflow)
    }

    if is_uncertain and seen.prove_boundary(relation) { return :boundary }

    if is_uncertain and block.side > 1 and effort_left >= 4 {
      effort_left -= 4
      for quarter in findings.block.quarters() {
        invariant every waiting in @queue.items() { waiting.has_true_trends(f) }

        @queue.push_back(quarter)
      }
    } else {
      possible = possible.union(findings.possible)
    }
  }

  match possible.verdict(relation) {
    :outside => none
    :inside => :inside
    :uncertain => if seen.prove_boundary(relation) { :boundary } else { :unsettled }
  }
}

pub fn Layer.count(self, mark: Mark) -> Int {
  @rows.sum(runs => runs.sum(run => if run.mark == mark { Int(run.end - run.start) } else { 0 }))
}
