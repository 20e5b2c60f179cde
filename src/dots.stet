// Finds isolated points and tiny loops, which a reader would miss unless they're drawn as dots.
import ./subdivide { Layer, Run }

// A point on the corner of a pixel is in four of them.
const max_side = 2

// Keeps the ink that fits in 2 by 2 pixels, with no more around it. At the plot's edge, that may be
// all that's in view of a curve.
pub fn of(layer: Layer) -> Layer {
  rows = List.filled_by(layer.rows.size, y => {
    layer.rows[y].filter(run => run.mark.is_ink and is_dot(layer, run, y))
  })

  Layer { rows }
}

fn is_dot(layer: Layer, run: Run, y: Int) -> Bool {
  var left = Int(run.start), right = Int(run.end), top = y, bottom = y + 1
  (from, to) = (left - max_side, right + max_side)
  for row in max(y - max_side, 0)..min(y + max_side + 1, layer.rows.size) {
    runs = layer.rows[row]
    for near in runs[runs.partition_point(other => other.end <= from)..] {
      if near.start >= to { break }
      if not near.mark.is_ink { continue }
      (left, right) = (min(left, near.start), max(right, near.end))
      (top, bottom) = (min(top, row), max(bottom, row + 1))
      if max(right - left, bottom - top) > max_side { return false }
    }
  }

  true
}
