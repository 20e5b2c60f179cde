// Draws marked pixels with a round pen. Each gets the full color, and its neighbors get some.
import ./color
import ./png { Color }
import ./subdivide { Layer, Run }

pub type Width = Int where 1 <= it <= 255

// `opacities[dy][dx]` is for a pixel that's that far from the pen's center.
pub type Pen { opacities: List<List<u8>> }

pub fn Pen.new(width: Int) -> Pen {
  require width >= 1

  reach = width / 2
  Pen {
    opacities: List.filled_by(reach + 1, dy => {
      List.filled_by(reach + 1, dx => {
        covered = F64(width + 1) / 2.0 - F64(dx * dx + dy * dy).sqrt()
        u8((255.0 * covered).to_int_clamped(0, 255))
      })
    }),
  }
}

// Paints row `y` of the lines through those of the layer's runs that are `chosen`. The
// layer's first column is at `left` in `row`, and `y` may be above or below the layer.
pub fn Pen.draw(
  self,
  layer: Layer,
  chosen: fn(Run) -> Bool,
  ink: Color,
  y: Int,
  edit row: [Color],
  left: Int = 0,
) {
  reach = @opacities.size - 1
  var coverage = List.filled(row.size, u8(0)), first = row.size, end = 0
  for source in max(y - reach, 0)..min(y + reach + 1, layer.rows.size) {
    profile = @opacities[(source - y).abs()]
    for run in layer.rows[source] {
      if not chosen(run) { continue }
      (from, to) = (left + run.start, left + run.end)
      cover(edit coverage, from, to, profile)
      first = min(first, max(from - reach, 0))
      end = max(end, min(to + reach, row.size))
    }
  }

  for x in first..end {
    if coverage[x] > 0 { row[x] = color.mix(row[x], ink, coverage[x]) }
  }
}

simd fn cover(edit coverage: [u8], start: Int, end: Int, profile: [u8]) {
  middle = profile[0]
  for edit opacity in coverage[start..end] { opacity = max(opacity, middle) }
  for dx in 1..min(profile.size, start + 1) {
    coverage[start - dx] = max(coverage[start - dx], profile[dx])
  }

  for dx in 1..min(profile.size, coverage.size - end + 1) {
    coverage[end - 1 + dx] = max(coverage[end - 1 + dx], profile[dx])
  }
}
