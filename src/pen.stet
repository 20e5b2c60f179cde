// Draws marked pixels with a round pen. Each gets the full color, and its neighbors get some.
import ./color { Color }
import ./rectangle { Rectangle }
import ./subdivide { Layer, Run }

pub type Width = Int where 1 <= it <= 255

// `opacities[dy][dx]` is for a pixel that's that far from the pen's center.
pub type Pen { opacities: List<List<u8>> }

pub fn Pen.new(width: Int) -> Pen {
  require width >= 1

  reach = width / 2
  Pen {
    opacities: List.filled_by(reach + 1, dy => {
      List.filled_by(reach + 1, dx => {
        covered = F64(width + 1) / 2.0 - F64(dx * dx + dy * dy).sqrt()
        u8((255.0 * covered).to_int_clamped(0, 255))
      })
    }),
  }
}

// Paints row `y` of the lines through those of the layer's runs that are `chosen`. The
// layer's first column is at `left` in `row`, and `y` may be above or below the layer.
pub fn Pen.draw(
  self,
  layer: Layer,
  chosen: fn(Run) -> Bool,
  ink: Color,
  y: Int,
  edit row: [Color],
  left: Int = 0,
) {
  reach = @opacities.size - 1
  var coverage = List.filled(row.size, u8(0)), first = row.size, end = 0
  for source in max(y - reach, 0)..min(y + reach + 1, layer.rows.size) {
    profile = @opacities[(source - y).abs()]
    for run in layer.rows[source] {
      if not chosen(run) { continue }
      (from, to) = (left + run.start, left + run.end)
      cover(edit coverage, from, to, profile)
      first = min(first, max(from - reach, 0))
      end = max(end, min(to + reach, row.size))
    }
  }

  for x in first..end {
    if coverage[x] > 0 { row[x] = color.mix(row[x], ink, coverage[x]) }
  }
}

// For each `chosen` run, gives the least rectangle around what the pen paints of it in `area`.
pub fn Pen.strokes_within(
  self,
  layer: Layer,
  chosen: fn(Run) -> Bool,
  area: Rectangle,
) -> List<Rectangle> {
  reach = @opacities.size - 1
  var strokes = List<Rectangle>()
  for y in max(area.top - reach, 0)..min(area.bottom() + reach, layer.rows.size) {
    dy = gap(y, y + 1, area.top, area.bottom())
    for run in layer.rows[y] {
      dx = gap(run.start, run.end, area.left, area.right())
      if not chosen(run) or dx > reach or @opacities[dy][dx] == 0 { continue }

      (across, down) = (@spread(dy), @spread(dx))
      width = Int(run.end - run.start) + 2 * across
      stroke = Rectangle {
        left: Int(run.start) - across,
        top: y - down,
        width,
        height: 2 * down + 1,
      }

      strokes.push(stroke.cut_to(area))
    }
  }

  strokes
}

// How far apart the nearest pixels of `start..end` and `from..to` are.
fn gap(start: Int, end: Int, from: Int, to: Int) -> Int { max(max(from - end, start - to) + 1, 0) }

// How far the ink goes to each side, in a row or a column that's `offset` from the pen's center.
fn Pen.spread(self, offset: Int) -> Int {
  @opacities[offset].partition_point(opacity => opacity > 0) - 1
}

simd fn cover(edit coverage: [u8], start: Int, end: Int, profile: [u8]) {
  middle = profile[0]
  for edit opacity in coverage[start..end] { opacity = max(opacity, middle) }
  for dx in 1..min(profile.size, start + 1) {
    coverage[start - dx] = max(coverage[start - dx], profile[dx])
  }

  for dx in 1..min(profile.size, coverage.size - end + 1) {
    coverage[end - 1 + dx] = max(coverage[end - 1 + dx], profile[dx])
  }
}
