// A slow and plain account of where the numbers slide to, for whole figures to be compared with.
import ./color { Color }
import ./fixtures { Sheet, figure_sheet }
import ./frame { Frame, Label, Number }
import ./frame_reader { is_on_x, middle_of, number_labels, place_of, zero_of }
import ./layout
import ./pen
import ./rectangle { Rectangle }
import ./subdivide { Layer, Run }
import ./view { View }

// Reads each number's place back from the figure, and tries every other place that it could have.
pub fn expect_numbers_aside(area: View, layers: [Layer], pen_width: pen.Width) {
  frame = layout.frame_for(area, numbers_on_axes: true)
  movers = movers_of(area, frame)
  bare = Frame { ..frame, grid: [], border: [], axes: [], numbers: [], names: [] }
  shown = figure_sheet(layers, frame, pen_width)
  behind = figure_sheet(layers, bare, pen_width)

  // The faintest edge of a pale stroke rounds to white, so this has them all in full ink.
  unshaded = layers.map(layer => {
    rows = layer.rows.map(runs => runs.filter(run => run.mark != :inside))
    Layer { rows: rows.map(runs => runs.map(run => Run { ..run, is_strict: false })) }
  })

  inked = figure_sheet(unshaded, bare, pen_width)
  placed = movers.map(mover => {
    found = mover.places(frame).filter(place => shows(frame, place, shown, behind))
    expect found.size == 1
    found[0]
  })

  is_all_ink = unshaded.any(layer => {
    layer.rows.all(runs => runs.sum(run => Int(run.end - run.start)) == frame.plot.width)
  })

  for at, mover in movers {
    best = mover.places(frame).first_where(place => {
      patch = place.patch
      inked.within(patch).all(rgb => rgb == color.white)
        and not frame.axes.any(line => line.overlaps(patch))
        and not frame.names.any(name => name.cell.overlaps(place.label.cell))
        and not placed.size.any_below(other => other != at and placed[other].patch.overlaps(patch))
    })

    may_move = mover.home.patch.overlaps(frame.plot) and not is_all_ink
    expect placed[at] == if may_move { best else mover.home } else { mover.home }
  }

  // Outside the patches, it's as if there were no numbers.
  unnumbered = figure_sheet(layers, Frame { ..frame, numbers: [] }, pen_width)
  for y in frame.picture.top..frame.picture.bottom() {
    for x in frame.picture.left..frame.picture.right() {
      if shown.at(x, y) == unnumbered.at(x, y) { continue }
      pixel = Rectangle { left: x, top: y, width: 1, height: 1 }
      expect placed.any(number => number.patch.overlaps(pixel))
    }
  }
}

// A number as it stands when nothing is in its way, with its own tick and the others on its axis.
data Mover { home: Number, slides_across: Bool, tick: Int, other_ticks: List<Int> }

fn movers_of(area: View, frame: Frame) -> List<Mover> {
  on_border = layout.frame_for(area)
  frame.numbers.map(home => {
    slides_across = is_on_x(frame, home.label, zero_of(area.y))
    axis = if slides_across { area.x } else { area.y }
    others = number_labels(on_border).filter(other => {
      is_on_x(on_border, other) == slides_across and other.text != home.label.text
    })

    other_ticks = others.map(other => place_of(other.text, axis))
    Mover { home, slides_across, tick: place_of(home.label.text, axis), other_ticks }
  })
}

fn Mover.slid(self, by_pixels: Int) -> Number {
  (dx, dy) = if @slides_across { (by_pixels, 0) } else { (0, by_pixels) }
  (cell, patch) = (@home.label.cell, @home.patch)
  Number {
    ..@home,
    label: Label {
      ..@home.label,
      cell: Rectangle { ..cell, left: cell.left + dx, top: cell.top + dy },
    },
    patch: Rectangle { ..patch, left: patch.left + dx, top: patch.top + dy },
  }
}

// Lists each place that's in the picture and nearest to the number's own tick, the best one first.
fn Mover.places(self, frame: Frame) -> List<Number> {
  List
    .filled_by(
      2 * max(frame.picture.width, frame.picture.height),
      i => @slid(if i % 2 == 0 { i / 2 } else { -(i + 1) / 2 }),
    )
    .filter(number => {
      (patch, middle) = (number.patch, middle_of(frame, number.label))
      at = if @slides_across { middle.0 } else { middle.1 }
      frame.picture.left <= patch.left <= frame.picture.right() - patch.width
        and frame.picture.top <= patch.top <= frame.picture.bottom() - patch.height
        and @other_ticks.all(other => (at - @tick).abs() < (at - other).abs())
    })
}

// Says whether the number's patch is `shown` with just its text and what's `behind` it.
fn shows(frame: Frame, number: Number, shown: Sheet, behind: Sheet) -> Bool {
  (cell, patch) = (number.label.cell, number.patch)
  is_in_plot = patch.overlaps(frame.plot)

  // The middle rows come first, since they soon rule out a wrong place.
  not patch.height.any_below(i => {
    y = patch.top + (i + patch.height / 2) % patch.height
    under = behind.row_of(patch, y).map(rgb => Color(rgb))
    var printed = if is_in_plot { List.filled(patch.width, color.white) } else { copy under }
    if cell.has_row(y) {
      frame.lettering.draw(
        number.label.text,
        0x282828,
        y - cell.top,
        edit printed[cell.left - patch.left..],
      )
    }

    wanted = List.filled_by(patch.width, x => {
      Int(if is_in_plot { color.overprint(under[x], printed[x]) } else { printed[x] })
    })

    shown.row_of(patch, y) != wanted
  })
}
