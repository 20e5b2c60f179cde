// The figure's ink: all its curves, or all its dots, with the pen that draws them.
import ./color { Color }
import ./frame { Frame }
import ./pen { Pen }
import ./rectangle { Rectangle }
import ./subdivide { Layer, Run }

// A strict inequality leaves out its edge. Dashes would leave solutions blank, so it's paler.
pub const strict_edge_opacity = 140

pub type Inking {
  pen: Pen,
  bounds: Rectangle,  // The pen leaves nothing outside these.
  inks: List<Ink>,    // from the bottom up
}

// One formula's pale ink, or its full ink.
type Ink { layer: read Layer, is_strict: Bool, color: Color }

fn Ink.is_for(self, run: Run) -> Bool { run.mark.is_ink and run.is_strict == @is_strict }

// Curves stop at the plot's edge.
pub fn of_curves(layers: [Layer], frame: Frame, pen_width: pen.Width) -> Inking {
  Inking { pen: Pen.new(pen_width), bounds: frame.plot, inks: inks_of(layers) }
}

// Dots reach into the margins. The thinnest pen adds nothing to any pixel, and the others make dots
// several times their width.
pub fn of_dots(layers: [Layer], frame: Frame, pen_width: pen.Width) -> Inking {
  Inking { pen: Pen.new(5 * pen_width - 4), bounds: frame.picture, inks: inks_of(layers) }
}

// Lists the inks that the layers have. A formula's pale ink is under its full ink.
fn inks_of(layers: [Layer]) -> List<Ink> {
  var inks = List<Ink>()
  for index, layer in layers {
    full = color.hue_of_formula(index).color
    pale = color.mix(color.white, full, strict_edge_opacity)
    for (is_strict, shown) in [(true, pale), (false, full)] {
      ink = Ink { layer, is_strict, color: shown }
      if layer.rows.any(runs => runs.any(run => ink.is_for(run))) { inks.push(ink) }
    }
  }

  inks
}

// Paints over the picture's row `y`.
pub fn Inking.paint(self, frame: Frame, y: Int, edit row: [Color]) {
  frame.within(@bounds, y, edit row, (edit part) => {
    for ink in @inks {
      @pen.draw(ink.layer, run => ink.is_for(run), ink.color, y, edit part, left: -@bounds.left)
    }
  })
}

// Lists rectangles that hold all that's painted in `area`.
pub fn Inking.strokes_within(self, area: Rectangle) -> List<Rectangle> {
  reached = area.cut_to(@bounds)
  @inks.flat_map(ink => @pen.strokes_within(ink.layer, run => ink.is_for(run), reached))
}

// Says whether one formula has ink on every pixel of the plot, without the pen's help.
pub fn Inking.floods(self, plot: Rectangle) -> Bool {
  @inks.any(ink => ink.layer.count_where(run => run.mark.is_ink) == plot.width * plot.height)
}
