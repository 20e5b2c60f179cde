// Paints the layers as a figure for the book, or as a proof copy for its author.
import ./color { white }
import ./frame { Frame }
import ./pen { Pen }
import ./png { Color }
import ./sliding
import ./specks
import ./subdivide { Layer, Run }

const shade_opacity = 52

// A strict inequality leaves out its edge. Dashes would leave solutions blank, so it's paler.
const strict_edge_opacity = 140

pub fn figure(layers: [Layer], surround: Frame, pen_width: pen.Width) -> List<u8> {
  // The thinnest pen adds nothing to any pixel, and the others make dots several times their width.
  (line_pen, dot_pen) = (Pen.new(pen_width), Pen.new(5 * pen_width - 4))
  dots = layers.map(layer => specks.of(layer))
  (line_inks, dot_inks) = (inks_of(layers), inks_of(dots))
  plot = surround.plot

  // The numbers at the ends of the axes would flee to the margins, and leave the others on ink.
  is_all_ink =
    layers.any(layer => layer.count_where(run => run.mark.is_ink) == plot.width * plot.height)
  cleared = sliding.numbers_aside(surround, lane => {
    if is_all_ink { return [lane] }
    layers.flat_map(layer => line_pen.strokes_within(layer, lane.cut_to(plot)))
      + dots.flat_map(layer => dot_pen.strokes_within(layer, lane))
  })

  cleared.render((y, edit row) => {
    surround.within(plot, y, edit row, (edit inner) => {
      for index, layer in layers {
        tint = color.mix(white, color.hue_of_formula(index).color, shade_opacity)
        shade(layer, tint, y, edit inner)
      }

      for ink in line_inks {
        line_pen.draw(layers[ink.formula], run => ink.is_for(run), ink.color, y, edit inner)
      }
    })

    // Dots go over every curve, and only they reach into the margins.
    for ink in dot_inks {
      layer = dots[ink.formula]
      dot_pen.draw(
        layer,
        run => ink.is_for(run),
        ink.color,
        y,
        edit row,
        left: -surround.picture.left,
      )
    }
  })
}

// One formula's pale ink, or its full ink.
data Ink { formula: Size, is_strict: Bool, color: Color }

fn Ink.is_for(self, run: Run) -> Bool { run.mark.is_ink and run.is_strict == @is_strict }

// Lists the inks that the layers have, from the bottom up. A formula's pale ink is under its full.
fn inks_of(layers: [Layer]) -> List<Ink> {
  var inks = List<Ink>()
  for formula, layer in layers {
    hue = color.hue_of_formula(formula).color
    for (is_strict, shown) in [(true, color.mix(white, hue, strict_edge_opacity)), (false, hue)] {
      ink = Ink { formula, is_strict, color: shown }
      if layer.rows.any(runs => runs.any(run => ink.is_for(run))) { inks.push(ink) }
    }
  }

  inks
}

const proof_shade: Color = 0xe8e8e8
const proof_boundary: Color = 0x303030
const proof_highlight: Color = 0xffe97a
const proof_unsettled: Color = 0xe00000
const proof_overflow: Color = 0x9000d0

// Shows each pixel's own mark. What's settled is gray, and the rest is colored and highlighted.
pub fn proof_copy(layers: [Layer], surround: Frame) -> List<u8> {
  (fine_pen, highlighter) = (Pen.new(1), Pen.new(13))
  surround.render((y, edit row) => {
    surround.within(surround.plot, y, edit row, (edit inner) => {
      shade_evenly(layers, proof_shade, y, edit inner)
      for layer in layers {
        highlighter.draw(layer, run => not run.mark.is_settled, proof_highlight, y, edit inner)
      }

      // What's unsettled comes last, so that another formula's curve can't hide it.
      for (shown, ink) in proof_inks {
        for layer in layers {
          fine_pen.draw(layer, run => run.mark == shown, ink, y, edit inner)
        }
      }
    })
  })
}

const proof_inks: List<(subdivide.Mark, Color)> = [
  (:boundary, proof_boundary),
  (:overflow, proof_overflow),
  (:unsettled, proof_unsettled),
]

fn shade(layer: Layer, tint: Color, y: Int, edit row: [Color]) {
  for run in layer.rows[y] {
    if run.mark != :inside { continue }
    for edit pixel in row[run.start..run.end] { pixel = tinted(pixel, tint) }
  }
}

// An overlap is no darker than one region, since enough of them would be as dark as a curve.
fn shade_evenly(layers: [Layer], tint: Color, y: Int, edit row: [Color]) {
  blank = copy row
  for layer in layers {
    for run in layer.rows[y] {
      if run.mark != :inside { continue }
      for x in Int(run.start)..Int(run.end) { row[x] = tinted(blank[x], tint) }
    }
  }
}

inline fn tinted(pixel: Color, tint: Color) -> Color {
  if pixel == white { tint } else { color.filter(pixel, tint) }
}
