// Paints the layers as a figure for the book, or as a proof copy for its author.
import ./color { Color, white }
import ./dots
import ./frame { Frame }
import ./inking
import ./pen { Pen }
import ./sliding
import ./subdivide { Layer }

const shade_opacity = 52

// The shading is under the curves, and the dots are over them.
pub fn figure(layers: [Layer], frame: Frame, pen_width: pen.Width) -> List<u8> {
  dot_layers = layers.map(layer => dots.of(layer))
  inkings = [
    inking.of_curves(layers, frame, pen_width),
    inking.of_dots(dot_layers, frame, pen_width),
  ]
  sliding.numbers_aside(frame, inkings).render((y, edit row) => {
    frame.within(frame.plot, y, edit row, (edit inner) => shade(layers, y, edit inner))
    for drawn in inkings { drawn.paint(frame, y, edit row) }
  })
}

const proof_shade: Color = 0xe8e8e8
const proof_boundary: Color = 0x303030
const proof_highlight: Color = 0xffe97a
const proof_unsettled: Color = 0xe00000
const proof_overflow: Color = 0x9000d0

// Shows each pixel's own mark. What's settled is gray, and the rest is colored and highlighted.
pub fn proof_copy(layers: [Layer], frame: Frame) -> List<u8> {
  (fine_pen, highlighter) = (Pen.new(1), Pen.new(13))
  frame.render((y, edit row) => {
    frame.within(frame.plot, y, edit row, (edit inner) => {
      shade_evenly(layers, proof_shade, y, edit inner)
      for layer in layers {
        highlighter.draw(layer, run => not run.mark.is_settled, proof_highlight, y, edit inner)
      }

      // What's unsettled comes last, so that another formula's curve can't hide it.
      for (shown, ink) in proof_inks {
        for layer in layers {
          fine_pen.draw(layer, run => run.mark == shown, ink, y, edit inner)
        }
      }
    })
  })
}

const proof_inks: List<(subdivide.Mark, Color)> = [
  (:boundary, proof_boundary),
  (:overflow, proof_overflow),
  (:unsettled, proof_unsettled),
]

// Each formula has its own tint, and they darken each other where they overlap.
fn shade(layers: [Layer], y: Int, edit row: [Color]) {
  for index, layer in layers {
    tint = color.mix(white, color.hue_of_formula(index).color, shade_opacity)
    for run in layer.rows[y] {
      if run.mark != :inside { continue }
      for edit pixel in row[run.start..run.end] { pixel = tinted(pixel, tint) }
    }
  }
}

// An overlap is no darker than one region, since enough of them would be as dark as a curve.
fn shade_evenly(layers: [Layer], tint: Color, y: Int, edit row: [Color]) {
  blank = copy row
  for layer in layers {
    for run in layer.rows[y] {
      if run.mark != :inside { continue }
      for x in Int(run.start)..Int(run.end) { row[x] = tinted(blank[x], tint) }
    }
  }
}

inline fn tinted(pixel: Color, tint: Color) -> Color {
  if pixel == white { tint } else { color.filter(pixel, tint) }
}
