// The command: it reads the formulas, plots them, and saves the two pictures.
import cli
import io
import scan
import system
import ./color
import ./compile { DivisionByZero }
import ./formula
import ./layout
import ./pen
import ./picture
import ./subdivide { Layer }
import ./view { Span, View }

// Draws polynomial equations and inequalities in x and y, such as "x^2 + y^2 <= 1", and never
// leaves out a pixel that holds a solution. A formula may join comparisons with "and", "or" and
// parentheses, or chain them, as in "(y = x^2 or y = 1) and -1 < x <= 2".
data Options {
  formulas: Formulas,
  x: Span = default_span(),        // the values of x to show
  y: Span = default_span(),        // the values of y to show
  size: view.PixelCount = 800,     // pixels along the plot's longer side
  pen: pen.Width?,                 // the width of curves in pixels, if not to suit the size
  effort: subdivide.Effort = 256,  // how many blocks to try within one pixel
  numbers_on_axes: Bool,           // write the figure's numbers along its axes, not its border
  out: cli.File?,                  // where to save the figure (figure.png by default)
  proof_copy: cli.File?,           // where to save the proof copy (proof.png by default)
}

Options is cli.Cli {
  formulas as "FORMULA",
  x as "--x-range LOW..HIGH",
  y as "--y-range LOW..HIGH",
  out as "-o --out",
  proof_copy as "--proof"
}

// A formula may begin with a minus sign, so a mistyped option ends up here too.
type Formulas = List<cli.AnyText> where it.size > 0

fn default_span() -> Span { Span.read("-5..5") else panic("that's a span") }

type Failure = bad_input(Text) | write_failed(Text)

fn main() -> u8 {
  options = cli.read<Options>("eqplot") catch e { return cli.report(e) }
  run(options) catch failure {
    return match failure {
      :bad_input(message) => io.report(2, "eqplot: {system.unquoted_line(message)}")
      :write_failed(message) => io.report(3, "eqplot: {system.unquoted_line(message)}")
    }
  }

  0
}

fn run(options: Options) {
  area = view.fit(options.x, options.y, options.size)
  texts = options.formulas.map(argument => argument.text())
  if texts.first_where(text => text.starts_with("--")) is some(mistyped) {
    fail Failure.bad_input("\"{mistyped}\": there's no such option (see --help)")
  }

  // A mistake in the last formula is reported before any time goes into the first.
  compiled = texts.map(text => prepare(text, area))
  layers = compiled.map(code => subdivide.plot(code, area, options.effort))

  (frame, pen_width) = (layout.frame_for(area), options.pen else max(options.size / 400, 2))
  figure = if options.numbers_on_axes {
    picture.figure(layers, layout.frame_for(area, numbers_on_axes: true), pen_width)
  } else {
    picture.figure(layers, frame, pen_width)
  }

  save(options, figure, picture.proof_copy(layers, frame)) catch io.Error(e) {
    fail Failure.write_failed("{e}")
  }

  for index, layer in layers {
    Console.print("{color.hue_of_formula(index).name}: {texts[index]}\n  {summary(layer)}")
  }
}

fn prepare(text: Str, area: View) -> compile.Compiled {
  source = formula.parse(text) catch scan.ParseError(e) {
    fail Failure.bad_input("\"{text}\", column {e.column}: {e.message}")
  }

  compile.compile_formula(source, area) catch DivisionByZero {} {
    fail Failure.bad_input("\"{text}\": division by zero")
  }
}

fn save(options: Options, figure: [u8], proof_copy: [u8]) {
  figure_path: Path = options.out?.path() else "figure.png"
  proof_path: Path = options.proof_copy?.path() else "proof.png"
  io.save(figure_path, figure)

  // Two names can only be compared once the file exists.
  if io.is_same_file(figure_path, proof_path) {
    fail Failure.bad_input("the proof copy would replace the figure, so give --proof another name")
  }

  io.save(proof_path, proof_copy)
}

fn summary(layer: Layer) -> Text {
  "pixels: {layer.count(:boundary).with_commas()} on the curve, {layer.count(:inside).with_commas()} shaded, "
    + "{layer.count(:unsettled).with_commas()} unsettled, {layer.count(:overflow).with_commas()} overflowed"
}
