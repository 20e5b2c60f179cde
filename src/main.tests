// These tests run the real main on a simulated machine. The helpers that they share come first,
// and then a section for each subject.
import server/scenarios { CommandResult, read_file, read_file_bytes, run_command, write_file }
import ./fixtures { Sheet, framed }
import ./font
import ./png_reader
import ./rectangle { Rectangle }

fn with_tool(scene: fn()) { scenarios.run(main, autostart: false, scene) }

// Runs the command as it would be typed. `run_command` takes a leading word such as x=2 for an
// environment variable, even in quotes, so an option that changes nothing goes in front of one.
fn eqplot(arguments: Str) -> CommandResult {
  name = arguments.trim().trim_prefix("'").cut('=').0
  is_like_variable = name.bytes.all(byte => byte.is_letter() or byte.is_digit())
  run_command(if is_like_variable { "-o figure.png {arguments}" } else { copy arguments })
}

data Counts {
  formula: Str,
  on_curve: Int = 0,
  shaded: Int = 0,
  unsettled: Int = 0,
  overflowed: Int = 0,
}

const color_names: List<Text> = ["blue", "red", "green", "purple", "orange", "teal"]

// Draws the formulas, and expects the run to succeed and print just their counts. `options` go
// after the formulas on the command line, and `before` goes in front of them.
fn expect_counts(all: [Counts], options: Str = "", before: Str = "") {
  var stdout = ""
  for index, counts in all {
    stdout.add("{color_names[index % 6]}: {counts.formula}\n")
    stdout.add("  pixels: {counts.on_curve.with_commas()} on the curve, ")
    stdout.add("{counts.shaded.with_commas()} shaded, {counts.unsettled.with_commas()} unsettled, ")
    stdout.add("{counts.overflowed.with_commas()} overflowed\n")
  }

  formulas = all.map(counts => "'{counts.formula}'").join(" ")
  expect eqplot("{before} {formulas} {options}") == CommandResult { stdout }
}

fn saved_rows(name: Str = "figure.png") -> List<List<Int>> {
  png_reader.decode(read_file_bytes(name) else panic("{name} wasn't saved"))
}

// Reads back a picture that was drawn at this size, with these ranges.
fn saved_sheet(
  size: view.PixelCount,
  x: Str = "-5..5",
  y: Str = "-5..5",
  name: Str = "figure.png",
) -> Sheet {
  Sheet(saved_rows(name), framed(x, y, size))
}

fn expect_no_default_files() {
  expect read_file_bytes("figure.png") is none and read_file_bytes("proof.png") is none
}

fn colors_in(name: Str) -> Set<Int> { Set.of(saved_rows(name).flat_map(row => row)) }

// Gray has as much blue as red.
fn is_bluish(pixel: Int) -> Bool { pixel & 0xff > pixel >> 16 }

fn refusal(message: Str) -> CommandResult {
  CommandResult { exit_code: 2, stderr: "eqplot: {message}\n" }
}

// ---- Saving the pictures ----

test "it saves both pictures, and reports on each formula" with scenarios {
  with_tool(() => {
    expect_counts(
      [
        Counts { formula: "x^2+y^2<=4", on_curve: 16, shaded: 5 },
        Counts { formula: "-(x-1.1)^2=(y-1.1)^2", unsettled: 1 },
        Counts { formula: "y=x^99999", overflowed: 25 },
      ],
      "--x-range -2.5..2.5 --y-range -2.5..2.5 --size 5",
    )

    expect colors_in("figure.png").has(color.Hue.green.color)
    expect colors_in("proof.png").has_all(Set.of([0xe00000, 0x9000d0]))
  })
}

test "the first example in README.md prints what it shows" with scenarios {
  with_tool(() => {
    expect_counts([
      Counts { formula: "x^2 + y^2 <= 4", on_curve: 1284, shaded: 79_740 },
      Counts { formula: "(x - 3)^2 + (y - 7/3)^2 = 0", unsettled: 2 },
    ])
  })
}

test "every formula is in both pictures, wherever it comes in the list" with scenarios {
  at = each(0..7)
  formulas = List.filled_by(7, i => if i == at { "(x-4.1)^2+(y-0.1)^2=0" } else { "0=1" })
  with_tool(() => {
    expect eqplot("{formulas.join(" ")} --size 20 --y-range -1..1").exit_code == 0

    // It's drawn as a dot, and not just as its one pixel.
    ink = Int(color.hue_of_formula(at).color)
    expect saved_rows().sum(row => row.count(pixel => pixel == ink)) > 9
    expect colors_in("proof.png").has(0xe00000)
  })
}

test "the pictures go where they're told" with scenarios {
  with_tool(() => {
    expect eqplot("'y = x' --size 9 -o a.png --proof b.png").exit_code == 0
    expect colors_in("a.png").has(color.Hue.blue.color) and colors_in("b.png").has(0x303030)
    expect_no_default_files()
  })
}

test "the proof copy never replaces the figure" with scenarios {
  with_tool(() => {
    expect eqplot("'y = x' --size 9 -o ./proof.png")
      == refusal("the proof copy would replace the figure, so give --proof another name")
    expect colors_in("proof.png").has(color.Hue.blue.color)
  })
}

test "a picture that can't be saved is reported" with scenarios {
  with_tool(() => {
    expect eqplot("y=x --size 9 --proof missing/a.png") == CommandResult {
      exit_code: 3,
      stderr: "eqplot: \"missing/a.png\": no such file or folder\n",
    }
  })
}

// ---- Options and formulas on the command line ----

test "each range goes to its own axis, and is -5..5 unless it's given" with scenarios {
  with_tool(() => {
    expect_counts(
      [Counts { formula: "x > 0.5", on_curve: 3, shaded: 12 }],
      "--size 10 --y-range 0..3",
    )
    expect_counts(
      [Counts { formula: "y > 0.5", on_curve: 3, shaded: 12 }],
      "--size 10 --x-range 0..3",
    )
  })
}

test "a view that's ten times as wide as it's tall is stretched" with scenarios {
  with_tool(() => {
    expect_counts(
      [Counts { formula: "y<x/10", on_curve: 62, shaded: 276 }],
      "--y-range 0..1 --size 100",
    )
    expect saved_sheet(100, y: "0..1").plot.height == 25
  })
}

test "the effort and the pen are the ones asked for" with scenarios {
  with_tool(() => {
    formula = "(x - 1.1)^2 + (y - 7/3)^2 = 1e-10"
    expect_counts([Counts { formula, on_curve: 1 }], "--size 10")
    expect_counts([Counts { formula, unsettled: 1 }], "--size 10 --effort 8")

    for (option, width) in [("--pen 1", 1), ("--pen 5", 5), ("", 2)] {
      expect eqplot("'x = 2.25' --size 20 {option}").exit_code == 0
      row = saved_rows()[35]

      // An even pen has half a pixel's ink on each side.
      expect row.count(pixel => pixel == color.Hue.blue.color) == width - 1 + width % 2
      expect row.count(pixel => is_bluish(pixel)) == width + 1 - width % 2
    }
  })
}

test "formulas may come after the options, or after `--`" with scenarios {
  with_tool(() => {
    lines = [Counts { formula: "x=1", on_curve: 200 }, Counts { formula: "y=x", on_curve: 298 }]
    expect_counts(lines, before: "--size 100{each("", " --")}")
    expect eqplot("-- y=xory=-x") == eqplot("y=xory=-x")
  })
}

test "a formula may begin with one minus sign, and have two elsewhere" with scenarios {
  with_tool(() => {
    expect_counts(
      [
        Counts { formula: "-x=1", on_curve: 200 },
        Counts { formula: "- -x=1", on_curve: 200 },
        Counts { formula: "y=--x", on_curve: 298 },
      ],
      "--size=100",
    )
  })
}

// ---- Refusals ----

const xor_reason = "only `and` and `or` join comparisons, so write `x or` if that's what you meant"

fn no_such_option(argument: Str) -> CommandResult {
  refusal("\"{argument}\": there's no such option (see --help)")
}

test "a bad formula is named, and nothing is saved" with scenarios {
  with_tool(() => {
    expect eqplot("y=x y=1/x")
      == refusal("\"y=1/x\", column 5: a polynomial can't be divided by x or y")
    expect eqplot("'y = x/0'") == refusal("\"y = x/0\": division by zero")
    for text in [
      "0 = 0 or y = x/0",
      "y = 10^99999 and x/0 > 1",
      "1/0 < x and 0 = 1",
      "y=10^99999+x/(0.1+0.2-0.3)",
    ] {
      expect eqplot("'{text}'") == refusal("\"{text}\": division by zero")
    }

    expect_no_default_files()
  })
}

test "a badly joined formula is refused with its column, and nothing is saved" with scenarios {
  with_tool(() => {
    expect eqplot("'0 < x > y'") == refusal(
      "\"0 < x > y\", column 7: a chain has to point one way, so join the comparisons with `and`"
    )
    expect_no_default_files()
  })
}

test "`xor` is refused with its column, and nothing is saved" with scenarios {
  with_tool(() => {
    expect eqplot("'x>1 xor y>1'") == refusal("\"x>1 xor y>1\", column 5: {xor_reason}")
    expect eqplot("y=xory=-x") == refusal("\"y=xory=-x\", column 3: {xor_reason}")
    expect_no_default_files()
    expect_counts([Counts { formula: "x>1ory>1", on_curve: 121, shaded: 6279 }], "--size 100")
  })
}

test "a bad option is refused by its name" with scenarios {
  option = each("--x-range 2..1", "--size 0", "--size 65536", "--pen 0", "--effort 0", "--sise 9")
  with_tool(() => {
    outcome = eqplot("'y = x' {option}")
    expect outcome.exit_code == 2 and outcome.stderr.contains(option.cut(' ').0)
  })
}

test "a mistyped option is refused, and isn't drawn" with scenarios {
  with_tool(() => {
    expect eqplot("'y = x' --x=1") == no_such_option("--x=1")
    expect eqplot("'y = x' --szie 100") == no_such_option("--szie")
    expect_no_default_files()
  })
}

test "--numbers-on-axes has to be spelled right, and takes no value" with scenarios {
  with_tool(() => {
    expect eqplot("x=2 --numbers-on-axis") == no_such_option("--numbers-on-axis")
    outcome = eqplot("x=2 --numbers-on-axes=1")
    expect outcome.exit_code == 2 and outcome.stderr.contains("--numbers-on-axes")
  })
}

// No option's name can be made of these, but formulas can.
table Piece | typed: Str {
  equation  | "x=1"
  region    | "y<x"
  minus     | "-"
  space     | " "
  value     | "=100"
  shortened | "x-rang"
  capital   | "Size"
}

type Mistyped = List<Piece> where 1 <= it.size <= 4

// What else may be on the command line, including formulas that are refused for other reasons.
table Other  | typed: Str {
  formula    | "'y = x'"
  negative   | "-x=1"
  option     | "--size 9"
  stray      | "0..3"
  impossible | "'y = x/0'"
}

type Others = List<Other> where it.size <= 3

test "anything else that begins with two minus signs is refused by name, and replaces nothing" (
  before: Others,
  is_after_options: Bool,
  pieces: Mistyped,
  after: Others,
) with scenarios {
  mistyped = "--{pieces.map(piece => piece.typed).join("")}"
  (start, end) = (before.map(word => word.typed).join(" "), after.map(word => word.typed).join(" "))
  with_tool(() => {
    for name in ["figure.png", "proof.png"] { write_file(name, "earlier") }
    expect eqplot("{start} {if is_after_options { "--" } else { "" }} '{mistyped}' {end}")
      == no_such_option(mistyped)
    expect read_file("figure.png") == "earlier" and read_file("proof.png") == "earlier"
  })
}

// ---- Reading and judging formulas ----

test "a tiny loop, a point and nothing are told apart, given the effort" with scenarios {
  with_tool(() => {
    tiny_loop = "(x-1/3)^2+(y-1/7)^2=1e-9"
    expect_counts(
      [
        Counts { formula: tiny_loop, on_curve: 1 },
        Counts { formula: "(x-1/3)^2+(y-1/7)^2=0", unsettled: 1 },
        Counts { formula: "(x-1/3)^2+(y-1/7)^2=-1e-9" },
      ],
      "--size 100",
    )
    expect_counts([Counts { formula: tiny_loop, unsettled: 1 }], "--size 100 --effort 8")
  })
}

test "each formula is read as it's written, and the seventh is blue again" with scenarios {
  with_tool(() => {
    expect_counts(
      [
        Counts { formula: "y=x^1/2", on_curve: 200 },
        Counts { formula: "y=+-x", on_curve: 298 },
        Counts { formula: "x≤-4", on_curve: 100, shaded: 1000 },
        Counts { formula: "y≥4.05", on_curve: 100, shaded: 900 },
        Counts { formula: "xy=2", on_curve: 198 },
        Counts { formula: "x^2+y^2<1", on_curve: 76, shaded: 268 },
        Counts { formula: "y=x^3-3x", on_curve: 230 },
      ],
      "--size 100",
    )
  })
}

test "a forgotten `and` makes a chain, and a seam is unsettled" with scenarios {
  with_tool(() => {
    expect_counts(
      [
        Counts { formula: "x>=0 y>=0", on_curve: 100, shaded: 5000 },
        Counts { formula: "x<1 or x>=1", shaded: 9900, unsettled: 100 },
      ],
      "--size 100",
    )
  })
}

test "a chain is a strip, whose strict edge is pale and whose other edge is full" with scenarios {
  with_tool(() => {
    expect_counts(
      [
        Counts { formula: "-1 < x <= 2", on_curve: 200, shaded: 2900 },
        Counts { formula: "0.03 < y - x < 0.04", on_curve: 199 },
      ],
      "--size 100",
    )
    figure = saved_sheet(100)
    expect (figure.at(40, 5), figure.at(70, 5)) == (0x819ecc, 0x1a4fa3)
  })
}

test "regions, arcs and piecewise functions are settled" with scenarios {
  with_tool(() => {
    expect_counts(
      [Counts { formula: "x>=0 and y>=0 and x+2y<=8 and 3x+y<=9", on_curve: 144, shaded: 825 }],
      "--size 100 --x-range -1..9 --y-range -1..9",
    )
    expect_counts(
      [Counts { formula: "y = x^2 and -2 <= x < 4/3 or y = 4 - x and x >= 4/3", on_curve: 207 }],
      "--size 100",
    )
    expect_counts(
      [Counts { formula: "(x^2+y^2<=4 or (x-2)^2+y^2<=4) and y>=-1", on_curve: 190, shaded: 1524 }],
      "--size 100",
    )

    // The tint is the same in one disc, in both, and where one's edge is inside the other.
    figure = saved_sheet(100)
    expect [45, 55, 69].map(column => figure.at(column, 45)) == [0xd0dbec; 3]
  })
}

test "lines that share a pixel are told apart" with scenarios {
  with_tool(() => {
    expect_counts(
      [
        Counts { formula: "y = x + 0.03 and y = x + 0.06" },
        Counts { formula: "0.04 <= x <= 0.03" },
        Counts { formula: "x <= 0.06 or x >= 0.03", shaded: 10_000 },
        Counts { formula: "x>=0 and y>=0 and x+y<=0", on_curve: 4 },
      ],
      "--size 100",
    )
  })
}

// ---- Overflow ----

test "a formula that overflows everywhere is inked over the others, and the run succeeds"
    with scenarios {
  with_tool(() => {
    expect_counts(
      [
        Counts { formula: "y=x", on_curve: 298 },
        Counts { formula: "y = 10^99999 x", overflowed: 10_000 },
      ],
      "--size 100",
    )

    colors = colors_in("figure.png")
    expect colors.has(color.Hue.red.color) and not colors.has(color.Hue.blue.color)
  })
}

test "a pixel is only overflowed if the other comparisons don't decide it" with scenarios {
  with_tool(() => {
    expect_counts(
      [
        Counts { formula: "y = 10^99999 x and x > 4", overflowed: 1000 },
        Counts { formula: "x <= 4 or y < 10^99999 x", shaded: 9000, overflowed: 1000 },
      ],
      "--size 100",
    )
  })
}

// ---- Dots ----

// Sketches the square of pixels around one of them. Blue ink is #, and a trace of it is +.
fn blue_around(figure: Sheet, x: Int, y: Int) -> Text {
  figure.within(Rectangle { left: x - 4, top: y - 4, width: 9, height: 9 })
    .map(pixel => if pixel == color.Hue.blue.color {
      "#"
    } else if is_bluish(pixel) {
      "+"
    } else {
      "."
    })
    .chunks(9)
    .map(row => row.join(""))
    .join("\n")
}

const dot_on_one_pixel = """
  .........
  ...+++...
  ..+###+..
  .+#####+.
  .+#####+.
  .+#####+.
  ..+###+..
  ...+++...
  .........
  """

// Each of the figure's pixels that has exactly the first formula's color.
fn blue_pixels(arguments: Str) -> List<(Int, Int)> {
  expect eqplot("{arguments} --size 200").exit_code == 0
  var found = List<(Int, Int)>()
  for y, row in saved_rows() {
    for x, pixel in row {
      if pixel == color.Hue.blue.color { found.push((x, y)) }
    }
  }

  found
}

test "an isolated point in the plot's corner is a whole dot" with scenarios {
  with_tool(() => {
    expect_counts([Counts { formula: "x^2+y^2=0", on_curve: 1 }], "--x-range 0..4 --y-range 0..4")
    expect blue_around(saved_sheet(800, "0..4", "0..4"), 0, 799) == dot_on_one_pixel
  })
}

test "an isolated point on the plot's edge is a whole dot" with scenarios {
  with_tool(() => {
    expect_counts(
      [Counts { formula: "y^2 = x^2(x - 1)", on_curve: 254 }],
      "--x-range 0..3 --size 200",
    )

    // The origin is on the line between two rows.
    expect blue_around(saved_sheet(200, x: "0..3"), 0, 100) == """
      ...+++...
      ..+###+..
      .+#####+.
      .+#####+.
      .+#####+.
      .+#####+.
      ..+###+..
      ...+++...
      .........
      """
  })
}

test "a curve that only grazes the view is a whole dot" with scenarios {
  with_tool(() => {
    expect_counts([Counts { formula: "x+y=10", on_curve: 1 }])
    expect blue_around(saved_sheet(800), 799, 0) == dot_on_one_pixel
  })
}

test "a dot may be larger than the whole picture" with scenarios {
  with_tool(() => {
    expect_counts(
      [Counts { formula: "x^2+y^2=0", on_curve: 1 }],
      "--x-range 0..4 --y-range 0..4 --size 10 --pen 255",
    )

    // Nothing is left of the paper or the lines, but the text is there.
    colors = colors_in("figure.png")
    expect colors.has_all(Set.of([Int(color.Hue.blue.color), 0x282828]))
    expect colors.all(shade => shade >> 16 <= 0x28)
  })
}

test "two curves have dots where they cross" with scenarios {
  with_tool(() => {
    expect_counts(
      [
        Counts { formula: "y=x^2", on_curve: 150 },
        Counts { formula: "y=x+2", on_curve: 240 },
        Counts { formula: "y=x^2 and y=x+2", on_curve: 8 },
      ],
      "--size 100",
    )
    figure = saved_sheet(100)
    expect [figure.at(37, 40), figure.at(72, 10)] == [Int(color.Hue.green.color); 2]
  })
}

test "later curves don't bury an isolated point" with scenarios {
  with_tool(() => {
    dot = blue_pixels("'x=1 and y=1'")
    expect dot.size == 32 and blue_pixels("'x=1 and y=1' x=1 y=1") == dot

    // The rest of this curve is from x = 1 on.
    near_origin = "--x-range -0.9..0.9 --y-range -0.9..0.9"
    point = blue_pixels("'y^2=x^2(x-1)' {near_origin}")
    expect point.size == 32 and blue_pixels("'y^2=x^2(x-1)' xy=0 {near_origin}") == point

    expect_counts([
      Counts { formula: "x=1 and y=1", on_curve: 4 },
      Counts { formula: "x=1", on_curve: 1600 },
      Counts { formula: "y=1", on_curve: 1600 },
    ])
  })
}

// ---- The numbers of the axes ----

// Says whether the picture has any text to the left of its plot, and any below it.
fn has_numbers(sheet: Sheet) -> (Bool, Bool) {
  (whole, bottom) = (sheet.whole, sheet.plot.bottom())
  left = Rectangle { ..whole, width: -whole.left - 6, height: bottom - whole.top }
  below = Rectangle { ..whole, top: bottom + 9, height: whole.bottom() - (bottom + 9) }
  (sheet.within(left).has(0x282828), sheet.within(below).has(0x282828))
}

// Lists the middle of each place where a figure of size 800 has this text, as on blank paper.
fn places_of(text: Str, figure: Sheet) -> List<(Int, Int)> {
  lettering = font.Font.new(12)
  width = lettering.width_of(text)
  wanted = List.filled_by(2 * lettering.middle, y => {
    var row = List.filled(width, color.white)
    lettering.draw(text, 0x282828, y, edit row)
    row.map(pixel => Int(pixel))
  })

  var found = List<(Int, Int)>()
  for top in figure.whole.top..figure.whole.bottom() - wanted.size {
    for left in figure.whole.left..figure.whole.right() - width {
      cell = Rectangle { left, top, width, height: wanted.size }
      if not wanted.size.any_below(y => figure.row_of(cell, top + y) != wanted[y]) {
        found.push((left + width / 2, top + lettering.middle))
      }
    }
  }

  found
}

test "each axis of a small figure has a number, in both pictures" with scenarios {
  with_tool(() => {
    expect_counts(
      [Counts { formula: "y=1.5+x/20", on_curve: 238 }],
      "--size 200 --y-range 1.1..1.9",
    )
    for name in ["figure.png", "proof.png"] {
      expect has_numbers(saved_sheet(200, y: "1.1..1.9", name: name)) == (true, true)
    }

    expect eqplot("x^2=2 --x-range 1.414211..1.414219 --size 300").exit_code == 0
    for name in ["figure.png", "proof.png"] {
      expect has_numbers(saved_sheet(300, x: "1.414211..1.414219", name: name)) == (true, true)
    }
  })
}

test "numbers on the axes change neither the counts nor the proof copy" with scenarios {
  (formula, options, on_curve, shaded, has_axis) = each(
    ("(x-2.5)^2+(y-2.5)^2<=4", "", 1284, 79_740, true),
    (
      "x>=0 and y>=0 and x+2y<=8 and 3x+y<=9",
      "--x-range -1..9 --y-range -1..9 --size 300",
      424,
      7575,
      true,
    ),
    ("x=2", "--y-range 1..6 --size 400", 400, 0, true),
    ("y=x", "--x-range 1..5 --y-range 1..5 --size 200", 598, 0, false),
    ("xy=1", "--x-range 0..4 --y-range 0..4 --size 200", 380, 0, true),
  )

  counts = [Counts { formula, on_curve, shaded }]
  with_tool(() => {
    expect_counts(counts, "{options} -o a.png --proof b.png")
    for (before, after) in [("", "--numbers-on-axes"), ("--numbers-on-axes", "")] {
      expect_counts(counts, "{options} {after}", before)
      expect read_file_bytes("proof.png") == read_file_bytes("b.png")
      expect (read_file_bytes("figure.png") != read_file_bytes("a.png")) == has_axis
    }
  })
}

// At this size, the default view has -5, 0 and 5 along its axes.
test "a number's patch blanks no part of a region or a curve" with scenarios {
  with_tool(() => {
    expect eqplot("y<9 --size 150 --numbers-on-axes").exit_code == 0
    expect not saved_sheet(150).plot_pixels().has(0xffffff)

    // These go through the middle of the 0.
    expect eqplot("x=-0.7 y=-1.1 --pen 1 --size 150 --numbers-on-axes").exit_code == 0
    figure = saved_sheet(150)
    for at in 0..150 {
      expect figure.at(64, at) != 0xffffff and figure.at(at, 91) != 0xffffff
    }
  })
}

test "a tick doesn't strike the lowest y number" with scenarios {
  (x, y, lowest) =
    each(("-3.3..3.3", "100000..500000", "100000"), ("-3..3", "-500000..-100000", "-500000"))

  with_tool(() => {
    expect_counts(
      [Counts { formula: "x=1", on_curve: 800 }],
      "--numbers-on-axes --x-range {x} --y-range {y}",
    )
    expect places_of(lowest, saved_sheet(800, x, y)).map(place => place.1) == [790]
  })
}

test "a number moves aside from the curve at its own intercept" with scenarios {
  with_tool(() => {
    expect_counts(
      [
        Counts { formula: "y=4", on_curve: 1600 },
        Counts { formula: "y=-4", on_curve: 1600 },
        Counts { formula: "x=1", on_curve: 1600 },
        Counts { formula: "x^2+y^2=9", on_curve: 1932 },
      ],
      "--numbers-on-axes",
    )

    // Each digit is there four times, on both sides of both axes.
    figure = saved_sheet(800)
    for digit in ["1", "3", "4"] { expect places_of(digit, figure).size == 4 }

    // A curve would be faded where it went behind a patch.
    colors = colors_in("figure.png")
    for hue in color.Hue.all[..4] {
      expect not colors.has(Int(color.overprint(hue.color, color.white)))
    }
  })
}

test "no number moves if a formula inks the whole plot" with scenarios {
  with_tool(() => {
    expect eqplot("0=1 --numbers-on-axes --size 200").exit_code == 0
    blank = saved_rows()
    expect_counts(
      [Counts { formula: "y = 10^99999 x", overflowed: 40_000 }],
      "--numbers-on-axes --size 200",
    )
    shown = saved_rows()
    for y, row in blank {
      for x, pixel in row {
        expect (pixel == 0x282828) == (shown[y][x] is 0x282828 | 0x123367)
      }
    }
  })
}
