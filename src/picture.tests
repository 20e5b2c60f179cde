import ./fixtures { Sheet, figure_sheet }
import ./formula { Relation }
import ./layout
import ./model
import ./png_reader
import ./rectangle { Rectangle }
import ./subdivide { Mark, Run }
import ./view

const side = 3

// Each axis has a grid line, so this plot has a row and a column to spare for them, after the rest.
fn small_frame() -> Frame {
  falling = model.square_view("1", "2", side + 1).y
  layout.frame_for(view.View { x: falling, y: falling })
}

fn run_at(x: Int, mark: Mark, relation: Relation) -> Run {
  Run { start: u16(x), end: u16(x + 1), mark, is_strict: mark != :inside and relation.is_strict() }
}

// `marks` has the first pixels of the picture, row by row.
fn layer_of(relation: Relation, marks: [Mark?]) -> Layer {
  var rows = List.filled(side + 1, List<Run>())
  for at, marked in marks.first_items(side * side) {
    if marked is some(mark) { rows[at / side].push(run_at(at % side, mark, relation)) }
  }

  Layer { rows }
}

const marked_part = Rectangle { left: 0, top: 0, width: side, height: side }

fn figure_pixels(layers: [Layer], pen_width: pen.Width) -> List<Int> {
  figure_sheet(layers, small_frame(), pen_width).within(marked_part)
}

fn proof_pixels(layers: [Layer], frame: Frame = small_frame()) -> List<Int> {
  Sheet(png_reader.decode(proof_copy(layers, frame)), frame).within(marked_part)
}

const one_of_each: List<Mark?> = [none, :inside, :boundary, :unsettled, :overflow]

test "the figure shades what's inside, and inks all else that's marked" {
  expect figure_pixels([layer_of(:at_most, one_of_each)], 1)[..5]
    == [0xffffff, 0xd0dbec, 0x1a4fa3, 0x1a4fa3, 0x1a4fa3]
  expect figure_pixels([layer_of(:less, one_of_each)], 1)[..5]
    == [0xffffff, 0xd0dbec, 0x819ecc, 0x819ecc, 0x819ecc]
}

test "one formula has both inks, and a wide pen never pales a full pixel" {
  (pale, full) = (0x819ecc, 0x1a4fa3)
  var layer = layer_of(:less, [:boundary])
  layer.rows[0].extend([run_at(1, :boundary, :at_most), run_at(2, :boundary, :less)])
  expect figure_pixels([layer], 1)[..3] == [pale, full, pale]
  expect figure_pixels([layer], each(2, 3, 9))[1] == full
}

test "a pale dot goes over its own formula's full curve" {
  var layer = Layer { rows: List.filled(12, []) }
  layer.rows[2].push(Run { start: 0, end: 12, mark: :boundary })
  layer.rows[6].push(run_at(6, :boundary, :less))
  expect figure_sheet([layer], first_quadrant(12, 12), 3).at(6, 2) == 0x819ecc
}

test "regions overlap, and a later one doesn't cover a curve" {
  layers = [
    layer_of(:at_most, [:inside, :boundary, none]),
    layer_of(:at_most, [:inside, :inside, :inside]),
  ]
  expect figure_pixels(layers, 1)[..3] == [0xc5b5c1, 0x1a4fa3, 0xf2d3d1]
}

test "the proof copy tells the marks apart" {
  expect proof_pixels([layer_of(:less, one_of_each[..3])])[..3] == [0xffffff, 0xe8e8e8, 0x303030]
  expect proof_pixels([layer_of(:less, one_of_each)])[2..6]
    == [0x303030, 0xe00000, 0x9000d0, 0xffe97a]
}

test "a curve shows in the proof copy where many regions overlap" {
  regions = List.filled(16, layer_of(:at_most, [:inside, :inside]))
  expect proof_pixels(regions + [layer_of(:equal, [:boundary])])[..3]
    == [0x303030, 0xe8e8e8, 0xffffff]
}

type Drawn = List<(Relation, List<Mark?>)> where it.size <= 8

test "no mark is lost, whatever is drawn with it" (drawn: Drawn, pen_width: pen.Width) {
  layers = drawn.map(((relation, marks)) => layer_of(relation, marks))
  blank = figure_pixels([], pen_width)
  shown = figure_pixels(layers, pen_width)
  in_proof = proof_pixels(layers)
  for at in 0..side * side {
    marks = drawn.filter_map(((_, all)) => all.get(at) else none)
    if not marks.is_empty() { expect shown[at] != blank[at] }
    expect (in_proof[at] is 0xe00000 | 0x9000d0)
      == marks.any(mark => mark is :unsettled | :overflow)
  }
}

test "a pixel is only shaded if it's inside a region, and only black if it's on a curve" (
  drawn: Drawn,
) {
  layers = drawn.map(((relation, marks)) => layer_of(relation, marks))
  blank = figure_pixels([], 1)
  shown = figure_pixels(layers, 1)
  in_proof = proof_pixels(layers)

  // The highlighter is wider than this plot.
  is_highlighted = layers.any(layer => layer.count(:unsettled) + layer.count(:overflow) > 0)
  for at in 0..side * side {
    marks = drawn.filter_map(((_, all)) => all.get(at) else none)
    if marks.is_empty() { expect shown[at] == blank[at] }
    if marks.any(mark => mark is :unsettled | :overflow) { continue }

    expect (in_proof[at] == 0x303030) == marks.has(:boundary)
    if marks.has(:boundary) { continue }

    expect (in_proof[at] == 0xffe97a) == is_highlighted
    if not is_highlighted { expect (in_proof[at] != blank[at]) == marks.has(:inside) }
  }
}

type Copies = Int where 1 <= it <= 30

test "the proof copy has the colors that README.md gives, however many formulas overlap" (
  drawn: Drawn,
  copies: Copies,
) {
  layers = drawn.flat_map(((relation, marks)) => List.filled(copies, layer_of(relation, marks)))
  is_highlighted = layers.any(layer => layer.count(:unsettled) + layer.count(:overflow) > 0)

  // The axes cross in the middle of this plot.
  frame = layout.frame_for(model.square_view("-1", "1", side))
  shown = proof_pixels(layers, frame)
  for at in 0..side * side {
    marks = drawn.filter_map(((_, all)) => all.get(at) else none)
    (blank, shaded) = if at % side == 1 or at / side == 1 {
      (0x686868, 0x5e5e5e)
    } else {
      (0xffffff, 0xe8e8e8)
    }

    expect shown[at]
      == if marks.has(:unsettled) {
        0xe00000
      } else if marks.has(:overflow) {
        0x9000d0
      } else if marks.has(:boundary) {
        0x303030
      } else if is_highlighted {
        0xffe97a
      } else if marks.has(:inside) {
        shaded
      } else {
        blank
      }
  }
}

test "an isolated point is drawn as a dot, unless the pen is the thinnest" {
  point = layer_of(:equal, [none, none, none, none, :unsettled])
  expect figure_pixels([point], 2).count(pixel => pixel == 0x1a4fa3) == 9
  expect figure_pixels([point], 1).count(pixel => pixel != 0xffffff) == 1
}

test "each formula has its own ink and its own dots, and only a strict edge is pale" {
  (index, relation) = (each(0..8), each(Relation.all))
  point = layer_of(relation, [none, none, none, none, :boundary])
  layers = List.filled(index, layer_of(:equal, [])) + [point]
  hue = color.Hue.all[index % 6].color
  ink = if relation is :less | :greater {
    color.mix(white, hue, inking.strict_edge_opacity)
  } else {
    hue
  }

  expect figure_pixels(layers, 2) == List.filled(side * side, Int(ink))
}

type Across = Int where 1 <= it <= 12

// Those that fit in 2 by 2 pixels are dots. `hole` is a dot with shading around it.
table Shape | width: Int | height: Int {
  point     | 1          | 1
  wide      | 2          | 1
  tall      | 1          | 2
  square    | 2          | 2
  hole      | 1          | 1
  level     | 3          | 1
  upright   | 2          | 3
}

// One formula's ink, which is cut off where it leaves the plot.
data Blot { shape: Shape, x: u8, y: u8, relation: Relation, mark: Mark } where mark != :inside

fn Blot.pixels(self, plot: Rectangle) -> List<(Int, Int)> {
  (left, top) = (Int(@x) % plot.width, Int(@y) % plot.height)
  List
    .filled_by(@shape.width * @shape.height, i => (left + i % @shape.width, top + i / @shape.width))
    .filter(((x, y)) => x < plot.width and y < plot.height)
}

fn Blot.layer(self, plot: Rectangle) -> Layer {
  inked = @pixels(plot)
  var rows = List.filled(plot.height, List<Run>())
  for y in 0..plot.height {
    for x in 0..plot.width {
      mark: Mark = if inked.has((x, y)) {
        @mark
      } else if @shape == :hole {
        :inside
      } else {
        continue
      }

      rows[y].push(run_at(x, mark, @relation))
    }
  }

  Layer { rows }
}

fn Blot.ink(self, index: Int) -> Color {
  hue = color.Hue.all[index].color
  if @relation is :less | :greater {
    color.mix(white, hue, inking.strict_edge_opacity)
  } else {
    hue
  }
}

fn is_dot(pixels: [(Int, Int)]) -> Bool {
  pixels.all(((u, v)) => u - pixels[0].0 < 2 and v - pixels[0].1 < 2)
}

// How much of a pixel is covered by round stamps of this width on each of `centers`.
fn stamped(centers: [(Int, Int)], width: Int, x: Int, y: Int) -> u8 {
  nearest = centers.map(((u, v)) => (u - x).pow(2) + (v - y).pow(2)).min() else return 0
  u8((255.0 * (F64(width + 1) / 2.0 - F64(nearest).sqrt())).to_int_clamped(0, 255))
}

// Works out each pixel of the whole picture by itself, margins and all.
fn expect_plain_figure(blots: [Blot], frame: Frame, pen_width: pen.Width) {
  plot = frame.plot
  inked = blots.map(blot => blot.pixels(plot))
  shown = figure_sheet(blots.map(blot => blot.layer(plot)), frame, pen_width)

  var row = List.filled(frame.picture.width, white)
  for y in frame.picture.top..frame.picture.bottom() {
    frame.paint_background(y, edit row)
    for column, edit pixel in row {
      x = frame.picture.left + column
      is_in_plot = 0 <= x < plot.width and 0 <= y < plot.height
      for at, blot in blots {
        if is_in_plot and blot.shape == :hole and not inked[at].has((x, y)) {
          pixel = color.filter(pixel, color.mix(white, color.Hue.all[at].color, shade_opacity))
        }
      }

      for at, pixels in inked {
        if is_in_plot {
          pixel = color.mix(pixel, blots[at].ink(at), stamped(pixels, pen_width, x, y))
        }
      }

      for at, pixels in inked {
        if is_dot(pixels) {
          pixel = color.mix(pixel, blots[at].ink(at), stamped(pixels, 5 * pen_width - 4, x, y))
        }
      }
    }

    frame.paint_text(y, edit row)
    expect shown.row_of(frame.picture, y) == row.map(pixel => Int(pixel))
  }
}

// The axes and their numbers are at this plot's left and bottom edges.
fn first_quadrant(width: Across, height: Across) -> Frame {
  layout.frame_for(view.View {
    x: model.square_view("0", "4", width).x,
    y: model.square_view("0", "4", height).y,
  })
}

type Blots = List<Blot> where it.size <= 4

test "dots are whole and lie under the text, while curves and shading stop at the plot's edge" (
  blots: Blots,
  width: Across,
  height: Across,
  pen_width: pen.Width,
) {
  expect_plain_figure(blots, first_quadrant(width, height), pen_width)
}

test "no curve hides any part of a dot, whatever the order of the formulas" (
  blots: Blots,
  width: Across,
  height: Across,
  pen_width: pen.Width,
) {
  frame = first_quadrant(width, height)
  plot = frame.plot
  dots = blots.map(blot => blot.pixels(plot)).filter(pixels => is_dot(pixels))
  no_curve = Layer { rows: List.filled(height, []) }
  only_dots = blots.map(blot => if is_dot(blot.pixels(plot)) { blot.layer(plot) } else { no_curve })
  alone = figure_sheet(only_dots, frame, pen_width)
  shown = figure_sheet(blots.map(blot => blot.layer(plot)), frame, pen_width)
  for y in frame.picture.top..frame.picture.bottom() {
    for x in frame.picture.left..frame.picture.right() {
      if dots.any(dot => stamped(dot, 5 * pen_width - 4, x, y) == 255) {
        expect shown.at(x, y) == alone.at(x, y)
      }
    }
  }
}

test "ink is drawn the same way in the middle, on each edge and in each corner" {
  (x, y) = (each(0, 5, 11), each(0, 4, 8))
  blot = Blot {
    shape: each(:square, :hole, :level),
    x: u8(x),
    y: u8(y),
    relation: :at_most,
    mark: :boundary,
  }

  expect_plain_figure([blot], first_quadrant(12, 9), each(1, 2, 7))
}

// The 0 is inside this plot, and the other numbers are across its border.
fn numbered_frame() -> Frame {
  layout.frame_for(model.square_view("-1", "1", 100), numbers_on_axes: true)
}

fn all_over(mark: Mark, relation: Relation) -> Layer {
  Layer { rows: List.filled(100, [Run { ..run_at(0, mark, relation), end: 100 }]) }
}

// How much more red, green and blue `a` has than `b`.
fn excess(a: Int, b: Int) -> List<Int> {
  [16, 8, 0].map(shift => ((a >> shift) & 0xff) - ((b >> shift) & 0xff))
}

test "every ink shows all through a number, at least as plainly as the grid does on paper" {
  (index, relation) = (each(0..6), each(Relation.less, Relation.equal))
  layers =
    List.filled(index, Layer { rows: List.filled(100, []) }) + [all_over(:boundary, relation)]
  blank = figure_sheet([], numbered_frame(), 1).plot_pixels()
  for at, pixel in figure_sheet(layers, numbered_frame(), 1).plot_pixels() {
    expect excess(pixel, blank[at]).any(difference => difference.abs() >= 0xff - 0xec)
  }
}

test "a number is darker than its patch on any ink, and under any number of regions" {
  layers = List.filled(each(1, 2, 3, 4, 5, 6, 16, 40), all_over(each(:inside, :overflow), :equal))
  blank = figure_sheet([], numbered_frame(), 1).plot_pixels()
  shown = figure_sheet(layers, numbered_frame(), 1).plot_pixels()

  // This is the hole in the 0.
  ground = shown[100 * 66 + 39]
  expect blank.has(0x282828) and ground != 0xffffff
  for at, pixel in shown {
    if blank[at] == 0x282828 {
      expect excess(ground, pixel).all(difference => difference >= 90)
    }
  }
}

test "a dot is whole under a number that has nowhere to go" {
  blot = Blot {
    shape: :point,
    x: each(34, 36, 39),
    y: each(59, 61, 66),
    relation: :equal,
    mark: :unsettled,
  }

  // This runs along the foot of the numbers' patches, well below the dot.
  var line = Layer { rows: List.filled(100, []) }
  line.rows[73].push(Run { start: 0, end: 100, mark: :boundary })

  plot = numbered_frame().plot
  blank = figure_sheet([line], numbered_frame(), 2).plot_pixels()
  for at, pixel in figure_sheet([line, blot.layer(plot)], numbered_frame(), 2).plot_pixels() {
    expect (pixel != blank[at]) == (stamped(blot.pixels(plot), 6, at % 100, at / 100) > 0)
  }
}
