import ./fixtures { fitted }

fn plot_size(x: Str, y: Str, size: PixelCount) -> (Int, Int) {
  area = fitted(x, y, size)
  (area.x.pixels, area.y.pixels)
}

test "both axes get the same scale, unless that makes a sliver" {
  expect plot_size("-2..2", "0.5..2.5", 800) == (800, 400)
  expect plot_size("0..1", "0..3", 100) == (34, 100)
  expect plot_size("0..1", "0..1e9", 800) == (200, 800)
  expect plot_size("0..1", "0..1e9", 1) == (1, 1)
}

test "y runs downward from its greatest value" {
  area = fitted("1..2", "3..4", 10)
  expect [area.x.start, area.x.end, area.y.start, area.y.end]
    == [ratio.whole(1), ratio.whole(2), ratio.whole(4), ratio.whole(3)]
}

test "an empty, backward or unclear span is refused" {
  expect Span.read(each("", "1", "1..", "..1", "1..1.0", "2..1", "0...5", "1..2..3", "a..b"))
    is none
}
