fn span(text: Str) -> Span { Span.read(text) else panic("{text} isn't a span") }

fn pixels(x: Str, y: Str, size: PixelCount) -> (Int, Int) {
  area = fit(span(x), span(y), size)
  (area.x.pixels, area.y.pixels)
}

test "both axes get the same scale, unless that makes a sliver" {
  expect pixels("-2..2", "0.5..2.5", 800) == (800, 400)
  expect pixels("0..1", "0..3", 100) == (34, 100)
  expect pixels("0..1", "0..1e9", 800) == (200, 800)
  expect pixels("0..1", "0..1e9", 1) == (1, 1)
}

test "y runs downward from its greatest value" {
  area = fit(span("1..2"), span("3..4"), 10)
  expect [area.x.start, area.x.end, area.y.start, area.y.end]
    == [ratio.whole(1), ratio.whole(2), ratio.whole(4), ratio.whole(3)]
}

test "an empty, backward or unclear span is refused" {
  expect Span.read(each("", "1", "1..", "..1", "1..1.0", "2..1", "0...5", "1..2..3", "a..b"))
    is none
}
