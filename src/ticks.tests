import ./model

fn axis(start: Str, end: Str, pixels: view.PixelCount) -> Axis {
  Axis { start: model.number(start), end: model.number(end), pixels }
}

fn listed(along: Axis, gap_for: fn(Str) -> Int) -> Text {
  choose(along, gap_for).map(tick => "{tick.label}@{tick.pixel}").join(" ")
}

test "ticks are round numbers, as close as there's room for" {
  expect listed(axis("-1", "1", 200), _ => 50) == "-1@0 -0.5@50 0@100 0.5@150 1@199"
  expect listed(axis("-1", "1", 200), _ => 51) == "-1@0 0@100 1@199"
  expect listed(axis("45", "-5", 100), _ => 30) == "0@90 20@50 40@10"
}

test "if even steps give only one number or none, the ends are marked" {
  expect listed(axis("0.9", "-0.9", 200), _ => 60) == "-0.9@199 0@100 0.9@0"
  expect listed(axis("-0.13", "0.97", 110), _ => 60) == "0@13 0.9@103"
  expect listed(axis("1.101", "1.119", 180), _ => 150) == "1.101@0 1.119@179"
}

test "with no room for two numbers, there's the round one, or else one near the low end" {
  expect listed(axis("1.1", "2.1", 10), _ => 10) == "2@9"
  expect listed(axis("1.1", "1.2", 10), _ => 50) == "1.1@0"
  expect listed(axis("1.9", "1.1", 50), _ => 50) == "1.1@49"
}

test "long labels are spread out" {
  expect listed(axis("1.0001", "1.0005", 200), label => 10 * label.size) == "1.0002@50 1.0004@150"
}

test "very large and very small numbers are written with an e" {
  expect listed(axis("0", "3e30", 60), _ => 20) == "0@0 1e30@20 2e30@40 3e30@59"
  expect listed(axis("-1.5e-9", "-0.5e-9", 40), _ => 20) == "-1.5e-9@0 -1e-9@20 -5e-10@39"
}

type Length = i32 where it != 0

test "each label's value is in its tick's pixel" (
  start: i32,
  length: Length,
  exponent: i8,
  pixels: view.PixelCount,
) {
  along = axis("{start}e{exponent}", "{Int(start) + length}e{exponent}", pixels)
  ticks = choose(along, _ => pixels / 10 + 1)
  expect not ticks.is_empty()
  for tick in ticks {
    value = model.number(tick.label)
    expect 0 <= tick.pixel < pixels
    (near, far) = (model.along(along, tick.pixel, 1), model.along(along, tick.pixel + 1, 1))
    expect value.minus(near).sign() * value.minus(far).sign() <= 0
  }
}
