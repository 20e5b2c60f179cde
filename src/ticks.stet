// Chooses round numbers to mark along an axis, and finds their pixels exactly.
import big { Integer }
import ./ratio { Ratio }
import ./view { Axis }

pub data Tick { pixel: Int, label: Text }

// Steps by 1, 2 or 5 times a power of ten. `gap_for` says how many pixels apart a label needs the
// ticks to be, and the step is the least that leaves that room.
pub fn choose(axis: Axis, gap_for: fn(Str) -> Int) -> List<Tick> {
  (low, high) = if axis.start.is_below(axis.end) {
    (axis.start, axis.end)
  } else {
    (axis.end, axis.start)
  }

  per_pixel = high.minus(low).over(ratio.whole(axis.pixels))

  // This power of ten is less than a pixel.
  var exponent = per_pixel.numerator.decimal().size - per_pixel.denominator.decimal().size - 1
  loop {
    for digit in [1, 2, 5] {
      step = ratio.whole(digit).times(ratio.power_of_ten(exponent))
      gap = step.over(per_pixel)
      if gap.is_below(ratio.whole(gap_for("0"))) { continue }

      multiples = integers_between(low.over(step), high.over(step))
      labels = write_all(multiples.map(n => n.mul_int(digit)), exponent)
      if labels.any(label => gap.is_below(ratio.whole(gap_for(label)))) { continue }

      return List.filled_by(labels.size, i => Tick {
        pixel: pixel_of(axis, ratio.of_integer(multiples[i]).times(step)),
        label: labels[i],
      })
    }

    exponent += 1
  }
}

fn integers_between(low: Ratio, high: Ratio) -> List<Integer> {
  first = low.ceiling()
  span = high.floor().sub(first).to_int() else panic("there's at most one tick for each pixel")
  List.filled_by(span + 1, i => first.add_int(i))
}

// A value between two pixels is given the later one, if there is one.
fn pixel_of(axis: Axis, value: Ratio) -> Int {
  share = value.minus(axis.start).over(axis.end.minus(axis.start))
  pixel = share.times(ratio.whole(axis.pixels)).floor().to_int() else panic("the value is in view")
  min(pixel, axis.pixels - 1)
}

// Writes each number times 10^exponent. They all get an `e` if that saves much room.
fn write_all(numbers: [Integer], exponent: Int) -> List<Text> {
  plain = numbers.map(n => decimal(n, exponent))
  short = numbers.map(n => scientific(n, exponent))
  longest_short = short.map(label => label.size).max() else return []
  if plain.any(label => label.size > longest_short + 2) { short } else { plain }
}

fn decimal(n: Integer, exponent: Int) -> Text {
  if n.is_zero() { return "0" }
  if exponent >= 0 { return "{n}{"0".repeat(exponent)}" }

  digits = n.magnitude.decimal().pad_start(1 - exponent, '0')
  point = digits.size + exponent
  "{if n.negative { "-" } else { "" }}{digits[..point]}.{digits[point..]}".without_trailing_zeros()
}

fn scientific(n: Integer, exponent: Int) -> Text {
  if n.is_zero() { return "0" }
  places = n.magnitude.decimal().size - 1
  "{decimal(n, -places)}e{exponent + places}"
}
