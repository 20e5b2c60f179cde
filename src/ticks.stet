// Chooses round numbers to mark along an axis, and finds their pixels exactly.
import big { Integer }
import ./ratio { Ratio }
import ./view { Axis }

pub data Tick { pixel: Int, label: Text, is_zero: Bool }

// `gap_for` says how many pixels apart a label needs the ticks to be.
pub fn choose(axis: Axis, gap_for: fn(Str) -> Int) -> List<Tick> {
  claim not result.is_empty()

  stepped = evenly_spaced(axis, gap_for)
  if stepped.size >= 2 { return stepped }

  // It takes two numbers to show the scale, but one is better than none.
  outer = near_ends(axis, gap_for)
  if outer.size >= 2 or stepped.is_empty() { outer } else { stepped }
}

// Steps by 1, 2 or 5 times a power of ten. The step is the least that leaves room for the labels.
fn evenly_spaced(axis: Axis, gap_for: fn(Str) -> Int) -> List<Tick> {
  (low, high) = bounds_of(axis)
  per_pixel = high.minus(low).over(ratio.whole(axis.pixels))
  var exponent = order_of(per_pixel)
  loop {
    for digit in [1, 2, 5] {
      step = ratio.whole(digit).times(ratio.power_of_ten(exponent))
      gap = step.over(per_pixel)
      if gap.is_below(ratio.whole(gap_for("0"))) { continue }

      multiples = integers_between(low.over(step), high.over(step))
      marked = ticks_at(axis, multiples.map(n => n.mul_int(digit)), exponent)
      if marked.all(tick => not gap.is_below(ratio.whole(gap_for(tick.label)))) { return marked }
    }

    exponent += 1
  }
}

// Marks 0 if it's in view, and a number within a tenth of the axis from each end if there's room.
// Without 0, the lower of those is marked in any case.
fn near_ends(axis: Axis, gap_for: fn(Str) -> Int) -> List<Tick> {
  (low, high) = bounds_of(axis)
  exponent = order_of(high.minus(low)) - 1
  step = ratio.power_of_ten(exponent)
  multiples = integers_between(low.over(step), high.over(step))
  numbers = multiples.filter(n => n == multiples[0] or n.is_zero() or n == multiples.last())
  marked = ticks_at(axis, numbers, exponent)
  kept = marked[numbers.find_where(n => n.is_zero()) else 0]
  marked.filter(tick => {
    tick == kept or 2 * (tick.pixel - kept.pixel).abs() >= gap_for(tick.label) + gap_for(kept.label)
  })
}

fn bounds_of(axis: Axis) -> (Ratio, Ratio) {
  if axis.start.is_below(axis.end) { (axis.start, axis.end) } else { (axis.end, axis.start) }
}

// Returns the exponent of the greatest power of ten that's at most `length`.
fn order_of(length: Ratio) -> Int {
  exponent = length.numerator.decimal().size - length.denominator.decimal().size
  if length.is_below(ratio.power_of_ten(exponent)) { exponent - 1 } else { exponent }
}

// Marks each number times 10^exponent.
fn ticks_at(axis: Axis, numbers: [Integer], exponent: Int) -> List<Tick> {
  (labels, unit) = (write_all(numbers, exponent), ratio.power_of_ten(exponent))
  List.filled_by(numbers.size, i => Tick {
    pixel: pixel_of(axis, ratio.of_integer(numbers[i]).times(unit)),
    label: labels[i],
    is_zero: numbers[i].is_zero(),
  })
}

fn integers_between(low: Ratio, high: Ratio) -> List<Integer> {
  first = low.ceiling()
  span = high.floor().sub(first).to_int() else panic("a step is a fair part of the axis")
  List.filled_by(span + 1, i => first.add_int(i))
}

// A value between two pixels is given the later one, if there is one.
fn pixel_of(axis: Axis, value: Ratio) -> Int {
  share = value.minus(axis.start).over(axis.end.minus(axis.start))
  pixel = share.times(ratio.whole(axis.pixels)).floor().to_int() else panic("the value is in view")
  min(pixel, axis.pixels - 1)
}

// Writes each number times 10^exponent. They all get an `e` if that saves much room.
fn write_all(numbers: [Integer], exponent: Int) -> List<Text> {
  plain = numbers.map(n => decimal(n, exponent))
  short = numbers.map(n => scientific(n, exponent))
  longest_short = short.map(label => label.size).max() else return []
  if plain.any(label => label.size > longest_short + 2) { short } else { plain }
}

fn decimal(n: Integer, exponent: Int) -> Text {
  if n.is_zero() { return "0" }
  if exponent >= 0 { return "{n}{"0".repeat(exponent)}" }

  digits = n.magnitude.decimal().pad_start(1 - exponent, '0')
  point = digits.size + exponent
  "{if n.negative { "-" } else { "" }}{digits[..point]}.{digits[point..]}".without_trailing_zeros()
}

fn scientific(n: Integer, exponent: Int) -> Text {
  if n.is_zero() { return "0" }
  places = n.magnitude.decimal().size - 1
  "{decimal(n, -places)}e{exponent + places}"
}
