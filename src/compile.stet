// Turns a formula into a tape, whose u and v count grid units from the view's top left corner.
//
// Denominators are cleared exactly, so the tape works in integers. Its value is the formula's
// `left - right` times some positive number, and only its sign means anything.
import big { Integer }
import ./formula { Expr, Formula }
import ./interval
import ./ratio { Ratio }
import ./tape { Slot, Step, Tape }
import ./view { Axis, View }

pub type DivisionByZero {}
type Overflow {}

pub fn compile(source: Formula, area: View) -> Tape {
  build_tape(source, area) catch Overflow {} {
    Tape { steps: [:overflow], value: 0, slope_u: 0, slope_v: 0 }
  }
}

fn build_tape(source: Formula, area: View) -> Tape {
  var builder = Builder.new()
  x = builder.coordinate(:u, area.x)
  y = builder.coordinate(:v, area.y)
  difference = builder.term(:sum([source.left, :negated(source.right)]), x, y)
  value =
    builder.multiply(builder.constant(Integer.from_int(difference.factor.sign())), difference.slot)
  slope_u = builder.derivative(value, :u)
  slope_v = builder.derivative(value, :v)
  Tape { steps: take builder.steps, value, slope_u, slope_v }
}

// Gives each distinct step one slot, so that what's repeated is only worked out once.
type Builder { steps: List<Step>, slots: Map<Step, Slot>, constants: Map<Integer, Slot> }

const zero: Slot = 0
const one: Slot = 1

fn Builder.new() -> Builder {
  var builder = Builder { steps: [], slots: Map(), constants: Map() }
  for n in [zero, one] { _ = builder.constant(Integer.from_int(n)) }
  builder
}

// Constants are told apart by their exact values, since two can round to the same interval.
fn Builder.constant(edit self, n: Integer) -> Slot {
  slot = @constants.get_or_insert(n, Slot(@steps.size))
  if slot == @steps.size {
    @steps.push(if interval.around(n) is some(bounds) { :constant(bounds) } else { :overflow })
  }

  slot
}

fn Builder.slot_of(edit self, step: Step) -> Slot {
  slot = @slots.get_or_insert(step, Slot(@steps.size))
  if slot == @steps.size { @steps.push(step) }
  slot
}

fn Builder.add(edit self, a: Slot, b: Slot) -> Slot {
  if a == zero { b } else if b == zero { a } else { @slot_of(:add(min(a, b), max(a, b))) }
}

fn Builder.subtract(edit self, a: Slot, b: Slot) -> Slot {
  if b == zero { a } else { @slot_of(:subtract(a, b)) }
}

fn Builder.multiply(edit self, a: Slot, b: Slot) -> Slot {
  if a == zero or b == zero { return zero }
  if a == one { return b }
  if b == one { return a }
  @slot_of(if a == b { :square(a) } else { :multiply(min(a, b), max(a, b)) })
}

// Adds the steps that differentiate `value` by `variable`, which is :u or :v.
fn Builder.derivative(edit self, value: Slot, variable: Step) -> Slot {
  var slopes = List<Slot>()
  for step in copy @steps[..=value] {
    slope = match step {
      :u | :v => if step == variable { one } else { zero }
      :constant(_) | :overflow => zero
      :add(a, b) => @add(slopes[a], slopes[b])
      :subtract(a, b) => @subtract(slopes[a], slopes[b])
      :multiply(a, b) => @add(@multiply(slopes[a], b), @multiply(a, slopes[b]))
      :square(a) => {
        half = @multiply(a, slopes[a])
        @add(half, half)
      }
    }

    slopes.push(slope)
  }

  slopes[value]
}

// An exact fraction times the value of a slot. A constant has the slot `one`.
data Term { factor: Ratio, slot: Slot }

fn within_range(take factor: Ratio) -> Ratio {
  if factor.bit_length() > interval.max_bits { fail Overflow {} }
  factor
}

fn Builder.coordinate(edit self, variable: Step, axis: Axis) -> Term {
  @sum([
    Term { factor: axis.unit(), slot: @slot_of(variable) },
    Term { factor: axis.start, slot: one },
  ])
}

fn Builder.term(edit self, expr: Expr, x: Term, y: Term) -> Term {
  match expr {
    :number(n) => Term { factor: n, slot: one }
    :x => copy x
    :y => copy y
    :sum(parts) => @sum(parts.map(part => @term(part, x, y)))
    :product(parts) => {
      var product = Term { factor: ratio.whole(1), slot: one }
      for part in parts { product = @product(product, @term(part, x, y)) }
      product
    }
    :negated(inner) => {
      term = @term(inner, x, y)
      Term { ..term, factor: term.factor.negated() }
    }
    :reciprocal(inner) => {
      divisor = @term(inner, x, y)
      if divisor.slot != one { panic("the parser only allows a constant as a divisor") }
      if divisor.factor.sign() == 0 { fail DivisionByZero {} }
      Term { factor: ratio.whole(1).over(divisor.factor), slot: one }
    }
    :power(base, exponent) => @power(@term(base, x, y), exponent)
  }
}

fn Builder.product(edit self, a: Term, b: Term) -> Term {
  Term { factor: within_range(a.factor.times(b.factor)), slot: @multiply(a.slot, b.slot) }
}

// An even power ends with a squaring, so its bounds are never negative.
fn Builder.power(edit self, base: Term, exponent: formula.Exponent) -> Term {
  if exponent == 0 { return Term { factor: ratio.whole(1), slot: one } }
  root = @power(base, exponent / 2)
  square = @product(root, root)
  if exponent % 2 == 0 { square } else { @product(square, base) }
}

// Collects like terms, and takes out a common factor that leaves whole coefficients.
fn Builder.sum(edit self, terms: [Term]) -> Term {
  var factors = Map<Slot, Ratio>()
  for term in terms {
    edit factor = factors.get_or_insert(term.slot, ratio.whole(0))
    factor = within_range(factor.plus(term.factor))
  }

  factors.retain((_, factor) => factor.sign() != 0)
  if factors.is_empty() { return Term { factor: ratio.whole(0), slot: one } }

  var common = ratio.whole(0)
  for _, factor in factors { common = within_range(common.common_measure(factor)) }

  // The first coefficient is made positive, so that a lone term needs no step.
  if factors.values()[0].sign() < 0 { common = common.negated() }

  var total = zero
  for slot, factor in factors {
    coefficient = factor.over(common).numerator
    part = @multiply(@constant(coefficient.abs()), slot)
    total = if coefficient.negative { @subtract(total, part) } else { @add(total, part) }
  }

  Term { factor: common, slot: total }
}
