// Turns a comparison into a tape, whose u and v count grid units from the view's top left corner.
//
// Denominators are cleared exactly, so the tape works in integers. Its value is the comparison's
// `left - right` times some positive number, and only its sign means anything.
import big { Integer }
import ./formula { Expr, Comparison, Formula, Relation }
import ./interval
import ./logic { Logic }
import ./polynomial { Polynomial, Variable }
import ./ratio { Ratio }
import ./tape { Slot, Step, Tape }
import ./view { Axis, View }

pub type DivisionByZero {}

// A comparison of a tape's value with zero.
pub data Check { code: Tape, relation: Relation }

// A formula, with a check in place of each comparison.
pub data Compiled { checks: List<Check>, logic: Logic }

pub fn compile_formula(source: Formula, area: View) -> Compiled {
  checks =
    source.comparisons.map(each => Check { code: compile(each, area), relation: each.relation })
  Compiled { checks, logic: source.logic }
}

pub fn compile(source: Comparison, area: View) -> Tape {
  build_tape(source, area) else Tape.new([:overflow], 0, 0, 0, proof_only([:constant(0)]))
}

// Returns none if a constant overflows.
fn build_tape(source: Comparison, area: View) -> Tape? {
  var builder = Builder.new()
  x = builder.coordinate(:u, area.x)
  y = builder.coordinate(:v, area.y)
  difference = try builder.term(:sum([source.left, :negated(source.right)]), x, y)
  value =
    builder.multiply(builder.constant(Integer.from_int(difference.factor.sign())), difference.slot)
  slope_u = builder.derivative(value, :u)
  slope_v = builder.derivative(value, :v)
  Tape.new(builder.steps, value, slope_u, slope_v, builder.meanings)
}

// Gives each distinct step one slot, so that what's repeated is only worked out once.
type Builder {
  steps: List<Step>,
  slots: Map<Step, Slot>,
  constants: Map<Integer, Slot>,
  meanings: ProofOnly<List<Polynomial>>,
}
  claim tape.work_out(@steps, @meanings)
  claim @meanings.size >= 2 and @meanings[zero] == :constant(0) and @meanings[one] == :constant(1)
  claim every step, slot in @slots { slot < @steps.size and @steps[slot] == step }
  claim every n, slot in @constants {
    slot < @steps.size and @meanings[slot] == :constant(n.value())
  }

const zero: Slot = 0
const one: Slot = 1

fn Builder.new() -> Builder {
  Builder {
    steps: [:constant(interval.zero), :constant(interval.exactly(1))],
    slots: Map(),
    constants: Map.of_pairs([(Integer.from_int(0), zero), (Integer.from_int(1), one)]),
    meanings: proof_only([:constant(0), :constant(1)]),
  }
}

spec fn Builder.extends(self, before: Builder) -> Bool {
  before.meanings.size <= @meanings.size
    and every at in 0..before.meanings.size { @meanings[at] == before.meanings[at] }
}

spec fn Builder.has(self, slot: Slot, meaning: Polynomial) -> Bool {
  slot < @meanings.size and @meanings[slot].agrees_with(meaning)
}

// Constants are told apart by their exact values, since two can round to the same interval.
fn Builder.constant(edit self, n: Integer) -> Slot {
  claim @extends(old self), result < @steps.size, @meanings[result] == :constant(n.value())

  slot = @constants.get_or_insert(n, Slot(@steps.size))
  if slot == @steps.size {
    @steps.push(if interval.around(n) is some(bounds) { :constant(bounds) } else { :overflow })
    @meanings = proof_only(@meanings + [:constant(n.value())])
  }

  slot
}

fn Builder.slot_of(edit self, step: Step, meaning: ProofOnly<Polynomial>) -> Slot {
  proved require tape.works_out(step, meaning, @meanings, @meanings.size)
  proved require step is not :constant(_) | :overflow
  claim @extends(old self), result < @steps.size, @meanings[result] == meaning

  slot = @slots.get_or_insert(step, Slot(@steps.size))
  if slot == @steps.size {
    @steps.push(step)
    @meanings = proof_only(@meanings + [meaning])
  }

  slot
}

fn Builder.add(edit self, a: Slot, b: Slot) -> Slot {
  require a < @steps.size, b < @steps.size
  claim @extends(old self), @has(result, :sum(@meanings[a], @meanings[b]))

  if a == zero { return b }
  if b == zero { return a }
  (first, second) = (min(a, b), max(a, b))
  @slot_of(:add(first, second), proof_only(:sum(@meanings[first], @meanings[second])))
}

fn Builder.subtract(edit self, a: Slot, b: Slot) -> Slot {
  require a < @steps.size, b < @steps.size
  claim @extends(old self), @has(result, :difference(@meanings[a], @meanings[b]))

  if b == zero { return a }
  @slot_of(:subtract(a, b), proof_only(:difference(@meanings[a], @meanings[b])))
}

fn Builder.multiply(edit self, a: Slot, b: Slot) -> Slot {
  require a < @steps.size, b < @steps.size
  claim @extends(old self), @has(result, :product(@meanings[a], @meanings[b]))

  if a == zero or b == zero { return zero }
  if a == one { return b }
  if b == one { return a }
  (first, second) = (min(a, b), max(a, b))
  step: Step = if a == b { :square(a) } else { :multiply(first, second) }
  @slot_of(step, proof_only(:product(@meanings[first], @meanings[second])))
}

// Adds the steps that differentiate `value` by `variable`.
fn Builder.derivative(edit self, value: Slot, variable: Variable) -> Slot {
  require value < @steps.size
  claim @extends(old self), @has(result, @meanings[value].derivative(variable))

  var slopes = List<Slot>()
  for at in 0..Int(value) + 1 {
    // Each slope so far is its step's derivative.
    invariant every done in 0..at {
      @has(slopes[done], (old @meanings)[done].derivative(variable))
    }

    slopes.push(@slope_of(at, variable, slopes))
  }

  slopes[value]
}

// Differentiates the step at `at`, given the slopes of those before it.
fn Builder.slope_of(edit self, at: Size, variable: Variable, slopes: [Slot]) -> Slot {
  proved require at < @steps.size, slopes.size == at
  proved require every done in 0..at { @has(slopes[done], @meanings[done].derivative(variable)) }
  claim @extends(old self), @has(result, (old @meanings)[at].derivative(variable))

  spec wanted = @meanings[at].derivative(variable)
  prove tape.works_out(@steps[at], @meanings[at], @meanings, at)
  match @steps[at] {
    :u => if variable == :u { one } else { zero }
    :v => if variable == :v { one } else { zero }
    :constant(_) | :overflow => zero
    :add(a, b) => {
      slope = @add(slopes[a], slopes[b])
      proof polynomial.operands_can_be_replaced(
        @meanings[slope],
        @meanings[slopes[a]],
        @meanings[slopes[b]],
        @meanings[a].derivative(variable),
        @meanings[b].derivative(variable),
      )
      slope
    }
    :subtract(a, b) => {
      slope = @subtract(slopes[a], slopes[b])
      proof polynomial.operands_can_be_replaced(
        @meanings[slope],
        @meanings[slopes[a]],
        @meanings[slopes[b]],
        @meanings[a].derivative(variable),
        @meanings[b].derivative(variable),
      )
      slope
    }
    :multiply(a, b) => {
      (left, right) = (@multiply(b, slopes[a]), @multiply(a, slopes[b]))
      slope = @add(left, right)
      proof polynomial.product_rule(
        @meanings[slope],
        @meanings[left],
        @meanings[right],
        @meanings[a],
        @meanings[slopes[a]],
        @meanings[b],
        @meanings[slopes[b]],
        variable,
      )
      slope
    }
    :square(a) => {
      half = @multiply(a, slopes[a])
      slope = @add(half, half)
      proof polynomial.product_rule(
        @meanings[slope],
        @meanings[half],
        @meanings[half],
        @meanings[a],
        @meanings[slopes[a]],
        @meanings[a],
        @meanings[slopes[a]],
        variable,
      )
      slope
    }
  }
}

// An exact fraction times the value of a slot. A constant has the slot `one`.
data Term { factor: Ratio, slot: Slot }

fn within_range(take factor: Ratio) -> Ratio? {
  if factor.bit_length() > interval.max_bits { none } else { factor }
}

fn Builder.coordinate(edit self, variable: Variable, axis: Axis) -> Term? {
  slot = match variable {
    :u => @slot_of(:u, proof_only(:u))
    :v => @slot_of(:v, proof_only(:v))
  }

  @sum([Term { factor: axis.unit(), slot }, Term { factor: axis.start, slot: one }])
}

// Returns none if a factor overflows. It still visits every part, so that no division by zero is
// missed.
fn Builder.term(edit self, expr: Expr, x: Term?, y: Term?) -> Term? {
  match expr {
    :number(n) => Term { factor: n, slot: one }
    :x => copy x
    :y => copy y
    :sum(parts) => @sum(try @terms(parts, x, y))
    :product(parts) => {
      var product = Term { factor: ratio.whole(1), slot: one }
      for term in try @terms(parts, x, y) { product = try @product(product, term) }
      product
    }
    :negated(inner) => {
      term = try @term(inner, x, y)
      Term { ..term, factor: term.factor.negated() }
    }
    :reciprocal(inner) => {
      divisor = try @term(inner, x, y)
      if divisor.slot != one { panic("the parser only allows a constant as a divisor") }
      if divisor.factor.sign() == 0 { fail DivisionByZero {} }
      Term { factor: ratio.whole(1).over(divisor.factor), slot: one }
    }
    :power(base, exponent) => @power(try @term(base, x, y), exponent)
  }
}

fn Builder.terms(edit self, parts: [Expr], x: Term?, y: Term?) -> List<Term>? {
  terms = parts.filter_map(part => @term(part, x, y))
  if terms.size == parts.size { terms } else { none }
}

fn Builder.product(edit self, a: Term, b: Term) -> Term? {
  Term { factor: try within_range(a.factor.times(b.factor)), slot: @multiply(a.slot, b.slot) }
}

// An even power ends with a squaring, so its bounds are never negative.
fn Builder.power(edit self, base: Term, exponent: formula.Exponent) -> Term? {
  if exponent == 0 { return Term { factor: ratio.whole(1), slot: one } }
  root = try @power(base, exponent / 2)
  square = try @product(root, root)
  if exponent % 2 == 0 { square } else { @product(square, base) }
}

// Collects like terms, and takes out a common factor that leaves whole coefficients.
fn Builder.sum(edit self, terms: [Term]) -> Term? {
  var factors = Map<Slot, Ratio>()
  for term in terms {
    edit factor = factors.get_or_insert(term.slot, ratio.whole(0))
    factor = try within_range(factor.plus(term.factor))
  }

  factors.retain((_, factor) => factor.sign() != 0)
  if factors.is_empty() { return Term { factor: ratio.whole(0), slot: one } }

  var common = ratio.whole(0)
  for _, factor in factors { common = try within_range(common.common_measure(factor)) }

  // The first coefficient is made positive, so that a lone term needs no step.
  if factors.values()[0].sign() < 0 { common = common.negated() }

  var total = zero
  for slot, factor in factors {
    coefficient = factor.over(common).to_integer() else panic("the common factor divides each one")
    part = @multiply(@constant(coefficient.abs()), slot)
    total = if coefficient.negative { @subtract(total, part) } else { @add(total, part) }
  }

  Term { factor: common, slot: total }
}
