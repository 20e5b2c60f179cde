// A polynomial in u and v as a straight run of steps, which is evaluated over intervals.
import ./fraction { Fraction }
import ./interval { Interval }
import ./polynomial { Polynomial, Position }

part proofs/tape

// The position of a step, and of the register that holds its result.
pub type Slot = u32

pub type Step =
  | u
  | v
  | constant(Interval)
  | overflow  // a constant that's too large for an interval
  | add(Slot, Slot)
  | subtract(Slot, Slot)
  | multiply(Slot, Slot)
  | square(Slot)

// The steps up to `value` work out the polynomial, and the others its two partial derivatives.
pub type Tape {
  pub readonly steps: List<Step>,
  pub readonly value: Slot,
  pub readonly slope_u: Slot,
  pub readonly slope_v: Slot,
  pub readonly meanings: ProofOnly<List<Polynomial>>,  // what each step stands for, exactly
}
  claim is_tape(@steps, @value, @slope_u, @slope_v, @meanings)

pub fn Tape.new(
  take steps: List<Step>,
  value: Slot,
  slope_u: Slot,
  slope_v: Slot,
  take meanings: ProofOnly<List<Polynomial>>,
) -> Tape {
  proved require is_tape(steps, value, slope_u, slope_v, meanings)

  Tape { steps, value, slope_u, slope_v, meanings }
}

pub spec fn Tape.polynomial(self) -> Polynomial { @meanings[@value] }

pub spec fn is_tape(
  steps: [Step],
  value: Slot,
  slope_u: Slot,
  slope_v: Slot,
  meanings: [Polynomial],
) -> Bool {
  work_out(steps, meanings)
    and value < steps.size
    and slope_u < steps.size
    and slope_v < steps.size
    and meanings[slope_u].agrees_with(meanings[value].derivative(:u))
    and meanings[slope_v].agrees_with(meanings[value].derivative(:v))
}

pub spec fn work_out(steps: [Step], meanings: [Polynomial]) -> Bool {
  meanings.size == steps.size
    and every at in 0..steps.size { works_out(steps[at], meanings[at], meanings, at) }
}

// Says whether the step gives `meaning`, from the first `count` of `earlier`.
pub spec fn works_out(step: Step, meaning: Polynomial, earlier: [Polynomial], count: Int) -> Bool {
  count <= earlier.size and match step {
    :u => meaning is :u
    :v => meaning is :v
    :constant(bounds) => meaning is :constant(n) and bounds.least() <= n <= bounds.greatest()
    :overflow => meaning is :constant(_)
    :add(a, b) => a < count and b < count and meaning == :sum(earlier[a], earlier[b])
    :subtract(a, b) => a < count and b < count and meaning == :difference(earlier[a], earlier[b])
    :multiply(a, b) => a < count and b < count and meaning == :product(earlier[a], earlier[b])
    :square(a) => a < count and meaning == :product(earlier[a], earlier[a])
  }
}

// Says whether `values` are what exact arithmetic gives for the steps, at some point of u by v.
pub spec fn is_exact_run(steps: [Step], u: Interval, v: Interval, values: [Fraction]) -> Bool {
  values.size == steps.size and every at in 0..steps.size { is_exact(steps[at], at, u, v, values) }
}

pub spec fn is_exact(step: Step, at: Int, u: Interval, v: Interval, values: [Fraction]) -> Bool {
  0 <= at < values.size and match step {
    :u => u.holds(values[at])
    :v => v.holds(values[at])
    :constant(constant) => constant.holds(values[at])
    :overflow => true
    :add(a, b) => a < at and b < at and values[at] == values[a].plus(values[b])
    :subtract(a, b) => a < at and b < at and values[at] == values[a].plus(values[b].negated())
    :multiply(a, b) => a < at and b < at and values[at] == values[a].times(values[b])
    :square(a) => a < at and values[at] == values[a].times(values[a])
  }
}

pub spec fn encloses(registers: [Interval], values: [Fraction], count: Int) -> Bool {
  count <= registers.size
    and count <= values.size
    and every at in 0..count { registers[at].holds(values[at]) }
}

// The exact values of the first `count` steps.
pub spec fn Tape.values_at(self, point: Position, count: Int) -> [Fraction] {
  require 0 <= count <= @steps.size
  claim result.size == count
  claim every at in 0..count { result[at] == @meanings[at].at(point) }

  @meanings[..count].map(meaning => meaning.at(point))
}

pub proof fn values_are_exact(code: Tape, count: Int, u: Interval, v: Interval, point: Position) {
  require 0 <= count <= code.steps.size,
    u.holds(Polynomial.u.at(point)),
    v.holds(Polynomial.v.at(point))
  claim is_exact_run(code.steps[..count], u, v, code.values_at(point, count))
}

// Runs the steps from `first` on, whose operands are earlier steps. Returns false if one overflows.
pub fn run(
  steps: [Step],
  first: Size,
  u: Interval,
  v: Interval,
  edit registers: [Interval],
) -> Bool {
  require first <= steps.size <= registers.size

  // Unless it reports overflow, the true value of every step is within that step's bounds.
  claim every values: [Fraction] {
    if result and is_exact_run(steps, u, v, values) and encloses(old registers, values, first) {
      encloses(registers, values, steps.size)
    }
  }

  for at in first..steps.size {
    invariant every values: [Fraction] {
      if is_exact_run(steps, u, v, values) and encloses(old registers, values, first) {
        encloses(registers, values, at)
      }
    }

    bounds = bounds_of(steps[at], u, v, registers) else return false
    prove every values: [Fraction] {
      if is_exact(steps[at], at, u, v, values) and encloses(registers, values, at) {
        bounds.holds(values[at])
      }
    } by {
      step_is_enclosed(steps[at], at, u, v, registers, values)
    }

    registers[at] = bounds
  }

  true
}

inline fn bounds_of(step: Step, u: Interval, v: Interval, registers: [Interval]) -> Interval? {
  match step {
    :u => u
    :v => v
    :constant(constant) => constant
    :overflow => none
    :add(a, b) => registers[a].plus(registers[b])
    :subtract(a, b) => registers[a].minus(registers[b])
    :multiply(a, b) => registers[a].times(registers[b])
    :square(a) => registers[a].squared()
  }
}
