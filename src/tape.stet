// A polynomial in u and v as a straight run of steps, which is evaluated over intervals.
import ./fraction { Fraction }
import ./interval { Interval }

part proofs/tape

// The position of a step, and of the register that holds its result.
pub type Slot = u32

pub type Step =
  | u
  | v
  | constant(Interval)
  | overflow  // a constant that's too large for an interval
  | add(Slot, Slot)
  | subtract(Slot, Slot)
  | multiply(Slot, Slot)
  | square(Slot)

// The steps up to `value` work out the polynomial, and the others its two partial derivatives.
pub data Tape { steps: List<Step>, value: Slot, slope_u: Slot, slope_v: Slot }

// Says whether `values` are what exact arithmetic gives for the steps, at some point of u by v.
pub spec fn is_exact_run(steps: [Step], u: Interval, v: Interval, values: [Fraction]) -> Bool {
  values.size == steps.size and every at in 0..steps.size { is_exact(steps[at], at, u, v, values) }
}

pub spec fn is_exact(step: Step, at: Int, u: Interval, v: Interval, values: [Fraction]) -> Bool {
  0 <= at < values.size and match step {
    :u => u.holds(values[at])
    :v => v.holds(values[at])
    :constant(constant) => constant.holds(values[at])
    :overflow => true
    :add(a, b) => a < at and b < at and values[at] == values[a].plus(values[b])
    :subtract(a, b) => a < at and b < at and values[at] == values[a].plus(values[b].negated())
    :multiply(a, b) => a < at and b < at and values[at] == values[a].times(values[b])
    :square(a) => a < at and values[at] == values[a].times(values[a])
  }
}

pub spec fn encloses(registers: [Interval], values: [Fraction], count: Int) -> Bool {
  count <= registers.size
    and count <= values.size
    and every at in 0..count { registers[at].holds(values[at]) }
}

// Runs the steps from `first` on, whose operands are earlier steps. Returns false if one overflows.
pub fn run(
  steps: [Step],
  first: Size,
  u: Interval,
  v: Interval,
  edit registers: [Interval],
) -> Bool {
  require first <= steps.size <= registers.size

  // Unless it reports overflow, the true value of every step is within that step's bounds.
  claim every values: [Fraction] {
    if result and is_exact_run(steps, u, v, values) and encloses(old registers, values, first) {
      encloses(registers, values, steps.size)
    }
  }

  for at in first..steps.size {
    invariant every values: [Fraction] {
      if is_exact_run(steps, u, v, values) and encloses(old registers, values, first) {
        encloses(registers, values, at)
      }
    }

    bounds = bounds_of(steps[at], u, v, registers) else return false
    prove every values: [Fraction] {
      if is_exact(steps[at], at, u, v, values) and encloses(registers, values, at) {
        bounds.holds(values[at])
      }
    } by {
      step_is_enclosed(steps[at], at, u, v, registers, values)
    }

    registers[at] = bounds
  }

  true
}

inline fn bounds_of(step: Step, u: Interval, v: Interval, registers: [Interval]) -> Interval? {
  match step {
    :u => u
    :v => v
    :constant(constant) => constant
    :overflow => none
    :add(a, b) => registers[a].plus(registers[b])
    :subtract(a, b) => registers[a].minus(registers[b])
    :multiply(a, b) => registers[a].times(registers[b])
    :square(a) => registers[a].squared()
  }
}
