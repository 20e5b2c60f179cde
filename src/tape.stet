// A polynomial in u and v as a straight run of steps, which is evaluated over intervals.
import ./interval { Interval }

// The position of a step, and of the register that holds its result.
pub type Slot = u32

pub type Step =
  | u
  | v
  | constant(Interval)
  | overflow  // a constant that's too large for an interval
  | add(Slot, Slot)
  | subtract(Slot, Slot)
  | multiply(Slot, Slot)
  | square(Slot)

// The steps up to `value` work out the polynomial, and the others its two partial derivatives.
pub data Tape { steps: List<Step>, value: Slot, slope_u: Slot, slope_v: Slot }

// Runs the steps from `first` on, whose operands are earlier steps. Returns false if one overflows.
pub fn run(
  steps: [Step],
  first: Size,
  u: Interval,
  v: Interval,
  edit registers: [Interval],
) -> Bool {
  require first <= steps.size <= registers.size

  for at in first..steps.size {
    bounds = match steps[at] {
      :u => u
      :v => v
      :constant(constant) => constant
      :overflow => return false
      :add(a, b) => registers[a].plus(registers[b]) else return false
      :subtract(a, b) => registers[a].minus(registers[b]) else return false
      :multiply(a, b) => registers[a].times(registers[b]) else return false
      :square(a) => registers[a].squared() else return false
    }

    registers[at] = bounds
  }

  true
}
