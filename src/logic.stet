// How a formula's comparisons are joined, and what's left of that once some of them are decided.

// `and` and `or`. If one operand has the `deciding` value, so has the whole.
pub table Joint | word: Str | deciding: Bool {
  both          | "and"     | false
  either        | "or"      | true
}

pub type Logic =
  | known(Bool)
  | comparison(Size)  // its position in the formula
  | overflowed(Size)  // the same, for one that's been given up as unknown
  | joined(Joint, Logic, Logic)

// Leaves out whatever can't change the answer.
pub fn join(joint: Joint, take a: Logic, take b: Logic) -> Logic {
  if a is :known(value) {
    return if value == joint.deciding { a } else { b }
  }

  if b is :known(value) {
    return if value == joint.deciding { b } else { a }
  }

  :joined(joint, a, b)
}

// The tree is balanced, so that a long formula needs no deep recursion.
pub fn join_all(joint: Joint, parts: [Logic]) -> Logic {
  require parts.size > 0

  if parts is [only] { return only }
  half = parts.size / 2
  join(joint, join_all(joint, parts[..half]), join_all(joint, parts[half..]))
}

// Says whether any of the comparisons is `chosen`.
pub fn Logic.has(self, chosen: fn(Size) -> Bool) -> Bool {
  match self {
    :known(_) => false
    :comparison(at) | :overflowed(at) => chosen(at)
    :joined(_, a, b) => a.has(chosen) or b.has(chosen)
  }
}

// Says whether a closer look could decide any more of it.
pub fn Logic.is_open(self) -> Bool {
  match self {
    :known(_) | :overflowed(_) => false
    :comparison(_) => true
    :joined(_, a, b) => a.is_open() or b.is_open()
  }
}
