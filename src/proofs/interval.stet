part of interval

proof fn powers_agree(exponent: Int) { claim big.power(2, exponent) == Int(2).power(exponent) }

proof fn scaling_keeps_order(a: Int, b: Int, shift: Int) {
  require a <= b
  claim scaled(a, shift) <= scaled(b, shift)
}

proof fn scaling_twice(n: Int, first: Int, second: Int) {
  require first >= 0, second >= 0
  claim scaled(scaled(n, first), second) == scaled(n, first + second)
}

proof fn scaled_product(a: Int, a_shift: Int, b: Int, b_shift: Int) {
  require a_shift >= 0, b_shift >= 0
  claim scaled(a, a_shift) * scaled(b, b_shift) == scaled(a * b, a_shift + b_shift)

  power_of_sum(2, a_shift, b_shift)
}

proof fn product_scales(low: Int, high: Int, a: Int, a_shift: Int, b: Int, b_shift: Int) {
  require a_shift >= 0, b_shift >= 0, low <= a * b <= high
  claim scaled(low, a_shift + b_shift)
    <= scaled(a, a_shift) * scaled(b, b_shift)
    <= scaled(high, a_shift + b_shift)

  scaled_product(a, a_shift, b, b_shift)
}

proof fn rounds_down(n: i128, bits: Int, shift: Int) {
  require 0 <= bits < 64, shift >= 0
  claim scaled(n >> bits, shift + bits) <= scaled(n, shift)

  shift_is_power(bits)
  scaling_keeps_order(scaled(n >> bits, bits), n, shift)
}

proof fn aligned_sum_rounds_down(
  coarse: Mantissa,
  coarse_shift: Int,
  fine: Mantissa,
  fine_shift: Int,
  up: Int,
  down: Int,
) {
  require 0 <= up < 64,
    0 <= fine_shift <= coarse_shift - up,
    down == min(coarse_shift - up - fine_shift, 63)
  claim scaled(coarse * (1 << up) + (fine >> down), coarse_shift - up)
    <= scaled(coarse, coarse_shift) + scaled(fine, fine_shift)

  shift_is_power(up)
  scaling_twice(coarse, up, coarse_shift - up)
  gap = coarse_shift - up - fine_shift
  scaling_keeps_order(scaled(fine >> down, gap), fine, fine_shift)
  scaling_twice(fine >> down, gap, fine_shift)
}
