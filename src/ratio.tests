type Denominator = i32 where it != 0

fn fraction(numerator: Int, denominator: Int) -> Ratio { whole(numerator).over(whole(denominator)) }

test "arithmetic follows the school rules" (a: i16, b: Denominator, c: i16, d: Denominator) {
  (p, q, r, s) = (Int(a), Int(b), Int(c), Int(d))
  expect fraction(p, q).plus(fraction(r, s)) == fraction(p * s + r * q, q * s)
  expect fraction(p, q).times(fraction(r, s)) == fraction(p * r, q * s)
  expect fraction(p, q).floor().to_int() == p.floor_div(q)
  expect fraction(p, q).sign() == (p * q).sign()
}

expect fraction(-6, -4) == fraction(3, 2)
expect fraction(-7, 2).ceiling().to_int() == -3
expect fraction(-6, 2).to_integer()?.to_int() == -3 and fraction(7, 2).to_integer() is none
expect fraction(1, 3).is_below(fraction(1, 2)) and not whole(1).is_below(whole(1))
expect fraction(3, 4).common_measure(fraction(-9, 10)) == fraction(3, 20)

test "decimals are read exactly" {
  expect parse("0.1") == fraction(1, 10)
  expect parse("-.50") == fraction(-1, 2)
  expect parse("007") == whole(7)
  expect parse("-0") == whole(0)
  expect parse("2.5e-7") == fraction(1, 4_000_000)
  expect parse("1e+3") == whole(1000)
  expect parse("1e9999") == power_of_ten(9999)
}

test "other text isn't a number" {
  expect parse(each("", "-", ".", "--1", "+1", ".-1", "1.2.3", "1e", "e1", "1e10000", "1 ", "1_0"))
    is none
}
