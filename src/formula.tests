fn left_of(text: Str) -> Expr { parse("{text} = 0").comparisons[0].left }
fn number(n: Int) -> Expr { :number(ratio.whole(n)) }

test "a formula is read into a tree" {
  expect parse(" 2x^3 - y/4 <= 1 ").comparisons[0] == Comparison {
    left: :sum([
      :product([number(2), :power(:x, 3)]),
      :product([:negated(:y), :reciprocal(number(4))]),
    ]),
    relation: :at_most,
    right: number(1),
  }
}

test "each relation is read" {
  relations =
    ["=", "<", "<=", "≤", ">", ">=", "≥"].map(symbol => parse("x{symbol}y").comparisons[0].relation)
  expect relations == [:equal, :less, :at_most, :at_most, :greater, :at_least, :at_least]
}

test "operators bind as they do in a textbook" {
  expect left_of("-x^2") == left_of("-(x^2)")
  expect left_of("xy^2") == left_of("x * (y^2)")
  expect left_of("1/2x") == left_of("1 / 2 * x")
  expect left_of("(x + 1)(y + 1)") == left_of("(x + 1) * (y + 1)")
  expect left_of("x - -y") == left_of("x + y")
  expect left_of("1e2x") == left_of("100x")
}

// Shows how the comparisons are joined, with each as its position.
fn shape(text: Str) -> Text { shape_of(parse(text).logic) }

fn shape_of(part: Logic) -> Text {
  match part {
    :comparison(at) => "{at}"
    :joined(joint, a, b) => "({shape_of(a)} {joint.word} {shape_of(b)})"
    else => panic("the parser decides nothing")
  }
}

test "`and` binds tighter than `or`" {
  expect shape("x > 0") == "0"
  expect shape("x > 0 and y > 0 or x = y") == "((0 and 1) or 2)"
  expect shape("x > 0 or y > 0 and x = y") == "(0 or (1 and 2))"
}

test "`and` and `or` end a product" {
  expect parse("y<2xand(x)>1ory=x") == parse("y < 2x and x > 1 or y = x")
}

test "parentheses group comparisons as well as arithmetic" {
  expect shape("(x > 0 or y > 0) and x = y") == "((0 or 1) and 2)"
  expect shape("x > 0 and ((y ≥ 0) or (x = y))") == "(0 and (1 or 2))"
  expect parse("(((x + 1)y < (2)))") == parse("(x + 1)y < 2")
  expect parse("((x) < 1 or (y) < 1) and (x) < (y)") == parse("(x < 1 or y < 1) and x < y")
}

test "a chain is its links, joined by `and`" {
  expect parse("-1 < x <= 2") == parse("-1 < x and x <= 2")
  expect parse("3 ≥ y > x >= 1 > 0") == parse("3 >= y and y > x and x >= 1 and 1 > 0")
  expect shape("y = 1 or 0 < x < 1") == "(0 or (1 and 2))"
}

fn refusal(text: Str) -> Text {
  _ = parse(text) catch e { return "{e.column}: {e.message}" }
  "accepted"
}

test "what isn't a polynomial is refused" {
  expect refusal("y = 1/x") == "7: a polynomial can't be divided by x or y"
  expect refusal("y = 1/(2 + -x^2)") == "7: a polynomial can't be divided by x or y"
  expect refusal("y = x^{each("-1", "0.5", "y", "")}")
    == "7: expected a whole number, 0 or more, as the exponent"
  expect refusal("y = sin(x)") == "5: expected a number, x, y or ("
  expect refusal("y = 2z") == "6: expected a number, x, y or ("
}

test "a divisor is refused wherever it has an x or a y" {
  variable = each("x", "y")
  part = each(
    variable,
    "2{variable}",
    "{variable}*2",
    "1 - {variable}",
    "{variable} + 1",
    "{variable}/2",
  )
  divisor = each("({part})", "-({part})", "({part})^2", "(3(1 + ({part})^3))")
  expect refusal("y = 1/{divisor}") == "7: a polynomial can't be divided by x or y"
}

type Digit = Int where 0 <= it <= 9

// The model of a formula reads its numbers with this parser, so here they're built digit by digit.
test "a number has the value of all its digits" (
  units: List<Digit>,
  decimals: List<Digit>,
  zeros: u8,
  exponent: i8,
  has_plus: Bool,
) {
  after_point = List.filled(Int(zeros), Digit(0)) + decimals + [Digit(7)]
  (ten, tenth) = (ratio.whole(10), ratio.whole(1).over(ratio.whole(10)))
  var value = ratio.whole(0), place = ratio.whole(1)
  for digit in units { value = value.times(ten).plus(ratio.whole(digit)) }
  for digit in after_point {
    place = place.times(tenth)
    value = value.plus(place.times(ratio.whole(digit)))
  }

  for _ in 0..Int(exponent).abs() {
    value = value.times(if exponent < 0 { tenth } else { ten })
  }

  written = [units, after_point].map(digits => digits.map(digit => "{digit}").join("")).join(".")
  sign = if has_plus and exponent >= 0 { "+" } else { "" }
  expect left_of("{written}e{sign}{exponent}") == :number(value)
}

test "a slip is refused, and not guessed at" {
  expect refusal("") == "1: expected a number, x, y or ("
  expect refusal("x + y") == "6: expected an operator, or one of = < <= > >="
  expect refusal("y = x2") == "6: expected an operator"
  expect refusal("y = x^2^3") == "8: expected an operator"
  expect refusal("y = (x") == "7: expected an operator or )"
  expect refusal("y = {each("1.2.3", "2e", "1e10000")}").starts_with("5: expected a number such as")
  expect refusal("y = x^99999999999999999999") == "7: this exponent is too large"
  expect refusal("(".repeat(10_000)) == "501: too many nested parentheses"
}

test "`and` and `or` need a comparison on each side, and are in lower case" {
  expect refusal("x > 0 and") == "10: expected a number, x, y or ("
  expect refusal("or x > 0") == "1: expected a number, x, y or ("
  expect refusal("x > 0 and or y > 0") == "11: expected a number, x, y or ("
  expect refusal("x and y > 0") == "3: expected an operator, or one of = < <= > >="
  expect refusal("x = 1 or 2") == "11: expected an operator, or one of = < <= > >="
  expect refusal("x > 0 {each("AND", "Or", "not")} y > 0") == "7: expected a number, x, y or ("
}

// The words of logic that someone might put between two comparisons.
const connectives = ["and", "or", "xor", "xnor", "nor", "nand", "eor", "not", "iff", "implies"]

table Ending | typed: Str {
  number     | "y > 1"
  x          | "y = x"
  y          | "x ≤ 2y"
  power      | "0 < y < x^2"
  arithmetic | "y = (x + 1)"
  group      | "(x > 1 or y > 1)"
}

data Link { word: u8, space_before: Bool, space_after: Bool, next: Ending }

fn Link.connective(self) -> Str { connectives[Int(@word) % connectives.size] }

type Links = List<Link> where it.size <= 3

test "a word of logic is refused or joins the comparisons as typed, with or without spaces" (
  first: Ending,
  links: Links,
) {
  var text: Text = first.typed, grouped = "({first.typed})"
  for link in links {
    (before, after) = (" ".repeat(Int(link.space_before)), " ".repeat(Int(link.space_after)))
    text.add("{before}{link.connective()}{after}{link.next.typed}")
    grouped.add(" {link.connective()} ({link.next.typed})")
  }

  // An x that runs into an `or` looks just like `xor`.
  if text.cut_text("xor") is (start, some(_)) {
    expect refusal(text).starts_with("{start.char_count() + 1}: only `and` and `or` join")
  } else if links.all(link => link.connective() is "and" | "or") {
    expect parse(text) == parse(grouped)
  } else {
    expect refusal(text) != "accepted"
  }
}

test "a chain has to point one way, and have no =" {
  (first, second) = (each("= ", "< ", "<=", "> ", ">="), each("= ", "< ", "<=", "> ", ">="))
  expect refusal("0 {first} x {second} y")
    == if first == "= " or second == "= " {
      "8: a chain can't have an =, so join the comparisons with `and`"
    } else if first[0] != second[0] {
      "8: a chain has to point one way, so join the comparisons with `and`"
    } else {
      "accepted"
    }

  expect refusal("0 < x < y > 1").starts_with("11: a chain has to point one way")
}

test "a comparison in parentheses is no number" {
  expect refusal("(x > 0) {each("+ 1 < y", "< y", "y = 1", "^2 = 1", "(y > 0)")}")
    == "9: a comparison isn't a number, so expected `and` or `or`"
  expect refusal("y < 1 + (x > 0)") == "12: expected an operator or )"
  expect refusal("(x > 0 or y > 0") == "16: expected an operator or )"
  expect refusal("(x > 0))") == "8: expected an operator"
}

test "groups nest fewer than 500 deep" {
  expect refusal("{"(".repeat(499)}x > 0{")".repeat(499)}") == "accepted"
  expect refusal("{"(".repeat(500)}x > 0{")".repeat(500)}") == "501: too many nested parentheses"
}

test "a damaged formula is read or refused" (position: u8, inserted: Text) {
  text = each("-(x^2 + 1.5e-3y)(x - 1) / 7 <= 2", "((x + 1)y = 2 or 0 < x <= 1) and y > 0")
  at = Int(position) % text.size
  _ = refusal("{text[..at]}{inserted}{text[at + 1..]}")
}
