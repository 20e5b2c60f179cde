// Formulas as people type them, such as `x^2 + 2y^2 <= 1 and y > 0`.
import scan
import ./logic { Joint, Logic }
import ./ratio { Ratio }

pub type Expr =
  | number(Ratio)
  | x
  | y
  | sum(List<Expr>)
  | product(List<Expr>)
  | negated(Expr)
  | reciprocal(Expr)  // The parser only puts constants here.
  | power(Expr, Exponent)

pub type Exponent = Int where it >= 0

// The columns say which signs of `left - right` satisfy the relation.
pub table Relation | if_negative: Bool | if_zero: Bool | if_positive: Bool {
  equal            | false             | true          | false
  less             | true              | false         | false
  at_most          | true              | true          | false
  greater          | false             | false         | true
  at_least         | false             | true          | true
}

pub fn Relation.is_strict(self) -> Bool { not @if_zero }

pub data Comparison { left: Expr, relation: Relation, right: Expr }

pub data Formula { comparisons: List<Comparison>, logic: Logic }

const digits = ascii_set("0123456789")
const digits_and_point = ascii_set("0123456789.")

pub fn parse(text: Str) -> Formula {
  var input = scan.new(text), comparisons = List<Comparison>()
  whole = parse_logic(edit input, edit comparisons)
  if input.skip_to_token() is not none { fail input.error("expected an operator") }
  Formula { comparisons, logic: whole }
}

fn parse_logic(edit input: scan.Scanner, edit comparisons: List<Comparison>) -> Logic {
  var alternatives = List<Logic>()
  loop {
    var clauses: List<Logic> = [parse_clause(edit input, edit comparisons)]
    while input.eat_token(Joint.both.word) {
      clauses.push(parse_clause(edit input, edit comparisons))
    }

    alternatives.push(logic.join_all(:both, clauses))
    if not input.eat_token(Joint.either.word) { return logic.join_all(:either, alternatives) }
  }
}

fn parse_clause(edit input: scan.Scanner, edit comparisons: List<Comparison>) -> Logic {
  left = parse_side(edit input)
  relation =
    parse_relation(edit input) else fail input.error("expected an operator, or one of = < <= > >=")
  comparisons.push(Comparison { left, relation, right: parse_side(edit input) })

  at = input.offset()
  if parse_relation(edit input) is none { return :comparison(comparisons.size - 1) }
  fail input.error_at(at, "a formula has only one comparison between each `and` or `or`")
}

fn is_at_joint(input: scan.Scanner) -> Bool {
  var ahead = copy input
  Joint.all.any(joint => ahead.eat_token(joint.word))
}

fn parse_relation(edit input: scan.Scanner) -> Relation? {
  if input.eat_token("<=") or input.eat_token("≤") { return :at_most }
  if input.eat_token(">=") or input.eat_token("≥") { return :at_least }
  if input.eat_token("<") { return :less }
  if input.eat_token(">") { return :greater }
  if input.eat_token("=") { return :equal }
  none
}

fn parse_side(edit input: scan.Scanner) -> Expr {
  parse_sum(edit input) catch TooDeep { .. } { fail input.error("too many nested parentheses") }
}

fn parse_sum(edit input: scan.Scanner) -> Expr {
  max_depth 500

  var terms: List<Expr> = [parse_product(edit input)]

  // The sign is left for the term's first factor to read.
  while input.skip_to_token() is some('+' | '-') { terms.push(parse_product(edit input)) }
  if terms.size == 1 { terms.remove(0) } else { :sum(terms) }
}

fn parse_product(edit input: scan.Scanner) -> Expr {
  var factors: List<Expr> = [parse_factor(edit input)]
  loop {
    if input.eat_token("/") {
      _ = input.skip_to_token()
      at = input.offset()
      divisor = parse_factor(edit input)
      if has_variable(divisor) {
        fail input.error_at(at, "a polynomial can't be divided by x or y")
      }

      factors.push(:reciprocal(divisor))
    } else if input.eat_token("*")
        or (input.skip_to_token() is some('a'..='z' | 'A'..='Z' | '(') and not is_at_joint(input)) {
      factors.push(parse_factor(edit input))
    } else {
      return if factors.size == 1 { factors.remove(0) } else { :product(factors) }
    }
  }
}

// A sign applies after the power, so -x^2 is -(x^2).
fn parse_factor(edit input: scan.Scanner) -> Expr {
  var is_negative = false
  while input.skip_to_token() is some('+' | '-') {
    if input.next() == '-' { is_negative = not is_negative }
  }

  base = parse_atom(edit input)
  factor: Expr = if input.eat_token("^") { :power(base, parse_exponent(edit input)) } else { base }
  if is_negative { :negated(factor) } else { factor }
}

fn parse_exponent(edit input: scan.Scanner) -> Exponent {
  _ = input.skip_to_token()
  at = input.offset()
  text = input.eat_while(digits_and_point)
  if text.is_empty() or text.has('.') {
    fail input.error_at(at, "expected a whole number, 0 or more, as the exponent")
  }

  text.to_int() else fail input.error_at(at, "this exponent is too large")
}

fn parse_atom(edit input: scan.Scanner) -> Expr {
  if input.eat_token("x") { return :x }
  if input.eat_token("y") { return :y }
  if input.eat_token("(") {
    inner = parse_sum(edit input)
    if not input.eat_token(")") { fail input.error("expected an operator or )") }
    return inner
  }

  at = input.offset()
  if input.eat_while(digits_and_point).is_empty() {
    fail input.error("expected a number, x, y or (")
  }

  if input.eat("e-") or input.eat("e+") or input.eat("e") { input.skip_while(digits) }
  number = ratio.parse(input.text_since(at)) else fail input.error_at(
    at,
    "expected a number such as 12, 0.5 or 2e-7, with at most 4 digits after the e",
  )
  :number(number)
}

fn has_variable(expr: Expr) -> Bool {
  match expr {
    :number(_) => false
    :x | :y => true
    :sum(parts) | :product(parts) => parts.any(part => has_variable(part))
    :negated(inner) | :reciprocal(inner) | :power(inner, _) => has_variable(inner)
  }
}
