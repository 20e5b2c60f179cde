// Formulas as people type them, such as `x^2 + 2y^2 <= 1 and y > 0`.
import scan
import ./logic { Joint, Logic }
import ./ratio { Ratio }

pub type Expr =
  | number(Ratio)
  | x
  | y
  | sum(List<Expr>)
  | product(List<Expr>)
  | negated(Expr)
  | reciprocal(Expr)  // The parser only puts constants here.
  | power(Expr, Exponent)

pub type Exponent = Int where it >= 0

// The columns say which signs of `left - right` satisfy the relation.
pub table Relation | if_negative: Bool | if_zero: Bool | if_positive: Bool {
  equal            | false             | true          | false
  less             | true              | false         | false
  at_most          | true              | true          | false
  greater          | false             | false         | true
  at_least         | false             | true          | true
}

pub fn Relation.is_strict(self) -> Bool { not @if_zero }

pub data Comparison { left: Expr, relation: Relation, right: Expr }

pub data Formula { comparisons: List<Comparison>, logic: Logic }

const max_nesting = 500
const digits = ascii_set("0123456789")
const digits_and_point = ascii_set("0123456789.")

pub fn parse(text: Str) -> Formula {
  var input = scan.new(text), comparisons = List<Comparison>()

  // `or` needs no spaces, so this word would be read as a factor of x and an `or`.
  if text.bytes.find_bytes("xor") is some(at) {
    fail input.error_at(
      at,
      "only `and` and `or` join comparisons, so write `x or` if that's what you meant",
    )
  }

  whole = parse_logic(edit input, edit comparisons) catch TooDeep { .. } {
    fail input.error("too many nested parentheses")
  }

  if input.skip_to_token() is not none { fail input.error("expected an operator") }
  Formula { comparisons, logic: whole }
}

fn parse_logic(edit input: scan.Scanner, edit comparisons: List<Comparison>) -> Logic {
  max_depth max_nesting

  var alternatives = List<Logic>()
  loop {
    var clauses: List<Logic> = [parse_clause(edit input, edit comparisons)]
    while input.eat_token(Joint.both.word) {
      clauses.push(parse_clause(edit input, edit comparisons))
    }

    alternatives.push(logic.join_all(:both, clauses))
    if not input.eat_token(Joint.either.word) { return logic.join_all(:either, alternatives) }
  }
}

fn parse_clause(edit input: scan.Scanner, edit comparisons: List<Comparison>) -> Logic {
  if not is_at_group(input) { return parse_chain(edit input, edit comparisons) }

  input.expect_token("(")
  inner = parse_logic(edit input, edit comparisons)
  if not input.eat_token(")") { fail input.error("expected an operator or )") }
  if input.skip_to_token() is none | some(')') or is_at_joint(input) { return inner }
  fail input.error("a comparison isn't a number, so expected `and` or `or`")
}

// Parentheses group comparisons if there's one anywhere inside them, and otherwise arithmetic.
fn is_at_group(input: scan.Scanner) -> Bool {
  var ahead = copy input, depth = 1
  if not ahead.eat_token("(") { return false }
  while depth > 0 {
    if parse_relation(edit ahead) is not none { return true }
    next = ahead.next() else break
    if next == '(' { depth += 1 } else if next == ')' { depth -= 1 }
  }

  false
}

// Reads one comparison, or several that share their sides, as in `-1 < x <= 2`.
fn parse_chain(edit input: scan.Scanner, edit comparisons: List<Comparison>) -> Logic {
  var left = parse_sum(edit input), links = List<Logic>()
  var relation =
    parse_relation(edit input) else fail input.error("expected an operator, or one of = < <= > >=")
  loop {
    links.push(:comparison(comparisons.size))
    comparisons.push(Comparison { left, relation, right: parse_sum(edit input) })

    _ = input.skip_to_token()
    at = input.offset()
    next = parse_relation(edit input) else return logic.join_all(:both, links)
    if relation == :equal or next == :equal {
      fail input.error_at(at, "a chain can't have an =, so join the comparisons with `and`")
    }

    if next.if_negative != relation.if_negative {
      fail input.error_at(at, "a chain has to point one way, so join the comparisons with `and`")
    }

    left = comparisons[comparisons.size - 1].right
    relation = next
  }
}

fn is_at_joint(input: scan.Scanner) -> Bool {
  var ahead = copy input
  Joint.all.any(joint => ahead.eat_token(joint.word))
}

fn parse_relation(edit input: scan.Scanner) -> Relation? {
  if input.eat_token("<=") or input.eat_token("≤") { return :at_most }
  if input.eat_token(">=") or input.eat_token("≥") { return :at_least }
  if input.eat_token("<") { return :less }
  if input.eat_token(">") { return :greater }
  if input.eat_token("=") { return :equal }
  none
}

fn parse_sum(edit input: scan.Scanner) -> Expr {
  max_depth max_nesting

  var terms: List<Expr> = [parse_product(edit input)]

  // The sign is left for the term's first factor to read.
  while input.skip_to_token() is some('+' | '-') { terms.push(parse_product(edit input)) }
  if terms.size == 1 { terms.remove(0) } else { :sum(terms) }
}

fn parse_product(edit input: scan.Scanner) -> Expr {
  var factors: List<Expr> = [parse_factor(edit input)]
  loop {
    if input.eat_token("/") {
      _ = input.skip_to_token()
      at = input.offset()
      divisor = parse_factor(edit input)
      if has_variable(divisor) {
        fail input.error_at(at, "a polynomial can't be divided by x or y")
      }

      factors.push(:reciprocal(divisor))
    } else if input.eat_token("*")
        or (input.skip_to_token() is some('a'..='z' | 'A'..='Z' | '(') and not is_at_joint(input)) {
      factors.push(parse_factor(edit input))
    } else {
      return if factors.size == 1 { factors.remove(0) } else { :product(factors) }
    }
  }
}

// A sign applies after the power, so -x^2 is -(x^2).
fn parse_factor(edit input: scan.Scanner) -> Expr {
  var is_negative = false
  while input.skip_to_token() is some('+' | '-') {
    if input.next() == '-' { is_negative = not is_negative }
  }

  base = parse_atom(edit input)
  factor: Expr = if input.eat_token("^") { :power(base, parse_exponent(edit input)) } else { base }
  if is_negative { :negated(factor) } else { factor }
}

fn parse_exponent(edit input: scan.Scanner) -> Exponent {
  _ = input.skip_to_token()
  at = input.offset()
  text = input.eat_while(digits_and_point)
  if text.is_empty() or text.has('.') {
    fail input.error_at(at, "expected a whole number, 0 or more, as the exponent")
  }

  text.to_int() else fail input.error_at(at, "this exponent is too large")
}

fn parse_atom(edit input: scan.Scanner) -> Expr {
  if input.eat_token("x") { return :x }
  if input.eat_token("y") { return :y }
  if input.eat_token("(") {
    inner = parse_sum(edit input)
    if not input.eat_token(")") { fail input.error("expected an operator or )") }
    return inner
  }

  at = input.offset()
  if input.eat_while(digits_and_point).is_empty() {
    fail input.error("expected a number, x, y or (")
  }

  if input.eat("e-") or input.eat("e+") or input.eat("e") { input.skip_while(digits) }
  number = ratio.parse(input.text_since(at)) else fail input.error_at(
    at,
    "expected a number such as 12, 0.5 or 2e-7, with at most 4 digits after the e",
  )
  :number(number)
}

fn has_variable(expr: Expr) -> Bool {
  match expr {
    :number(_) => false
    :x | :y => true
    :sum(parts) | :product(parts) => parts.any(part => has_variable(part))
    :negated(inner) | :reciprocal(inner) | :power(inner, _) => has_variable(inner)
  }
}
