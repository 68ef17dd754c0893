// What formulas mean, worked out from the definitions. It calls none of the package's arithmetic.
import ../core/formula { Condition, Formula, Operator, Part, Relation, Rounding }

pub const arithmetic: List<Operator> = [:arithmetic(:add), :arithmetic(:sub), :arithmetic(:mul)]
pub const extremes: List<Operator> = [:extreme(:min), :extreme(:max)]

pub const divisions =
  Rounding.all.flat_map(rounding => { Part.all.map(part => Operator.division(part, rounding)) })

pub const every_operator = arithmetic + extremes + divisions

// The formula's value, or none if it divides by zero.
pub fn exact(formula: Formula, values: Map<Text, i128>) -> i128? {
  match formula {
    :constant(value) => value.to_i128() else panic("the tests' constants fit")
    :input(name) => values.get(name) else panic("{name} has no value")
    :negation(operand) => -(try exact(operand, values))
    :magnitude(operand) => (try exact(operand, values)).abs()
    :binary(operator, left, right) => {
      apply(operator, try exact(left, values), try exact(right, values))
    }
    :choice(condition, then, otherwise) => if try truth(condition, values) {
      exact(then, values)
    } else {
      exact(otherwise, values)
    }
  }
}

pub fn truth(condition: Condition, values: Map<Text, i128>) -> Bool? {
  match condition {
    :comparison(relation, left, right) =>
      relates(relation, try exact(left, values), try exact(right, values))
    :junction(:both, left, right) => (try truth(left, values)) and (try truth(right, values))
    :junction(:either, left, right) => (try truth(left, values)) or (try truth(right, values))
    :opposite(inner) => not (try truth(inner, values))
  }
}

pub fn apply(operator: Operator, a: i128, b: i128) -> i128? {
  match operator {
    :arithmetic(:add) => a + b
    :arithmetic(:sub) => a - b
    :arithmetic(:mul) => a * b
    :extreme(:min) => min(a, b)
    :extreme(:max) => max(a, b)
    :division(:quotient, rounding) => quotient(a, b, rounding)
    :division(:remainder, rounding) => a - b * (try quotient(a, b, rounding))
  }
}

pub fn relates(relation: Relation, a: i128, b: i128) -> Bool {
  match relation {
    :less => a < b
    :at_most => a <= b
    :greater => a > b
    :at_least => a >= b
    :equal => a == b
    :not_equal => a != b
  }
}

// Searches for the quotient whose remainder is smaller than the divisor and has the right sign.
fn quotient(a: i128, b: i128, rounding: Rounding) -> i128? {
  if b == 0 { return none }
  for candidate in [a / b - 1, a / b, a / b + 1] {
    remainder = a - b * candidate
    sign = match rounding {
      :floor => b.sign()
      :ceiling => -b.sign()
      :toward_zero => a.sign()
      :euclidean => 1
      :nearest => return nearest(a, b)
    }

    if remainder == 0 or (remainder.abs() < b.abs() and remainder.sign() == sign) {
      return candidate
    }
  }

  panic("one of the three is the quotient")
}

// The whole number that's nearest to the exact quotient, or of two, the one further from zero.
fn nearest(a: i128, b: i128) -> i128 {
  [a / b - 1, a / b, a / b + 1].min_by(q => ((a - b * q).abs(), -q.abs()))
    else panic("there are three")
}
