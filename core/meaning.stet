// What a formula means in mathematics. The claims are stated in these terms, and no code uses them.
import big { Integer }
import ./formula { Formula, Operator, Part, Relation, Rounding }

// A value for each input, by its name.
pub type Values = Map<Text, Integer>

// The formula's value, or none if it divides by zero or one of its inputs has no value.
pub spec fn exact(formula: Formula, values: Values) -> Int? {
  match formula {
    :constant(value) => value.value()
    :input(name) => (try values.get(name)).value()
    :negation(operand) => -(try exact(operand, values))
    :magnitude(operand) => size_of(try exact(operand, values))
    :binary(operator, left, right) => {
      a = try exact(left, values)
      b = try exact(right, values)
      if operator is :division(_, _) and b == 0 { none } else { apply(operator, a, b) }
    }
  }
}

pub spec fn apply(operator: Operator, a: Int, b: Int) -> Int {
  match operator {
    :arithmetic(:add) => a + b
    :arithmetic(:sub) => a - b
    :arithmetic(:mul) => a * b
    :extreme(:min) => min(a, b)
    :extreme(:max) => max(a, b)
    :division(:quotient, rounding) => quotient(a, b, rounding)
    :division(:remainder, rounding) => a - b * quotient(a, b, rounding)
  }
}

pub spec fn relates(relation: Relation, a: Int, b: Int) -> Bool {
  match relation {
    :less => a < b
    :at_most => a <= b
    :greater => a > b
    :at_least => a >= b
    :equal => a == b
    :not_equal => a != b
  }
}

// The textbook definition: the remainder is smaller than the divisor, and the rounding gives its
// sign.
pub spec fn is_quotient(q: Int, a: Int, b: Int, rounding: Rounding) -> Bool {
  remainder = a - b * q
  size_of(remainder) < size_of(b)
    and (remainder == 0 or match rounding {
      :floor => (remainder < 0) == (b < 0)
      :ceiling => (remainder < 0) != (b < 0)
      :toward_zero => (remainder < 0) == (a < 0)
      :euclidean => remainder > 0
    })
}

// The one number that meets that definition.
pub spec fn quotient(a: Int, b: Int, rounding: Rounding) -> Int {
  opaque

  claim b == 0 or is_quotient(result, a, b, rounding)

  if b == 0 { return 0 }
  near = a / b
  if is_quotient(near, a, b, rounding) {
    near
  } else if is_quotient(near - 1, a, b, rounding) {
    near - 1
  } else {
    near + 1
  }
}

pub spec fn size_of(n: Int) -> Int {
  if n < 0 { -n } else { n }
}

// Whether `part` is the formula or one of its subexpressions.
pub spec fn contains(formula: Formula, part: Formula) -> Bool {
  formula == part or match formula {
    :constant(_) | :input(_) => false
    :negation(operand) | :magnitude(operand) => contains(operand, part)
    :binary(_, left, right) => contains(left, part) or contains(right, part)
  }
}
