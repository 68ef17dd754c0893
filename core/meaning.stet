// What a formula means in mathematics. The claims are stated in these terms, and no code uses them.
import big { Integer }
import ./formula { Condition, Formula, Operator, Part, Relation, Rounding }

// A value for each input, by its name.
pub type Values = Map<Text, Integer>

// The formula's value, or none if it divides by zero or one of its inputs has no value. A branch
// that isn't chosen doesn't count.
pub spec fn exact(formula: Formula, values: Values) -> Int? {
  match formula {
    :constant(value) => value.value()
    :input(name) => (try values.get(name)).value()
    :negation(operand) => -(try exact(operand, values))
    :magnitude(operand) => size_of(try exact(operand, values))
    :binary(operator, left, right) => {
      a = try exact(left, values)
      b = try exact(right, values)
      if operator is :division(_, _) and b == 0 { none } else { apply(operator, a, b) }
    }
    :choice(condition, then, otherwise) => if try truth(condition, values) {
      exact(then, values)
    } else {
      exact(otherwise, values)
    }
  }
}

// Nor does the right part of a junction, if the left settles it.
pub spec fn truth(condition: Condition, values: Values) -> Bool? {
  match condition {
    :comparison(relation, left, right) =>
      relates(relation, try exact(left, values), try exact(right, values))
    :junction(:both, left, right) => if try truth(left, values) {
      truth(right, values)
    } else {
      false
    }
    :junction(:either, left, right) => if try truth(left, values) {
      true
    } else {
      truth(right, values)
    }
    :opposite(inner) => not (try truth(inner, values))
  }
}

pub spec fn apply(operator: Operator, a: Int, b: Int) -> Int {
  match operator {
    :arithmetic(:add) => a + b
    :arithmetic(:sub) => a - b
    :arithmetic(:mul) => a * b
    :extreme(:min) => min(a, b)
    :extreme(:max) => max(a, b)
    :division(:quotient, rounding) => quotient(a, b, rounding)
    :division(:remainder, rounding) => a - b * quotient(a, b, rounding)
  }
}

pub spec fn relates(relation: Relation, a: Int, b: Int) -> Bool {
  match relation {
    :less => a < b
    :at_most => a <= b
    :greater => a > b
    :at_least => a >= b
    :equal => a == b
    :not_equal => a != b
  }
}

// The textbook definition: the remainder is smaller than the divisor, and the rounding gives its
// sign. For the nearest, it's under half of the divisor, or else half with the dividend's opposite
// sign.
pub spec fn is_quotient(q: Int, a: Int, b: Int, rounding: Rounding) -> Bool {
  remainder = a - b * q
  size_of(remainder) < size_of(b)
    and (remainder == 0 or match rounding {
      :floor => (remainder < 0) == (b < 0)
      :ceiling => (remainder < 0) != (b < 0)
      :toward_zero => (remainder < 0) == (a < 0)
      :euclidean => remainder > 0
      :nearest => 2 * size_of(remainder) < size_of(b)
        or (2 * size_of(remainder) == size_of(b) and (remainder < 0) != (a < 0))
    })
}

// The one number that meets that definition.
pub spec fn quotient(a: Int, b: Int, rounding: Rounding) -> Int {
  opaque

  claim b == 0 or is_quotient(result, a, b, rounding)

  if b == 0 { return 0 }
  near = a / b
  if is_quotient(near, a, b, rounding) {
    near
  } else if is_quotient(near - 1, a, b, rounding) {
    near - 1
  } else {
    near + 1
  }
}

pub spec fn size_of(n: Int) -> Int {
  if n < 0 { -n } else { n }
}

// Something that a refusal can name.
pub spec type Piece = formula(Formula) | condition(Condition)

// Whether `part` is the formula, or one of its subexpressions or conditions.
pub spec fn contains(formula: Formula, part: Piece) -> Bool {
  part == :formula(formula) or match formula {
    :constant(_) | :input(_) => false
    :negation(operand) | :magnitude(operand) => contains(operand, part)
    :binary(_, left, right) => contains(left, part) or contains(right, part)
    :choice(condition, then, otherwise) =>
      mentions(condition, part) or contains(then, part) or contains(otherwise, part)
  }
}

// The same, for a condition.
pub spec fn mentions(condition: Condition, part: Piece) -> Bool {
  part == :condition(condition) or match condition {
    :comparison(_, left, right) => contains(left, part) or contains(right, part)
    :junction(_, left, right) => mentions(left, part) or mentions(right, part)
    :opposite(inner) => mentions(inner, part)
  }
}
