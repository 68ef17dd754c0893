// What code does under a target's described rules. The claims are stated in these terms, and no
// code uses them. Anything that a real target might get wrong or reject has no value here.
import big
import ./code { Body, Code, Division, Test }
import ./formula { Part }
import ./meaning { Values, apply, quotient, relates, size_of }
import ./range { Range }
import ./target { Target, Width }

// The type and the value of each variable.
pub data State { types: Map<Text, Text>, values: Values }

pub spec data Value { type_name: Text, number: Int }

// `helpers.body_of` proves that each helper's body does what a call of it does here.
pub spec fn run(code: Code, target: Target, state: State) -> Value? {
  claim if result is some(value) { fits(target, value.type_name, value.number) }

  match code {
    :literal(type_name, n) => if n.value() < 0 or not has_literals(target, type_name) {
      none
    } else {
      stored(target, type_name, n.value())
    }
    :variable(name) =>
      stored(target, try state.types.get(name), (try state.values.get(name)).value())
    :cast(type_name, operand) => stored(target, type_name, (try run(operand, target, state)).number)
    :negation(operand) => negate(target, try promote(target, try run(operand, target, state)))
    :arithmetic(operator, left, right) => {
      a = try run(left, target, state)
      b = try run(right, target, state)
      stored(target, try meet(target, a, b), apply(:arithmetic(operator), a.number, b.number))
    }
    :division(part, type_name, left, right) => {
      a = try run(left, target, state)
      b = try run(right, target, state)
      if meet(target, a, b) != type_name { return none }
      divide(target, part, type_name, a.number, b.number)
    }
    :choice(type_name, test, then, otherwise) => {
      a = if try passes(test, target, state) {
        try run(then, target, state)
      } else {
        try run(otherwise, target, state)
      }

      if is_argument(target, type_name, a) { a } else { none }
    }
    :magnitude(type_name, operand) => {
      a = try run(operand, target, state)
      if not is_argument(target, type_name, a) or not fits(target, type_name, -1) { return none }
      stored(target, type_name, size_of(a.number))
    }
    :extreme(which, type_name, left, right) => {
      a = try run(left, target, state)
      b = try run(right, target, state)
      if not is_argument(target, type_name, a) or not is_argument(target, type_name, b) {
        return none
      }

      stored(target, type_name, apply(:extreme(which), a.number, b.number))
    }
    :corrected(division, type_name, left, right) => {
      a = try run(left, target, state)
      b = try run(right, target, state)
      if not is_argument(target, type_name, a) or not is_argument(target, type_name, b) {
        return none
      }

      correct(target, division, type_name, a.number, b.number)
    }
  }
}

// The right part of a junction is only evaluated if the left doesn't settle it.
pub spec fn passes(test: Test, target: Target, state: State) -> Bool? {
  match test {
    :comparison(relation, left, right) => {
      a = try run(left, target, state)
      b = try run(right, target, state)
      if meet(target, a, b) is none { return none }
      relates(relation, a.number, b.number)
    }
    :junction(:both, left, right) =>
      (try passes(left, target, state)) and (try passes(right, target, state))
    :junction(:either, left, right) =>
      (try passes(left, target, state)) or (try passes(right, target, state))
    :opposite(inner) => not (try passes(inner, target, state))
  }
}

// A helper's "and" needn't skip its right part, so nothing may go wrong in any of its comparisons.
pub spec fn passes_in_helper(test: Test, target: Target, state: State) -> Bool? {
  if can_compare_all(test, target, state) { passes(test, target, state) } else { none }
}

spec fn can_compare_all(test: Test, target: Target, state: State) -> Bool {
  match test {
    :comparison(_, _, _) => passes(test, target, state) is not none
    :junction(_, left, right) =>
      can_compare_all(left, target, state) and can_compare_all(right, target, state)
    :opposite(inner) => can_compare_all(inner, target, state)
  }
}

// A helper only evaluates the value that it returns.
pub spec fn run_body(body: Body, target: Target, state: State) -> Value? {
  if try passes_in_helper(body.test, target, state) {
    run(body.then, target, state)
  } else {
    run(body.otherwise, target, state)
  }
}

// Whether the code's value could be -0, if no variable's is. By IEEE 754, a sum is -0 only if both
// of its operands are, and a difference only if the first is. A choice passes on its branch's
// value. Any other zero is taken to be at risk.
pub spec fn risks_negative_zero(code: Code, target: Target, state: State) -> Bool {
  value = run(code, target, state) else return false
  found = target.types.get(value.type_name) else return false
  if value.number != 0 or not found.has_negative_zero { return false }
  match code {
    :literal(_, _) | :variable(_) => false
    :cast(_, operand) | :arithmetic(:sub, operand, _) => risks_negative_zero(operand, target, state)
    :arithmetic(:add, left, right) => {
      risks_negative_zero(left, target, state) and risks_negative_zero(right, target, state)
    }
    :choice(_, test, then, otherwise) => if passes(test, target, state) == true {
      risks_negative_zero(then, target, state)
    } else {
      risks_negative_zero(otherwise, target, state)
    }
    else => true
  }
}

pub spec fn gives(code: Code, type_name: Text, number: Int, target: Target, state: State) -> Bool {
  run(code, target, state) is some(value)
    and value.type_name == type_name
    and value.number == number
}

pub spec fn is_within(width: Width, n: Int) -> Bool {
  match width {
    :signed(bits) => -big.power(2, bits - 1) <= n < big.power(2, bits - 1)
    :unsigned(bits) => 0 <= n < big.power(2, bits)
    :magnitude(bits) => size_of(n) < big.power(2, bits)
    :unbounded => true
  }
}

pub spec fn fits(target: Target, type_name: Text, n: Int) -> Bool {
  target.types.get(type_name) is some(found) and is_within(found.width, n)
}

// A type has no gaps, so it holds all of a range if it holds both ends.
pub spec fn fits_range(target: Target, type_name: Text, range: Range) -> Bool {
  fits(target, type_name, range.low.value()) and fits(target, type_name, range.high.value())
}

pub spec fn has_literals(target: Target, type_name: Text) -> Bool {
  target.types.get(type_name) is some(found) and found.literal is not none
}

// Every literal, conversion and result goes through this, so nothing may overflow or wrap.
pub spec fn stored(target: Target, type_name: Text, number: Int) -> Value? {
  if fits(target, type_name, number) { Value { type_name, number } } else { none }
}

pub spec fn promote(target: Target, value: Value) -> Value? {
  stored(target, target.promotions.get(value.type_name) else value.type_name, value.number)
}

// An unsigned type can't be negated at all.
pub spec fn negate(target: Target, value: Value) -> Value? {
  if fits(target, value.type_name, -1) {
    stored(target, value.type_name, -value.number)
  } else {
    none
  }
}

// The type that both operands of an operator are converted to.
pub spec fn meet(target: Target, left: Value, right: Value) -> Text? {
  a = (try promote(target, left)).type_name
  b = (try promote(target, right)).type_name
  common = if a == b {
    a
  } else {
    try (target.mixing.get((a, b)) else target.mixing.get((b, a)))
  }

  if fits(target, common, left.number) and fits(target, common, right.number) {
    common
  } else {
    none
  }
}

// An argument has exactly the helper's type, which stays the same in the helper's own arithmetic.
// So does a choice's branch, since C and Java promote those too.
pub spec fn is_argument(target: Target, type_name: Text, value: Value) -> Bool {
  value.type_name == type_name and not target.promotions.has(type_name)
}

// The target's own operator. Even a remainder goes wrong if its quotient doesn't fit.
pub spec fn divide(target: Target, part: Part, type_name: Text, a: Int, b: Int) -> Value? {
  rounding = if part == :quotient { target.quotient } else { target.remainder }
  if b == 0 or not fits(target, type_name, quotient(a, b, rounding)) { return none }
  stored(target, type_name, apply(:division(part, rounding), a, b))
}

// A helper that corrects a division. It needs operands of the signs that it's for, and it uses the
// target's operators, including the remainder.
pub spec fn correct(target: Target, division: Division, type_name: Text, a: Int, b: Int) -> Value? {
  if not division.dividends.has(a)
      or not division.divisors.has(b)
      or divide(target, division.part, type_name, a, b) is none
      or divide(target, :remainder, type_name, a, b) is none {
    return none
  }

  stored(target, type_name, apply(:division(division.part, division.rounding), a, b))
}
