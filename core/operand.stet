// Builds the code for one operation: it chooses a type, and casts the operands that need it.
import big { Integer }
import ./code { Code, Correction }
import ./formula { Arithmetic, Extreme, Part, Rounding }
import ./range { Range, rounds_down }
import ./target as rules { Target }

// Code, with the type that it has and the values that it can have.
pub data Typed { code: Code, type_name: Text, range: Range }

// A constant has no type until it's used, and is then written in the operation's type.
pub type Operand = constant(Integer) | typed(Typed)

// None of the types that arithmetic can be done in holds all of these values.
pub data NoType { needed: Range }

pub fn Operand.range(self) -> Range {
  match self {
    :constant(value) => Range.only(value)
    :typed(typed) => typed.range
  }
}

// Gives an operand a type, if it's a constant.
pub fn settle(target: Target, take operand: Operand) -> Typed {
  match take operand {
    :typed(typed) => typed
    :constant(value) => {
      range = Range.only(value)
      type_name = choose(target, [], range)
      Typed { code: literal(target, type_name, value), type_name, range }
    }
  }
}

pub fn negation(target: Target, take operand: Typed) -> Typed {
  range = range.of_negation(operand.range)

  // Rust can't negate an unsigned number even if it's always zero, so the type has to hold -1.
  needed = range.hull(operand.range).hull(Range(-1, 0))
  own_type = rules.promoted(target, operand.type_name)
  type_name = choose(target, [own_type], needed)
  code = if own_type == type_name { operand.code } else { :cast(type_name, operand.code) }
  Typed { code: :negation(code), type_name, range }
}

pub fn arithmetic(
  target: Target,
  operator: Arithmetic,
  take left: Operand,
  take right: Operand,
  take range: Range,
) -> Typed {
  type_name = choose_for(target, left, right, range)
  (left_code, right_code) = meet_in(target, type_name, left, right)
  Typed { code: :arithmetic(operator, left_code, right_code), type_name, range }
}

pub fn magnitude(target: Target, take operand: Typed) -> Typed {
  // The helper negates its argument, so it couldn't even be written for an unsigned type.
  if not operand.range.has_negatives() { return operand }

  range = range.of_magnitude(operand.range)
  type_name = choose(target, [rules.promoted(target, operand.type_name)], range.hull(operand.range))
  Typed { code: :magnitude(type_name, convert(operand, type_name)), type_name, range }
}

pub fn extreme(
  target: Target,
  which: Extreme,
  take left: Operand,
  take right: Operand,
  take range: Range,
) -> Typed {
  type_name = choose_for(target, left, right, range)
  code: Code =
    :extreme(which, type_name, in_type(target, type_name, left), in_type(target, type_name, right))
  Typed { code, type_name, range }
}

pub fn division(
  target: Target,
  part: Part,
  wanted: Rounding,
  take left: Operand,
  take right: Operand,
  take range: Range,
) -> Typed {
  require not right.range().has_zero()

  a = left.range()
  b = right.range()
  own_results = range.hull(own_division_range(target, part, a, b))
  if correction_for(own_rounding(target, part), wanted, a, b) is some(correction) {
    // A correction also tests the target's own remainder, to see whether the division is exact.
    type_name = choose_for(
      target,
      left,
      right,
      own_results.hull(own_division_range(target, :remainder, a, b)),
    )
    code: Code = :corrected(
      part,
      correction,
      type_name,
      in_type(target, type_name, left),
      in_type(target, type_name, right),
    )
    return Typed { code, type_name, range }
  }

  type_name = choose_for(target, left, right, own_results)
  (left_code, right_code) = meet_in(target, type_name, left, right)
  Typed { code: :division(part, type_name, left_code, right_code), type_name, range }
}

fn own_rounding(target: Target, part: Part) -> Rounding {
  match part {
    :quotient => target.quotient
    :remainder => target.remainder
  }
}

// What a type has to hold for the target's own operator to be safe. Even for a remainder that
// includes the quotient, since `INT_MIN % -1` is undefined in C and panics in Rust.
fn own_division_range(target: Target, part: Part, a: Range, b: Range) -> Range {
  require not b.has_zero()

  rounding = own_rounding(target, part)
  quotients = range.of_division(:quotient, rounding, a, b)
  match part {
    :quotient => quotients
    :remainder => quotients.hull(range.of_division(:remainder, rounding, a, b))
  }
}

// Returns none if the two roundings agree for all of these dividends and divisors.
fn correction_for(own: Rounding, wanted: Rounding, a: Range, b: Range) -> Correction? {
  is_divisor_negative = b.has_negatives()
  lowers_negatives = rounds_down(wanted, true, is_divisor_negative)
  lowers_positives = rounds_down(wanted, false, is_divisor_negative)
  differs_for_negatives = rounds_down(own, true, is_divisor_negative) != lowers_negatives
  differs_for_positives = rounds_down(own, false, is_divisor_negative) != lowers_positives
  if not ((differs_for_negatives and a.has_negatives())
      or (differs_for_positives and a.has_positives())) {
    return none
  }

  // The correction suits every dividend, and not just these, so that formulas can share a helper.
  lowers = if differs_for_negatives { lowers_negatives } else { lowers_positives }
  Correction {
    dividends: if not differs_for_positives {
      :negative
    } else if differs_for_negatives {
      :either
    } else {
      :positive
    },
    step: if lowers { :down } else { :up },
    wanted,
    is_divisor_negative,
  }
}

// Adding zero turns -0 into 0, and changes nothing else.
pub fn without_negative_zero(target: Target, take typed: Typed) -> Typed {
  is_float = target.types.get(typed.type_name)?.has_negative_zero == true
  if not (is_float and typed.range.has_zero() and typed.code.may_be_negative_zero()) {
    return typed
  }

  range = typed.range
  arithmetic(target, :add, :typed(typed), :constant(Integer.from_int(0)), range)
}

// Chooses a type that holds both operands and the results. It prefers those that need fewer casts.
fn choose_for(target: Target, left: Operand, right: Operand, results: Range) -> Text {
  var preferred = List<Text>()
  if left is :typed(a)
      and right is :typed(b)
      and rules.common_type(target, a.type_name, b.type_name) is some(common) {
    preferred.push(common)
  }

  if left is :typed(a) { preferred.push(rules.promoted(target, a.type_name)) }
  if right is :typed(b) { preferred.push(rules.promoted(target, b.type_name)) }
  choose(target, preferred, results.hull(left.range()).hull(right.range()))
}

fn choose(target: Target, preferred: [Text], needed: Range) -> Text {
  rules.arithmetic_type(target, preferred, needed) else fail NoType { needed }
}

// Returns two operands that the target's rules will combine in this type. It leaves out each cast
// that the target would make by itself.
fn meet_in(
  target: Target,
  type_name: Str,
  take left: Operand,
  take right: Operand,
) -> (Code, Code) {
  a = in_own_type(target, type_name, left)
  b = in_own_type(target, type_name, right)
  if rules.common_type(target, a.type_name, b.type_name) == type_name {
    (a.code, b.code)
  } else if rules.common_type(target, type_name, b.type_name) == type_name {
    (convert(a, type_name), b.code)
  } else if rules.common_type(target, a.type_name, type_name) == type_name {
    (a.code, convert(b, type_name))
  } else {
    (convert(a, type_name), convert(b, type_name))
  }
}

// Leaves an operand as it is, unless it's a constant or its promotion could change its value. Those
// are given the operation's type.
fn in_own_type(target: Target, type_name: Str, take operand: Operand) -> Typed {
  range = operand.range()
  if operand is :typed(typed)
      and rules.holds(target, rules.promoted(target, typed.type_name), range) {
    return typed
  }

  Typed { code: in_type(target, type_name, operand), type_name, range }
}

// Returns code that has exactly this type.
fn in_type(target: Target, type_name: Str, take operand: Operand) -> Code {
  match take operand {
    :constant(value) => literal(target, type_name, value)
    :typed(typed) => convert(typed, type_name)
  }
}

pub fn convert(take typed: Typed, type_name: Str) -> Code {
  if typed.type_name == type_name { typed.code } else { :cast(type_name, typed.code) }
}

fn literal(target: Target, type_name: Str, value: Integer) -> Code {
  if range.sign_of(value) >= 0 { return :literal(type_name, value) }
  if rules.holds(target, type_name, Range.only(value.neg())) {
    return :negation(:literal(type_name, value.neg()))
  }

  // The lowest value of a signed type is one further from zero than any of its literals.
  highest: Code = :literal(type_name, value.neg().sub_int(1))
  :arithmetic(:sub, :negation(highest), :literal(type_name, Integer.from_int(1)))
}
