// Builds the code for one operation: it chooses a type, and casts the operands that need it.
import big { Integer }
import ./code { Code, Test }
import ./corrections
import ./execution { State, Value, fits, gives, meet, passes, risks_negative_zero, run }
import ./formula { Arithmetic, Extreme, Operator, Part, Relation, Rounding }
import ./meaning { apply, relates, size_of }
import ./numbers { number }
import ./range { Range }
import ./target as rules { Target, has_no_room, suits }

// Code, with the type that it has and the values that it can have.
pub data Typed { code: Code, type_name: Text, range: Range }

// A constant has no type until it's used, and is then written in the operation's type.
pub type Operand = constant(Integer) | typed(Typed)

// None of the types that arithmetic can be done in holds all of these values.
pub data NoType { needed: Range }

// The value of the code, if nothing goes wrong and it keeps to its type and its range.
pub spec fn Typed.value(self, target: Target, state: State) -> Int? {
  value = try run(@code, target, state)
  if value.type_name == @type_name and @range.has(value.number) { value.number } else { none }
}

pub spec fn Operand.value(self, target: Target, state: State) -> Int? {
  match self {
    :constant(value) => value.value()
    :typed(typed) => typed.value(target, state)
  }
}

// Whether this has the operation's exact value, wherever both operands have values, no divisor is
// zero and the value is in range.
pub spec fn Typed.computes(
  self,
  operator: Operator,
  left: Operand,
  right: Operand,
  range: Range,
  target: Target,
) -> Bool {
  every state: State {
    if left.value(target, state) is some(a)
        and right.value(target, state) is some(b)
        and not (operator is :division(_, _) and b == 0)
        and range.has(apply(operator, a, b)) {
      @value(target, state) == apply(operator, a, b)
    }
  }
}

spec fn Operand.is_zero(self) -> Bool { self is :constant(value) and value.value() == 0 }

spec fn never_negative_zero(code: Code, target: Target) -> Bool {
  every state: State { not risks_negative_zero(code, target, state) }
}

pub fn Operand.range(self) -> Range {
  match self {
    :constant(value) => Range.only(value)
    :typed(typed) => typed.range
  }
}

// Gives an operand a type, if it's a constant.
pub fn settle(target: Target, take operand: Operand) -> Typed {
  claim if fails NoType(refusal) { has_no_room(target, refusal.needed) }
  claim if succeeds {
    every state: State {
      result.value(target, state) == (old operand).value(target, state)
    }
  }

  match take operand {
    :typed(typed) => typed
    :constant(value) => {
      range = Range.only(value)
      type_name = choose(target, [], range)
      Typed { code: number(target, type_name, value), type_name, range }
    }
  }
}

pub fn negation(target: Target, take operand: Typed) -> Typed {
  claim if fails NoType(refusal) { has_no_room(target, refusal.needed) }
  claim if succeeds {
    every state: State {
      if (old operand).value(target, state) is some(n) { result.value(target, state) == -n }
    }
  }

  range = range.of_negation(operand.range)

  // Rust can't negate an unsigned number even if it's always zero, so the type has to hold -1.
  needed = range.hull(operand.range).hull(Range(-1, 0))
  own_type = rules.promoted(target, operand.type_name)
  type_name = choose(target, [own_type], needed)
  code = if own_type == type_name { operand.code } else { :cast(type_name, operand.code) }
  Typed { code: :negation(code), type_name, range }
}

pub fn arithmetic(
  target: Target,
  operator: Arithmetic,
  take left: Operand,
  take right: Operand,
  take range: Range,
) -> Typed {
  claim if fails NoType(refusal) { has_no_room(target, refusal.needed) }
  claim if succeeds {
    result.computes(:arithmetic(operator), old left, old right, old range, target)
  }

  claim if succeeds and operator == :add and (old right).is_zero() {
    never_negative_zero(result.code, target)
  }

  type_name = choose_for(target, left, right, range)
  (left_code, right_code) = meet_in(target, type_name, left, right)
  Typed { code: :arithmetic(operator, left_code, right_code), type_name, range }
}

pub fn magnitude(target: Target, take operand: Typed) -> Typed {
  claim if fails NoType(refusal) { has_no_room(target, refusal.needed) }
  claim if succeeds {
    every state: State {
      if (old operand).value(target, state) is some(n) { result.value(target, state) == size_of(n) }
    }
  }

  // The helper negates its argument, so it couldn't even be written for an unsigned type.
  if not operand.range.has_negatives() { return operand }

  range = range.of_magnitude(operand.range)
  type_name = choose(target, [rules.promoted(target, operand.type_name)], range.hull(operand.range))
  Typed { code: :magnitude(type_name, convert(operand, type_name)), type_name, range }
}

pub fn extreme(
  target: Target,
  which: Extreme,
  take left: Operand,
  take right: Operand,
  take range: Range,
) -> Typed {
  claim if fails NoType(refusal) { has_no_room(target, refusal.needed) }
  claim if succeeds {
    result.computes(:extreme(which), old left, old right, old range, target)
  }

  type_name = choose_for(target, left, right, range)
  code: Code =
    :extreme(which, type_name, in_type(target, type_name, left), in_type(target, type_name, right))
  Typed { code, type_name, range }
}

pub fn division(
  target: Target,
  part: Part,
  wanted: Rounding,
  take left: Operand,
  take right: Operand,
  take range: Range,
) -> Typed {
  require not right.range().ends_at_zero()
  claim if fails NoType(refusal) { has_no_room(target, refusal.needed) }
  claim if succeeds {
    result.computes(:division(part, wanted), old left, old right, old range, target)
  }

  a = left.range()
  b = right.range()
  fix = corrections.division_for(part, wanted, a, b)
  is_corrected = corrections.is_needed(target, part, wanted, a, b)
  needed = range.hull(corrections.own_results(target, part, is_corrected, a, b))
  type_name = choose_for(target, left, right, needed)
  prove every state: State {
    if left.value(target, state) is some(x)
        and right.value(target, state) is some(y)
        and y != 0
        and range.has(apply(:division(part, wanted), x, y)) {
      outcome = if is_corrected {
        execution.correct(target, fix, type_name, x, y)
      } else {
        execution.divide(target, part, type_name, x, y)
      }

      outcome == Value { type_name, number: apply(:division(part, wanted), x, y) }
    }
  } by {
    if left.value(target, state) is some(x) and right.value(target, state) is some(y) {
      prove a.has(x) and b.has(y)
    }
  }

  code: Code = if is_corrected {
    :corrected(fix, type_name, in_type(target, type_name, left), in_type(target, type_name, right))
  } else {
    (left_code, right_code) = meet_in(target, type_name, left, right)
    :division(part, type_name, left_code, right_code)
  }

  Typed { code, type_name, range }
}

// The two sides meet in a type that holds both, so it's their exact values that are compared.
pub fn comparison(
  target: Target,
  relation: Relation,
  take left: Operand,
  take right: Operand,
) -> Test {
  claim if fails NoType(refusal) { has_no_room(target, refusal.needed) }
  claim if succeeds {
    every state: State {
      if (old left).value(target, state) is some(a)
          and (old right).value(target, state) is some(b) {
        passes(result, target, state) == relates(relation, a, b)
      }
    }
  }

  type_name = choose_for(target, left, right, left.range())
  (left_code, right_code) = meet_in(target, type_name, left, right)
  :comparison(relation, left_code, right_code)
}

pub fn choice(
  target: Target,
  take test: Test,
  take then: Operand,
  take otherwise: Operand,
) -> Typed {
  claim if fails NoType(refusal) { has_no_room(target, refusal.needed) }

  // The branch that isn't chosen needn't have a value.
  claim if succeeds {
    every state: State {
      if passes(old test, target, state) is some(is_true)
          and (if is_true { old then } else { old otherwise }).value(target, state) is some(n) {
        result.value(target, state) == n
      }
    }
  }

  range = then.range().hull(otherwise.range())
  type_name = choose_for(target, then, otherwise, range)
  code: Code = :choice(
    type_name,
    test,
    in_type(target, type_name, then),
    in_type(target, type_name, otherwise),
  )
  Typed { code, type_name, range }
}

// Adding zero turns -0 into 0, and changes nothing else.
pub fn without_negative_zero(target: Target, take typed: Typed) -> Typed {
  claim if fails NoType(refusal) { has_no_room(target, refusal.needed) }
  claim if succeeds {
    every state: State {
      if (old typed).value(target, state) is some(n) {
        result.value(target, state) == n and not risks_negative_zero(result.code, target, state)
      }
    }
  }

  is_float = target.types.get(typed.type_name)?.has_negative_zero == true
  if not (is_float and typed.range.has_zero() and typed.code.may_be_negative_zero()) {
    return typed
  }

  range = typed.range
  arithmetic(target, :add, :typed(typed), :constant(Integer.from_int(0)), range)
}

// Chooses a type that holds both operands and the results. It prefers those that need fewer casts.
fn choose_for(target: Target, left: Operand, right: Operand, results: Range) -> Text {
  claim if fails NoType(refusal) { has_no_room(target, refusal.needed) }
  claim if succeeds {
    suits(target, result, left.range())
      and suits(target, result, right.range())
      and suits(target, result, results)
  }

  claim if fails {
    every name, _ in target.types {
      not (suits(target, name, left.range())
        and suits(target, name, right.range())
        and suits(target, name, results))
    }
  }

  var preferred = List<Text>()
  if left is :typed(a)
      and right is :typed(b)
      and rules.common_type(target, a.type_name, b.type_name) is some(common) {
    preferred.push(common)
  }

  if left is :typed(a) { preferred.push(rules.promoted(target, a.type_name)) }
  if right is :typed(b) { preferred.push(rules.promoted(target, b.type_name)) }
  choose(target, preferred, results.hull(left.range()).hull(right.range()))
}

fn choose(target: Target, preferred: [Text], needed: Range) -> Text {
  rules.arithmetic_type(target, preferred, needed) else fail NoType { needed }
}

// Returns two operands that the target's rules will combine in this type. It leaves out each cast
// that the target would make by itself.
fn meet_in(
  target: Target,
  type_name: Str,
  take left: Operand,
  take right: Operand,
) -> (Code, Code) {
  proved require suits(target, type_name, left.range()), suits(target, type_name, right.range())
  claim every state: State {
    if (old left).value(target, state) is some(x) and (old right).value(target, state) is some(y) {
      run(result.0, target, state) is some(a)
        and run(result.1, target, state) is some(b)
        and a.number == x
        and b.number == y
        and meet(target, a, b) == type_name
    }
  }

  claim if (old right).is_zero() { never_negative_zero(result.1, target) }

  a = in_own_type(target, type_name, left)
  b = in_own_type(target, type_name, right)
  if rules.common_type(target, a.type_name, b.type_name) == type_name {
    (a.code, b.code)
  } else if rules.common_type(target, type_name, b.type_name) == type_name {
    (convert(a, type_name), b.code)
  } else if rules.common_type(target, a.type_name, type_name) == type_name {
    (a.code, convert(b, type_name))
  } else {
    (convert(a, type_name), convert(b, type_name))
  }
}

// Leaves an operand as it is, unless it's a constant or its promotion could change its value. Those
// are given the operation's type.
fn in_own_type(target: Target, type_name: Str, take operand: Operand) -> Typed {
  proved require suits(target, type_name, operand.range())
  claim every state: State {
    if (old operand).value(target, state) is some(n) {
      gives(result.code, result.type_name, n, target, state)
        and fits(target, type_name, n)
        and fits(target, target.promotions.get(result.type_name) else result.type_name, n)
    }
  }

  claim if (old operand).is_zero() {
    result.type_name == type_name and never_negative_zero(result.code, target)
  }

  range = operand.range()
  if operand is :typed(typed)
      and rules.holds(target, rules.promoted(target, typed.type_name), range) {
    return typed
  }

  Typed { code: in_type(target, type_name, operand), type_name, range }
}

// Returns code that has exactly this type.
fn in_type(target: Target, type_name: Str, take operand: Operand) -> Code {
  proved require suits(target, type_name, operand.range())
  claim every state: State {
    if (old operand).value(target, state) is some(n) { gives(result, type_name, n, target, state) }
  }

  claim if (old operand).is_zero() { never_negative_zero(result, target) }

  match take operand {
    :constant(value) => number(target, type_name, value)
    :typed(typed) => convert(typed, type_name)
  }
}

pub fn convert(take typed: Typed, type_name: Str) -> Code {
  if typed.type_name == type_name { typed.code } else { :cast(type_name, typed.code) }
}
