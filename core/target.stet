// The description of a target language.
import big { Integer }
import ./execution { fits_range, is_within }
import ./formula { Rounding }
import ./parentheses { c_both, c_not_equal, c_quotient, c_remainder }
import ./range { Range }

pub type Bits = Size where it >= 2

// The values that a type holds exactly. What it does with any others doesn't matter, since the
// emitted code never produces them.
pub type Width =
  | signed(Bits)  // Two's complement.
  | unsigned(Bits)
  | magnitude(Bits)  // This many bits and a sign, such as the 53 of a double.
  | unbounded

pub fn Width.holds(self, values: Range) -> Bool {
  claim result == (is_within(self, values.low.value()) and is_within(self, values.high.value()))

  match self {
    :signed(bits) => {
      limit = power_of_two(bits - 1)
      values.low.compare(limit.neg()) >= 0 and values.high.compare(limit) < 0
    }
    :unsigned(bits) => not values.has_negatives() and values.high.compare(power_of_two(bits)) < 0
    :magnitude(bits) => {
      limit = power_of_two(bits)
      values.low.compare(limit.neg()) > 0 and values.high.compare(limit) < 0
    }
    :unbounded => true
  }
}

fn power_of_two(exponent: Size) -> Integer { Integer.from_int(1).shl(exponent) }

pub data IntType {
  width: Width,

  // Writes the digits `{x}` as a value of this type, as in `{x}L`. It has to be exact for every
  // value of the type that isn't negative. Without it, numbers are built from other types'
  // literals.
  literal: Text? = none,

  // The target's own division of `{a}` by `{b}`, where they meet in this type. The defaults are
  // C's `/` and `%`.
  quotient: Text = c_quotient,
  remainder: Text = c_remainder,

  // Whether it's a floating-point type, in which `0 * -1` is -0. That prints with its sign, so zero
  // is added to a result that might be -0.
  has_negative_zero: Bool = false,
}

pub data Target {
  // The types by the names that they have in code. Where several would do, the first is preferred.
  types: Map<Text, IntType>,

  // The type that each of these turns into before any arithmetic, as C's short turns into int.
  promotions: Map<Text, Text> = Map(),

  // The type in which two different types meet, after promotion. A pair stands for both orders,
  // unless its reverse is here too. Types with no entry are never mixed.
  mixing: Map<(Text, Text), Text> = Map(),

  // How the target's own two operators round. They needn't agree, and neither can be `:nearest`.
  quotient: Rounding,
  remainder: Rounding,

  // Converts `{x}` to `{type}`. It needs both, unless there's only one type.
  cast: Text,

  helpers: HelperSyntax,
  choices: ChoiceSyntax = ChoiceSyntax {},
}

// How to write choices and their conditions. One that's left out only matters to a formula whose
// code needs it. Operands get parentheses unless the template encloses them.
pub data ChoiceSyntax {
  // An expression that has `{condition}`, `{then}` and `{otherwise}`, and may have `{type}`, which
  // is the type of both branches. It must only evaluate the branch that's chosen, so a plain call
  // won't do.
  choice: Text? = none,

  // These compare the numbers `{a}` and `{b}`, which are promoted and mixed as for arithmetic.
  less: Text = `{a} < {b}`,
  greater: Text = `{a} > {b}`,
  at_most: Text? = none,
  at_least: Text? = none,
  equal: Text? = none,
  not_equal: Text? = none,

  // "And" and "or". They must only evaluate `{b}` if `{a}` doesn't settle the answer.
  both: Text? = none,
  either: Text? = none,

  // "Not", of the condition `{a}`.
  opposite: Text? = none,
}

// How to define a function. Every helper tests one condition, and returns one of two values. What
// goes in a slot gets parentheses if it might need them.
pub data HelperSyntax {
  // It has `{name}`, `{parameters}`, `{condition}`, `{then}` and `{otherwise}`, and may have
  // `{type}`. The parameters get names that no template uses, so it can't refer to them itself.
  // It has to define a function. `#define {name}(` is refused, but no other macro is noticed.
  definition: Text,

  // Declares one parameter. It has `{name}`, and may have `{type}`.
  parameter: Text,

  // The "and" and "differs" of `{a}` and `{b}`, whose defaults are C's `&&` and `!=`. They make up
  // the conditions, along with a plain `<` and `>`. A helper uses nothing from `choices`, and its
  // "and" is allowed to evaluate both parts.
  both: Text = c_both,
  not_equal: Text = c_not_equal,

  // Begins the name of every helper, to keep it apart from the names around it.
  prefix: Text = "",
}

// The mixing rules of a language in which the lower of two types is converted to the higher.
pub fn by_rank(lowest_first: [Str]) -> Map<(Text, Text), Text> {
  var mixing = Map<(Text, Text), Text>()
  for rank, higher in lowest_first {
    for lower in lowest_first[..rank] { mixing[(lower, higher)] = higher }
  }

  mixing
}

// Whether there's such a type, and it holds all of these values.
pub fn holds(target: Target, type_name: Str, values: Range) -> Bool {
  target.types.get(type_name) is some(found) and found.width.holds(values)
}

pub fn promoted(target: Target, type_name: Str) -> Text {
  target.promotions.get(type_name) else type_name
}

// The type of a binary operation on these two types, or none if they can't be mixed.
pub fn common_type(target: Target, left_type: Str, right_type: Str) -> Text? {
  left = promoted(target, left_type)
  right = promoted(target, right_type)
  if left == right { return left }
  target.mixing.get((left, right)) else target.mixing.get((right, left))
}

// Whether arithmetic can be done in this type, and it holds all of these values.
pub spec fn suits(target: Target, type_name: Text, values: Range) -> Bool {
  not target.promotions.has(type_name) and fits_range(target, type_name, values)
}

pub spec fn has_no_room(target: Target, values: Range) -> Bool {
  every name, _ in target.types { not suits(target, name, values) }
}

// The first type that arithmetic can be done in and that holds these values.
pub fn arithmetic_type(target: Target, preferred: [Text], values: Range) -> Text? {
  claim if result is some(name) { suits(target, name, values) }
  claim if result is none { has_no_room(target, values) }

  for name in preferred {
    if can_compute(target, name, values) { return name }
  }

  for name, _ in target.types {
    if can_compute(target, name, values) { return name }
  }

  none
}

fn can_compute(target: Target, type_name: Str, values: Range) -> Bool {
  not target.promotions.has(type_name) and holds(target, type_name, values)
}
