// Expressions of the target language, before they're written as text. Each Text that isn't a
// variable's name is the name of one of the target's types.
import big { Integer }
import ./execution { State, risks_negative_zero }
import ./formula { Arithmetic, Connective, Extreme, Part, Relation, Rounding }
import ./target { Target }

pub type Code =
  | literal(Text, Integer)  // It's never negative, since few languages have negative literals.
  | variable(Text)
  | cast(Text, Code)
  | negation(Code)
  | arithmetic(Arithmetic, Code, Code)
  | division(Part, Text, Code, Code)  // The target's own operator, in the type that's given.
  | choice(Text, Test, Code, Code)    // Both branches have the type that's given.
  // The rest are calls of helpers, whose parameters and results have the type that's given.
  | magnitude(Text, Code)
  | extreme(Extreme, Text, Code, Code)
  | corrected(Division, Text, Code, Code)

// The code of a formula's `Condition`, or of the one that a helper tests.
pub type Test = comparison(Relation, Code, Code) | junction(Connective, Test, Test) | opposite(Test)

// A division that the target's own operator would round another way. Only one that rounds to the
// nearest has helpers for the dividends of one sign.
pub data Division { part: Part, rounding: Rounding, dividends: Signs = :either, divisors: Signs }

// The signs that an operand may have, and the word for them in a helper's name.
pub table Signs | word: Str {
  negative      | "neg"
  not_negative  | "pos"
  either        | "signed"
}

pub spec fn Signs.has(self, n: Int) -> Bool { self == :either or (n < 0) == (self == :negative) }

// A function that the code calls. For one target, this decides both its name and its source.
pub data Helper { purpose: Purpose, type_name: Text }

pub type Purpose = magnitude | extreme(Extreme) | division(Division)

// The names of a helper's parameters. A magnitude only has the first.
pub data Parameters { a: Text, b: Text } where a != b

// What a helper returns. Its variables are its parameters. Its test differs from a choice's in two
// ways. It's written with the helpers' own templates, so it can only use the forms that
// `Form.in_helper` has. And their "and" may evaluate both parts, as `execution.passes_in_helper`
// does. `helpers.body_of` proves that each body allows for both.
pub data Body { test: Test, then: Code, otherwise: Code }

// Whether a floating-point type could make this -0, if no variable is.
pub fn Code.may_be_negative_zero(self) -> Bool {
  claim every target: Target {
    every state: State { result or not risks_negative_zero(self, target, state) }
  }

  match self {
    :literal(_, _) | :variable(_) => false
    :cast(_, operand) | :arithmetic(:sub, operand, _) => operand.may_be_negative_zero()
    :arithmetic(:add, left, right) => left.may_be_negative_zero() and right.may_be_negative_zero()
    :choice(_, _, then, otherwise) =>
      then.may_be_negative_zero() or otherwise.may_be_negative_zero()
    else => true
  }
}
