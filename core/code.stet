// Expressions of the target language, before they're written as text. Each Text that isn't a
// variable's name is the name of one of the target's types.
import big { Integer }
import ./formula { Arithmetic, Extreme, Part, Rounding }

pub type Code =
  | literal(Text, Integer)  // It's never negative, since few languages have negative literals.
  | variable(Text)
  | cast(Text, Code)
  | negation(Code)
  | arithmetic(Arithmetic, Code, Code)
  | division(Part, Text, Code, Code)  // The target's own operator, in the type that's given.
  // The rest are calls of helpers, whose parameters and results have the type that's given.
  | magnitude(Text, Code)
  | extreme(Extreme, Text, Code, Code)
  | corrected(Part, Correction, Text, Code, Code)

// Turns the target's own division into another. If the dividend is one of `dividends` and the
// division isn't exact, the quotient takes a step of one, and the remainder moves to match.
// `wanted` and `is_divisor_negative` say what that achieves, and only serve to name the helper.
pub data Correction {
  dividends: Dividends,
  step: Step,
  wanted: Rounding,
  is_divisor_negative: Bool,
}

pub type Dividends = negative | positive | either
pub type Step = down | up

// Whether a floating-point type could make this -0, if no variable is.
pub fn Code.may_be_negative_zero(self) -> Bool {
  match self {
    :literal(_, _) | :variable(_) => false
    :cast(_, operand) | :arithmetic(:sub, operand, _) => operand.may_be_negative_zero()
    :arithmetic(:add, left, right) => left.may_be_negative_zero() and right.may_be_negative_zero()
    else => true
  }
}
