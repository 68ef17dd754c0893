// Expressions of the target language, before they're written as text. Each Text that isn't a
// variable's name is the name of one of the target's types.
import big { Integer }
import ./formula { Arithmetic, Extreme }

pub type Code =
  | literal(Text, Integer)  // It's never negative, since few languages have negative literals.
  | variable(Text)
  | cast(Text, Code)
  | negation(Code)
  | arithmetic(Arithmetic, Code, Code)
  // The rest are calls of helpers, whose parameters and results have the type that's given.
  | magnitude(Text, Code)
  | extreme(Extreme, Text, Code, Code)
