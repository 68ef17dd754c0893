# Notes

## Open questions
- SPEC.md doesn't say which division is the mathematical one. So there's no default: each quotient and remainder names its rounding (floor, ceiling, toward zero or Euclidean).
- SPEC.md doesn't say what happens if a divisor can be zero. There's no exact answer then, so the formula is refused, and the division is named.
- Should a target list its keywords? Today an input may be named `True` for Python, and `True + 1` is then 2. No variable can be declared with such a name, so the caller's own declaration fails. A list would have to allow `self.x` and `this.x`.
- Should a target describe its compiler's limits on nesting and on digits? Today a formula beyond them is emitted, and the compiler rejects it. The alternatives are to refuse it, or to emit statements as well as an expression.
- Should a formula have a greatest depth? Today there's none, and one that's too deep for the stack panics. A limit would make that a `Problem`, but would refuse some formulas that work now.

## Rules that must always hold
1. For inputs within their ranges, the emitted code gives the exact mathematical answer.
2. Nothing in the emitted code overflows, wraps, divides by zero or loses a value, whether that's in a literal, a cast or one of the target's own promotions.
3. A quotient or a remainder rounds the way I asked, for negative values too, however the target's own operators round.
4. The answer is always inside the range that I'm given, and has the type that I'm told.
5. If no type is wide enough, I get no code, and I'm told which subexpression is at fault.
6. An operation isn't refused as too wide while the target can do arithmetic in a type that holds its bounds.

## Other rules
- If several subexpressions are at fault, the innermost is named, and then the leftmost. That's the leftmost of those that have no other fault inside them, however deep the others are. A flaw in the target, a repeated input or a given type that doesn't hold its input is reported before any of them.
- An operation on constants alone is worked out by the package, so only its result has to fit a type.
- An operation stays in a type that its operands already have, if that's wide enough. Otherwise it takes the first of the target's types that is. An input with no type takes the first that holds it.
- A constant in a type that has no `literal` is a cast of the first type's literal that holds it. If none does, it's built from smaller numbers by `*` and `+`.
- A target is refused if its cast lacks `{type}` and it has several types, or if two types that aren't promoted have the same `literal`.
- Every input that's listed needs a type that holds it, even if the formula doesn't use it. One that isn't used is named after the formula's own operations.
- A remainder's type has to hold the quotient too, on every target, since `INT_MIN % -1` goes wrong in C and Rust. A negation is never done in an unsigned type.
- An input's name is an ASCII identifier, or a path of them such as `size.width`. It can't hide a type, a helper or another word that the code uses, including the words in its helpers. The target's keywords aren't checked.
- A helper's parameters are `a` and `b`, or get underscores if the description uses either word. If a helper's own name is a word that the description uses, the target is refused for the formulas that call it, after any fault of theirs.
- For one target, a helper's name always has the same source, so the helpers of several formulas can be merged.
- A helper that corrects a division is only right for divisors of the sign in its name.
- In a type that has a negative zero, as JavaScript's Number does, the answer is never -0 unless an input is.
- `Input` and `Range` panic if the low end is above the high one. `Range.between` returns none instead.
