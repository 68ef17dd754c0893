# Notes

## Rules that must always hold
1. For inputs within their ranges, the emitted code gives the exact mathematical answer, with or without choices, and inside helpers as well as in the expression. All that this asks of my templates is that each is right when read by itself, with plain names in its slots, and that my helpers are functions. A template that ends with a line comment, or that assigns to a shared variable, is ruled out too, but it isn't refused.
2. Nothing that's evaluated overflows, wraps, divides by zero or loses a value, whether that's in a literal, a cast or one of the target's own promotions.
3. A quotient or a remainder rounds the way I asked, for negative values too, however the target's own operators round. So every target gives the same nearest quotient, and negating its dividend or its divisor only changes its sign.
4. The answer is always inside the range that I'm given, and has the type that I'm told.
5. If no type is wide enough, I get no code, and I'm told which subexpression is at fault.
6. An operation isn't refused as too wide while the target can do arithmetic in a type that holds its bounds.
7. A guard really guards: a branch or a right part is never evaluated for inputs that don't reach it.
8. The helpers of the six supplied targets bring no compiler warnings.

## Other rules
### Refusals
- If there are several faults, the first of these is reported:
  1. A flaw in the description that doesn't depend on the formula.
  2. A repeated input, or an input's given type that's unknown or too narrow.
  3. A fault in the formula. That's the leftmost of those that have no other fault inside them, however deep the others are.
  4. An input that the formula doesn't use, and that no type holds. Every input that's listed needs a type.
  5. A result type that's unknown or too narrow.
  6. A template for choices or conditions that the code needs, and that's missing or lacks a slot.
  7. A helper whose name is a word that the description uses, if the code calls it.
  8. An input's name.
  9. A macro as a helper.
- A target is refused if its cast lacks `{type}` and it has several types, or if two types that aren't promoted have the same `literal`.
- `Input` and `Range` panic if the low end is above the high one. `Range.between` returns none instead.

### Conditions
- A side that differs from a single value loses it even if it only becomes an end of the side's range after a later comparison.
- A branch or a right part is also ruled out if it turns out to have a subexpression with no possible value, unless a fault comes before that.
- A condition that the bounds settle is left out of the code, and its comparisons need no type if they're settled too. A fault in a side that's reached is still refused.

### Types and constants
- An operation stays in a type that its operands already have, if that's wide enough. Otherwise it takes the first of the target's types that is. A comparison's type and a choice's are chosen in the same way, from those that arithmetic can be done in. An input with no type takes the first that holds it.
- A division only needs a type for its operands, its result and what the target's own operators give, whatever its rounding. For a remainder that includes the quotient, on every target, since `INT_MIN % -1` goes wrong in C and Rust.
- A negation is never done in an unsigned type.
- An operation on constants alone is worked out by the package, so only its result has to fit a type.
- A constant in a type that has no `literal` is a cast of the first type's literal that holds it. If none does, it's built from smaller numbers by `*` and `+`.

### Names and text
- An input's name is an ASCII identifier, or a path of them such as `size.width`. It can't hide a type, a helper or another word that the code uses, including the words in its helpers. The words of a template for choices or conditions only count if the code needs that template.
- A helper's parameters are `a` and `b`, or get underscores if the description uses either word.
- A helper that corrects a division is only right for divisors of the sign in its name. One named `by_signed` takes either sign, and calls the others. One named `of_neg` is only right for negative dividends, and one named `of_pos` for the rest.
- A template with a comma or a semicolon outside its brackets, or that goes on after a block, always gets parentheses, even as the whole expression. `not(…)` is taken for an operator, and not a call.
