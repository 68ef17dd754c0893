# Notes

## Open questions
- May C's own helpers gain parentheses? Any helper may, but README.md's examples have to print as shown, and one of them is a helper for C. So a helper that only uses the supplied C templates has no more than it needs in C.
- Rule 11 can't be kept by parentheses for a template that ends with a line comment, or that assigns to a shared variable, as Python's `:=` does. README.md rules those out, but they aren't refused. Should they be?

## Rules that must always hold
1. For inputs within their ranges, the emitted code gives the exact mathematical answer.
2. Nothing in the emitted code overflows, wraps, divides by zero or loses a value, whether that's in a literal, a cast or one of the target's own promotions.
3. A quotient or a remainder rounds the way I asked, for negative values too, however the target's own operators round.
4. The answer is always inside the range that I'm given, and has the type that I'm told.
5. If no type is wide enough, I get no code, and I'm told which subexpression is at fault.
6. An operation isn't refused as too wide while the target can do arithmetic in a type that holds its bounds.
7. A guard really guards: a branch or a right part is never evaluated for inputs that don't reach it.
8. With choices too, the answer is exact and in the range that I'm given, and nothing that's evaluated overflows, loses a value or divides by zero.
9. Every target gives the same nearest quotient, and negating the dividend or the divisor only changes its sign.
10. A formula that doesn't round to the nearest gets the same code or refusal as it did before that rounding was added, apart from parentheses in its helpers or for rule 11, and the refusal of a macro.
11. If each of my templates is right when read by itself, with plain names in its slots, and my helpers are functions, the code gives the exact answer. That holds inside helpers as well as in the expression.
12. In the six supplied targets, every formula keeps its expression, types and range, or its refusal. Their helpers bring no new compiler warnings.

## Other rules
- Every division names its rounding. A divisor that may be zero where it's evaluated is refused, and the division is named.
- Rounding to the nearest takes the same divisors as the other roundings. Like them, it only needs a type for its operands, its result and what the target's own operators give.
- If several subexpressions are at fault, the innermost is named, and then the leftmost. That's the leftmost of those that have no other fault inside them, however deep the others are. A flaw in the target, a repeated input or a given type that doesn't hold its input is reported before any of them.
- In a choice, the condition's faults come first, from left to right, then the first branch's, the second's and the choice's own.
- A condition narrows bounds in both branches and in the right part of an "and" or an "or", and nowhere else. Each side of a comparison is bounded by the other's bounds, wherever the same formula appears again. Comparisons are used once, from left to right. Both parts are known where an "and" is true or an "or" is false.
- A side that differs from a single value loses it whenever it's an end of the side's range, even if that's only after a later comparison. One that differs from zero may be a divisor with both signs.
- A branch or a right part that the bounds rule out is left out of the code, and is only refused for an input with no range. So is a branch or a right part that turns out to have a subexpression with no possible value, unless a fault comes before that.
- A condition that the bounds settle is left out of the code, and its comparisons need no type if they're settled too. A fault in a side that's reached is still refused.
- A choice's range is the smallest that covers the branches that can be taken. If both can, it needs a type that holds both. An unsettled comparison needs one that holds both sides. Those are types that arithmetic can be done in, and are chosen as an operation's are.
- A description that doesn't tell how to write a choice, a comparison, "and", "or" or "not" is refused only if the code needs that, and after any fault of the formula's. The message lists all that the code needs and the description lacks.
- An operation on constants alone is worked out by the package, so only its result has to fit a type.
- An operation stays in a type that its operands already have, if that's wide enough. Otherwise it takes the first of the target's types that is. An input with no type takes the first that holds it.
- A constant in a type that has no `literal` is a cast of the first type's literal that holds it. If none does, it's built from smaller numbers by `*` and `+`.
- A target is refused if its cast lacks `{type}` and it has several types, or if two types that aren't promoted have the same `literal`.
- Every input that's listed needs a type that holds it, even if the formula doesn't use it. One that isn't used is named after the formula's own operations.
- A remainder's type has to hold the quotient too, on every target, since `INT_MIN % -1` goes wrong in C and Rust. A negation is never done in an unsigned type.
- An input's name is an ASCII identifier, or a path of them such as `size.width`. It can't hide a type, a helper or another word that the code uses, including the words in its helpers. The words of a template for choices or conditions only count if the code needs that template.
- A target has no list of keywords and no description of its compiler's limits, and a formula has no greatest depth.
- A helper's parameters are `a` and `b`, or get underscores if the description uses either word. If a helper's own name is a word that the description uses, the target is refused for the formulas that call it, after any fault of theirs.
- A macro as a helper is the last thing that's refused, so any other fault of the formula, its inputs or the description comes first.
- A template with a comma or a semicolon outside its brackets, or that goes on after a block, always gets parentheses, even as the whole expression. `not(…)` is taken for an operator, and not a call.
- For one target, a helper's name always has the same source, so the helpers of several formulas can be merged.
- A helper that corrects a division is only right for divisors of the sign in its name. One named `by_signed` takes either sign, and calls the others. One named `of_neg` is only right for negative dividends, and one named `of_pos` for the rest. A helper is listed after those that it calls.
- In a type that has a negative zero, as JavaScript's Number does, the answer is never -0 unless an input is.
- `Input` and `Range` panic if the low end is above the high one. `Range.between` returns none instead.
