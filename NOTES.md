# Notes

## Open questions
- SPEC.md doesn't say which division is the mathematical one. So there's no default: each quotient and remainder names its rounding (floor, ceiling, toward zero or Euclidean).
- SPEC.md doesn't say what happens if a divisor can be zero. There's no exact answer then, so the formula is refused, and the division is named.

## Rules that must always hold
1. For inputs within their ranges, the emitted code gives the exact mathematical answer.
2. Nothing in the emitted code overflows, wraps, divides by zero or loses a value in a conversion, whether that's a cast or one of the target's own promotions.
3. A quotient or a remainder rounds the way I asked, for negative values too, however the target's own operators round.
4. The answer is always inside the range that I'm given, and has the type that I'm told.
5. If no type is wide enough, I get no code, and I'm told which subexpression is at fault.
6. An operation isn't refused as too wide while the target can do arithmetic in a type that holds its bounds.
