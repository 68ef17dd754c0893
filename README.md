# formulas
Writes whole-number formulas as source code for C, Java, Go, Rust, JavaScript, Python or a target that you describe. You build a formula with its exact mathematical meaning, and give a range for each input. The package bounds every intermediate result, chooses types that hold it, adds the casts, and corrects division for negative values. If no type is wide enough, it names the subexpression and emits nothing.

Add it to a Stet program with `stet add DIR local/formulas`, where DIR is this folder.

```stet
import local/formulas { Input, constant, emit, input }
import local/formulas/targets

fn main() {
  cost = input("grams").mul(input("price")).div(constant(1000), :floor)
  inputs = [Input("grams", -1_000_000, 1_000_000), Input("price", 0, 50_000, "uint16_t")]

  code = emit(cost, inputs, targets.c())
  for _, helper in code.helpers { Console.print(helper) }
  Console.print("{code.type_name} cost = {code.expression};  // {code.range}")
}
```
```c
static inline int64_t floor_div_by_pos_int64_t(int64_t a, int64_t b) { return a < INT64_C(0) && (a % b) != INT64_C(0) ? (a / b) - INT64_C(1) : a / b; }
int64_t cost = floor_div_by_pos_int64_t(((int64_t)grams) * price, INT64_C(1000));  // -50000000..=50000000
```
demo/main.stet is a longer example, with a target of its own and a refusal.

## Formulas and inputs
| To write | Use |
|-|-|
| An input or a number | `input(name)`, `constant(n)`, or `big_constant(n)` for a `big.Integer` |
| Arithmetic | `a.add(b)`, `a.sub(b)`, `a.mul(b)`, `a.neg()`, `a.abs()`, `a.min(b)`, `a.max(b)` |
| Division | `a.div(b, rounding)` and `a.rem(b, rounding)`, with `:floor`, `:ceiling`, `:toward_zero` or `:euclidean` |
| An input's range, with both ends | `Input(name, low, high)`. Add a fourth argument if the variable already has a type. For ends beyond an i128, set `range` from `Range.between`. |

`emit(formula, inputs, target)` returns the `expression`, its `helpers` by name, its `type_name` and `range`, and the `input_types` that the variables have to be declared with. A fourth argument asks for the result in a particular type. The emitted code doesn't test its inputs, so keeping them in range is up to you.

Otherwise it fails with a `Problem`, which prints as a sentence:

    no type is wide enough for floor_div((reading - 500) * gain, 64) * 10000000, which needs -19930000000..=20830000000

It errs on the side of refusing:
- Each operand is bounded by itself, so `x - x` isn't known to be 0. A square is known not to be negative.
- A remainder is bounded as if its dividend's range reached zero, unless it has just one divisor and one quotient.
- A divisor's range can't include zero, so it's either all positive or all negative.
- One type has to hold an operation's operands as well as its result. Nothing relies on wrapping.

## Targets
`targets` has `c()`, `java()`, `go()`, `rust()`, `javascript()` and `python()`. `c()` assumes a 32-bit `int`, and needs `<stdint.h>`. To describe another, start from the nearest of those in targets.stet. core/target.stet explains every field.

| Field | What it says |
|-|-|
| `types` | Each type's name, its width and how its literals and divisions are written, in order of preference |
| `promotions` | The types that turn into another before any arithmetic |
| `mixing` | The type in which two different types meet. `by_rank` builds the usual table. |
| `quotient`, `remainder` | How the target's own operators round |
| `cast`, `helpers` | Templates for a cast and a function, such as `` `({type}){x}` `` |

A type's `literal` has to have that very type, and be exact for all of its values that aren't negative. Bare digits won't do for C's `int64_t`, since `5` is an `int`. Leave it out for a type such as C's `__int128`, whose numbers are then built from other types' literals. At least one type needs one.

The language needs infix `+`, `-`, `*`, `<` and `>`, a prefix `-`, and calls like `f(a, b)`. A template that names an operand twice doubles that operand's text at each level of nesting, so call a function there instead.

A compiler's own limits aren't described, so it may reject a very large formula. Python 3.11 stops at 200 nested parentheses, a sum of a few thousand terms or a number of 4,300 digits.

## What's proved
These hold for every formula and target description, in each call of `emit` that doesn't panic. core/meaning.stet defines a formula's exact value, and core/execution.stet what code does under a target's described rules.

If you get code, and the inputs are in their ranges and have the `input_types` that you're given:
- The formula never divides by zero, and its exact value is in the range that's returned.
- The expression is printed from a tree that gives that exact value, in the type that's returned. No cast, promotion or operation in it overflows or loses a value, and each division rounds as you asked. Each literal is of a type that has a `literal` form and holds it.
- Each helper's body is a tree too, which gives the exact result in the same way for all the arguments that it can be called with. That takes a helper to evaluate only the branch that it returns.
- The answer isn't -0 unless an input is.
- Each input's type holds its range. A type that you gave for an input or the result is kept.

If a formula is refused as too wide, or because it may divide by zero:
- What's named is a part of the formula, or an input. The range that's reported fits no type that arithmetic can be done in, or for a divisor it includes zero. That it's the range of that operation is only tested.
- A fault inside an operand is reported before the operation's own, and the left operand's before the right's.

A type that you gave is refused as unknown only if the target lacks it, and as too narrow only if it doesn't hold the range that's reported. That it's the right range is only tested.

The proofs stop at the trees, so they say nothing about the text that's printed from them. They also take a description at its word, including that its templates mean what they should.

## What's only tested
- **Printing the trees,** including parentheses, and giving each helper that's called its definition. An interpreter runs the text of thousands of random formulas at every value of their inputs. Each has a random small target, with its own mix of templates such as `{x}.to_{type}()`, `{a} div {b}` and `CAST({x} AS {type})`. The interpreter rejects any text that relies on a precedence other than that of `*` over `+` and `-`, and it follows the sign of a zero.
- **That a helper's name has one source** in all of a target's formulas, and that no input, helper or parameter hides a word of the description.
- **That the six descriptions match their languages.** test/compilers.stet runs 400 formulas through each real compiler that's installed, and compares the answers with Python's fractions. It does the same for C with `__int128`, for Rust with methods as its casts and divisions, and for Python with methods as its divisions.
- **That formulas which fit are accepted.** For thousands of random formulas, a model predicts whether each is refused, which subexpression is named, and the range.
- That one operation's bounds are as tight as they can be (with a remainder's dividends counted from zero), which of several suitable types is chosen, and that bad names and descriptions are refused.
- That `emit` doesn't panic. A formula that's 10,000 operations deep takes up to about a tenth of a second. One that's 100,000 deep runs out of stack, which is a panic.
