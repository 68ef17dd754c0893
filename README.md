# formulas
This is a Stet package for programs that generate code. It writes a whole-number formula as source code for C, Java, Go, Rust, JavaScript, Python or a language that you describe.

A formula that's copied into generated code can overflow, or round differently in each language. Here you build the formula with its exact mathematical meaning, and give a range for each input. The package bounds every intermediate result, chooses types that hold it, adds the casts, and corrects division for negative values. If no type is wide enough, it names the subexpression and emits nothing.

It's proved that the code which the package plans gives the exact answer, and never overflows. Writing that code as text is only tested, and so is the match between each supplied description and its real language. [What's proved](#whats-proved) has the details, and [Limits](#limits) says what to watch for.

## A first program
Run these commands in an empty folder. They assume that this package is beside it, in ../formulas.

```sh
stet new . tool empty
stet add ../formulas local/formulas
cat > src/main.stet <<'END'
import local/formulas { Input, constant, emit, input }
import local/formulas/targets

fn main() {
  cost = input("grams").mul(input("price")).div(constant(1000), :floor)
  inputs = [Input("grams", -1_000_000, 1_000_000), Input("price", 0, 50_000, "uint16_t")]

  code = emit(cost, inputs, targets.c())
  for _, helper in code.helpers { Console.print(helper) }
  Console.print("{code.type_name} cost = {code.expression};  // {code.range}")
}
END
stet run
```

The program prints a helper function, and then the C for a cost that's rounded down. The product is widened to 64 bits, since it could overflow 32.

```c
static inline int64_t floor_div_by_pos_int64_t(int64_t a, int64_t b) { return a < INT64_C(0) && (a % b) != INT64_C(0) ? (a / b) - INT64_C(1) : a / b; }
int64_t cost = floor_div_by_pos_int64_t(((int64_t)grams) * price, INT64_C(1000));  // -50000000..=50000000
```

demo/main.stet is a longer example, with a target of its own and a refusal. To run it, give the command `stet run demo/main.stet` in this folder.

## Formulas and inputs
You build a formula from these parts.

| To write | Use |
|-|-|
| An input or a number | `input(name)`, `constant(n)`, or `big_constant(n)` for a `big.Integer` |
| Arithmetic | `a.add(b)`, `a.sub(b)`, `a.mul(b)`, `a.neg()`, `a.abs()`, `a.min(b)`, `a.max(b)` |
| Division | `a.div(b, rounding)` and `a.rem(b, rounding)`, with `:floor`, `:ceiling`, `:toward_zero`, `:euclidean` or `:nearest` |
| A choice | `choice(condition, then, otherwise)` |
| A comparison | `a.less_than(b)`, `a.at_most(b)`, `a.greater_than(b)`, `a.at_least(b)`, `a.equals(b)`, `a.differs_from(b)` |
| Other conditions | `c.and(d)`, `c.or(d)`, `c.not()` |
| An input's range, with both ends | `Input(name, low, high)`. Add a fourth argument if the variable already has a type. For ends beyond an i128, set `range` from `Range.between`. |

`emit(formula, inputs, target)` returns the `expression`, its `helpers` by name, its `type_name` and `range`, and the `input_types` that the variables have to be declared with. A fourth argument asks for the result in a particular type. A helper is listed after any that it calls, so keep their order. For one target, a helper's name always has the same source, so you can merge the helpers of several formulas.

If `emit` can't write exact code, it fails with a `Problem`, which prints as a sentence:

    no type is wide enough for floor_div((reading - 500) * gain, 64) * 10000000, which needs -19930000000..=20830000000

## Roundings
Every division names its rounding. One whose divisor may be zero where it's evaluated is refused, and named. A remainder is always the dividend less the divisor times the quotient.

| Rounding | The quotient is | 5 / 2 | -5 / 2 | The remainder | A refusal prints |
|-|-|-|-|-|-|
| `:floor` | rounded down | 2 | -3 | has the divisor's sign | `floor_div`, `floor_rem` |
| `:ceiling` | rounded up | 3 | -2 | has the opposite of the divisor's sign | `ceil_div`, `ceil_rem` |
| `:toward_zero` | truncated | 2 | -2 | has the dividend's sign | `trunc_div`, `trunc_rem` |
| `:euclidean` | rounded down if the divisor is positive, and otherwise up | 2 | -3 | is never negative | `euclid_div`, `euclid_rem` |
| `:nearest` | the nearest whole number, and a half goes away from zero | 3 | -3 | has either sign, and is at most half the divisor's size | `nearest_div`, `nearest_rem` |

Use `:nearest` for prices, tax and readings, and don't add half the divisor yourself. A refund then rounds to the same size as its charge:

```stet
tax = input("cents").mul(input("rate")).div(constant(10_000), :nearest)
code = emit(tax, [Input("cents", -1_000_000, 1_000_000), Input("rate", 0, 10_000)], targets.c())
```
```c
nearest_div_by_pos_int64_t(((int64_t)cents) * rate, INT64_C(10000))  // -1000000..=1000000
```
At a rate of 825, that's 17 for 200 cents and -17 for -200. This rounding takes the same divisors as the others, and needs no extra width. It works in any description, even one with no `choices`. Its code has a helper for each pair of signs that the operands can have, and others that choose among them. Its remainder can be negative even if both operands are positive, and then needs a signed type.

## Choices
A choice goes wherever a formula can. Its code only evaluates the branch that's chosen, and only evaluates the right part of an "and" or an "or" if the left doesn't settle it. So a condition can guard a division or an overflow:

```stet
(sum, count, zero) = (input("sum"), input("count"), constant(0))
average = choice(count.equals(zero), zero, sum.div(count, :floor))
code = emit(average, [Input("sum", -1000, 1000), Input("count", 0, 50)], targets.c())
```
```c
(count == 0) ? 0 : floor_div_by_pos_int32_t(sum, count)  // -1000..=1000
```
Go has no conditional expression, so it gets a function literal that's called at once.

A condition narrows bounds in both branches, including the choices inside them, and in the right part of an "and" or an "or". It narrows nothing else.
- Where a comparison is known to be true or false, each side is bounded by the other's bounds. A side can be any formula, and is narrowed wherever that same formula appears again.
- A side that differs from a single value loses it, if it's an end of its range. One that differs from zero can be a divisor, even with both signs.
- Both parts are known where an "and" is true or an "or" is false.

A branch or a right part that the bounds rule out is left out of the code, and is only refused if it uses an input with no range. A choice's range is the smallest that covers the branches that can be taken.

A comparison compares exact values, whatever the types of its sides. If the bounds don't settle it and no type holds both sides, it's refused with `too_wide_to_compare`. If no type holds both branches, the choice is refused with `too_wide`. A condition's faults come first, from left to right, then each branch's, and then the choice's own.

## Targets
`targets` has `c()`, `java()`, `go()`, `rust()`, `javascript()` and `python()`. `c()` assumes a 32-bit `int`, and needs `<stdint.h>`. To describe another, start from the nearest of those in targets.stet. core/target.stet explains every field.

| Field | What it says |
|-|-|
| `types` | Each type's name, its width and how its literals and divisions are written, in order of preference |
| `promotions` | The types that turn into another before any arithmetic |
| `mixing` | The type in which two different types meet. `by_rank` builds the usual table. |
| `quotient`, `remainder` | How the target's own operators round. A description that gives either as `:nearest` is refused. |
| `cast`, `helpers` | Templates for a cast and a function, such as `` `({type}){x}` `` |
| `choices` | Templates for a choice, such as `` `{condition} ? {then} : {otherwise}` ``, and for the comparisons, "and", "or" and "not" |

A type's `literal` has to have that very type, and be exact for all of its values that aren't negative. Bare digits won't do for C's `int64_t`, since `5` is an `int`. Leave it out for a type such as C's `__int128`, whose numbers are then built from other types' literals. At least one type needs one.

You can leave out `choices`, or any of its templates. The description is then refused only for a formula whose code needs some that it lacks, and the message lists them all. The templates for a choice, "and" and "or" must skip what isn't needed, so a plain function call won't do. A description that starts from a supplied one inherits its `choices`, so replace them if it's for another language.

Write each template so that it's right with plain names in its slots. Parentheses are added for you, inside helpers as well as in the expression. A helper's condition is written with the templates in `helpers`, and never with those in `choices`.

## Limits
### Some formulas that would fit are refused
- Each operand is bounded by itself, so `x - x` isn't known to be 0. A square is known not to be negative.
- A remainder is bounded as if its dividend's range reached zero, unless it has just one divisor and one quotient.
- A divisor's range can't include zero, unless a condition says that this very formula differs from zero.
- One type has to hold an operation's operands as well as its result. Nothing relies on wrapping.
- A condition only narrows the formulas that it compares. `x + 1 < 10` doesn't bound x, and `b != 0` doesn't let you divide by `abs(b)`. Write `if b == 0 then a else a / b`, and not `a / (if b == 0 then 1 else b)`.
- Comparisons are used once, from left to right, so put the constant bounds first. `y < 5 and x < y` puts x below 4, but `x < y and y < 5` doesn't.

### Not every language can be described
- The language needs infix `+`, `-`, `*`, `<` and `>`, a prefix `-`, and calls like `f(a, b)`.
- A helper has to be a function, since a macro takes its arguments as text. A `definition` that has `#define {name}(`, with any spaces or tabs around `define`, is refused for a formula whose code needs a helper. A function inside an `#ifndef` guard is fine.

### Some mistakes aren't noticed
- The emitted code doesn't test its inputs, so keeping them in range is up to you.
- A description is taken at its word. A literal of the wrong type, a choice that evaluates both branches or another kind of macro can give wrong code.
- Templates are nested in each other on one line, so one mustn't end with a line comment, or assign to a variable that isn't its own, as Python's `:=` does. Neither is refused.
- A slot that a template doesn't have is left in the code. A comparison has no `{type}`, so with `{type}_le({a}, {b})` for "at most", `n <= 0` is written as `{type}_le(n, 0)`.
- A target has no list of keywords, so an input named `True` is accepted for Python, though you can't declare it.

### A very large formula can be slow, or too much for a compiler
- A compiler's own limits aren't described. Python 3.11 stops at 200 nested parentheses, a sum of a few thousand terms or a number of 4,300 digits. Each choice in a chain is one more level of nesting. A chain of 150 compiled in C, Go, Rust and Python, but 1,000 were too many for Python and rustc.
- The package sets no greatest depth, but a formula that's tens of thousands deep can run out of stack, which is a panic.
- A template that names an operand twice doubles that operand's text at each level of nesting, so call a function there instead.

These are times of `emit` in an optimized build.

| Formula | Time |
|-|-|
| 10,000 operations deep, with no choices | up to about 0.1 s |
| A chain of 1,000 choices with short conditions | under 0.1 s |
| A chain of 10,000 of them | 0.1 to 1 s |
| 1,000 brackets on a sum of 200 inputs | about 0.3 s |

Three shapes are still slow when they're large, since they take time by the square of their size:
- **A choice inside the condition of the next,** and so on. 1,000 levels take 0.1 s, and 10,000 take about 17 s.
- **A long formula whose own parts look like something that's compared,** as in a sum of copies of one input, or running totals that are each compared. 1,000 choices on such sums take 0.3 s with 200 terms, and 4 to 6 s with up to 1,000.
- **Many values ruled out by `==` or `!=`,** with many more comparisons of the same formula under them. 10,000 of each take about 2 s.

## What's proved
`emit` builds the expression and each helper as a tree, and then prints the trees as text. **The proofs are about the trees. That the text means the same is only tested.** They also take a description at its word, including that its templates mean what they should, and skip what they should.

The rules below hold for every formula and description, in each call of `emit` that doesn't panic. core/meaning.stet defines a formula's exact value, and core/execution.stet what a tree does under a target's described rules. In both, a choice only evaluates its chosen branch, and an "and" or an "or" only evaluates its right part if it has to.

If you get code, and the inputs are in their ranges and have the `input_types` that you're given:
- The formula never divides by zero in a part that it evaluates, and its exact value is in the range that's returned.
- The expression's tree gives that exact value, in the type that's returned. So every target's tree gives the same answer.
- Each division rounds as you asked. If that's to the nearest, no whole number is nearer to the exact quotient, a half goes away from zero, and negating the dividend or the divisor only changes the quotient's sign.
- Nothing that's evaluated overflows or loses a value, whether it's a literal, a cast, a promotion, a comparison or an operation.
- Each condition that's reached goes the same way as it does with exact values. No value that can occur is narrowed away, and no branch that can be taken is left out.
- Each helper's tree is exact too, for all the arguments that it can be called with, even if its "and" evaluates both parts. Your template for a helper must only evaluate the branch that it returns.
- The answer isn't -0 unless an input is.
- Each input's type holds its range. A type that you gave for an input or the result is kept.

If you get a refusal:
- "Too wide" names a part of the formula or an input, and reports a range that fits no type that arithmetic can be done in.
- "May divide by zero" names a division in the formula, and reports a range that includes zero.
- A type that you gave is refused as unknown only if the target lacks it, and as too narrow only if it doesn't hold the range that's reported.
- A fault inside an operand is reported before the operation's own, and the left operand's before the right's. A choice's come in the order that's given under Choices.

A description whose own quotient or remainder rounds to the nearest is always refused. That a refusal reports the right range or has the right message is only tested. So is that a formula which fits is accepted.

Once a condition is found to rule out a branch, or the right part of an "and" or an "or", that part gets no code, and is only refused for an input with no range. Finding those parts is only tested.

## What's only tested
The tests check the following, but no proof does. To run the proofs and then the tests, give the commands `stet prove` and `stet test --scripts` in this folder.

- **Printing the trees,** including parentheses, and giving each helper that's called its definition. An interpreter runs the text of thousands of random formulas at every value of their inputs. Each has a random small target, with its own mix of templates such as `{x}.to_{type}()`, `{a} div {b}` and `CAST({x} AS {type})`. The interpreter rejects any expression or helper that relies on a precedence other than that of `*` over `+` and `-`, and it follows the sign of a zero. Helpers that only use the supplied C templates rely on C's precedence, so those are left to the real compiler.
- **That the text of a guard really guards.** Each branch and comparison of a random formula gets an input of its own, and the interpreter is only given those that should be reached.
- **That a helper's name has one source** in all of a target's formulas, and that no input, helper or parameter hides a word of the description.
- **That the six descriptions match their languages.** test/compilers.stet runs 400 random formulas with choices, 400 without and some worked examples through each real compiler that's installed, and compares the answers with Python's fractions. It does the same for the descriptions in test/support/edited.stet, which have C's `__int128`, methods as their casts and divisions, or templates that would go wrong without parentheses.
- **That formulas which fit are accepted,** and that conditions narrow as much as is said above. For thousands of random formulas, with and without choices, a model predicts whether each is refused, which subexpression is named, and the range.
- **That rounding to the nearest needs no extra width.** Targets with a single small type run it at every pair of that type's values whose quotient fits, and signed ones run the remainder there too. The real compilers run it at the ends of their 64-bit types, and of JavaScript's safe integers.
- **That one operation's bounds are as tight as they can be,** with a remainder's dividends counted from zero. A nearest remainder's go no further from zero than half the size of the largest divisor. That last is proved of the function that works out the range, but not of what `emit` returns.
- **Which type is chosen,** where several would do.
- **That bad names and descriptions are refused,** including a macro as a helper, and which of several such faults is reported.
- **That `emit` doesn't panic, and is quick.** test/speed.stet gives each of 43 large formulas with nested choices 5 seconds.

That the supplied targets' helpers bring no compiler warnings was only checked by hand.
