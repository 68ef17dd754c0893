# Reviews

## 2027-01-09, at f6ec2e8
I found two bugs. Neither is a wrong answer in one of the six supplied targets.

### Bug 1: wrong answers, with no warning, if a description's division is a conditional expression
This describes Python with a quotient that truncates. The template is exact for every divisor but zero.

```stet
var target = Target { ..targets.python(), quotient: :toward_zero }
target.types["int"].quotient = `{a} // {b} if {a} * {b} > 0 else -(-{a} // {b})`
code = emit(input("n").div(constant(10), :nearest), [Input("n", -1000, 1000)], target)
```

| n | 14 | 15 | 19 | 25 | -15 | -19 |
|-|-|-|-|-|-|-|
| The right answer | 1 | 2 | 2 | 3 | -2 | -2 |
| The emitted code, in Python 3.11 | 1 | **1** | **1** | **2** | -2 | -2 |

So a charge and its refund round to different sizes. The helper that's called for those values is:

```python
def nearest_div_of_pos_by_pos_int(a, b): return a // b if a * b > 0 else -(-a // b) if (a % b) < (b - (a % b)) else (a // b if a * b > 0 else -(-a // b)) + 1
```

That breaks SPEC.md's exact answer, rules 1, 3 and 9 of NOTES.md, and the ticket's "any description that works today, with no edit". This description does work for the other four roundings: about 70,000 answers of random formulas were exact. README.md advises against naming an operand twice, but only because the text grows.

Two more descriptions go wrong. Each starts from `targets.python()`:
- With just the quotient changed, to `{a} // {b} if {b} else 0`, the same formula gives the same wrong answers.
- It isn't only the nearest. Make both operators `:euclidean`, with the quotient `{a} // {b} if {b} > 0 else -({a} // -{b})` and the remainder `{a} % abs({b})`. Then `if b != 0 then ceil_div(7, b) else 0`, with b in -9..9, gives 3 for b = 2. The ceiling of 3.5 is 4.

### Bug 2: a chain of choices on a long sum takes minutes
Take brackets on a total: `if s < 1 then 0 else if s < 52 then 7 else if s < 103 then 14 … else 0`. Here s is `v0 + v1 + …`, built from the left, and each input is in 0..255. The limits are spread evenly over the range of s. These are the times of `emit` for C, from `stet build`:

| Choices | Terms in s | Time |
|-|-|-|
| 1,000 | 30 | 1.2 s |
| 256 | 256 | 7 s |
| 100 | 1,000 | 21 s |
| 1,000 | 100 | 26 s |
| 1,000 | 200 | 114 s |

Each should take a second or so. README.md gives "under a tenth of a second for 1,000" nested choices, and about that for a formula 10,000 deep. The last row is 1,200 deep, and its 1,000 comparisons take 0.2 s if their choices are added up and not nested.

Small conditions can be slow too. For k from 1 up, chain `if y == k then 1 else if y > 0 and x == k - 1001 then 2 else …`, with y in 0..1000000 and x in -1000..1000. 2,000 choices take 1 s, and 4,000 take 9 s. README.md says that time goes by the square of the depth.

### Known gaps, for the owner to decide
README.md names each of these. I tried them, and each could hurt a user.
- **A description is taken at its word.** With `({x})` as the literal of C's `int64_t`, `x * 4` is emitted with no cast, and gives -589934592 for x = 2000000000. A choice that's written as `pick({condition}, {then}, {otherwise})` is accepted, though `pick(b != 0, 7 // b, 0)` guards nothing.
- **Python can't compile a chain of more than 200 choices,** such as a table for each value of a byte. `emit` succeeds, and Python says "too many nested parentheses".
- **Keywords are accepted as inputs.** `True + 1` is emitted for Python, `class + 1` for Java and `_ + int32(1)` for Go.
- **A very deep formula panics,** and isn't refused. A sum of 50,000 terms works, and one of 100,000 runs out of stack.

### What else I tried
I read the library's code, and called it from a separate program.
- About 26,000 accepted random formulas, with choices and all five roundings, went through gcc, g++, Java, Go, rustc, Node and Python. Inputs had given and chosen types, and ranges that end at the types' limits. All 620,000 or so answers were exact and in range, and JavaScript gave no -0.
- Two more descriptions of Python were exact too: one that divides by `divmod`, and one whose own operators round up.
- Sums, products, negations, divisions and Horner's rule 10,000 deep, and a sum of 10,000 inputs, each took 0.1 s or less. Tables, brackets and chains of "and" or "or" with 10,000 comparisons of one input took 4 to 7 s.
- Odd names, the lowest 64-bit constant, narrow result types and refusals at the ends of a type did what README.md and NOTES.md say.

## 2027-01-09, second review, at 15a3fc2
I looked where the review above didn't, and found one more bug. It isn't in one of the six supplied targets. The code hasn't changed since that review, so its two bugs are still open.

### Bug 3: wrong answers, with no warning, if a helper's template negates its condition
This describes Python with the branches of a helper the other way round. The template tests the condition, and only evaluates the branch that it returns, which is all that README.md and core/target.stet ask of it. The divisions are the supplied ones, so bug 1's input plays no part.

```stet
var target = targets.python()
target.helpers.definition = `def {name}({parameters}): return {otherwise} if not {condition} else {then}`
code = emit(input("n").div(constant(10), :toward_zero), [Input("n", -1000, 1000)], target)
```

| n | -20 | -15 | 0 | 15 | 20 |
|-|-|-|-|-|-|
| The right answer | -2 | -1 | 0 | 1 | 2 |
| The emitted code, in Python | **-1** | -1 | **1** | 1 | **3** |

```python
def trunc_div_by_pos_int(a, b): return a // b if not a < 0 and (a % b) != 0 else (a // b) + 1
```

That breaks SPEC.md's exact answer, and rules 1 and 3 of NOTES.md. The same words work as a template for choices: `{otherwise} if not {condition} else {then}` gave the right answers. Nothing says that a helper's `{condition}` is treated differently.

C goes wrong too, and gcc compiles it with no warning by default. Start from `targets.c()`, and give it the definition `static inline {type} {name}({parameters}) { if (!{condition}) return {otherwise}; return {then}; }`. With n in -1000..1000:
- `abs(n)` gives -14 for n = 14. That's outside the range 0..=1000 that's returned, which breaks rule 4.
- `floor_div(n, 10)` gives -1 for n = 0, and 0 for 15. They should be 0 and 1.
- `nearest_div(n, 10)` gives 0 for n = 15, and -3 for -20. They should be 2 and -2.

### More gaps, for the owner to decide
I don't count these as bugs, since the documents warn of them or don't promise them. Each could hurt a user.
- **The parts of a helper's condition get no parentheses,** as core/target.stet says. With Python's `helpers.not_equal` as `{a} < {b} or {a} > {b}`, `trunc_div(n, 10)` gives 2 for n = 14. The same template works in `choices`.
- **A C macro is accepted as a helper,** though the documents speak of a function. With `#define {name}({parameters}) (({condition}) ? ({then}) : ({otherwise}))`, and `{name}` as the parameter, `floor_div(n + 5, 10)` gives 20 for n = 20, and not 2.
- **javac 17 can't compile the largest of 256 inputs,** built as `v0.max(v1).max(v2)…`. It runs out of stack, though 220 compile. README.md warns of compilers' limits, but gives no figure for Java. Go took 8 s to compile a chain of 400 choices, and I stopped it after 25 s on 1,000.
- **A slot that a template doesn't have is left in the code.** With `{type}_le({a}, {b})` for "at most", `emit` succeeds with `({type}_le(n, 0)) ? 1 : 2`. A division's template does get its `{type}`.

### What else I tried
I read the library's code, and called it from a separate program.
- **Rule 10.** For 60,000 random formulas that don't round to the nearest, in all six targets, the code or the refusal is the same as at aa009be, before that rounding was added.
- **Other descriptions.** I wrote seven: awk, bc, C with `float` and `double`, C with `__int128`, JavaScript with `Math.floor` and arrow functions, Python with lambdas as its choices, and Rust with `match`, a Euclidean quotient and a truncating remainder. With those and the supplied Rust and JavaScript, about 16,600 random formulas gave 200,000 answers in the real languages. All were exact and in range, and none was -0. I asked for a result type in half of the calls, and merged each target's helpers into one program.
- **Nesting.** Six shapes of nested choices and calls, up to 60 levels each, compiled and gave the right answer in C, Java, Go and Rust.
- **Times.** I timed 24 shapes of formula at about 1,000 and 10,000 operations. Chains of `min`, clamps and roundings, guarded sums and a balanced table of 100,000 entries each took under half a second. Nested choices took up to 12 s at 10,000. One shape took 38 s: 2,500 tests of `x != k`, joined by "and", around a sum of 2,500 choices on `x >= 0`. It's like the second half of bug 2, so I don't count it again.
- **Depth.** A sum or a chain of choices that's 10,000 deep also works inside `tasks.map`, and in a development build.
