# Reviews

## 2027-01-09, at f6ec2e8
I found two bugs. Neither is a wrong answer in one of the six supplied targets.

### Bug 1: wrong answers, with no warning, if a description's division is a conditional expression
This describes Python with a quotient that truncates. The template is exact for every divisor but zero.

```stet
var target = Target { ..targets.python(), quotient: :toward_zero }
target.types["int"].quotient = `{a} // {b} if {a} * {b} > 0 else -(-{a} // {b})`
code = emit(input("n").div(constant(10), :nearest), [Input("n", -1000, 1000)], target)
```

| n | 14 | 15 | 19 | 25 | -15 | -19 |
|-|-|-|-|-|-|-|
| The right answer | 1 | 2 | 2 | 3 | -2 | -2 |
| The emitted code, in Python 3.11 | 1 | **1** | **1** | **2** | -2 | -2 |

So a charge and its refund round to different sizes. The helper that's called for those values is:

```python
def nearest_div_of_pos_by_pos_int(a, b): return a // b if a * b > 0 else -(-a // b) if (a % b) < (b - (a % b)) else (a // b if a * b > 0 else -(-a // b)) + 1
```

That breaks SPEC.md's exact answer, rules 1, 3 and 9 of NOTES.md, and the ticket's "any description that works today, with no edit". This description does work for the other four roundings: about 70,000 answers of random formulas were exact. README.md advises against naming an operand twice, but only because the text grows.

Two more descriptions go wrong. Each starts from `targets.python()`:
- With just the quotient changed, to `{a} // {b} if {b} else 0`, the same formula gives the same wrong answers.
- It isn't only the nearest. Make both operators `:euclidean`, with the quotient `{a} // {b} if {b} > 0 else -({a} // -{b})` and the remainder `{a} % abs({b})`. Then `if b != 0 then ceil_div(7, b) else 0`, with b in -9..9, gives 3 for b = 2. The ceiling of 3.5 is 4.

### Bug 2: a chain of choices on a long sum takes minutes
Take brackets on a total: `if s < 1 then 0 else if s < 52 then 7 else if s < 103 then 14 … else 0`. Here s is `v0 + v1 + …`, built from the left, and each input is in 0..255. The limits are spread evenly over the range of s. These are the times of `emit` for C, from `stet build`:

| Choices | Terms in s | Time |
|-|-|-|
| 1,000 | 30 | 1.2 s |
| 256 | 256 | 7 s |
| 100 | 1,000 | 21 s |
| 1,000 | 100 | 26 s |
| 1,000 | 200 | 114 s |

Each should take a second or so. README.md gives "under a tenth of a second for 1,000" nested choices, and about that for a formula 10,000 deep. The last row is 1,200 deep, and its 1,000 comparisons take 0.2 s if their choices are added up and not nested.

Small conditions can be slow too. For k from 1 up, chain `if y == k then 1 else if y > 0 and x == k - 1001 then 2 else …`, with y in 0..1000000 and x in -1000..1000. 2,000 choices take 1 s, and 4,000 take 9 s. README.md says that time goes by the square of the depth.

### Known gaps, for the owner to decide
README.md names each of these. I tried them, and each could hurt a user.
- **A description is taken at its word.** With `({x})` as the literal of C's `int64_t`, `x * 4` is emitted with no cast, and gives -589934592 for x = 2000000000. A choice that's written as `pick({condition}, {then}, {otherwise})` is accepted, though `pick(b != 0, 7 // b, 0)` guards nothing.
- **Python can't compile a chain of more than 200 choices,** such as a table for each value of a byte. `emit` succeeds, and Python says "too many nested parentheses".
- **Keywords are accepted as inputs.** `True + 1` is emitted for Python, `class + 1` for Java and `_ + int32(1)` for Go.
- **A very deep formula panics,** and isn't refused. A sum of 50,000 terms works, and one of 100,000 runs out of stack.

### What else I tried
I read the library's code, and called it from a separate program.
- About 26,000 accepted random formulas, with choices and all five roundings, went through gcc, g++, Java, Go, rustc, Node and Python. Inputs had given and chosen types, and ranges that end at the types' limits. All 620,000 or so answers were exact and in range, and JavaScript gave no -0.
- Two more descriptions of Python were exact too: one that divides by `divmod`, and one whose own operators round up.
- Sums, products, negations, divisions and Horner's rule 10,000 deep, and a sum of 10,000 inputs, each took 0.1 s or less. Tables, brackets and chains of "and" or "or" with 10,000 comparisons of one input took 4 to 7 s.
- Odd names, the lowest 64-bit constant, narrow result types and refusals at the ends of a type did what README.md and NOTES.md say.
