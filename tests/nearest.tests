// Rounding to the nearest. test/compilers.stet runs the six supplied targets' code.
import ../formulas {
  Formula, HelperSyntax, Input, IntType, Part, Range, Target, Width, choice, constant, emit, input,
}
import ../targets
import ./common { each_target, refusal }
import ./drawn { Span }
import ./machine { Machine, Variables }
import ./toy
import ./trial { expect_exact }

const n = input("n")
const a = input("a")
const b = input("b")
const zero = constant(0)
const tens = n.div(constant(10), :nearest)
const units = n.rem(constant(10), :nearest)
const thousand = Input("n", -1000, 1000)

test "a quotient's range is tight, and a remainder's is within half of the divisor" {
  target = each_target()
  expect emit(tens, [thousand], target).range == Range(-100, 100)
  expect emit(units, [thousand], target).range == Range(-5, 5)

  tax = input("cents").mul(input("rate")).div(constant(10_000), :nearest)
  sale = [Input("cents", -1_000_000, 1_000_000), Input("rate", 0, 10_000)]
  expect emit(tax, sale, target).range == Range(-1_000_000, 1_000_000)
  expect emit(tax, sale, targets.c()).expression
    == "nearest_div_by_pos_int64_t(((int64_t)cents) * rate, INT64_C(10000))"

  by_negative = [Input("a", -100, 100), Input("b", -9, -2)]
  expect emit(a.div(b, :nearest), by_negative, target).range == Range(-50, 50)
  expect emit(a.rem(b, :nearest), by_negative, target).range == Range(-4, 4)

  level = input("v").mul(constant(255)).div(constant(1023), :nearest)
  expect emit(level, [Input("v", 0, 1023)], target).range == Range(0, 255)
}

test "a divisor that may be zero needs a guard" {
  (target, s) = (each_target(), input("s"))
  inputs = [Input("s", -1000, 1000), Input("n", -50, 50)]
  guarded = choice(n.differs_from(zero), s.div(n, :nearest), zero)
  expect emit(guarded, inputs, target).range == Range(-1000, 1000)
  expect refusal(s.div(n, :nearest), inputs, target)
    == "nearest_div(s, n) may divide by zero, since its divisor is in -50..=50"
  expect refusal(s.rem(n, :nearest), inputs, target)
    == "nearest_rem(s, n) may divide by zero, since its divisor is in -50..=50"
}

test "constants alone need no helper" {
  emitted = emit(constant(-5).div(constant(2), :nearest), [], each_target())
  expect emitted.range == Range(-3, -3) and emitted.helpers.is_empty()
}

// It has one type, and doesn't tell how a choice is written.
fn from_nothing(width: Width) -> Target {
  Target {
    types: Map.of_pairs([("word", IntType { width, literal: `{x}` })]),
    quotient: :toward_zero,
    remainder: :toward_zero,
    cast: `word({x})`,
    helpers: HelperSyntax {
      definition: `def {name}({parameters}): return {then} if {condition} else {otherwise}`,
      parameter: `{name}`,
    },
  }
}

fn answers(formula: Formula, target: Target, values: [i128]) -> List<i128> {
  emitted = emit(formula, [thousand], target)
  machine = Machine(target, emitted.expression, emitted.helpers)
  values.map(value => machine.run(Variables.of_pairs([("n", machine.typed("word", value))])).number)
}

test "a description needs nothing new" {
  target = from_nothing(:signed(32))
  expect emit(tens, [thousand], target).range == Range(-100, 100)
  expect emit(units, [thousand], target).range == Range(-5, 5)
  expect answers(tens, target, [14, 15, 25, -14, -15]) == [1, 2, 3, -1, -2]
  expect answers(units, target, [14, 15, 16, 20, -15]) == [4, -5, -4, 0, 5]
}

test "a description whose own quotient rounds to the nearest is refused, even with no division" {
  target = Target { ..from_nothing(:signed(32)), quotient: :nearest }
  for formula in [input("x").add(constant(1)), tens] {
    expect refusal(formula, [Input("x", 0, 9), thousand], target)
      == "the target's description is wrong: its own quotient can't round to the nearest, "
        + "since correcting a division takes a rounding that the signs alone decide"
  }
}

// The machine panics if a helper leaves the target's only type.
fn expect_exact_part(part: Part, dividends: Span, divisors: Span, target: Target) {
  formula: Formula = :binary(:division(part, :nearest), input("x"), input("y"))
  expect_exact(formula, dividends, divisors, target)
}

test "a signed type is wide enough for all of its own values, however the target rounds" {
  (width, low, high) =
    each<(Width, Int, Int)>((:signed(2), -2, 1), (:signed(5), -16, 15), (:magnitude(4), -15, 15))
  target = Target {
    ..from_nothing(width),
    quotient: each(toy.own_roundings),
    remainder: each(toy.own_roundings),
  }

  // The lowest value divided by -1 is left out, since that quotient doesn't fit.
  for part in Part.all {
    expect_exact_part(part, Span(low, high), Span(1, high), target)
    expect_exact_part(part, Span(low, high), Span(low, -2), target)
    expect_exact_part(part, Span(-high, high), Span(low, -1), target)
  }
}

test "an unsigned type is wide enough for a quotient, but not for a remainder that can be negative" {
  target = from_nothing(:unsigned(5))
  expect_exact_part(:quotient, Span(0, 31), Span(1, 31), target)
  expect_exact_part(:remainder, Span(0, 9), Span(19, 31), target)
  expect refusal(a.rem(b, :nearest), [Input("a", 0, 10), Input("b", 19, 31)], target)
    == "no type is wide enough for nearest_rem(a, b), which needs -10..=31"
}
