// What's accepted and refused for formulas with choices, in the six supplied targets.
// test/support/examples.stet has the answers of several of them, for the real compilers to give.
import ../formulas { Formula, Input, Problem, Range, Target, choice, constant, emit, input }
import ../targets
import ./common { each_target, refusal }
import ./toy

const x = input("x")
const y = input("y")
const zero = constant(0)
const one = constant(1)
const failing = one.div(zero, :floor)
const any_int = Input("x", Int.min_value(), Int.max_value())

fn each_64_bit_target() -> Target { each(targets.c(), targets.go()) }

test "an average can be zero when the count is" {
  average = choice(y.equals(zero), zero, x.div(y, :floor))
  inputs = [Input("x", -1000, 1000), Input("y", 0, 50)]
  expect emit(average, inputs, each_target()).range == Range(-1000, 1000)
  expect emit(average, inputs, targets.c()).expression
    == "(y == 0) ? 0 : floor_div_by_pos_int32_t(x, y)"
}

test "a divisor that differs from zero can have both signs" {
  quotient = choice(y.differs_from(zero), x.div(y, :floor), zero)
  inputs = [Input("x", -(1 << 31), (1 << 31) - 1), Input("y", -100, 100)]
  expect emit(quotient, inputs, each_target()).range == Range(-(1 << 31), 1 << 31)
}

test "a side is narrowed wherever the same formula appears again" {
  m = constant(5).mul(x).add(constant(2)).div(constant(153), :floor)
  month = choice(m.less_than(constant(10)), m.add(constant(3)), m.sub(constant(9)))
  inputs = [Input("x", 0, 365)]
  target = each_target()
  expect emit(month, inputs, target).range == Range(1, 12)
  for name, described in target.types {
    if described.width is :signed(8) | :unsigned(8) {
      expect emit(month, inputs, target, name).type_name == name
    }
  }
}

test "a comparison needs a type that holds both sides, as they're narrowed" {
  target = each_64_bit_target()
  inputs = [any_int, Input("y", 0, 0xffff_ffff_ffff_ffff)]
  expect refusal(choice(x.less_than(y), one, zero), inputs, target)
    == "no type is wide enough for x < y, which needs -9223372036854775808..=18446744073709551615"
  expect emit(choice(x.less_than(zero).or(x.less_than(y)), one, zero), inputs, target).range
    == Range(0, 1)
}

test "a comparison that the bounds settle needs no type" {
  inputs = [Input("x", -9, -1), Input("y", 0, 0xffff_ffff_ffff_ffff)]
  expect emit(choice(x.less_than(y), x, y), inputs, each_64_bit_target()).expression == "x"
}

test "a choice needs a type that holds both branches" {
  either = choice(x.less_than(zero), x, y)
  inputs = [any_int, Input("y", 0, 1 << 63)]
  problem = Problem.too_wide(either, Range(-(1 << 63), 1 << 63))
  expect emit(either.add(one), inputs, each_64_bit_target()) fails problem
}

test "both parts are known where an `and` is true, but not where an `or` is" {
  (above, below) = (x.at_least(constant(-1000)), x.at_most(constant(1000)))
  cube = x.mul(x).mul(x)
  expect emit(choice(above.and(below), cube, zero), [any_int], each_target()).range
    == Range(-1_000_000_000, 1_000_000_000)
  expect refusal(choice(above.or(below), cube, zero), [any_int], each_64_bit_target())
    .starts_with("no type is wide enough for x * x, ")
}

test "the left part guards the right, and not the other way" {
  (is_zero, is_small) = (x.equals(zero), constant(100).div(x, :floor).less_than(constant(10)))
  (inputs, target) = ([Input("x", 0, 20)], each_target())
  expect emit(choice(is_zero.or(is_small).not(), one, zero), inputs, target).range == Range(0, 1)
  expect refusal(choice(is_small.or(is_zero).not(), one, zero), inputs, target)
    == "floor_div(100, x) may divide by zero, since its divisor is in 0..=20"
}

test "a condition narrows nothing outside its choice" {
  share = one.div(x, :floor)
  guarded = choice(x.differs_from(zero), share, zero)
  problem = Problem.may_divide_by_zero(share, Range(-9, 9))
  expect emit(guarded.add(share), [Input("x", -9, 9)], each_target()) fails problem
}

test "comparisons are used from left to right" {
  (is_limited, is_below) = (y.less_than(constant(5)), x.less_than(y))
  inputs = [Input("x", 0, 99), Input("y", 0, 50)]
  expect emit(choice(is_limited.and(is_below), x, zero), inputs, targets.c()).range == Range(0, 3)
  expect emit(choice(is_below.and(is_limited), x, zero), inputs, targets.c()).range == Range(0, 49)
}

test "a branch that the bounds rule out is left out, and causes no refusal" {
  (formula, target) = (choice(x.less_than(zero), failing, x), each_target())
  emitted = emit(formula, [Input("x", 0, 9)], target)
  expect emitted.expression == "x" and emitted.range == Range(0, 9) and emitted.helpers.is_empty()
  expect emit(formula, [Input("x", -1, 9)], target) fails Problem.may_divide_by_zero(
    failing,
    Range(0, 0),
  )
}

test "a right part that the bounds rule out is left out too" {
  inputs = [Input("x", 0, 9), Input("y", 0, 9)]
  condition = x.less_than(zero).and(failing.equals(one)).or(y.equals(one))
  expect emit(choice(condition, x, y), inputs, targets.c()).expression == "(y == 1) ? x : y"
}

test "a branch is ruled out if a formula in it can have no value" {
  next = x.add(one)
  never_true = next.less_than(constant(5)).and(x.greater_than(constant(10)))
  formula = choice(never_true, next.add(failing), constant(7))
  expect emit(formula, [Input("x", 0, 99)], targets.c()).expression == "7"
}

test "an input with no range is refused even where it can't be reached" {
  never_true = x.less_than(zero)
  for formula in [
    choice(never_true, failing.add(y), x),
    choice(never_true.not(), x, choice(y.equals(one).not(), x, x)),
    choice(never_true.and(failing.equals(y)), x, x),
    choice(never_true, y, failing),
  ] {
    expect emit(formula, [Input("x", 0, 9)], targets.c()) fails Problem.unknown_input("y")
  }
}

test "a description with no `choices` is only refused for code that has one" {
  inputs = [Input("x", -1000, 1000), Input("y", 0, 50)]
  expect refusal(x.add(one), inputs, toy.strict()) == "emitted x + 1i16"
  expect refusal(choice(y.less_than(zero), failing, x), inputs, toy.strict()) == "emitted x"
  expect refusal(choice(y.equals(zero), zero, x.div(y, :floor)), inputs, toy.strict())
    == "the target's description is wrong: "
      + "it doesn't tell how a choice is written, or how `==` is written"
  expect emit(choice(y.equals(zero), failing, x), inputs, toy.strict()) fails :may_divide_by_zero(
    _, _,
  )
}

test "a description is refused for just the forms that the code needs and it lacks" {
  var target = toy.strict()
  target.choices.choice = `{condition} ? {then} : {otherwise}`
  inputs = [Input("x", 0, 7), Input("y", 0, 7)]
  expect refusal(choice(x.less_than(y).and(x.at_least(zero)), x, y), inputs, target)
    == "emitted (x < y) ? x : y"

  nested = choice(x.less_than(y).or(x.at_least(constant(5))).not(), x, y).abs().min(x)
  expect emit(
    choice(nested.greater_than(y).and(y.at_most(one)), x, y),
    inputs,
    target,
  ) fails :bad_target(
    "it doesn't tell how `and` is written, or how `not` is written, or how `or` is written, or how `>=` is written, or how `<=` is written"
  )

  target.choices.choice = `{condition} and {then}`
  expect emit(choice(x.less_than(y), x, y), inputs, target) fails :bad_target(
    "the template `\{condition} and \{then}` lacks \{otherwise}"
  )
}

test "an input can't hide a word of a choice, if the code has one" {
  var target = targets.python()
  target.choices.choice = `pick({condition}, lambda: {then}, lambda: {otherwise})`
  (pick, inputs) = (input("pick"), [Input("pick", 0, 9)])
  expect emit(choice(pick.less_than(one), one, zero), inputs, target) fails :name_in_use("pick")
  expect refusal(pick.neg(), inputs, target) == "emitted -pick"
}
