// What's asked of a description, and which of several refusals comes first.
import ../formulas { Input, IntType, Target, choice, constant, emit, input }
import ../targets
import ./common { refusal }

const n = input("n")
const zero = constant(0)
const inputs: List<Input> = [Input("n", -1000, 1000)]
const sign = choice(n.less_than(zero), constant(-1), constant(1))
const wrong = "the target's description is wrong:"

fn c_with_macro() -> Target {
  var target = targets.c()
  target.helpers.definition =
    `#define {name}({parameters}) (({condition}) ? ({then}) : ({otherwise}))`
  target.helpers.parameter = `{name}`
  target
}

test "of many faults, each is only reported once those before it are mended" {
  var target = Target { ..c_with_macro(), quotient: :nearest, cast: `({type})` }
  target.types["wide"] = IntType { width: :signed(70), quotient: `{a} / max_int32_t({b})` }
  target.choices.equal = none
  var listed = inputs + inputs + [Input("2x", 0, 9), Input("unused", 0, 1 << 100)]
  var formula = choice(n.equals(zero), constant(1).div(n, :floor), n.max(zero))

  expect refusal(formula, listed, target, "u9").starts_with("{wrong} its own quotient can't round")
  target.quotient = :toward_zero
  expect refusal(formula, listed, target, "u9") == "{wrong} the template `(\{type})` lacks \{x}"
  target.cast = targets.c().cast
  expect refusal(formula, listed, target, "u9") == "two inputs are named n"
  _ = listed.remove(0)
  expect refusal(formula, listed, target, "u9").starts_with("floor_div(1, n) may divide by zero")
  formula = choice(n.equals(zero), constant(1), n.max(zero))
  expect refusal(formula, listed, target, "u9").starts_with("no type is wide enough for unused")
  _ = listed.pop()
  expect refusal(formula, listed, target, "u9") == "the target has no type named u9"
  expect refusal(formula, listed, target) == "{wrong} it doesn't tell how `==` is written"
  target.choices = targets.c().choices
  expect refusal(formula, listed, target).starts_with("{wrong} the helper max_int32_t would hide")
  target.helpers.prefix = "fx_"
  expect refusal(formula, listed, target) == "`2x` can't be the name of an input"
  expect refusal(formula, inputs, target).starts_with("{wrong} a helper has to be a function")
  target.helpers.definition = targets.c().helpers.definition
  expect refusal(formula, inputs, target) == "emitted (n == 0) ? 1 : fx_max_int32_t(n, 0)"
}

test "a macro is refused after an input's name and the result's type" {
  name = "abs_int32_t"
  expect refusal(input(name).abs(), [Input(name, -9, 9)], c_with_macro())
    == "an input named abs_int32_t would hide a name that the code uses"
  expect refusal(n.abs(), inputs, c_with_macro(), "int8_t")
    == "abs(n) is in 0..=1000, which doesn't fit in int8_t"
}

test "a template for conditions that lacks a slot is only refused if the code needs it" {
  var target = targets.c()
  target.choices.opposite = "!"
  expect emit(sign, inputs, target).expression == "(n < 0) ? (-1) : 1"
  expect refusal(choice(n.less_than(zero).not(), constant(1), constant(-1)), inputs, target)
    == "{wrong} the template `!` lacks \{a}"
}

test "the templates for choices don't reach into helpers" {
  var target = targets.python()
  target.choices.less = `lt({a}, {b})`
  target.choices.not_equal = `ne({a}, {b})`
  target.choices.both = `{b} if {a} else False`
  condition = n.less_than(constant(500)).and(n.differs_from(constant(7)))
  emitted = emit(choice(condition, n.div(constant(10), :toward_zero), zero), inputs, target)
  expect emitted.expression
    == "trunc_div_by_pos_int(n, 10) if (ne(n, 7) if lt(n, 500) else False) else 0"
  expect "{emitted.range}" == "-100..=49"
  expect emitted.helpers.values() == [
    "def trunc_div_by_pos_int(a, b): return ((a // b) + 1) if ((a < 0) and ((a % b) != 0)) else (a // b)",
  ]
}

// README.md lists both among its limits.
test "a line comment isn't refused, and nor is a slot that a template doesn't have" {
  var python = targets.python(), c = targets.c()
  python.types["int"].quotient = `{a} // {b} # floor`
  expect emit(n.div(constant(10), :floor), inputs, python).expression == "n // 10 # floor"

  c.choices.at_most = `{type}_le({a}, {b})`
  expect emit(choice(n.at_most(zero), constant(1), constant(2)), inputs, c).expression
    == `({type}_le(n, 0)) ? 1 : 2`
}
