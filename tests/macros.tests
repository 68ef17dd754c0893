// A helper has to be a function. test/compilers.stet runs one that's inside a guard.
import ../formulas { Input, Problem, Range, Target, constant, emit, input }
import ../targets

const n = input("n")
const inputs = [Input("n", -1000, 1000)]
const signature_and_body = `{name}({parameters}) (({condition}) ? ({then}) : ({otherwise}))`
const refusal = Problem.bad_target("a helper has to be a function, and its `definition` is a macro")

test "a macro is refused if the code needs a helper, and after the formula's own faults" {
  var target = targets.c()
  target.helpers.definition = "{each("#define", "#  define")} {signature_and_body}"
  target.helpers.parameter = `{name}`
  expect emit(n.add(constant(5)).div(constant(10), :floor), inputs, target) fails refusal
  expect emit(n.add(constant(1)), inputs, target).range == Range(-999, 1001)
  expect emit(constant(10).div(n, :floor), inputs, target) fails :may_divide_by_zero(_, _)
}
