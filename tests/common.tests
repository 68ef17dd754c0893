// Helpers for the tests that call `emit` as a user would.
import ../formulas { Formula, Input, Target, emit }
import ../targets

// The test runs once for each of the supplied targets.
pub fn each_target() -> Target {
  each(
    targets.c(),
    targets.java(),
    targets.go(),
    targets.rust(),
    targets.javascript(),
    targets.python(),
  )
}

// The refusal's message, or else "emitted" and the expression.
pub fn refusal(
  formula: Formula,
  inputs: [Input],
  target: Target,
  result_type: Str? = none,
) -> Text {
  emitted = emit(formula, inputs, target, result_type) catch problem { return "{problem}" }
  "emitted {emitted.expression}"
}
