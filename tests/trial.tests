// Runs emitted code on the machine, and compares each answer with the model's.
import ../formulas { Emitted, Formula, Target, emit }
import ./drawn { Span }
import ./machine { Machine, Variables }
import ./model

pub type Values = Map<Text, i128>

// Emits a formula of x and y, and tries every pair of their values. The code is run by the rules of
// `language`, if the target isn't a true description.
pub fn expect_exact(
  formula: Formula,
  x: Span,
  y: Span,
  target: Target,
  x_type: Str? = none,
  result_type: Str? = none,
  language: Target? = none,
) {
  emitted = emit(formula, [x.as_input("x", x_type), y.as_input("y")], target, result_type)
  expect_exact_at(every_pair(x, y), formula, emitted, language else target)
}

pub fn every_pair(x: Span, y: Span) -> List<Values> {
  var all = List<Values>()
  for x_value in x.low..=x.high {
    for y_value in y.low..=y.high { all.push(Values.of_pairs([("x", x_value), ("y", y_value)])) }
  }

  all
}

// The code only gets the inputs that a point has, and the machine panics if it reads another.
pub fn expect_exact_at(points: [Values], formula: Formula, emitted: Emitted, target: Target) {
  low = emitted.range.low.to_i128() else panic("the formulas are small")
  high = emitted.range.high.to_i128() else panic("the formulas are small")
  machine = Machine(target, emitted.expression, emitted.helpers)
  for values in points {
    var variables = Variables()
    for name, number in values {
      variables[name] = machine.typed(emitted.input_types[name], number)
    }

    answer = machine.run(variables)
    expect answer.number == model.exact(formula, values)
    expect answer.type_name == emitted.type_name and low <= answer.number <= high
    expect not answer.is_negative_zero
  }
}
