// A helper has to be a function. test/compilers.stet runs one that's inside a guard.
import random { Rng }
import ../formulas { Input, Problem, Range, Target, constant, emit, input }
import ../targets
import ./drawn { pick, random_choice, random_close_span, random_target_with_choices }

const n = input("n")
const inputs = [Input("n", -1000, 1000)]
const signature_and_body = `{name}({parameters}) (({condition}) ? ({then}) : ({otherwise}))`

const not_a_function =
  Problem.bad_target("a helper has to be a function, and its `definition` is a macro")

test "a macro is refused if the code needs a helper, and after the formula's own faults" {
  var target = targets.c()
  target.helpers.definition = "{each("#define", "#  define")} {signature_and_body}"
  target.helpers.parameter = `{name}`
  expect emit(n.add(constant(5)).div(constant(10), :floor), inputs, target) fails not_a_function
  expect emit(n.add(constant(1)), inputs, target).range == Range(-999, 1001)
  expect emit(constant(10).div(n, :floor), inputs, target) fails :may_divide_by_zero(_, _)
}

fn blanks(edit rng: Rng) -> Text {
  List.filled_by(rng.below(4), _ => pick<Text>(edit rng, [" ", "\t"])).join("")
}

// None of these makes a helper a macro.
const harmless: List<Text> = [
  "",
  `#ifndef {name}_DEFINED`,
  `#define {name}_DEFINED`,
  `#define {name}_TWICE(v) 2 * (v)`,
  `#define MY_{name}(v) 0`,
  `#define {name} (0)`,
  `#undef {name}`,
  `// define {name}()`,
]

test "a macro anywhere in a definition changes just the verdicts on code that has helpers" {
  var rng = random.new(2), refused = 0, kept = 0
  for _ in 0..1500 {
    plain = random_target_with_choices(edit rng)
    formula = random_choice(edit rng, 1 + rng.below(2))
    spans = ["x", "y"].map(name => random_close_span(edit rng).as_input(name))

    is_macro = rng.chance(0.5)
    var lines: List<Text> = [plain.helpers.definition, pick(edit rng, harmless)]
    if is_macro {
      lines.push(
        "{blanks(edit rng)}#{blanks(edit rng)}define{blanks(edit rng)}{signature_and_body}"
      )
    }

    rng.shuffle(edit lines)
    var target = copy plain
    target.helpers.definition = lines.join("\n")
    expected = emit(formula, spans, plain) catch fault {
      expect emit(formula, spans, target) fails fault
      continue
    }

    if is_macro and not expected.helpers.is_empty() {
      expect emit(formula, spans, target) fails not_a_function
      refused += 1
    } else {
      expect emit(formula, spans, target).expression == expected.expression
      kept += 1
    }
  }

  expect refused > 50 and kept > 300
}
