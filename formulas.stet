// Writes whole-number formulas as source code for a described target, choosing widths, casts and
// division corrections from the known ranges of the inputs.

pub module

import big { Integer }
import ./core/checks
import ./core/code { Code }
import ./core/declarations
import ./core/execution { State, risks_negative_zero, run }
import ./core/forms
import ./core/formula
import ./core/justification { is_justified }
import ./core/meaning { Values, exact }
import ./core/planner
import ./core/printer
import ./core/problem
import ./core/range
import ./core/target as rules

pub type Relation = formula.Relation

// Formulas, and the parts that they're made of.
pub type Formula = formula.Formula
pub type Condition = formula.Condition
pub type Connective = formula.Connective
pub type Rounding = formula.Rounding
pub type Operator = formula.Operator
pub type Arithmetic = formula.Arithmetic
pub type Part = formula.Part
pub type Extreme = formula.Extreme

// The description of a target.
pub type Target = rules.Target
pub type IntType = rules.IntType
pub type Width = rules.Width
pub type Bits = rules.Bits
pub type HelperSyntax = rules.HelperSyntax
pub type ChoiceSyntax = rules.ChoiceSyntax

pub type Input = declarations.Input
pub type Range = range.Range
pub type Problem = problem.Problem

// The input with this name.
pub fn input(name: Str) -> Formula { :input(name) }

pub fn constant(value: i128) -> Formula { :constant(Integer.from_i128(value)) }

// A constant of any size.
pub fn big_constant(take value: Integer) -> Formula { :constant(value) }

// `then` where the condition is true, and `otherwise` where it's false. Only that one is evaluated.
pub fn choice(take condition: Condition, take then: Formula, take otherwise: Formula) -> Formula {
  :choice(condition, then, otherwise)
}

// A target's `mixing`, for a language in which the lower of two types is converted to the higher.
pub fn by_rank(lowest_first: [Str]) -> Map<(Text, Text), Text> { rules.by_rank(lowest_first) }

pub data Emitted {
  // It may have no parentheses around it, so add them if it's going into a larger expression.
  expression: Text,

  // The source of each function that the expression calls, by its name. For one target, a name
  // always has the same source, so the helpers of several formulas can be merged.
  helpers: Map<Text, Text>,

  // The expression's type, and a range that its value is always in.
  type_name: Text,
  range: Range,

  // The type that each input has to have, in the order that they were given.
  input_types: Map<Text, Text>,
}

// Writes code that gives the formula's exact value whenever the inputs are in their ranges. If
// there's a `result_type`, the expression has that type.
pub fn emit(formula: Formula, inputs: [Input], target: Target, result_type: Str? = none) -> Emitted
    fails Problem {
  // The text is the printed form of some code that's right.
  claim if succeeds {
    any code: Code {
      is_printed(result, code, target) and is_right(result, code, formula, inputs, target)
    }
  }

  // The formula never divides by zero, and its value is in the range that's returned.
  claim if succeeds {
    every values: Values {
      if declarations.is_in_range(inputs, values) {
        exact(formula, values) is some(answer) and result.range.has(answer)
      }
    }
  }

  // Each input has a type that holds its range, and the types that the caller gave are kept.
  claim if succeeds {
    declarations.are_types_for(inputs, result.input_types, target)
  }

  claim if succeeds and result_type is some(wanted) { result.type_name == wanted }

  claim if target.quotient == :nearest or target.remainder == :nearest { fails :bad_target(_) }

  // A refusal has a cause. Once the target is accepted, it's the fault that the planner finds
  // first.
  claim if fails problem { is_justified(problem, :formula(formula), target) }
  claim if planner.plan(formula, inputs, target, result_type) fails first {
    fails reported and (reported is :bad_target(_) or reported == first)
  }

  checks.before_planning(target)
  plan = planner.plan(formula, inputs, target, result_type)
  needed = forms.needed_by(plan.answer.code)
  checks.before_printing(target, needed)
  source = printer.print(target, plan.answer.code)
  checks.after_printing(target, needed, source.helpers.keys(), inputs)

  spec planned = plan.answer.code
  emitted = Emitted {
    expression: source.expression,
    helpers: source.helpers,
    type_name: plan.answer.type_name,
    range: plan.answer.range,
    input_types: plan.input_types,
  }

  prove is_right(emitted, planned, formula, inputs, target)
  emitted
}

spec fn is_printed(emitted: Emitted, code: Code, target: Target) -> Bool {
  source = printer.print(target, code)
  emitted.expression == source.expression and identical(emitted.helpers, source.helpers)
}

// Whether the code runs with nothing going wrong, and gives the formula's exact value in the type
// that the caller is told, wherever the inputs have the types that the caller is told.
spec fn is_right(
  emitted: Emitted,
  code: Code,
  formula: Formula,
  inputs: [Input],
  target: Target,
) -> Bool {
  every values: Values {
    if declarations.is_in_range(inputs, values) {
      state = State { types: emitted.input_types, values }
      run(code, target, state) is some(answer)
        and exact(formula, values) == answer.number
        and answer.type_name == emitted.type_name
        and not risks_negative_zero(code, target, state)
    }
  }
}
