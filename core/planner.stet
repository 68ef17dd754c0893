// Turns a formula into code for a target, from the inputs up.

part choices

import big { Integer }
import ./code { Test }
import ./execution { State, passes, risks_negative_zero }
import ./facts { Facts }
import ./formula { Condition, Connective, Formula, Operator, Relation }
import ./meaning { Piece, Values, contains, exact, mentions, relates, truth }
import ./operand as build { NoType, Operand, Typed }
import ./problem { Problem }
import ./range { Range }
import ./target as rules { Target, has_no_room }

// A variable of the generated code. If it has no type yet, the first that holds it is chosen.
pub data Input { name: Text, range: Range, type_name: Text? = none }

pub fn Input.new(name: Str, low: i128, high: i128, type_name: Str? = none) -> Input {
  require low <= high

  Input { name, range: Range(low, high), type_name }
}

// An input whose type has been looked for. If none holds it, it's refused where the formula uses
// it, since another fault may come first.
data Variable { range: Range, type_name: Text? }

pub data Plan { input_types: Map<Text, Text>, answer: Typed }

// Whether each input has a value within its range.
pub spec fn is_in_range(inputs: [Input], values: Values) -> Bool {
  every input in inputs {
    values.get(input.name) is some(value) and input.range.has(value.value())
  }
}

// Whether the type holds the input's range, and is the caller's own if the input has one.
spec fn is_type_for(input: Input, type_name: Text, target: Target) -> Bool {
  execution.fits(target, type_name, input.range.low.value())
    and execution.fits(target, type_name, input.range.high.value())
    and (input.type_name is none or input.type_name == type_name)
}

// Whether there's such a type for each input, in the same order.
pub spec fn are_types_for(inputs: [Input], types: Map<Text, Text>, target: Target) -> Bool {
  types.keys() == inputs.map(input => input.name) and every input in inputs {
    types.get(input.name) is some(type_name) and is_type_for(input, type_name, target)
  }
}

// Whether a refusal has a cause, and what it names is part of the formula, or else an input.
pub spec fn is_justified(problem: Problem, formula: Formula, target: Target) -> Bool {
  has_cause(problem, target)
    and (named_by(problem) is not some(named)
      or named is :formula(:input(_))
      or contains(formula, named))
}

// Whether a refusal for width or for a zero divisor gives a range that really is too wide or has
// zero. A type that the caller gave is only refused for a range that it doesn't hold.
spec fn has_cause(problem: Problem, target: Target) -> Bool {
  match problem {
    :too_wide(_, needed) => has_no_room(target, needed)
    :too_wide_to_compare(named, needed) =>
      named is :comparison(_, _, _) and has_no_room(target, needed)
    :may_divide_by_zero(named, divisors) =>
      named is :binary(:division(_, _), _, _) and divisors.has(0)
    :unknown_type(_) | :does_not_fit(_, _, _) => is_unfit(problem, target)
    else => true
  }
}

spec fn named_by(problem: Problem) -> Piece? {
  match problem {
    :too_wide(named, _) | :may_divide_by_zero(named, _) => :formula(named)
    :too_wide_to_compare(named, _) => :condition(named)
    else => none
  }
}

// Whether it refuses a type that the target lacks, or that doesn't hold the range it reports.
spec fn is_unfit(problem: Problem, target: Target) -> Bool {
  match problem {
    :unknown_type(type_name) => not target.types.has(type_name)
    :does_not_fit(_, range, type_name) => {
      not execution.fits(target, type_name, range.low.value())
        or not execution.fits(target, type_name, range.high.value())
    }
    else => false
  }
}

pub fn plan(formula: Formula, inputs: [Input], target: Target, result_type: Str?) -> Plan {
  // The code runs with no overflow, and gives the exact answer in its stated type and range. A zero
  // is never -0.
  claim if succeeds {
    every values: Values {
      if is_in_range(inputs, values) {
        state = State { types: result.input_types, values }
        exact(formula, values) is some(answer)
          and result.answer.value(target, state) == answer
          and not risks_negative_zero(result.answer.code, target, state)
      }
    }
  }

  claim if succeeds { are_types_for(inputs, result.input_types, target) }
  claim if succeeds and result_type is some(wanted) { result.answer.type_name == wanted }
  claim if fails problem { is_justified(problem, formula, target) }

  // No other width is refused before the fault that `innermost_then_leftmost` picks out.
  claim if declare(inputs, target) returns declared
      and lower(formula, :nothing, declared, target) fails first {
    fails reported and reported == first
  }

  variables = declare(inputs, target)
  operand = lower(formula, :nothing, variables, target) else panic("every input reaches the whole")
  answer = build.without_negative_zero(
    target,
    build.settle(target, operand),
  ) catch NoType(refusal) {
    fail Problem.too_wide(formula, refusal.needed)
  }

  input_types = types_of(variables)
  prove every values: Values {
    if is_in_range(inputs, values) {
      is_ready(variables, target, State { types: input_types, values })
    }
  }

  type_name = result_type else return Plan { input_types, answer }
  range = answer.range
  check_fit(formula, range, type_name, target)
  Plan { input_types, answer: Typed { code: build.convert(answer, type_name), type_name, range } }
}

fn declare(inputs: [Input], target: Target) -> Map<Text, Variable> {
  claim if succeeds {
    are_from(result, inputs, target) and are_for(result, inputs, target)
  }

  claim if succeeds { lack_types_for_cause(result, target) }
  claim if fails problem { problem is :duplicate_input(_) or is_unfit(problem, target) }

  var variables = Map<Text, Variable>()
  for done, input in inputs {
    // The proof is much quicker with both of these.
    invariant are_from(variables, inputs, target)
    invariant are_for(variables, inputs[..done], target)

    if variables.has(input.name) { fail Problem.duplicate_input(input.name) }
    variables[input.name] = Variable { range: input.range, type_name: type_for(input, target) }
  }

  variables
}

// Whether each variable has an input's range, and no type that's too narrow for it.
spec fn are_from(variables: Map<Text, Variable>, inputs: [Input], target: Target) -> Bool {
  every name, variable in variables {
    (variable.type_name is not some(type_name)
        or (execution.fits(target, type_name, variable.range.low.value())
          and execution.fits(target, type_name, variable.range.high.value())))
      and any input in inputs { input.name == name and input.range == variable.range }
  }
}

// Whether each input has a variable, in the same order.
spec fn are_for(variables: Map<Text, Variable>, inputs: [Input], target: Target) -> Bool {
  variables.keys() == inputs.map(input => input.name) and every input in inputs {
    variables.get(input.name) is some(variable)
      and (variable.type_name is not some(type_name) or is_type_for(input, type_name, target))
  }
}

spec fn lack_types_for_cause(variables: Map<Text, Variable>, target: Target) -> Bool {
  every _, variable in variables {
    variable.type_name is not none or has_no_room(target, variable.range)
  }
}

// Even an input that the formula doesn't use needs a type.
fn types_of(variables: Map<Text, Variable>) -> Map<Text, Text> {
  claim if fails problem {
    problem is :too_wide(:input(name), needed)
      and variables.get(name) is some(variable)
      and variable.type_name is none
      and variable.range == needed
  }

  claim if succeeds { result.keys() == variables.keys() }
  claim if succeeds {
    every name, variable in variables { result.get(name) == variable.type_name }
  }

  var types = Map<Text, Text>()
  names = variables.keys()
  for done, name in names {
    invariant types.keys() == names[..done]

    types[name] = type_of(name, variables[name])
  }

  types
}

fn type_of(name: Str, variable: Variable) -> Text {
  variable.type_name else fail Problem.too_wide(:input(name), variable.range)
}

fn type_for(input: Input, target: Target) -> Text? {
  claim if succeeds and result is some(type_name) { is_type_for(input, type_name, target) }
  claim if succeeds and result is none { has_no_room(target, input.range) }
  claim if fails problem { is_unfit(problem, target) }

  if input.type_name is some(given) {
    check_fit(:input(input.name), input.range, given, target)
    return given
  }

  for name, _ in target.types {
    if rules.holds(target, name, input.range) { return name }
  }

  none
}

fn check_fit(formula: Formula, range: Range, type_name: Str, target: Target) {
  if not target.types.has(type_name) { fail Problem.unknown_type(type_name) }
  if not rules.holds(target, type_name, range) {
    fail Problem.does_not_fit(formula, range, type_name)
  }
}

spec fn is_ready(variables: Map<Text, Variable>, target: Target, state: State) -> Bool {
  every name, variable in variables {
    variable.type_name is some(type_name)
      and state.types.get(name) == type_name
      and state.values.get(name) is some(value)
      and variable.range.has(value.value())
      and execution.fits(target, type_name, value.value())
  }
}

spec fn is_exact(lowered: Operand?, formula: Formula, target: Target, state: State) -> Bool {
  lowered is some(operand)
    and exact(formula, state.values) is some(answer)
    and operand.value(target, state) == answer
}

// Returns none if the facts leave part of the formula with no possible value, so that nothing can
// reach it. An operation on constants alone is worked out here, so its operands needn't fit any
// type.
fn lower(formula: Formula, known: Facts, variables: Map<Text, Variable>, target: Target) -> Operand?
    fails Problem {
  claim if succeeds {
    every state: State {
      if is_ready(variables, target, state) and known.hold(state.values) {
        is_exact(result, formula, target, state)
      }
    }
  }

  claim if lack_types_for_cause(variables, target) and fails problem {
    is_justified(problem, formula, target)
  }

  operand: Operand = {
    match formula {
      :constant(value) => return :constant(value)
      :input(name) => {
        variable = variables.get(name) else fail Problem.unknown_input(name)
        :typed(Typed {
          code: :variable(name),
          type_name: type_of(name, variable),
          range: variable.range,
        })
      }
      :negation(inner) => match take (try lower(inner, known, variables, target)) {
        :constant(value) => :constant(value.neg())
        :typed(typed) => :typed(build.negation(target, typed))
      }
      :magnitude(inner) => match take (try lower(inner, known, variables, target)) {
        :constant(value) => :constant(value.abs())
        :typed(typed) => :typed(build.magnitude(target, typed))
      }
      :binary(operator, left, right) => {
        a = try lower(left, known, variables, target)
        b = try lower(right, known, variables, target)
        is_square = operator == :arithmetic(:mul) and left == right
        bounds = if is_square {
          some(range.of_square(a.range()))
        } else {
          skips_zero = operator is :division(_, _) and known.excludes(right, Integer.from_int(0))
          range.of_binary(operator, a.range(), b.range(), skips_zero)
        }

        results = bounds else fail Problem.may_divide_by_zero(formula, b.range())
        if a is :constant(_) and b is :constant(_) {
          :constant(results.low)
        } else {
          :typed(combine(target, operator, a, b, results))
        }
      }
      :choice(condition, then, otherwise) =>
        try lower_choice(condition, then, otherwise, known, variables, target)
    }
  } catch NoType(refusal) {
    fail Problem.too_wide(formula, refusal.needed)
  }

  narrowed(operand, formula, known)
}

fn narrowed(take operand: Operand, formula: Formula, known: Facts) -> Operand? {
  if known is :nothing { return operand }
  range = try known.narrow(formula, operand.range())
  match take operand {
    :constant(value) => :constant(value)
    :typed(typed) => :typed(Typed { ..typed, range })
  }
}

fn combine(
  target: Target,
  operator: Operator,
  take a: Operand,
  take b: Operand,
  take results: Range,
) -> Typed {
  claim if succeeds { result.computes(operator, old a, old b, old results, target) }
  claim if fails NoType(refusal) { has_no_room(target, refusal.needed) }

  match operator {
    :arithmetic(arithmetic) => build.arithmetic(target, arithmetic, a, b, results)
    :division(part, rounding) => build.division(target, part, rounding, a, b, results)
    :extreme(which) => build.extreme(target, which, a, b, results)
  }
}

// A fault inside an operand is reported before the operation's own, and the left operand's before
// the right's. If neither operand has one, only the operation itself can be named. A choice's
// operands are its condition and then its branches.
pub proof fn innermost_then_leftmost(
  formula: Formula,
  known: Facts,
  variables: Map<Text, Variable>,
  target: Target,
) {
  claim if lower(formula, known, variables, target) fails reported {
    match formula {
      :constant(_) => false
      :input(name) => reported == :unknown_input(name) or is_about(reported, formula)
      :negation(inner) | :magnitude(inner) => if lower(
        inner, known, variables, target,
      ) fails problem {
        reported == problem
      } else {
        is_about(reported, formula)
      }
      :binary(_, left, right) => if lower(left, known, variables, target) fails problem {
        reported == problem
      } else if lower(right, known, variables, target) fails problem {
        reported == problem
      } else {
        is_about(reported, formula)
      }
      :choice(condition, then, otherwise) => if lower_condition(
        condition, known, variables, target,
      ) fails problem {
        reported == problem
      } else if lower_condition(condition, known, variables, target) returns outcome {
        if lower_if_reached(then, outcome.if_true, variables, target) fails problem {
          reported == problem
        } else if lower_if_reached(otherwise, outcome.if_false, variables, target) fails problem {
          reported == problem
        } else {
          is_about(reported, formula)
        }
      }
    }
  }

  unfold lower
}

spec fn is_about(problem: Problem, formula: Formula) -> Bool {
  problem is :too_wide(named, _) | :may_divide_by_zero(named, _) and named == formula
}
