// Turns a formula into code for a target, from the inputs up.

part choices

import big { Integer }
import ./code { Test }
import ./declarations {
  Input, Variable, are_types_for, check_fit, declare, is_in_range, is_ready, lack_types_for_cause,
  type_of, types_of,
}
import ./execution { State, passes, risks_negative_zero }
import ./facts { Facts }
import ./formula { Condition, Connective, Formula, Operator, Relation }
import ./justification { is_justified }
import ./meaning { Values, exact, relates, truth }
import ./operand as build { NoType, Operand, Typed }
import ./problem { Problem }
import ./range { Range }
import ./target { Target, has_no_room }

pub data Plan { input_types: Map<Text, Text>, answer: Typed }

pub fn plan(formula: Formula, inputs: [Input], target: Target, result_type: Str?) -> Plan {
  // The code runs with no overflow, and gives the exact answer in its stated type and range. A zero
  // is never -0.
  claim if succeeds {
    every values: Values {
      if is_in_range(inputs, values) {
        state = State { types: result.input_types, values }
        exact(formula, values) is some(answer)
          and result.answer.value(target, state) == answer
          and not risks_negative_zero(result.answer.code, target, state)
      }
    }
  }

  claim if succeeds { are_types_for(inputs, result.input_types, target) }
  claim if succeeds and result_type is some(wanted) { result.answer.type_name == wanted }
  claim if fails problem { is_justified(problem, :formula(formula), target) }

  // No other width is refused before the fault that `innermost_then_leftmost` picks out.
  claim if declare(inputs, target) returns declared
      and lower(formula, :nothing, declared, target) fails first {
    fails reported and reported == first
  }

  variables = declare(inputs, target)
  operand = lower(formula, :nothing, variables, target) else panic("every input reaches the whole")
  answer = build.without_negative_zero(
    target,
    build.settle(target, operand),
  ) catch NoType(refusal) {
    fail Problem.too_wide(formula, refusal.needed)
  }

  input_types = types_of(variables)
  prove every values: Values {
    if is_in_range(inputs, values) {
      is_ready(variables, target, State { types: input_types, values })
    }
  }

  type_name = result_type else return Plan { input_types, answer }
  range = answer.range
  check_fit(formula, range, type_name, target)
  Plan { input_types, answer: Typed { code: build.convert(answer, type_name), type_name, range } }
}

spec fn is_exact(lowered: Operand?, formula: Formula, target: Target, state: State) -> Bool {
  lowered is some(operand)
    and exact(formula, state.values) is some(answer)
    and operand.value(target, state) == answer
}

// Returns none if the facts leave part of the formula with no possible value, so that nothing can
// reach it. An operation on constants alone is worked out here, so its operands needn't fit any
// type.
fn lower(formula: Formula, known: Facts, variables: Map<Text, Variable>, target: Target) -> Operand?
    fails Problem {
  claim if succeeds {
    every state: State {
      if is_ready(variables, target, state) and known.hold(state.values) {
        is_exact(result, formula, target, state)
      }
    }
  }

  claim if lack_types_for_cause(variables, target) and fails problem {
    is_justified(problem, :formula(formula), target)
  }

  operand: Operand = {
    match formula {
      :constant(value) => return :constant(value)
      :input(name) => {
        variable = variables.get(name) else fail Problem.unknown_input(name)
        :typed(Typed {
          code: :variable(name),
          type_name: type_of(name, variable),
          range: variable.range,
        })
      }
      :negation(inner) => match take (try lower(inner, known, variables, target)) {
        :constant(value) => :constant(value.neg())
        :typed(typed) => :typed(build.negation(target, typed))
      }
      :magnitude(inner) => match take (try lower(inner, known, variables, target)) {
        :constant(value) => :constant(value.abs())
        :typed(typed) => :typed(build.magnitude(target, typed))
      }
      :binary(operator, left, right) => {
        a = try lower(left, known, variables, target)
        b = try lower(right, known, variables, target)
        is_square = operator == :arithmetic(:mul) and left == right
        bounds = if is_square {
          some(range.of_square(a.range()))
        } else {
          skips_zero = operator is :division(_, _) and known.excludes(right, Integer.from_int(0))
          range.of_binary(operator, a.range(), b.range(), skips_zero)
        }

        results = bounds else fail Problem.may_divide_by_zero(formula, b.range())
        if a is :constant(_) and b is :constant(_) {
          :constant(results.low)
        } else {
          :typed(combine(target, operator, a, b, results))
        }
      }
      :choice(condition, then, otherwise) =>
        try lower_choice(condition, then, otherwise, known, variables, target)
    }
  } catch NoType(refusal) {
    fail Problem.too_wide(formula, refusal.needed)
  }

  narrowed(operand, formula, known)
}

fn narrowed(take operand: Operand, formula: Formula, known: Facts) -> Operand? {
  if known is :nothing { return operand }
  range = try known.narrow(formula, operand.range())
  match take operand {
    :constant(value) => :constant(value)
    :typed(typed) => :typed(Typed { ..typed, range })
  }
}

fn combine(
  target: Target,
  operator: Operator,
  take a: Operand,
  take b: Operand,
  take results: Range,
) -> Typed {
  claim if succeeds { result.computes(operator, old a, old b, old results, target) }
  claim if fails NoType(refusal) { has_no_room(target, refusal.needed) }

  match operator {
    :arithmetic(arithmetic) => build.arithmetic(target, arithmetic, a, b, results)
    :division(part, rounding) => build.division(target, part, rounding, a, b, results)
    :extreme(which) => build.extreme(target, which, a, b, results)
  }
}

// A fault inside an operand is reported before the operation's own, and the left operand's before
// the right's. If neither operand has one, only the operation itself can be named. A choice's
// operands are its condition and then its branches.
pub proof fn innermost_then_leftmost(
  formula: Formula,
  known: Facts,
  variables: Map<Text, Variable>,
  target: Target,
) {
  claim if lower(formula, known, variables, target) fails reported {
    match formula {
      :constant(_) => false
      :input(name) => reported == :unknown_input(name) or is_about(reported, formula)
      :negation(inner) | :magnitude(inner) => if lower(
        inner, known, variables, target,
      ) fails problem {
        reported == problem
      } else {
        is_about(reported, formula)
      }
      :binary(_, left, right) => if lower(left, known, variables, target) fails problem {
        reported == problem
      } else if lower(right, known, variables, target) fails problem {
        reported == problem
      } else {
        is_about(reported, formula)
      }
      :choice(condition, then, otherwise) => if lower_condition(
        condition, known, variables, target,
      ) fails problem {
        reported == problem
      } else if lower_condition(condition, known, variables, target) returns outcome {
        if lower_if_reached(then, outcome.if_true, variables, target) fails problem {
          reported == problem
        } else if lower_if_reached(otherwise, outcome.if_false, variables, target) fails problem {
          reported == problem
        } else {
          is_about(reported, formula)
        }
      }
    }
  }

  unfold lower
}

spec fn is_about(problem: Problem, formula: Formula) -> Bool {
  problem is :too_wide(named, _) | :may_divide_by_zero(named, _) and named == formula
}
