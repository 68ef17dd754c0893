// Turns choices and their conditions into code, leaving out what the bounds rule out.

part of planner

// What's known where a condition is true, and where it's false. Each is none if it can't be so.
// There's only a test if it can be either.
type Outcome { if_true: Facts? = none, if_false: Facts? = none, test: Test? = none }
  claim (@test is none) == (@if_true is none or @if_false is none)

// Whether the way that the condition really goes is open, and any test goes that way too.
spec fn Outcome.follows(self, is_true: Bool, target: Target, state: State) -> Bool {
  is_reached(if is_true { @if_true } else { @if_false }, state)
    and (@test is not some(test) or passes(test, target, state) == is_true)
}

spec fn Outcome.is_ruled_out(self) -> Bool { @if_true is none and @if_false is none }

spec fn is_reached(reach: Facts?, state: State) -> Bool {
  reach is some(known) and known.hold(state.values)
}

// If only one branch can be taken, that's all the code there is.
// allow(may-not-terminate): It only goes on to the parts of the choice.
fn lower_choice(
  condition: Condition,
  then: Formula,
  otherwise: Formula,
  known: Facts,
  variables: Map<Text, Variable>,
  target: Target,
) -> Operand? fails Problem | NoType {
  claim if succeeds {
    every state: State {
      if is_ready(variables, target, state) and known.hold(state.values) {
        truth(condition, state.values) is some(is_true)
          and is_exact(result, if is_true { then } else { otherwise }, target, state)
      }
    }
  }

  claim if fails NoType(refusal) { has_no_room(target, refusal.needed) }
  claim if lack_types_for_cause(variables, target) and fails Problem(problem) {
    is_justified(problem, :formula(:choice(condition, then, otherwise)), target)
  }

  outcome = lower_condition(condition, known, variables, target)
  first = lower_if_reached(then, outcome.if_true, variables, target)
  second = lower_if_reached(otherwise, outcome.if_false, variables, target)
  a = first else return second
  b = second else return a
  test = outcome.test else panic("a condition that can go either way has a test")
  :typed(build.choice(target, test, a, b))
}

// `reach` is what's known where the formula is evaluated, or none if it never is.
fn lower_if_reached(
  formula: Formula,
  reach: Facts?,
  variables: Map<Text, Variable>,
  target: Target,
) -> Operand? fails Problem {
  claim if succeeds {
    every state: State {
      if is_ready(variables, target, state) and is_reached(reach, state) {
        is_exact(result, formula, target, state)
      }
    }
  }

  claim if lack_types_for_cause(variables, target) and fails problem {
    is_justified(problem, :formula(formula), target)
  }

  // What's ruled out gets no code, and is only refused for an input with no range.
  claim if reach is none and succeeds { result is none }
  claim if reach is none and fails problem { is_unknown(problem, variables) }

  if reach is some(known) and lower(formula, known, variables, target) is some(operand) {
    return operand
  }

  check_inputs(formula, variables)
  none
}

// An input with no range is refused even where it can't be reached.
fn check_inputs(formula: Formula, variables: Map<Text, Variable>) fails Problem {
  claim if fails problem { is_unknown(problem, variables) }

  match formula {
    :constant(_) => {}
    :input(name) => if not variables.has(name) { fail Problem.unknown_input(name) }
    :negation(inner) | :magnitude(inner) => check_inputs(inner, variables)
    :binary(_, left, right) => {
      check_inputs(left, variables)
      check_inputs(right, variables)
    }
    :choice(condition, then, otherwise) => {
      check_condition_inputs(condition, variables)
      check_inputs(then, variables)
      check_inputs(otherwise, variables)
    }
  }
}

spec fn is_unknown(problem: Problem, variables: Map<Text, Variable>) -> Bool {
  problem is :unknown_input(name) and not variables.has(name)
}

fn check_condition_inputs(condition: Condition, variables: Map<Text, Variable>) fails Problem {
  claim if fails problem { is_unknown(problem, variables) }

  match condition {
    :comparison(_, left, right) => {
      check_inputs(left, variables)
      check_inputs(right, variables)
    }
    :junction(_, left, right) => {
      check_condition_inputs(left, variables)
      check_condition_inputs(right, variables)
    }
    :opposite(inner) => check_condition_inputs(inner, variables)
  }
}

fn lower_condition(
  condition: Condition,
  reach: Facts?,
  variables: Map<Text, Variable>,
  target: Target,
) -> Outcome fails Problem {
  claim if succeeds {
    every state: State {
      if is_ready(variables, target, state) and is_reached(reach, state) {
        truth(condition, state.values) is some(is_true) and result.follows(is_true, target, state)
      }
    }
  }

  claim if lack_types_for_cause(variables, target) and fails problem {
    is_justified(problem, :condition(condition), target)
  }

  claim if reach is none and succeeds { result.is_ruled_out() }
  claim if reach is none and fails problem { is_unknown(problem, variables) }

  match condition {
    :comparison(relation, left, right) => {
      a = lower_if_reached(left, reach, variables, target)
      b = lower_if_reached(right, if a is none { none } else { reach }, variables, target)
      (some(known), some(first), some(second)) = (reach, a, b) else return Outcome {}
      compare(target, known, relation, left, first, right, second) catch NoType(refusal) {
        fail Problem.too_wide_to_compare(condition, refusal.needed)
      }
    }
    :junction(connective, left, right) => {
      first = lower_condition(left, reach, variables, target)
      second = lower_condition(right, first.unsettling(connective), variables, target)
      join(connective, first, second, reach)
    }
    :opposite(inner) => {
      Outcome { if_true, if_false, test } = lower_condition(inner, reach, variables, target)
      Outcome {
        if_true: if_false,
        if_false: if_true,
        test: if take test is some(t) { :opposite(t) } else { none },
      }
    }
  }
}

fn compare(
  target: Target,
  known: Facts,
  relation: Relation,
  left: Formula,
  take a: Operand,
  right: Formula,
  take b: Operand,
) -> Outcome {
  claim if fails NoType(refusal) { has_no_room(target, refusal.needed) }
  claim if succeeds {
    every state: State {
      if known.hold(state.values)
          and exact(left, state.values) is some(x)
          and (old a).value(target, state) == x
          and exact(right, state.values) is some(y)
          and (old b).value(target, state) == y {
        result.follows(relates(relation, x, y), target, state)
      }
    }
  }

  if_true = known.assuming(left, a.range(), relation, right, b.range())
  if_false = known.assuming(left, a.range(), relation.negated(), right, b.range())
  if if_true is none or if_false is none { return Outcome { if_true, if_false } }
  Outcome { if_true, if_false, test: build.comparison(target, relation, a, b) }
}

// What's known where this, as the left part of a junction, doesn't settle it.
fn Outcome.unsettling(self, connective: Connective) -> Facts? {
  if connective == :both { @if_true } else { @if_false }
}

// A part that has no test is left out of the code.
fn join(
  connective: Connective,
  take first: Outcome,
  take second: Outcome,
  reach: Facts?,
) -> Outcome {
  proved require first.unsettling(connective) is not none or second.is_ruled_out()

  (if_true, if_false) = match connective {
    :both => (second.if_true, in_either(first.if_false, second.if_false, reach))
    :either => (in_either(first.if_true, second.if_true, reach), second.if_false)
  }

  if if_true is none or if_false is none { return Outcome { if_true, if_false } }
  left = first.test else return Outcome { if_true, if_false, test: second.test }
  right = second.test else return Outcome { if_true, if_false, test: left }
  Outcome { if_true, if_false, test: :junction(connective, left, right) }
}

// Where two ways can both lead to a place, all that's known is what was known before them.
fn in_either(one: Facts?, other: Facts?, before: Facts?) -> Facts? {
  if one is none { other } else if other is none { one } else { before }
}

// A condition's faults are reported from left to right, and a comparison's own after its sides'.
pub proof fn left_to_right(
  condition: Condition,
  reach: Facts?,
  variables: Map<Text, Variable>,
  target: Target,
) {
  claim if lower_condition(condition, reach, variables, target) fails reported {
    match condition {
      :comparison(_, left, right) => if lower_if_reached(
        left, reach, variables, target,
      ) fails problem {
        reported == problem
      } else if lower_if_reached(left, reach, variables, target) returns a {
        if lower_if_reached(
          right,
          if a is none { none } else { reach },
          variables,
          target,
        ) fails problem {
          reported == problem
        } else {
          reported is :too_wide_to_compare(named, _) and named == condition
        }
      }
      :junction(connective, left, right) => if lower_condition(
        left, reach, variables, target,
      ) fails problem {
        reported == problem
      } else if lower_condition(left, reach, variables, target) returns first {
        lower_condition(right, first.unsettling(connective), variables, target) fails problem
          and reported == problem
      }
      :opposite(inner) =>
        lower_condition(inner, reach, variables, target) fails problem and reported == problem
    }
  }

  unfold lower_condition
}
