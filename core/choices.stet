// Turns choices and their conditions into code, leaving out what the bounds rule out.

part of planner

// What's known where a condition is true, and where it's false. Each is none if it can't be so.
// There's only a test if it can be either.
data Outcome { if_true: Facts? = none, if_false: Facts? = none, test: Test? = none }

// If only one branch can be taken, that's all the code there is.
// allow(may-not-terminate): It only goes on to the parts of the choice.
fn lower_choice(
  condition: Condition,
  then: Formula,
  otherwise: Formula,
  known: Facts,
  variables: Map<Text, Variable>,
  target: Target,
) -> Operand? fails Problem | NoType {
  outcome = lower_condition(condition, known, variables, target)
  first = lower_if_reached(then, outcome.if_true, variables, target)
  second = lower_if_reached(otherwise, outcome.if_false, variables, target)
  a = first else return second
  b = second else return a
  test = outcome.test else panic("a condition that can go either way has a test")
  :typed(build.choice(target, test, a, b))
}

// `reach` is what's known where the formula is evaluated, or none if it never is.
fn lower_if_reached(
  formula: Formula,
  reach: Facts?,
  variables: Map<Text, Variable>,
  target: Target,
) -> Operand? fails Problem {
  if reach is some(known) and lower(formula, known, variables, target) is some(operand) {
    return operand
  }

  check_inputs(formula, variables)
  none
}

// An input with no range is refused even where it can't be reached.
fn check_inputs(formula: Formula, variables: Map<Text, Variable>) fails Problem {
  match formula {
    :constant(_) => {}
    :input(name) => if not variables.has(name) { fail Problem.unknown_input(name) }
    :negation(inner) | :magnitude(inner) => check_inputs(inner, variables)
    :binary(_, left, right) => {
      check_inputs(left, variables)
      check_inputs(right, variables)
    }
    :choice(condition, then, otherwise) => {
      check_condition_inputs(condition, variables)
      check_inputs(then, variables)
      check_inputs(otherwise, variables)
    }
  }
}

fn check_condition_inputs(condition: Condition, variables: Map<Text, Variable>) fails Problem {
  match condition {
    :comparison(_, left, right) => {
      check_inputs(left, variables)
      check_inputs(right, variables)
    }
    :junction(_, left, right) => {
      check_condition_inputs(left, variables)
      check_condition_inputs(right, variables)
    }
    :opposite(inner) => check_condition_inputs(inner, variables)
  }
}

fn lower_condition(
  condition: Condition,
  reach: Facts?,
  variables: Map<Text, Variable>,
  target: Target,
) -> Outcome fails Problem {
  match condition {
    :comparison(relation, left, right) => {
      a = lower_if_reached(left, reach, variables, target)
      b = lower_if_reached(right, if a is none { none } else { reach }, variables, target)
      (some(known), some(first), some(second)) = (reach, a, b) else return Outcome {}
      compare(target, known, relation, left, first, right, second) catch NoType(refusal) {
        fail Problem.too_wide_to_compare(condition, refusal.needed)
      }
    }
    :junction(connective, left, right) => {
      first = lower_condition(left, reach, variables, target)
      second = lower_condition(right, first.unsettling(connective), variables, target)
      join(connective, first, second, reach)
    }
    :opposite(inner) => {
      Outcome { if_true, if_false, test } = lower_condition(inner, reach, variables, target)
      Outcome {
        if_true: if_false,
        if_false: if_true,
        test: if take test is some(t) { :opposite(t) } else { none },
      }
    }
  }
}

fn compare(
  target: Target,
  known: Facts,
  relation: Relation,
  left: Formula,
  take a: Operand,
  right: Formula,
  take b: Operand,
) -> Outcome {
  if_true = known.assuming(left, a.range(), relation, right, b.range())
  if_false = known.assuming(left, a.range(), relation.negated(), right, b.range())
  if if_true is none or if_false is none { return Outcome { if_true, if_false } }
  Outcome { if_true, if_false, test: build.comparison(target, relation, a, b) }
}

// What's known where this, as the left part of a junction, doesn't settle it.
fn Outcome.unsettling(self, connective: Connective) -> Facts? {
  if connective == :both { @if_true } else { @if_false }
}

// A part that has no test is left out of the code.
fn join(
  connective: Connective,
  take first: Outcome,
  take second: Outcome,
  reach: Facts?,
) -> Outcome {
  (if_true, if_false) = match connective {
    :both => (second.if_true, in_either(first.if_false, second.if_false, reach))
    :either => (in_either(first.if_true, second.if_true, reach), second.if_false)
  }

  if if_true is none or if_false is none { return Outcome { if_true, if_false } }
  left = first.test else return Outcome { if_true, if_false, test: second.test }
  right = second.test else return Outcome { if_true, if_false, test: left }
  Outcome { if_true, if_false, test: :junction(connective, left, right) }
}

// Where two ways can both lead to a place, all that's known is what was known before them.
fn in_either(one: Facts?, other: Facts?, before: Facts?) -> Facts? {
  if one is none { other } else if other is none { one } else { before }
}
