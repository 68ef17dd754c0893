// The bodies of the functions that emitted code calls.
import big { Integer }
import ./code { Body, Code, Division, Helper, Parameters, Test }
import ./corrections { Correction, Step }
import ./execution { State, divide, gives, is_argument, passes_in_helper, run, run_body, stored }
import ./forms
import ./formula { Extreme, Part, Relation }
import ./meaning { apply, size_of }
import ./numbers { number }
import ./proofs/arithmetic as lemmas
import ./target { Target }

// A call of the helper whose arguments are its own parameters.
pub spec fn as_call(helper: Helper, names: Parameters) -> Code {
  match helper.purpose {
    :magnitude => :magnitude(helper.type_name, :variable(names.a))
    :extreme(which) => :extreme(which, helper.type_name, :variable(names.a), :variable(names.b))
    :division(division) =>
      :corrected(division, helper.type_name, :variable(names.a), :variable(names.b))
  }
}

// Whether the body gives what `run` says that a call does, for all arguments that `run` allows.
pub spec fn implements(body: Body, helper: Helper, names: Parameters, target: Target) -> Bool {
  every state: State {
    if run(as_call(helper, names), target, state) is some(value) {
      run_body(body, target, state) == value
    }
  }
}

// It depends on nothing in a formula, so that formulas can share their helpers.
pub fn body_of(target: Target, helper: Helper, names: Parameters) -> Body {
  claim implements(result, helper, names, target)
  claim forms.suits_helper(result.test, target.helpers)

  match helper.purpose {
    :magnitude => magnitude(target, helper.type_name, names)
    :extreme(which) => extreme(which, names)
    :division(division) => if division.divisors == :either {
      by_sign(target, division, helper.type_name, names)
    } else if division.rounding != :nearest {
      corrected(target, division, helper.type_name, names)
    } else if division.dividends == :either {
      by_dividend_sign(target, division, helper.type_name, names)
    } else {
      nearest(target, division, helper.type_name, names)
    }
  }
}

fn magnitude(target: Target, type_name: Text, names: Parameters) -> Body {
  claim implements(result, Helper { purpose: :magnitude, type_name }, names, target)

  zero = number(target, type_name, Integer.from_int(0))
  Body {
    test: :comparison(:less, :variable(names.a), zero),
    then: :negation(:variable(names.a)),
    otherwise: :variable(names.a),
  }
}

fn extreme(which: Extreme, names: Parameters) -> Body {
  relation: Relation = if which == :min { :less } else { :greater }
  Body {
    test: :comparison(relation, :variable(names.a), :variable(names.b)),
    then: :variable(names.a),
    otherwise: :variable(names.b),
  }
}

// A helper only has one test, so this one leaves each sign's correction to another.
fn by_sign(target: Target, division: Division, type_name: Text, names: Parameters) -> Body {
  claim implements(result, Helper { purpose: :division(division), type_name }, names, target)

  zero = number(target, type_name, Integer.from_int(0))
  Body {
    test: :comparison(:less, :variable(names.b), zero),
    then: by_one_sign(target, Division { ..division, divisors: :negative }, type_name, names),
    otherwise: by_one_sign(
      target,
      Division { ..division, divisors: :not_negative },
      type_name,
      names,
    ),
  }
}

fn by_one_sign(target: Target, division: Division, type_name: Text, names: Parameters) -> Code {
  if corrections.differs(target, division, true) or corrections.differs(target, division, false) {
    call_of(division, type_name, names)
  } else {
    own_division(division.part, type_name, names)
  }
}

// The test for the nearest depends on the dividend's sign too.
fn by_dividend_sign(
  target: Target,
  division: Division,
  type_name: Text,
  names: Parameters,
) -> Body {
  claim implements(result, Helper { purpose: :division(division), type_name }, names, target)

  zero = number(target, type_name, Integer.from_int(0))
  Body {
    test: :comparison(:less, :variable(names.a), zero),
    then: call_of(Division { ..division, dividends: :negative }, type_name, names),
    otherwise: call_of(Division { ..division, dividends: :not_negative }, type_name, names),
  }
}

// Truncates, and then steps away from zero unless the remainder is under half of the divisor.
fn nearest(target: Target, division: Division, type_name: Text, names: Parameters) -> Body {
  require division.rounding == :nearest, division.dividends != :either, division.divisors != :either
  claim implements(result, Helper { purpose: :division(division), type_name }, names, target)

  away: Step = if division.dividends == division.divisors { :up } else { :down }
  start = truncated(target, division.part, division, type_name, names)
  body = Body {
    test: is_under_half(target, division, type_name, names),
    then: start,
    otherwise: stepped(target, division.part, start, away, type_name, names),
  }

  spec call = as_call(Helper { purpose: :division(division), type_name }, names)
  prove every state: State {
    if run(call, target, state) is some(value) { run_body(body, target, state) == value }
  } by {
    if run(call, target, state) is some(value)
        and argument(names.a, type_name, target, state) is some(a)
        and argument(names.b, type_name, target, state) is some(b) {
      lemmas.nearest_from_truncated(a, b)
      prove execution.correct(target, division, type_name, a, b) == value
      prove gives(
        body.then,
        type_name,
        apply(:division(division.part, :toward_zero), a, b),
        target,
        state,
      )
    }
  }

  body
}

// Gives the remainder the divisor's sign, and compares it with the rest of the divisor. Both lie
// between zero and the divisor, so they fit its type, where twice the remainder or the size of the
// divisor might not.
fn is_under_half(target: Target, division: Division, type_name: Text, names: Parameters) -> Test {
  require division.dividends != :either, division.divisors != :either
  claim every state: State {
    if argument(names.a, type_name, target, state) is some(a)
        and argument(names.b, type_name, target, state) is some(b)
        and division.dividends.has(a)
        and division.divisors.has(b)
        and divide(target, :remainder, type_name, a, b) is not none {
      passes_in_helper(result, target, state)
        == (2 * size_of(apply(:division(:remainder, :toward_zero), a, b)) < size_of(b))
    }
  }

  remainder = truncated(target, :remainder, division, type_name, names)
  has_same_sign = division.dividends == division.divisors
  :comparison(
    if division.divisors == :not_negative { :less } else { :greater },
    if has_same_sign { remainder } else { :negation(remainder) },
    :arithmetic(if has_same_sign { :sub } else { :add }, :variable(names.b), remainder),
  )
}

// A part of the division that rounds toward zero, for operands with the same signs as this one's.
fn truncated(
  target: Target,
  part: Part,
  division: Division,
  type_name: Text,
  names: Parameters,
) -> Code {
  require division.dividends != :either, division.divisors != :either
  claim every state: State {
    if argument(names.a, type_name, target, state) is some(a)
        and argument(names.b, type_name, target, state) is some(b)
        and division.dividends.has(a)
        and division.divisors.has(b)
        and divide(target, part, type_name, a, b) is not none
        and divide(target, :remainder, type_name, a, b) is not none {
      run(result, target, state)
        == stored(target, type_name, apply(:division(part, :toward_zero), a, b))
    }
  }

  truncation = Division { part, rounding: :toward_zero, divisors: division.divisors }
  if corrections.differs(target, truncation, division.dividends == :negative) {
    call_of(truncation, type_name, names)
  } else {
    own_division(part, type_name, names)
  }
}

fn corrected(target: Target, division: Division, type_name: Text, names: Parameters) -> Body {
  require division.divisors != :either, division.rounding != :nearest
  claim implements(result, Helper { purpose: :division(division), type_name }, names, target)

  correction = corrections.correction_for(target, division)
  own = own_division(division.part, type_name, names)
  body = Body {
    test: takes_step(target, correction, type_name, names),
    then: stepped(target, division.part, own, correction.step, type_name, names),
    otherwise: own,
  }

  spec call = as_call(Helper { purpose: :division(division), type_name }, names)
  prove every state: State {
    if run(call, target, state) is some(value) { run_body(body, target, state) == value }
  } by {
    if run(call, target, state) is some(value)
        and argument(names.a, type_name, target, state) is some(a)
        and argument(names.b, type_name, target, state) is some(b) {
      corrections.step_is_exact(target, division, correction, a, b)
      prove execution.correct(target, division, type_name, a, b) == value
      prove run(body.otherwise, target, state) == divide(target, division.part, type_name, a, b)
    }
  }

  body
}

fn own_division(part: Part, type_name: Text, names: Parameters) -> Code {
  :division(part, type_name, :variable(names.a), :variable(names.b))
}

fn call_of(division: Division, type_name: Text, names: Parameters) -> Code {
  :corrected(division, type_name, :variable(names.a), :variable(names.b))
}

fn takes_step(target: Target, correction: Correction, type_name: Text, names: Parameters) -> Test {
  claim every state: State {
    if argument(names.a, type_name, target, state) is some(a)
        and argument(names.b, type_name, target, state) is some(b)
        and divide(target, :remainder, type_name, a, b) is some(remainder) {
      passes_in_helper(result, target, state)
        == (remainder.number != 0 and correction.step_for(a) != 0)
    }
  }

  zero = number(target, type_name, Integer.from_int(0))
  is_inexact: Test = :comparison(:not_equal, own_division(:remainder, type_name, names), zero)
  relation: Relation = match correction.scope {
    :below_zero => :less
    :above_zero => :greater
    :everywhere => return is_inexact
  }

  :junction(:both, :comparison(relation, :variable(names.a), zero), is_inexact)
}

// What a division's quotient or remainder becomes, once its quotient has taken the step.
fn stepped(
  target: Target,
  part: Part,
  start: Code,
  step: Step,
  type_name: Text,
  names: Parameters,
) -> Code {
  claim every state: State {
    if argument(names.b, type_name, target, state) is some(b)
        and run(start, target, state) is some(before)
        and is_argument(target, type_name, before) {
      change = if part == :quotient { 1 } else { -b }
      run(result, target, state) == stored(
        target,
        type_name,
        if step == :up { before.number + change } else { before.number - change },
      )
    }
  }

  match part {
    :quotient => {
      one = number(target, type_name, Integer.from_int(1))
      :arithmetic(if step == :up { :add } else { :sub }, start, one)
    }
    :remainder => :arithmetic(if step == :up { :sub } else { :add }, start, :variable(names.b))
  }
}

// The value of a parameter, if it has the helper's type.
spec fn argument(name: Text, type_name: Text, target: Target, state: State) -> Int? {
  value = try run(:variable(name), target, state)
  if is_argument(target, type_name, value) { value.number } else { none }
}
