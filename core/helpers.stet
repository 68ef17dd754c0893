// The bodies of the functions that emitted code calls.
import big { Integer }
import ./code { Body, Code, Comparison, Condition, Division, Helper, Parameters }
import ./corrections { Correction, Step }
import ./execution { State, decide, divide, is_argument, run, run_body, stored }
import ./formula { Extreme, Part, Relation }
import ./numbers { number }
import ./target { Target }

// A call of the helper whose arguments are its own parameters.
pub spec fn as_call(helper: Helper, names: Parameters) -> Code {
  match helper.purpose {
    :magnitude => :magnitude(helper.type_name, :variable(names.a))
    :extreme(which) => :extreme(which, helper.type_name, :variable(names.a), :variable(names.b))
    :division(division) =>
      :corrected(division, helper.type_name, :variable(names.a), :variable(names.b))
  }
}

// Whether the body gives what `run` says that a call does, for all arguments that `run` allows.
pub spec fn implements(body: Body, helper: Helper, names: Parameters, target: Target) -> Bool {
  every state: State {
    if run(as_call(helper, names), target, state) is some(value) {
      run_body(body, target, state) == value
    }
  }
}

// It depends on nothing in a formula, so that formulas can share their helpers.
pub fn body_of(target: Target, helper: Helper, names: Parameters) -> Body {
  claim implements(result, helper, names, target)

  match helper.purpose {
    :magnitude => magnitude(target, helper.type_name, names)
    :extreme(which) => extreme(which, names)
    :division(division) => if division.divisors == :either {
      by_sign(target, division, helper.type_name, names)
    } else {
      corrected(target, division, helper.type_name, names)
    }
  }
}

fn magnitude(target: Target, type_name: Text, names: Parameters) -> Body {
  claim implements(result, Helper { purpose: :magnitude, type_name }, names, target)

  zero = number(target, type_name, Integer.from_int(0))
  Body {
    condition: :only(Comparison { left: :variable(names.a), relation: :less, right: zero }),
    then: :negation(:variable(names.a)),
    otherwise: :variable(names.a),
  }
}

fn extreme(which: Extreme, names: Parameters) -> Body {
  comparison = Comparison {
    left: :variable(names.a),
    relation: if which == :min { :less } else { :greater },
    right: :variable(names.b),
  }

  Body { condition: :only(comparison), then: :variable(names.a), otherwise: :variable(names.b) }
}

// A helper only has one condition, so this one leaves each sign's correction to another.
fn by_sign(target: Target, division: Division, type_name: Text, names: Parameters) -> Body {
  claim implements(result, Helper { purpose: :division(division), type_name }, names, target)

  zero = number(target, type_name, Integer.from_int(0))
  Body {
    condition: :only(Comparison { left: :variable(names.b), relation: :less, right: zero }),
    then: by_one_sign(target, Division { ..division, divisors: :negative }, type_name, names),
    otherwise: by_one_sign(target, Division { ..division, divisors: :positive }, type_name, names),
  }
}

fn by_one_sign(target: Target, division: Division, type_name: Text, names: Parameters) -> Code {
  if corrections.differs(target, division, true) or corrections.differs(target, division, false) {
    :corrected(division, type_name, :variable(names.a), :variable(names.b))
  } else {
    own_division(division.part, type_name, names)
  }
}

fn corrected(target: Target, division: Division, type_name: Text, names: Parameters) -> Body {
  require division.divisors != :either
  claim implements(result, Helper { purpose: :division(division), type_name }, names, target)

  correction = corrections.correction_for(target, division)
  body = Body {
    condition: takes_step(target, correction, type_name, names),
    then: stepped(target, division.part, correction.step, type_name, names),
    otherwise: own_division(division.part, type_name, names),
  }

  spec call = as_call(Helper { purpose: :division(division), type_name }, names)
  prove every state: State {
    if run(call, target, state) is some(value) { run_body(body, target, state) == value }
  } by {
    if run(call, target, state) is some(value)
        and argument(names.a, type_name, target, state) is some(a)
        and argument(names.b, type_name, target, state) is some(b) {
      corrections.step_is_exact(target, division, correction, a, b)
      prove execution.correct(target, division, type_name, a, b) == value
      prove run(body.otherwise, target, state) == divide(target, division.part, type_name, a, b)
    }
  }

  body
}

fn own_division(part: Part, type_name: Text, names: Parameters) -> Code {
  :division(part, type_name, :variable(names.a), :variable(names.b))
}

fn takes_step(
  target: Target,
  correction: Correction,
  type_name: Text,
  names: Parameters,
) -> Condition {
  claim every state: State {
    if argument(names.a, type_name, target, state) is some(a)
        and argument(names.b, type_name, target, state) is some(b)
        and divide(target, :remainder, type_name, a, b) is some(remainder) {
      decide(result, target, state) == (remainder.number != 0 and correction.step_for(a) != 0)
    }
  }

  zero = number(target, type_name, Integer.from_int(0))
  is_inexact = Comparison {
    left: own_division(:remainder, type_name, names),
    relation: :not_equal,
    right: zero,
  }

  relation: Relation = match correction.dividends {
    :negative => :less
    :positive => :greater
    :either => return :only(is_inexact)
  }

  :both(Comparison { left: :variable(names.a), relation, right: zero }, is_inexact)
}

// The result of the target's own division, once its quotient has taken the step.
fn stepped(target: Target, part: Part, step: Step, type_name: Text, names: Parameters) -> Code {
  claim every state: State {
    if argument(names.a, type_name, target, state) is some(a)
        and argument(names.b, type_name, target, state) is some(b)
        and divide(target, part, type_name, a, b) is some(own) {
      change = if part == :quotient { 1 } else { -b }
      run(result, target, state) == stored(
        target,
        type_name,
        if step == :up { own.number + change } else { own.number - change },
      )
    }
  }

  own = own_division(part, type_name, names)
  match part {
    :quotient => {
      one = number(target, type_name, Integer.from_int(1))
      :arithmetic(if step == :up { :add } else { :sub }, own, one)
    }
    :remainder => :arithmetic(if step == :up { :sub } else { :add }, own, :variable(names.b))
  }
}

// The value of a parameter, if it has the helper's type.
spec fn argument(name: Text, type_name: Text, target: Target, state: State) -> Int? {
  value = try run(:variable(name), target, state)
  if is_argument(target, type_name, value) { value.number } else { none }
}
