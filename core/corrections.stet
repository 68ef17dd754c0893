// Works out how to get the division that's wanted from the target's own.
import ./code { Correction }
import ./execution { correct, divide, fits }
import ./formula { Part, Rounding }
import ./meaning { apply, quotient }
import ./range { Range, rounds_down }
import ./target { Target }

// Returns none if the target already rounds that way for all of these dividends and divisors.
pub fn correction_for(
  target: Target,
  part: Part,
  wanted: Rounding,
  a: Range,
  b: Range,
) -> Correction? {
  require not b.has_zero()
  claim every x in a.low.value()..=a.high.value() {
    every y in b.low.value()..=b.high.value() {
      bridges(result, own_rounding(target, part), wanted, x, y)
    }
  }

  own = own_rounding(target, part)
  is_divisor_negative = b.has_negatives()
  lowers_negatives = rounds_down(wanted, true, is_divisor_negative)
  lowers_positives = rounds_down(wanted, false, is_divisor_negative)
  differs_for_negatives = rounds_down(own, true, is_divisor_negative) != lowers_negatives
  differs_for_positives = rounds_down(own, false, is_divisor_negative) != lowers_positives
  if not ((differs_for_negatives and a.has_negatives())
      or (differs_for_positives and a.has_positives())) {
    return none
  }

  // The correction suits every dividend, and not just these, so that formulas can share a helper.
  lowers = if differs_for_negatives { lowers_negatives } else { lowers_positives }
  Correction {
    dividends: if not differs_for_positives {
      :negative
    } else if differs_for_negatives {
      :either
    } else {
      :positive
    },
    step: if lowers { :down } else { :up },
    wanted,
    is_divisor_negative,
  }
}

// What a type has to hold for the target's own operators to be safe. A correction also tests the
// remainder, to see whether the division is exact.
pub fn own_results(target: Target, part: Part, is_corrected: Bool, a: Range, b: Range) -> Range {
  require not b.has_zero()
  claim every x in a.low.value()..=a.high.value() {
    every y in b.low.value()..=b.high.value() {
      has_own(result, target, part, x, y)
        and (not is_corrected or has_own(result, target, :remainder, x, y))
    }
  }

  results = results_of(target, part, a, b)
  if is_corrected { results.hull(results_of(target, :remainder, a, b)) } else { results }
}

// Even for a remainder this includes the quotient, since `INT_MIN % -1` is undefined in C and
// panics in Rust.
fn results_of(target: Target, part: Part, a: Range, b: Range) -> Range {
  require not b.has_zero()
  claim every x in a.low.value()..=a.high.value() {
    every y in b.low.value()..=b.high.value() { has_own(result, target, part, x, y) }
  }

  rounding = own_rounding(target, part)
  range.of_division(:quotient, rounding, a, b).hull(range.of_division(part, rounding, a, b))
}

pub fn own_rounding(target: Target, part: Part) -> Rounding {
  match part {
    :quotient => target.quotient
    :remainder => target.remainder
  }
}

pub spec fn has_own(range: Range, target: Target, part: Part, a: Int, b: Int) -> Bool {
  rounding = own_rounding(target, part)
  range.has(apply(:division(:quotient, rounding), a, b))
    and range.has(apply(:division(part, rounding), a, b))
}

// Whether the correction's step is the gap between the two roundings, if `a / b` isn't whole.
pub spec fn bridges(
  correction: Correction?,
  own: Rounding,
  wanted: Rounding,
  a: Int,
  b: Int,
) -> Bool {
  step = if correction is some(fix)
      and not (fix.dividends == :negative and a >= 0)
      and not (fix.dividends == :positive and a <= 0) {
    if fix.step == :up { 1 } else { -1 }
  } else {
    0
  }

  a == 0 or rise(wanted, a, b) == rise(own, a, b) + step
}

// How far a quotient that isn't whole is above the floor.
spec fn rise(rounding: Rounding, a: Int, b: Int) -> Int {
  if rounds_down(rounding, a < 0, b < 0) { 0 } else { 1 }
}

proof fn rises_from_floor(a: Int, b: Int, rounding: Rounding) {
  require b != 0

  spec floor = quotient(a, b, :floor)
  claim quotient(a, b, rounding) == floor + if a == b * floor { 0 } else { rise(rounding, a, b) }
  claim (a == b * quotient(a, b, rounding)) == (a == b * floor)
  claim if a == 0 { a == b * floor }
}

// Whether the target's division, with this correction if there is one, gives the wanted answer.
pub spec fn is_exact(
  target: Target,
  part: Part,
  wanted: Rounding,
  correction: Correction?,
  type_name: Text,
  a: Int,
  b: Int,
) -> Bool {
  outcome = if correction is some(fix) {
    correct(target, part, fix, type_name, a, b)
  } else {
    divide(target, part, type_name, a, b)
  }

  outcome is some(value)
    and value.type_name == type_name
    and value.number == apply(:division(part, wanted), a, b)
}

pub proof fn fitting_is_enough(
  target: Target,
  part: Part,
  wanted: Rounding,
  correction: Correction?,
  type_name: Text,
  a: Int,
  b: Int,
) {
  require bridges(correction, own_rounding(target, part), wanted, a, b)
  require fits(target, type_name, apply(:division(part, wanted), a, b))
  require divide(target, part, type_name, a, b) is not none
  require correction is none or divide(target, :remainder, type_name, a, b) is not none
  claim is_exact(target, part, wanted, correction, type_name, a, b)

  rises_from_floor(a, b, wanted)
  rises_from_floor(a, b, target.remainder)
}
