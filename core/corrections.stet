// Works out how to get the division that's wanted from the target's own.
import ./code { Division, Signs }
import ./formula { Part, Rounding }
import ./meaning { apply, quotient }
import ./range { Range, rounds_down }
import ./target { Target }

// Turns the target's own division into another. If the dividend is in `scope` and the division
// isn't exact, the quotient takes a step of one, and the remainder moves to match.
pub data Correction { scope: Scope, step: Step }

pub type Scope = below_zero | above_zero | everywhere
pub type Step = down | up

// Returns false if the target already rounds that way for all of these dividends and divisors.
pub fn is_needed(target: Target, part: Part, wanted: Rounding, a: Range, b: Range) -> Bool {
  claim every x in a.low.value()..=a.high.value() {
    every y in b.low.value()..=b.high.value() {
      result or y == 0 or quotient(x, y, own_rounding(target, part)) == quotient(x, y, wanted)
    }
  }

  division = division_for(part, wanted, a, b)
  (a.has_negatives() and differs(target, division, true))
    or (a.has_positives() and differs(target, division, false))
}

// What a helper has to do for these dividends and divisors.
pub fn division_for(part: Part, rounding: Rounding, a: Range, b: Range) -> Division {
  dividends: Signs = if rounding == :nearest { signs_of(a) } else { :either }
  Division { part, rounding, dividends, divisors: signs_of(b) }
}

fn signs_of(values: Range) -> Signs {
  if not values.has_negatives() { return :not_negative }
  if range.sign_of(values.high) < 0 { :negative } else { :either }
}

// Whether the target rounds another way for dividends of this sign, and some of the divisors.
pub fn differs(target: Target, division: Division, is_dividend_negative: Bool) -> Bool {
  if division.rounding == :nearest { return true }
  own = own_rounding(target, division.part)
  by_negatives = rounds_down(own, is_dividend_negative, true)
    != rounds_down(division.rounding, is_dividend_negative, true)
  by_positives = rounds_down(own, is_dividend_negative, false)
    != rounds_down(division.rounding, is_dividend_negative, false)
  match division.divisors {
    :negative => by_negatives
    :not_negative => by_positives
    :either => by_negatives or by_positives
  }
}

// The correction suits every dividend, and not just one formula's.
pub fn correction_for(target: Target, division: Division) -> Correction {
  require division.divisors != :either, division.rounding != :nearest
  claim bridges(result, own_rounding(target, division.part), division)

  for_negatives = differs(target, division, true)
  for_positives = differs(target, division, false)
  if not (for_negatives or for_positives) { panic("only a division that needs it is corrected") }

  lowers = rounds_down(division.rounding, for_negatives, division.divisors == :negative)
  Correction {
    scope: if not for_positives {
      :below_zero
    } else if for_negatives {
      :everywhere
    } else {
      :above_zero
    },
    step: if lowers { :down } else { :up },
  }
}

// What a type has to hold for the target's own operators to be safe. A correction also tests the
// remainder, to see whether the division is exact.
pub fn own_results(target: Target, part: Part, is_corrected: Bool, a: Range, b: Range) -> Range {
  require not b.ends_at_zero()
  claim every x in a.low.value()..=a.high.value() {
    every y in b.low.value()..=b.high.value() {
      y == 0
        or (has_own(result, target, part, x, y)
          and (not is_corrected or has_own(result, target, :remainder, x, y)))
    }
  }

  results = results_of(target, part, a, b)
  if is_corrected { results.hull(results_of(target, :remainder, a, b)) } else { results }
}

// Even for a remainder this includes the quotient, since `INT_MIN % -1` is undefined in C and
// panics in Rust.
fn results_of(target: Target, part: Part, a: Range, b: Range) -> Range {
  require not b.ends_at_zero()
  claim every x in a.low.value()..=a.high.value() {
    every y in b.low.value()..=b.high.value() { y == 0 or has_own(result, target, part, x, y) }
  }

  rounding = own_rounding(target, part)
  range.of_division(:quotient, rounding, a, b).hull(range.of_division(part, rounding, a, b))
}

pub fn own_rounding(target: Target, part: Part) -> Rounding {
  match part {
    :quotient => target.quotient
    :remainder => target.remainder
  }
}

pub spec fn has_own(range: Range, target: Target, part: Part, a: Int, b: Int) -> Bool {
  rounding = own_rounding(target, part)
  range.has(apply(:division(:quotient, rounding), a, b))
    and range.has(apply(:division(part, rounding), a, b))
}

// Whether the correction's step is the gap between the two roundings, for dividends of both signs.
// No one step is, if either rounding is the nearest.
pub spec fn bridges(correction: Correction, own: Rounding, wanted: Division) -> Bool {
  if own == :nearest or wanted.rounding == :nearest { return false }
  b = if wanted.divisors == :negative { -1 } else { 1 }
  rise(wanted.rounding, -1, b) == rise(own, -1, b) + correction.step_for(-1)
    and rise(wanted.rounding, 1, b) == rise(own, 1, b) + correction.step_for(1)
}

// The step that the quotient takes, if the division of this dividend isn't exact.
pub spec fn Correction.step_for(self, a: Int) -> Int {
  if (@scope == :below_zero and a >= 0) or (@scope == :above_zero and a <= 0) { return 0 }
  if @step == :up { 1 } else { -1 }
}

// How far a quotient that isn't whole is above the floor.
spec fn rise(rounding: Rounding, a: Int, b: Int) -> Int {
  require rounding != :nearest

  if rounds_down(rounding, a < 0, b < 0) { 0 } else { 1 }
}

pub proof fn step_is_exact(
  target: Target,
  wanted: Division,
  correction: Correction,
  a: Int,
  b: Int,
) {
  require bridges(correction, own_rounding(target, wanted.part), wanted)
  require b != 0, (b < 0) == (wanted.divisors == :negative)

  spec own = apply(:division(wanted.part, own_rounding(target, wanted.part)), a, b)
  spec is_whole = apply(:division(:remainder, target.remainder), a, b) == 0
  spec step = if is_whole { 0 } else { correction.step_for(a) }
  claim apply(:division(wanted.part, wanted.rounding), a, b)
    == if step == 0 {
      own
    } else if wanted.part == :quotient {
      own + step
    } else if step == 1 {
      own - b
    } else {
      own + b
    }
}
