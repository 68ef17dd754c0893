// Ranges of whole numbers, and the range of each operation's result.
import big { Integer }
import ./formula { Arithmetic, Extreme, Operator, Part, Rounding }

// The numbers from `low` to `high`, including both.
pub data Range { low: Integer, high: Integer } where low.compare(high) <= 0

pub Range is Shown {
  fn text(self) -> Text { "{@low}..={@high}" }
}

pub fn Range.new(low: i128, high: i128) -> Range {
  require low <= high

  Range { low: Integer.from_i128(low), high: Integer.from_i128(high) }
}

// A range with ends of any size, or none if they're out of order.
pub fn Range.between(take low: Integer, take high: Integer) -> Range? {
  if low.compare(high) <= 0 { Range { low, high } } else { none }
}

pub fn Range.only(take value: Integer) -> Range { Range { low: value, high: value } }

pub fn Range.has_negatives(self) -> Bool { @low.sign() < 0 }

pub fn Range.has_positives(self) -> Bool { @high.sign() > 0 }

pub fn Range.has_zero(self) -> Bool { @low.sign() <= 0 and @high.sign() >= 0 }

// The smallest range that includes both.
pub fn Range.hull(self, other: Range) -> Range {
  Range { low: lesser(@low, other.low), high: greater(@high, other.high) }
}

fn lesser(a: Integer, b: Integer) -> Integer {
  if a.compare(b) <= 0 { a } else { b }
}

fn greater(a: Integer, b: Integer) -> Integer {
  if a.compare(b) >= 0 { a } else { b }
}

fn spanning(a: Integer, b: Integer) -> Range { Range { low: lesser(a, b), high: greater(a, b) } }

pub fn of_negation(a: Range) -> Range { Range { low: a.high.neg(), high: a.low.neg() } }

pub fn of_magnitude(a: Range) -> Range {
  ends = spanning(a.low.abs(), a.high.abs())
  if a.has_zero() { Range { low: Integer.from_int(0), high: ends.high } } else { ends }
}

pub fn of_square(a: Range) -> Range {
  sizes = of_magnitude(a)
  spanning(sizes.low.mul(sizes.low), sizes.high.mul(sizes.high))
}

// Returns none for a division whose divisor may be zero.
pub fn of_binary(operator: Operator, a: Range, b: Range) -> Range? {
  match operator {
    :arithmetic(arithmetic) => of_arithmetic(arithmetic, a, b)
    :extreme(extreme) => of_extreme(extreme, a, b)
    :division(part, rounding) => if b.has_zero() { none } else { of_division(part, rounding, a, b) }
  }
}

fn of_arithmetic(operator: Arithmetic, a: Range, b: Range) -> Range {
  match operator {
    :add => Range { low: a.low.add(b.low), high: a.high.add(b.high) }
    :sub => Range { low: a.low.sub(b.high), high: a.high.sub(b.low) }
    :mul => scaled(a, b.low).hull(scaled(a, b.high))
  }
}

fn scaled(a: Range, factor: Integer) -> Range { spanning(a.low.mul(factor), a.high.mul(factor)) }

fn of_extreme(extreme: Extreme, a: Range, b: Range) -> Range {
  match extreme {
    :min => Range { low: lesser(a.low, b.low), high: lesser(a.high, b.high) }
    :max => Range { low: greater(a.low, b.low), high: greater(a.high, b.high) }
  }
}

pub fn of_division(part: Part, rounding: Rounding, a: Range, b: Range) -> Range {
  require not b.has_zero()

  match part {
    :quotient => divided(a, b.low, rounding).hull(divided(a, b.high, rounding))
    :remainder => of_remainder(rounding, a, b)
  }
}

fn divided(a: Range, divisor: Integer, rounding: Rounding) -> Range {
  require not divisor.is_zero()

  spanning(divide(a.low, divisor, rounding), divide(a.high, divisor, rounding))
}

fn of_remainder(rounding: Rounding, a: Range, b: Range) -> Range {
  require not b.has_zero()

  // With one divisor and one quotient, the remainder just follows the dividend. This is also what
  // makes the remainder of two constants a constant.
  quotients = divided(a, b.low, rounding)
  if b.low.compare(b.high) == 0 and quotients.low.compare(quotients.high) == 0 {
    multiple = quotients.low.mul(b.low)
    return Range { low: a.low.sub(multiple), high: a.high.sub(multiple) }
  }

  var range = Range(0, 0)
  if a.has_negatives() { range = range.hull(remainders_up_to(a.low, b, rounding)) }
  if a.has_positives() { range = range.hull(remainders_up_to(a.high, b, rounding)) }
  range
}

// The remainders of the dividends that lie between zero and `farthest`.
fn remainders_up_to(farthest: Integer, b: Range, rounding: Rounding) -> Range {
  require not b.has_zero()

  zero = Integer.from_int(0)
  limit = greater(b.low.abs(), b.high.abs()).sub_int(1)
  is_dividend_negative = farthest.sign() < 0
  is_remainder_negative =
    rounds_down(rounding, is_dividend_negative, b.has_negatives()) == b.has_negatives()

  // A remainder that has its dividend's sign is no larger than the dividend.
  size = if is_remainder_negative == is_dividend_negative {
    lesser(limit, farthest.abs())
  } else {
    limit
  }

  spanning(zero, if is_remainder_negative { size.neg() } else { size })
}

fn divide(a: Integer, b: Integer, rounding: Rounding) -> Integer {
  require not b.is_zero()

  floored = a.div_rem_floor(b) else panic("the divisor isn't zero")
  if floored.remainder.is_zero() or rounds_down(rounding, a.sign() < 0, b.sign() < 0) {
    floored.quotient
  } else {
    floored.quotient.add_int(1)
  }
}

// Once the signs are known, each rounding is either the floor or the ceiling.
pub fn rounds_down(
  rounding: Rounding,
  is_dividend_negative: Bool,
  is_divisor_negative: Bool,
) -> Bool {
  match rounding {
    :floor => true
    :ceiling => false
    :toward_zero => is_dividend_negative == is_divisor_negative
    :euclidean => not is_divisor_negative
  }
}
