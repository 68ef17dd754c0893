// Ranges of whole numbers, and the range of each operation's result.
import big { Integer }
import ./formula { Arithmetic, Extreme, Operator, Part, Relation, Rounding }
import ./meaning { apply, quotient, relates, size_of }
import ./proofs/arithmetic as lemmas

// The numbers from `low` to `high`, including both.
pub data Range { low: Integer, high: Integer } where low.compare(high) <= 0

pub Range is Shown {
  fn text(self) -> Text { "{@low}..={@high}" }
}

pub spec fn Range.has(self, n: Int) -> Bool { @low.value() <= n <= @high.value() }

pub spec fn Range.is_single(self) -> Bool { @low.value() == @high.value() }

// Whether this range has the result for every number in `a` with every number in `b`, apart from
// divisions by zero.
pub spec fn Range.bounds(self, operator: Operator, a: Range, b: Range) -> Bool {
  every x in a.low.value()..=a.high.value() {
    every y in b.low.value()..=b.high.value() {
      (operator is :division(_, _) and y == 0) or @has(apply(operator, x, y))
    }
  }
}

// Whether it goes no further from zero than half the size of the largest divisor.
spec fn Range.is_within_half_of(self, divisors: Range) -> Bool {
  largest = max(size_of(divisors.low.value()), size_of(divisors.high.value()))
  -largest <= 2 * @low.value() and 2 * @high.value() <= largest
}

pub fn Range.new(low: i128, high: i128) -> Range {
  require low <= high

  Range { low: Integer.from_i128(low), high: Integer.from_i128(high) }
}

// A range with ends of any size, or none if they're out of order.
pub fn Range.between(take low: Integer, take high: Integer) -> Range? {
  if low.compare(high) <= 0 { Range { low, high } } else { none }
}

pub fn Range.only(take value: Integer) -> Range { Range { low: value, high: value } }

pub fn Range.has_negatives(self) -> Bool { sign_of(@low) < 0 }

pub fn Range.has_positives(self) -> Bool { sign_of(@high) > 0 }

pub fn Range.has_zero(self) -> Bool { sign_of(@low) <= 0 and sign_of(@high) >= 0 }

pub fn Range.has_both_signs(self) -> Bool { @has_negatives() and @has_positives() }

// A range of divisors can only have zero inside it, and then zero is left out.
pub fn Range.ends_at_zero(self) -> Bool { sign_of(@low) == 0 or sign_of(@high) == 0 }

// The smallest range that includes both.
pub fn Range.hull(self, other: Range) -> Range {
  claim result.low.value() == min(@low.value(), other.low.value())
  claim result.high.value() == max(@high.value(), other.high.value())

  Range { low: lesser(@low, other.low), high: greater(@high, other.high) }
}

// The numbers that are in both, if there are any.
pub fn Range.overlap(self, other: Range) -> Range? {
  Range.between(greater(@low, other.low), lesser(@high, other.high))
}

// The range of this one's numbers that have the relation to some number of the other, if any do.
pub fn Range.where_related(self, relation: Relation, other: Range) -> Range? {
  claim every x in @low.value()..=@high.value() {
    every y in other.low.value()..=other.high.value() {
      if relates(relation, x, y) { result is some(range) and range.has(x) }
    }
  }

  match relation {
    :less => Range.between(@low, lesser(@high, other.high.sub_int(1)))
    :at_most => Range.between(@low, lesser(@high, other.high))
    :greater => Range.between(greater(@low, other.low.add_int(1)), @high)
    :at_least => Range.between(greater(@low, other.low), @high)
    :equal => @overlap(other)
    :not_equal => if other.low.compare(other.high) == 0 { @without(other.low) } else { self }
  }
}

// A range can only lose a number that's one of its ends.
fn Range.without(self, value: Integer) -> Range? {
  Range.between(
    if @low.compare(value) == 0 { @low.add_int(1) } else { @low },
    if @high.compare(value) == 0 { @high.sub_int(1) } else { @high },
  )
}

// It's the same as `n.sign()`, but `compare` has a claim that proofs can use.
pub fn sign_of(n: Integer) -> Int { n.compare(Integer.from_int(0)) }

fn lesser(a: Integer, b: Integer) -> Integer {
  if a.compare(b) <= 0 { a } else { b }
}

fn greater(a: Integer, b: Integer) -> Integer {
  if a.compare(b) >= 0 { a } else { b }
}

fn spanning(a: Integer, b: Integer) -> Range { Range { low: lesser(a, b), high: greater(a, b) } }

pub fn of_negation(a: Range) -> Range { Range { low: a.high.neg(), high: a.low.neg() } }

pub fn of_magnitude(a: Range) -> Range {
  ends = spanning(a.low.abs(), a.high.abs())
  if a.has_zero() { Range { low: Integer.from_int(0), high: ends.high } } else { ends }
}

pub fn of_square(a: Range) -> Range {
  claim every x in a.low.value()..=a.high.value() { result.has(apply(:arithmetic(:mul), x, x)) }
  claim if a.is_single() { result.is_single() }

  sizes = of_magnitude(a)
  prove every x in a.low.value()..=a.high.value() {
    sizes.low.value() * sizes.low.value() <= x * x <= sizes.high.value() * sizes.high.value()
  } by {
    lemmas.square_follows_size(sizes.low.value(), x, sizes.high.value())
  }

  spanning(sizes.low.mul(sizes.low), sizes.high.mul(sizes.high))
}

// Returns none for a division whose divisor may be zero. `b_skips_zero` says that the right operand
// is never zero, even if it has both signs.
pub fn of_binary(operator: Operator, a: Range, b: Range, b_skips_zero: Bool = false) -> Range? {
  claim (result is none)
    == (operator is :division(_, _) and b.has(0) and not (b_skips_zero and b.has_both_signs()))
  claim if result is some(range) { range.bounds(operator, a, b) }
  claim if result is some(range) and a.is_single() and b.is_single() { range.is_single() }
  claim if result is some(range) and operator == :division(:remainder, :nearest) {
    range.is_within_half_of(b)
  }

  match operator {
    :arithmetic(arithmetic) => of_arithmetic(arithmetic, a, b)
    :extreme(extreme) => of_extreme(extreme, a, b)
    :division(part, rounding) => {
      if b.has_zero() and not (b_skips_zero and b.has_both_signs()) { return none }
      of_division(part, rounding, a, b)
    }
  }
}

fn of_arithmetic(operator: Arithmetic, a: Range, b: Range) -> Range {
  claim result.bounds(:arithmetic(operator), a, b)
  claim if a.is_single() and b.is_single() { result.is_single() }

  match operator {
    :add => Range { low: a.low.add(b.low), high: a.high.add(b.high) }
    :sub => Range { low: a.low.sub(b.high), high: a.high.sub(b.low) }
    :mul => of_product(a, b)
  }
}

fn of_product(a: Range, b: Range) -> Range {
  claim result.bounds(:arithmetic(:mul), a, b)
  claim if a.is_single() and b.is_single() { result.is_single() }

  scaled(a, b.low).hull(scaled(a, b.high))
}

fn scaled(a: Range, factor: Integer) -> Range {
  claim every x in a.low.value()..=a.high.value() { result.has(x * factor.value()) }
  claim if a.is_single() { result.is_single() }

  spanning(a.low.mul(factor), a.high.mul(factor))
}

fn of_extreme(extreme: Extreme, a: Range, b: Range) -> Range {
  match extreme {
    :min => Range { low: lesser(a.low, b.low), high: lesser(a.high, b.high) }
    :max => Range { low: greater(a.low, b.low), high: greater(a.high, b.high) }
  }
}

pub fn of_division(part: Part, rounding: Rounding, a: Range, b: Range) -> Range {
  require not b.ends_at_zero()
  claim result.bounds(:division(part, rounding), a, b)
  claim if a.is_single() and b.is_single() { result.is_single() }
  claim if part == :remainder and rounding == :nearest { result.is_within_half_of(b) }

  if not b.has_zero() { return by_one_sign(part, rounding, a, b) }
  negatives = Range { low: b.low, high: Integer.from_int(-1) }
  positives = Range { low: Integer.from_int(1), high: b.high }
  by_one_sign(part, rounding, a, negatives).hull(by_one_sign(part, rounding, a, positives))
}

fn by_one_sign(part: Part, rounding: Rounding, a: Range, b: Range) -> Range {
  require not b.has_zero()
  claim result.bounds(:division(part, rounding), a, b)
  claim if a.is_single() and b.is_single() { result.is_single() }
  claim if part == :remainder and rounding == :nearest { result.is_within_half_of(b) }

  match part {
    :quotient => of_quotient(rounding, a, b)
    :remainder => of_remainder(rounding, a, b)
  }
}

fn of_quotient(rounding: Rounding, a: Range, b: Range) -> Range {
  require not b.has_zero()
  claim result.bounds(:division(:quotient, rounding), a, b)
  claim if a.is_single() and b.is_single() { result.is_single() }

  prove every x in a.low.value()..=a.high.value() {
    every y in b.low.value()..=b.high.value() {
      min(quotient(x, b.low.value(), rounding), quotient(x, b.high.value(), rounding))
        <= quotient(x, y, rounding)
        <= max(quotient(x, b.low.value(), rounding), quotient(x, b.high.value(), rounding))
    }
  } by {
    lemmas.quotient_follows_divisor(x, b.low.value(), b.high.value(), rounding)
  }

  divided(a, b.low, rounding).hull(divided(a, b.high, rounding))
}

fn divided(a: Range, divisor: Integer, rounding: Rounding) -> Range {
  require not divisor.is_zero()
  claim every x in a.low.value()..=a.high.value() {
    result.has(quotient(x, divisor.value(), rounding))
  } by {
    lemmas.quotient_follows_dividend(a.low.value(), x, divisor.value(), rounding)
    lemmas.quotient_follows_dividend(x, a.high.value(), divisor.value(), rounding)
  }

  claim if a.is_single() { result.is_single() }

  spanning(divide(a.low, divisor, rounding), divide(a.high, divisor, rounding))
}

fn of_remainder(rounding: Rounding, a: Range, b: Range) -> Range {
  require not b.has_zero()
  claim result.bounds(:division(:remainder, rounding), a, b)
  claim if a.is_single() and b.is_single() { result.is_single() }
  claim if rounding == :nearest { result.is_within_half_of(b) }

  // With one divisor and one quotient, the remainder just follows the dividend. This is also what
  // makes the remainder of two constants a constant.
  quotients = divided(a, b.low, rounding)
  if b.low.compare(b.high) == 0 and quotients.low.compare(quotients.high) == 0 {
    multiple = quotients.low.mul(b.low)
    return Range { low: a.low.sub(multiple), high: a.high.sub(multiple) }
  }

  var range = Range(0, 0)
  if a.has_negatives() { range = range.hull(remainders_up_to(a.low, b, rounding)) }
  if a.has_positives() { range = range.hull(remainders_up_to(a.high, b, rounding)) }
  range
}

// The remainders of the dividends that lie between zero and `farthest`.
fn remainders_up_to(farthest: Integer, b: Range, rounding: Rounding) -> Range {
  require not b.has_zero()
  claim every x in min(farthest.value(), 0)..=max(farthest.value(), 0) {
    every y in b.low.value()..=b.high.value() {
      x == 0 or result.has(apply(:division(:remainder, rounding), x, y))
    }
  } by {
    lemmas.remainder_is_within_dividend(x, b.low.value(), b.high.value(), rounding)
  }

  if rounding == :nearest { return nearest_remainders_up_to(farthest, b) }

  zero = Integer.from_int(0)
  limit = greater(b.low.abs(), b.high.abs()).sub_int(1)
  is_dividend_negative = sign_of(farthest) < 0
  is_remainder_negative =
    rounds_down(rounding, is_dividend_negative, b.has_negatives()) == b.has_negatives()

  // A remainder that has its dividend's sign is no larger than the dividend.
  size = if is_remainder_negative == is_dividend_negative {
    lesser(limit, farthest.abs())
  } else {
    limit
  }

  spanning(zero, if is_remainder_negative { size.neg() } else { size })
}

// The same, for the nearest. A remainder has the dividend's sign where the quotient is rounded
// toward zero, which takes less than half of the divisor. It has the other sign where the quotient
// is rounded away, which takes a dividend that's at least half of the divisor.
fn nearest_remainders_up_to(farthest: Integer, b: Range) -> Range {
  require not b.has_zero()
  claim every x in min(farthest.value(), 0)..=max(farthest.value(), 0) {
    every y in b.low.value()..=b.high.value() {
      result.has(apply(:division(:remainder, :nearest), x, y))
    }
  }

  size = farthest.abs()
  divisors = of_magnitude(b)
  same = lesser(size, divisors.high.sub_int(1).shr(1))
  opposite = if size.mul_int(2).compare(divisors.low) < 0 {
    Integer.from_int(0)
  } else {
    lesser(size, divisors.high.shr(1))
  }

  if sign_of(farthest) < 0 {
    spanning(same.neg(), opposite)
  } else {
    spanning(opposite.neg(), same)
  }
}

fn divide(a: Integer, b: Integer, rounding: Rounding) -> Integer {
  require not b.is_zero()
  claim result.value() == quotient(a.value(), b.value(), rounding)

  floored = a.div_rem_floor(b) else panic("the divisor isn't zero")
  is_floor = if rounding == :nearest {
    past_half = floored.remainder.abs().mul_int(2).compare(b.abs())
    past_half < 0 or (past_half == 0 and sign_of(floored.quotient) < 0)
  } else {
    floored.remainder.is_zero() or rounds_down(rounding, sign_of(a) < 0, sign_of(b) < 0)
  }

  if is_floor { floored.quotient } else { floored.quotient.add_int(1) }
}

// Once the signs are known, each rounding but the nearest is either the floor or the ceiling.
pub fn rounds_down(
  rounding: Rounding,
  is_dividend_negative: Bool,
  is_divisor_negative: Bool,
) -> Bool {
  require rounding != :nearest

  match rounding {
    :floor => true
    :ceiling => false
    :toward_zero => is_dividend_negative == is_divisor_negative
    :euclidean => not is_divisor_negative
    :nearest => panic("the signs alone don't decide which is nearest")
  }
}
