// Lemmas about products and quotients.
import big
import ../formula { Rounding }
import ../meaning { quotient, size_of }

pub proof fn square_follows_size(low: Int, x: Int, high: Int) {
  require 0 <= low <= size_of(x) <= high
  claim low * low <= x * x <= high * high
}

pub proof fn quotient_follows_dividend(low: Int, high: Int, b: Int, rounding: Rounding) {
  require low <= high, b != 0
  claim if b > 0 {
    quotient(low, b, rounding) <= quotient(high, b, rounding)
  } else {
    quotient(low, b, rounding) >= quotient(high, b, rounding)
  }
}

pub proof fn quotient_follows_divisor(a: Int, low: Int, high: Int, rounding: Rounding) {
  require low > 0 or high < 0

  spec first = quotient(a, low, rounding)
  spec last = quotient(a, high, rounding)
  claim every b in low..=high {
    min(first, last) <= quotient(a, b, rounding) <= max(first, last)
  } by {
    quotients_are_ordered(a, low, b, rounding)
    quotients_are_ordered(a, b, high, rounding)
  }
}

proof fn quotients_are_ordered(a: Int, low: Int, high: Int, rounding: Rounding) {
  require low <= high, low > 0 or high < 0
  claim if a >= 0 {
    quotient(a, low, rounding) >= quotient(a, high, rounding)
  } else {
    quotient(a, low, rounding) <= quotient(a, high, rounding)
  }
}

// A remainder that has its dividend's sign is no larger than the dividend.
pub proof fn remainder_is_within_dividend(a: Int, low: Int, high: Int, rounding: Rounding) {
  require low > 0 or high < 0
  claim every b in low..=high {
    remainder = a - b * quotient(a, b, rounding)
    if a == 0 {
      remainder == 0
    } else {
      (remainder < 0) != (a < 0) or size_of(remainder) <= size_of(a)
    }
  }
}

// No whole number is nearer to the exact quotient, and one that's as near is no further from zero.
// Both distances are multiplied by the divisor's size.
pub proof fn nearest_is_nearest(a: Int, b: Int, other: Int) {
  require b != 0

  spec chosen = quotient(a, b, :nearest)
  claim size_of(a - b * chosen) <= size_of(a - b * other)
  claim if size_of(a - b * chosen) == size_of(a - b * other) { size_of(other) <= size_of(chosen) }
}

// A refund is rounded to the same size as its charge.
pub proof fn nearest_only_changes_sign(a: Int, b: Int) {
  require b != 0
  claim quotient(-a, b, :nearest) == -quotient(a, b, :nearest)
  claim quotient(a, -b, :nearest) == -quotient(a, b, :nearest)
}

// The nearest is the truncated quotient, or else one step further from zero.
pub proof fn nearest_from_truncated(a: Int, b: Int) {
  require b != 0

  spec truncated = quotient(a, b, :toward_zero)
  spec away = if (a < 0) == (b < 0) { 1 } else { -1 }
  claim truncated * away >= 0
  claim quotient(a, b, :nearest)
    == if 2 * size_of(a - b * truncated) < size_of(b) { truncated } else { truncated + away }
}

pub proof fn power_grows(low: Int, high: Int) {
  require 0 <= low < high
  claim big.power(2, low) < big.power(2, high)
}
