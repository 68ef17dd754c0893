// Facts about products and quotients.
import big
import ../formula { Rounding }
import ../meaning { quotient, size_of }

pub proof fn square_follows_size(low: Int, x: Int, high: Int) {
  require 0 <= low <= size_of(x) <= high
  claim low * low <= x * x <= high * high
}

pub proof fn quotient_follows_dividend(low: Int, high: Int, b: Int, rounding: Rounding) {
  require low <= high, b != 0
  claim if b > 0 {
    quotient(low, b, rounding) <= quotient(high, b, rounding)
  } else {
    quotient(low, b, rounding) >= quotient(high, b, rounding)
  }
}

pub proof fn quotient_follows_divisor(a: Int, low: Int, high: Int, rounding: Rounding) {
  require low > 0 or high < 0

  spec first = quotient(a, low, rounding)
  spec last = quotient(a, high, rounding)
  claim every b in low..=high {
    min(first, last) <= quotient(a, b, rounding) <= max(first, last)
  } by {
    quotients_are_ordered(a, low, b, rounding)
    quotients_are_ordered(a, b, high, rounding)
  }
}

proof fn quotients_are_ordered(a: Int, low: Int, high: Int, rounding: Rounding) {
  require low <= high, low > 0 or high < 0
  claim if a >= 0 {
    quotient(a, low, rounding) >= quotient(a, high, rounding)
  } else {
    quotient(a, low, rounding) <= quotient(a, high, rounding)
  }
}

// A remainder that has its dividend's sign is no larger than the dividend.
pub proof fn remainder_is_within_dividend(a: Int, low: Int, high: Int, rounding: Rounding) {
  require low > 0 or high < 0
  claim every b in low..=high {
    remainder = a - b * quotient(a, b, rounding)
    if a == 0 {
      remainder == 0
    } else {
      (remainder < 0) != (a < 0) or size_of(remainder) <= size_of(a)
    }
  }
}

pub proof fn power_grows(low: Int, high: Int) {
  require 0 <= low < high
  claim big.power(2, low) < big.power(2, high)
}
