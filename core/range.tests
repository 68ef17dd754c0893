import ../tests/model

fn small_ranges() -> List<(Int, Int)> {
  var all = List<(Int, Int)>()
  for low in -4..=4 {
    for high in low..=4 { all.push((low, high)) }
  }

  all
}

// The smallest range that has every result, or none if some pair has no result.
fn range_by_trial(operator: Operator, a: (Int, Int), b: (Int, Int)) -> Range? {
  var results = List<i128>()
  for x in a.0..=a.1 {
    for y in b.0..=b.1 { results.push(try model.apply(operator, x, y)) }
  }

  Range(try results.min(), try results.max())
}

// A remainder is bounded as if its dividend's range reached zero, unless there's just one divisor
// and one quotient.
fn dividends_counted(operator: Operator, a: (Int, Int), b: (Int, Int)) -> (Int, Int) {
  :division(:remainder, rounding) = operator else return a
  quotients = range_by_trial(:division(:quotient, rounding), a, b) else return a
  if b.0 == b.1 and quotients.low == quotients.high { a } else { (min(a.0, 0), max(a.1, 0)) }
}

test "a range is the smallest that has every result, counting a remainder's dividends from zero" {
  operator = each(model.every_operator)
  for a in small_ranges() {
    for b in small_ranges() {
      expect of_binary(operator, Range(a.0, a.1), Range(b.0, b.1))
        == range_by_trial(operator, dividends_counted(operator, a, b), b)
    }
  }
}

test "the ranges of a negation, a magnitude and a square are the smallest possible" {
  for (low, high) in small_ranges() {
    expect of_negation(Range(low, high)) == Range(-high, -low)
    nearest = if low > 0 { low } else if high < 0 { -high } else { 0 }
    expect of_magnitude(Range(low, high)) == Range(nearest, max(-low, high))
    expect of_square(Range(low, high)) == Range(nearest * nearest, max(low * low, high * high))
  }
}

test "a remainder is bounded by its divisor, its dividend and its sign" {
  expect of_division(:remainder, :floor, Range(-100, 100), Range(1, 7)) == Range(0, 6)
  expect of_division(:remainder, :floor, Range(0, 3), Range(1, 7)) == Range(0, 3)
  expect of_division(:remainder, :ceiling, Range(0, 3), Range(1, 7)) == Range(-6, 0)
  expect of_division(:remainder, :toward_zero, Range(-2, 100), Range(-7, -1)) == Range(-2, 6)
  expect of_division(:remainder, :euclidean, Range(-2, 100), Range(-7, -1)) == Range(0, 6)
  expect of_division(:remainder, :floor, Range(-8, -6), Range(10, 10)) == Range(2, 4)
}

test "a range's ends have to be in order" {
  expect Range.between(Integer.from_int(2), Integer.from_int(1)) is none
  expect Range.between(Integer.from_int(-2), Integer.from_int(1)) == Range(-2, 1)
  expect "{Range(-2, 1)}" == "-2..=1"
}

test "a divisor that skips zero gives the results of both of its signs" {
  operator: Operator = :division(each(Part.all), each(Rounding.all))
  for a in small_ranges() {
    for (low, high) in small_ranges().filter(b => b.0 < 0 < b.1) {
      [by_negatives, by_positives] = [(low, -1), (1, high)].map(b => {
        range_by_trial(operator, dividends_counted(operator, a, b), b) else panic("no zero")
      }) else panic("there are two")

      expect of_binary(operator, Range(a.0, a.1), Range(low, high), b_skips_zero: true)
        == by_negatives.hull(by_positives)
    }
  }
}
