import ../tests/model

const x: Formula = :input("x")
const y: Formula = :input("y")

fn spans() -> List<(Int, Int)> {
  List
    .filled_by(5, low => low - 2)
    .flat_map(low => List.filled_by(3 - low, size => (low, low + size)))
}

fn around(numbers: [i128]) -> Range? { Range(try numbers.min(), try numbers.max()) }

test "each side keeps just the range of the values for which a comparison can hold" {
  relation = each(Relation.all)
  for (a_low, a_high) in spans() {
    for (b_low, b_high) in spans() {
      var lefts = List<i128>(), rights = List<i128>()
      for m in a_low..=a_high {
        for n in b_low..=b_high {
          expect model.relates(relation.negated(), m, n) != model.relates(relation, m, n)
          if not model.relates(relation, m, n) { continue }
          lefts.push(m)
          rights.push(n)
        }
      }

      (a, b) = (Range(a_low, a_high), Range(b_low, b_high))
      if Facts.nothing.assuming(x, a, relation, y, b) is some(known) {
        expect not lefts.is_empty()
        expect known.narrow(x, a) == around(lefts) and known.narrow(y, b) == around(rights)
      } else {
        expect lefts.is_empty()
      }
    }
  }
}

// What's known of an x in -5..=5 after these comparisons with numbers.
fn after(comparisons: [(Relation, Int)]) -> Facts {
  var known = Facts.nothing
  for (relation, n) in comparisons {
    own = known.narrow(x, Range(-5, 5)) else panic("it can be reached")
    known = known.assuming(x, own, relation, :constant(Integer.from_int(n)), Range(n, n))
      else panic("it can be true")
  }

  known
}

test "a value that's ruled out is lost once it's an end, in whatever order that comes about" {
  expect after([(:not_equal, 0)]).narrow(x, Range(-5, 5)) == Range(-5, 5)
  expect after([(:not_equal, 0), (:at_least, 0)]).narrow(x, Range(-5, 5)) == Range(1, 5)
  expect after([(:not_equal, 4), (:not_equal, 3), (:not_equal, 5)]).narrow(x, Range(-5, 5))
    == Range(-5, 2)
  expect after([(:not_equal, 2)]).narrow(x, Range(2, 2)) is none
}

test "a fact is only about its own formula" {
  known = after([(:not_equal, 0), (:less, 3)])
  zero = Integer.from_int(0)
  expect known.excludes(x, zero) and not known.excludes(y, zero)
  expect known.narrow(y, Range(0, 5)) == Range(0, 5)
}
