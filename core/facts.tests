import random
import ../tests/model

const x: Formula = :input("x")
const y: Formula = :input("y")

fn spans() -> List<(Int, Int)> {
  List
    .filled_by(5, low => low - 2)
    .flat_map(low => List.filled_by(3 - low, size => (low, low + size)))
}

fn around(numbers: [i128]) -> Range? { Range(try numbers.min(), try numbers.max()) }

test "each side keeps just the range of the values for which a comparison can hold" {
  relation = each(Relation.all)
  for (a_low, a_high) in spans() {
    for (b_low, b_high) in spans() {
      var lefts = List<i128>(), rights = List<i128>()
      for m in a_low..=a_high {
        for n in b_low..=b_high {
          expect model.relates(relation.negated(), m, n) != model.relates(relation, m, n)
          if not model.relates(relation, m, n) { continue }
          lefts.push(m)
          rights.push(n)
        }
      }

      (a, b) = (Range(a_low, a_high), Range(b_low, b_high))
      if Facts.nothing.assuming(x, a, relation, y, b) is some(known) {
        expect not lefts.is_empty()
        expect known.narrow(x, a) == around(lefts) and known.narrow(y, b) == around(rights)
      } else {
        expect lefts.is_empty()
      }
    }
  }
}

// What's known of an x in -5..=5 after these comparisons with numbers.
fn after(comparisons: [(Relation, Int)]) -> Facts {
  var known = Facts.nothing
  for (relation, n) in comparisons {
    own = known.narrow(x, Range(-5, 5)) else panic("it can be reached")
    known = known.assuming(x, own, relation, :constant(Integer.from_int(n)), Range(n, n))
      else panic("it can be true")
  }

  known
}

test "a value that's ruled out is lost once it's an end, in whatever order that comes about" {
  expect after([(:not_equal, 0)]).narrow(x, Range(-5, 5)) == Range(-5, 5)
  expect after([(:not_equal, 0), (:at_least, 0)]).narrow(x, Range(-5, 5)) == Range(1, 5)
  expect after([(:not_equal, 4), (:not_equal, 3), (:not_equal, 5)]).narrow(x, Range(-5, 5))
    == Range(-5, 2)
  expect after([(:not_equal, 2)]).narrow(x, Range(2, 2)) is none
}

test "a fact is only about its own formula" {
  known = after([(:not_equal, 0), (:less, 3)])
  zero = Integer.from_int(0)
  expect known.excludes(x, zero) and not known.excludes(y, zero)
  expect known.narrow(y, Range(0, 5)) == Range(0, 5)
}

// Their tops are all alike, apart from the last few.
fn many_subjects() -> List<Formula> {
  List.filled_by(30, k => x.add(:constant(Integer.from_int(k))).neg().abs().neg().abs())
    + [x, y, x.neg(), x.add(y), y.add(x)]
}

// The values that each subject can still have, which are tried one by one.
type Left = List<List<i128>>

test "with many subjects and gaps, each branch narrows as a plain list of values does" (seed: Int) {
  var rng = random.new(seed)
  subjects = many_subjects()
  everything = List.filled_by(25, at => i128(at - 12))
  var branches: List<(Facts, Left)> = [(:nothing, List.filled(subjects.size, everything))]
  for _ in 0..300 {
    // It's usually a recent branch, so that facts pile up, and often the same subject.
    (known, left) = branches[max(0, branches.size - 1 - rng.below(3))]
    at = if rng.chance(0.5) { 0 } else { rng.below(subjects.size) }
    relation = if rng.chance(0.9) { Relation.not_equal } else { Relation.all[rng.below(6)] }
    n = rng.below(25) - 12
    own = known.narrow(subjects[at], Range(-12, 12)) else panic("it can be reached")
    var kept = copy left
    kept[at].retain(m => model.relates(relation, m, n))
    next = known.assuming(subjects[at], own, relation, :constant(Integer.from_int(n)), Range(n, n))
    expect (next is none) == kept[at].is_empty()
    narrower = next else continue
    for asked in [at, rng.below(subjects.size)] {
      low = rng.between(-12, 12)
      high = rng.between(low, 12)
      expect narrower.narrow(subjects[asked], Range(low, high))
        == around(kept[asked].filter(m => low <= m <= high))
    }

    branches.push((narrower, kept))
  }
}
