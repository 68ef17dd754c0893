// What the conditions around a place in a formula say about the values there.
import big { Integer }
import ./formula { Formula, Relation }
import ./meaning { Values, exact, relates }
import ./range { Range }

// The newest comes first. A branch shares the facts around it, and doesn't copy them.
pub type Facts = nothing | more(Frozen<Fact>)

// The subject is in the range, and isn't `missing`. No earlier range for it is any narrower.
pub data Fact { subject: Formula, range: Range, missing: Integer?, earlier: Facts }

// Whether they're all true for these inputs.
pub spec fn Facts.hold(self, values: Values) -> Bool {
  :more(fact) = self else return true
  exact(fact.subject, values) is some(n)
    and fact.range.has(n)
    and (fact.missing is not some(missing) or n != missing.value())
    and fact.earlier.hold(values)
}

// Adds that two formulas, which are in `a` and `b`, are related in this way. Returns none if they
// can't be.
pub fn Facts.assuming(
  self,
  left: Formula,
  a: Range,
  relation: Relation,
  right: Formula,
  b: Range,
) -> Facts? {
  claim every values: Values {
    if @hold(values)
        and exact(left, values) is some(x)
        and exact(right, values) is some(y)
        and a.has(x)
        and b.has(y)
        and relates(relation, x, y) {
      result is some(known) and known.hold(values)
    }
  }

  (try @bounding(left, a, relation, b)).bounding(right, b, relation.mirrored(), a)
}

// Adds what a comparison says about its left side.
fn Facts.bounding(self, subject: Formula, own: Range, relation: Relation, other: Range) -> Facts? {
  claim every values: Values {
    every y in other.low.value()..=other.high.value() {
      if @hold(values)
          and exact(subject, values) is some(x)
          and own.has(x)
          and relates(relation, x, y) {
        result is some(known) and known.hold(values)
      }
    }
  }

  allowed = try own.where_related(relation, other)
  if subject is :constant(_) { return self }
  is_one_value = other.low.compare(other.high) == 0
  :more(Frozen.of(Fact {
    subject,
    range: try @narrow(subject, allowed),
    missing: if relation == :not_equal and is_one_value { other.low } else { none },
    earlier: self,
  }))
}

// The part of its own bounds that a formula can be in, or none if it can't have any value.
pub fn Facts.narrow(self, formula: Formula, take own: Range) -> Range? {
  claim every values: Values {
    if @hold(values) and exact(formula, values) is some(n) and (old own).has(n) {
      result is some(range) and range.has(n)
    }
  }

  stated = @range_of(formula) else return own
  Range { low: first, high: last } = try own.overlap(stated)
  var low = first, high = last
  while @excludes(formula, low) { low = low.add_int(1) }
  while @excludes(formula, high) { high = high.sub_int(1) }
  Range.between(low, high)
}

fn Facts.range_of(self, formula: Formula) -> Range? {
  claim every values: Values {
    if @hold(values) and result is some(range) {
      exact(formula, values) is some(n) and range.has(n)
    }
  }

  :more(fact) = self else return none
  if fact.subject == formula { fact.range } else { fact.earlier.range_of(formula) }
}

// Whether the formula is known to differ from this value.
pub fn Facts.excludes(self, formula: Formula, value: Integer) -> Bool {
  claim every values: Values {
    if @hold(values) and result { exact(formula, values) != value.value() }
  }

  :more(fact) = self else return false
  if fact.missing is some(missing) and missing.compare(value) == 0 and fact.subject == formula {
    return true
  }

  fact.earlier.excludes(formula, value)
}
