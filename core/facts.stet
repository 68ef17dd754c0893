// What the conditions around a place in a formula say about the values there.
import big { Integer }
import ./fingerprint
import ./formula { Formula, Relation }
import ./gaps { Gaps }
import ./meaning { Values, exact, relates }
import ./range { Range }

// A search tree with one fact for each formula that's been compared, in the order of their keys. A
// branch shares the facts around it, and only copies the nodes above the one that it changes.
pub type Facts = nothing | more(Frozen<Node>)

pub data Node { key: Key, fact: Frozen<Fact>, lower: Facts, higher: Facts }

// A formula's hashes. The one of its top comes first, so that most formulas can be found to have no
// fact without reading all of them.
pub type Key = (u64, u64)

// The subject is in the range, and is in none of the gaps. Nor is either end of the range.
pub data Fact { subject: Formula, range: Range, gaps: Gaps }

// Whether they're all true for these inputs.
pub spec fn Facts.hold(self, values: Values) -> Bool {
  :more(node) = self else return true
  node.fact.holds(values) and node.lower.hold(values) and node.higher.hold(values)
}

spec fn Fact.holds(self, values: Values) -> Bool {
  exact(@subject, values) is some(n) and @range.has(n) and not @gaps.have(n)
}

// Adds that two formulas, which are in `a` and `b`, are related in this way. Returns none if they
// can't be.
pub fn Facts.assuming(
  self,
  left: Formula,
  a: Range,
  relation: Relation,
  right: Formula,
  b: Range,
) -> Facts? {
  claim every values: Values {
    if @hold(values)
        and exact(left, values) is some(x)
        and exact(right, values) is some(y)
        and a.has(x)
        and b.has(y)
        and relates(relation, x, y) {
      result is some(known) and known.hold(values)
    }
  }

  (try @bounding(left, a, relation, b)).bounding(right, b, relation.mirrored(), a)
}

// Adds what a comparison says about its left side.
fn Facts.bounding(self, subject: Formula, own: Range, relation: Relation, other: Range) -> Facts? {
  claim every values: Values {
    every y in other.low.value()..=other.high.value() {
      if @hold(values)
          and exact(subject, values) is some(x)
          and own.has(x)
          and relates(relation, x, y) {
        result is some(known) and known.hold(values)
      }
    }
  }

  allowed = try own.where_related(relation, other)
  if subject is :constant(_) { return self }
  key = key_of(subject)
  earlier = @find(key, subject)
  var gaps = if earlier is some(fact) { fact.gaps } else { Gaps.nothing }
  if relation == :not_equal and other.low.compare(other.high) == 0 { gaps = gaps.adding(other.low) }
  range =
    try gaps.trim(if earlier is some(fact) { try allowed.overlap(fact.range) } else { allowed })
  @including(key, Frozen.of(Fact { subject, range, gaps }))
}

// The part of its own bounds that a formula can be in, or none if it can't have any value.
pub fn Facts.narrow(self, formula: Formula, take own: Range) -> Range? {
  claim every values: Values {
    if @hold(values) and exact(formula, values) is some(n) and (old own).has(n) {
      result is some(range) and range.has(n)
    }
  }

  fact = @about(formula) else return own
  both = try own.overlap(fact.range)
  if both == fact.range { both } else { fact.gaps.trim(both) }
}

// Whether the formula is known to differ from this value.
pub fn Facts.excludes(self, formula: Formula, value: Integer) -> Bool {
  claim every values: Values {
    if @hold(values) and result { exact(formula, values) != value.value() }
  }

  @about(formula) is some(fact) and fact.gaps.around(value) is not none
}

fn key_of(formula: Formula) -> Key { (fingerprint.of_top(formula), fingerprint.of_whole(formula)) }

// The whole formula is only hashed if several subjects have its top.
fn Facts.about(self, formula: Formula) -> Frozen<Fact>? {
  claim every values: Values {
    if @hold(values) and result is some(fact) { fact.subject == formula and fact.holds(values) }
  }

  top = fingerprint.of_top(formula)
  first = try @first_with(top)
  is_alone = first.lower.first_with(top) is none and first.higher.first_with(top) is none
  @find(if is_alone { first.key } else { key_of(formula) }, formula)
}

// Any other node with this top is below the one that's returned.
fn Facts.first_with(self, top: u64) -> Frozen<Node>? {
  :more(node) = self else return none
  if top == node.key.0 { return node }
  if top < node.key.0 { node.lower.first_with(top) } else { node.higher.first_with(top) }
}

fn Facts.find(self, key: Key, formula: Formula) -> Frozen<Fact>? {
  claim every values: Values {
    if @hold(values) and result is some(fact) { fact.subject == formula and fact.holds(values) }
  }

  :more(node) = self else return none
  if key == node.key and node.fact.subject == formula { return node.fact }
  if key < node.key { node.lower.find(key, formula) } else { node.higher.find(key, formula) }
}

// The fact takes the place of any other about its subject.
fn Facts.including(self, key: Key, take fact: Frozen<Fact>) -> Facts {
  claim every values: Values {
    if @hold(values) and (old fact).holds(values) { result.hold(values) }
  }

  changed = match self {
    :nothing => Node { key, fact, lower: :nothing, higher: :nothing }
    :more(node) if key == node.key and node.fact.subject == fact.subject => Node {
      ..node.value,
      fact,
    }
    :more(node) if key < node.key => Node { ..node.value, lower: node.lower.including(key, fact) }
    :more(node) => Node { ..node.value, higher: node.higher.including(key, fact) }
  }

  :more(Frozen.of(changed))
}
