// Hashes of formulas. The same formula always has the same hash, and others seldom do.
import ./formula { Condition, Formula, Operator }

// It only reads the top few levels, so it's quick however large the formula is.
pub fn of_top(formula: Formula) -> u64 { of_formula(formula, 4) }

pub fn of_whole(formula: Formula) -> u64 { of_formula(formula, Int.max_value()) }

// allow(deep-input): It goes no deeper than the formula that the caller built.
fn of_formula(formula: Formula, levels: Int) -> u64 {
  if levels <= 0 { return 0 }
  below = levels - 1
  match formula {
    :constant(value) => {
      var hash: u64 = if value.negative { 1 } else { 2 }
      for limb in value.magnitude.limbs { hash = mix(hash, limb) }
      hash
    }
    :input(name) => {
      var hash: u64 = 3
      for byte in name.bytes { hash = mix(hash, byte) }
      hash
    }
    :negation(inner) => mix(4, of_formula(inner, below))
    :magnitude(inner) => mix(5, of_formula(inner, below))
    :binary(operator, left, right) =>
      mix(mix(of_operator(operator), of_formula(left, below)), of_formula(right, below))
    :choice(condition, then, otherwise) => mix(
      mix(of_condition(condition, below), of_formula(then, below)),
      of_formula(otherwise, below),
    )
  }
}

fn of_condition(condition: Condition, levels: Int) -> u64 {
  if levels <= 0 { return 0 }
  below = levels - 1
  match condition {
    :comparison(relation, left, right) =>
      mix(mix(u64(Int(relation)), of_formula(left, below)), of_formula(right, below))
    :junction(connective, left, right) =>
      mix(mix(u64(Int(connective)), of_condition(left, below)), of_condition(right, below))
    :opposite(inner) => mix(6, of_condition(inner, below))
  }
}

fn of_operator(operator: Operator) -> u64 {
  match operator {
    :arithmetic(arithmetic) => mix(7, u64(Int(arithmetic)))
    :extreme(which) => mix(8, u64(Int(which)))
    :division(part, rounding) => mix(mix(9, u64(Int(part))), u64(Int(rounding)))
  }
}

// Numbers that are in order have to come out in no order, since a search tree is sorted by these.
fn mix(hash: u64, next: u64) -> u64 {
  spread = (hash *% golden_ratio +% next +% 1) *% golden_ratio
  (spread ^ (spread >> 32)) *% golden_ratio
}

const golden_ratio: u64 = 0x9e37_79b9_7f4a_7c15
