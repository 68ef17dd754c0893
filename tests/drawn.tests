// Random targets, ranges and formulas, small enough to try every value.
import random { Rng }
import ../formulas { Formula, HelperSyntax, IntType, Rounding, Target, Width, constant, input }
import ./model
import ./toy

pub data Span { low: Int, high: Int }

pub fn pick<T: Copy>(edit rng: Rng, items: [T]) -> T {
  rng.choice(items) else panic("there are items")
}

// Its promotions and mixing rules needn't be sensible, and may lose values. Its syntax is any mix
// of the toy forms.
pub fn random_target(edit rng: Rng) -> Target {
  var target = Target {
    types: Map(),
    quotient: pick(edit rng, Rounding.all),
    remainder: pick(edit rng, Rounding.all),
    cast: pick(edit rng, toy.casts),
    helpers: HelperSyntax {
      definition: pick(edit rng, toy.definitions),
      parameter: pick(edit rng, toy.parameters),
      both: pick(edit rng, toy.conjunctions),
      not_equal: pick(edit rng, toy.inequalities),
      prefix: pick(edit rng, ["", "fx_"]),
    },
  }

  for index in 0..2 + rng.below(6) {
    // A type may have a name that a helper would like for a parameter.
    name: Text = if index < 3 and rng.chance(0.2) { ["a", "b", "a_"][index] } else { "t{index}" }
    bits = 2 + rng.below(9)
    width = pick<Width>(edit rng, [:signed(bits), :signed(bits), :unsigned(bits), :magnitude(bits)])

    // A target is refused if two types have bare digits as their literals.
    literal = pick(edit rng, toy.literals[min(index, 1)..])
    target.types[name] = IntType {
      width,
      literal: if index == 0 or rng.chance(0.7) { literal } else { none },
      quotient: pick(edit rng, toy.quotients),
      remainder: pick(edit rng, toy.remainders),
      has_negative_zero: rng.chance(0.3),
    }
  }

  names = target.types.keys()
  computing = names.first_items(1 + rng.below(names.size))
  for name in names[computing.size..] { target.promotions[name] = pick(edit rng, computing) }
  for left in computing {
    for right in computing {
      if left != right and rng.chance(0.5) {
        target.mixing[(left, right)] = pick(edit rng, computing)
      }
    }
  }

  target
}

// The number is near a power of two, where types end.
fn random_number(edit rng: Rng) -> Int {
  pick(edit rng, [1, -1]) * (1 << rng.below(6)) + rng.below(3) - 1
}

pub fn random_span(edit rng: Rng) -> Span {
  end = random_number(edit rng)
  size = rng.below(9)
  if end < 0 { Span { low: end, high: end + size } } else { Span { low: end - size, high: end } }
}

pub fn random_formula(edit rng: Rng, depth: Int) -> Formula {
  match if depth == 0 { rng.below(3) } else { rng.below(14) } {
    0 => input("x")
    1 => input("y")
    2 => constant(random_number(edit rng))
    3 => random_formula(edit rng, depth - 1).neg()
    4 => random_formula(edit rng, depth - 1).abs()
    else => {
      // The first three are the sum, the difference and the product.
      operators = model.every_operator()
      operator = pick(edit rng, if rng.chance(0.4) { operators[..3] } else { operators[..] })
      left = random_formula(edit rng, depth - 1)
      :binary(operator, left, random_formula(edit rng, depth - 1))
    }
  }
}
