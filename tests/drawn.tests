// Random targets, ranges and formulas, small enough to try every value.
import random { Rng }
import ../formulas {
  ChoiceSyntax, Condition, Formula, HelperSyntax, Input, IntType, Relation, Target, Width, choice,
  constant, input,
}
import ./model
import ./toy

pub data Span { low: Int, high: Int }

pub fn Span.new(low: Int, high: Int) -> Span { Span { low, high } }

pub fn Span.as_input(self, name: Str, type_name: Str? = none) -> Input {
  Input(name, @low, @high, type_name)
}

// A test that has `each(Kind.all)` runs both with and without choices.
pub type Kind = plain | with_choices

pub fn Kind.target(self, edit rng: Rng) -> Target {
  match self {
    :plain => random_target(edit rng)
    :with_choices => random_target_with_choices(edit rng)
  }
}

pub fn Kind.formula(self, edit rng: Rng) -> Formula {
  depth = 1 + rng.below(3)
  match self {
    :plain => random_formula(edit rng, depth)
    :with_choices => random_choice(edit rng, depth)
  }
}

pub fn Kind.span(self, edit rng: Rng) -> Span {
  match self {
    :plain => random_span(edit rng)
    :with_choices => random_close_span(edit rng)
  }
}

pub fn pick<T: Copy>(edit rng: Rng, items: [T]) -> T {
  rng.choice(items) else panic("there are items")
}

// Its promotions and mixing rules needn't be sensible, and may lose values. Its syntax is any mix
// of the toy templates.
pub fn random_target(edit rng: Rng) -> Target {
  var target = Target {
    types: Map(),
    quotient: pick(edit rng, toy.own_roundings),
    remainder: pick(edit rng, toy.own_roundings),
    cast: pick(edit rng, toy.casts),
    helpers: HelperSyntax {
      definition: pick(edit rng, toy.definitions),
      parameter: pick(edit rng, toy.parameters),
      both: pick(edit rng, toy.conjunctions),
      not_equal: pick(edit rng, toy.inequalities),
      prefix: pick(edit rng, ["", "fx_"]),
    },
  }

  for index in 0..2 + rng.below(6) {
    // A type may have a name that a helper would like for a parameter.
    name: Text = if index < 3 and rng.chance(0.2) { ["a", "b", "a_"][index] } else { "t{index}" }
    bits = 2 + rng.below(9)
    width = pick<Width>(edit rng, [:signed(bits), :signed(bits), :unsigned(bits), :magnitude(bits)])

    // A target is refused if two types have bare digits as their literals.
    literal = pick(edit rng, toy.literals[min(index, 1)..])
    target.types[name] = IntType {
      width,
      literal: if index == 0 or rng.chance(0.7) { literal } else { none },
      quotient: pick(edit rng, toy.quotients),
      remainder: pick(edit rng, toy.remainders),
      has_negative_zero: rng.chance(0.3),
    }
  }

  names = target.types.keys()
  computing = names.first_items(1 + rng.below(names.size))
  for name in names[computing.size..] { target.promotions[name] = pick(edit rng, computing) }
  for left in computing {
    for right in computing {
      if left != right and rng.chance(0.5) {
        target.mixing[(left, right)] = pick(edit rng, computing)
      }
    }
  }

  target
}

// The number is near a power of two, where types end.
fn random_number(edit rng: Rng) -> Int {
  pick(edit rng, [1, -1]) * (1 << rng.below(6)) + rng.below(3) - 1
}

pub fn random_span(edit rng: Rng) -> Span {
  end = random_number(edit rng)
  size = rng.below(9)
  if end < 0 { Span { low: end, high: end + size } } else { Span { low: end - size, high: end } }
}

pub fn random_formula(edit rng: Rng, depth: Int) -> Formula {
  match if depth == 0 { rng.below(3) } else { rng.below(14) } {
    0 => input("x")
    1 => input("y")
    2 => constant(random_number(edit rng))
    3 => random_formula(edit rng, depth - 1).neg()
    4 => random_formula(edit rng, depth - 1).abs()
    else => {
      operators = if rng.chance(0.4) { model.arithmetic } else { model.every_operator }
      operator = pick(edit rng, operators)
      left = random_formula(edit rng, depth - 1)
      :binary(operator, left, random_formula(edit rng, depth - 1))
    }
  }
}

pub fn random_target_with_choices(edit rng: Rng) -> Target {
  var target = random_target(edit rng)
  target.choices = ChoiceSyntax {
    choice: pick(edit rng, toy.choices),
    less: pick(edit rng, toy.infix_or_call("<", "less")),
    greater: pick(edit rng, toy.infix_or_call(">", "greater")),
    at_most: pick(edit rng, toy.infix_or_call("<=", "at_most")),
    at_least: pick(edit rng, toy.infix_or_call(">=", "at_least")),
    equal: pick(edit rng, toy.infix_or_call("==", "equal")),
    not_equal: pick(edit rng, toy.infix_or_call("!=", "not_equal")),
    both: pick(edit rng, toy.infix_or_call("and", "both")),
    either: pick(edit rng, toy.infix_or_call("or", "either")),
    opposite: pick(edit rng, toy.opposites),
  }

  target
}

// Most of these are around zero, so that comparisons can go either way.
pub fn random_close_span(edit rng: Rng) -> Span {
  if rng.chance(0.2) {
    random_span(edit rng)
  } else {
    Span { low: -rng.below(5), high: rng.below(5) }
  }
}

// It's built from a few parts, so that the sides of its comparisons appear again.
pub fn random_choice(edit rng: Rng, depth: Int) -> Formula {
  var parts: List<Formula> = [input("x"), input("y")]
  parts.push(random_formula(edit rng, 1))
  parts.push(from_parts(edit rng, parts, 1))
  choice_from(edit rng, parts, depth)
}

fn choice_from(edit rng: Rng, parts: [Formula], depth: Int) -> Formula {
  // A guard for a divisor would seldom come up by chance.
  if rng.chance(0.15) {
    (dividend, divisor) = (from_parts(edit rng, parts, depth - 1), pick(edit rng, parts))
    divided: Formula = :binary(pick(edit rng, model.divisions), dividend, divisor)
    return choice(
      divisor.differs_from(constant(0)),
      divided,
      from_parts(edit rng, parts, depth - 1),
    )
  }

  condition = condition_from(edit rng, parts, depth)
  then = from_parts(edit rng, parts, depth - 1)
  choice(condition, then, from_parts(edit rng, parts, depth - 1))
}

fn from_parts(edit rng: Rng, parts: [Formula], depth: Int) -> Formula {
  match rng.below(if depth <= 0 { 4 } else { 12 }) {
    0..=2 => pick(edit rng, parts)
    3 => constant(if rng.chance(0.8) { rng.below(5) - 2 } else { random_number(edit rng) })
    4 => from_parts(edit rng, parts, depth - 1).neg()
    5 => from_parts(edit rng, parts, depth - 1).abs()
    6..=8 => {
      operators = if rng.chance(0.6) {
        model.arithmetic + model.extremes
      } else {
        model.every_operator
      }

      operator = pick(edit rng, operators)
      left = from_parts(edit rng, parts, depth - 1)
      :binary(operator, left, from_parts(edit rng, parts, depth - 1))
    }
    else => choice_from(edit rng, parts, depth)
  }
}

fn condition_from(edit rng: Rng, parts: [Formula], depth: Int) -> Condition {
  match rng.below(if depth <= 0 { 3 } else { 6 }) {
    0..=2 => {
      left = from_parts(edit rng, parts, depth - 2)
      right = if rng.chance(0.4) {
        constant(rng.below(5) - 2)
      } else {
        from_parts(edit rng, parts, depth - 2)
      }

      :comparison(pick(edit rng, Relation.all), left, right)
    }
    3 => condition_from(edit rng, parts, depth - 1).not()
    else => {
      left = condition_from(edit rng, parts, depth - 1)
      right = condition_from(edit rng, parts, depth - 1)
      if rng.chance(0.5) { left.and(right) } else { left.or(right) }
    }
  }
}
