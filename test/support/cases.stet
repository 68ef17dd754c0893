// Random formulas whose inputs reach the ends of real types.
import big { Integer }
import formulas {
  Condition, Emitted, Formula, Input, Range, Relation, Rounding, Target, big_constant, choice,
  constant, emit, input,
}
import random { Rng }

pub const names: List<Text> = ["x", "y", "z"]

// Each point has a value for each of the inputs. A case that's written by hand states its answers.
pub data Case {
  formula: Formula,
  emitted: Emitted,
  points: List<List<Integer>>,
  answers: List<i128>? = none,
}

// Returns this many formulas that the target doesn't refuse.
pub fn generate(target: Target, count: Size, has_choices: Bool) -> List<Case> {
  var rng = random.new(1), cases = List<Case>()
  for _ in 0..20 * count {
    inputs = names.map(name => random_input(edit rng, name, target))
    depth = 1 + rng.below(3)
    formula = if has_choices {
      random_choice(edit rng, depth)
    } else {
      random_formula(edit rng, depth)
    }

    emitted = emit(formula, inputs, target) catch problem {
      if problem is :too_wide(_, _) | :too_wide_to_compare(_, _) | :may_divide_by_zero(_, _) {
        continue
      }

      fail problem
    }

    // The first eight points are the corners.
    points = List.filled_by(14, point => {
      List.filled_by(inputs.size, at => {
        range = inputs[at].range
        if point >= 8 {
          inside(edit rng, range)
        } else if (point >> at) % 2 == 0 {
          range.low
        } else {
          range.high
        }
      })
    })

    cases.push(Case { formula, emitted, points })
    if cases.size == count { return cases }
  }

  panic("nearly every formula was refused")
}

fn pick<T: Copy>(edit rng: Rng, items: [T]) -> T { rng.choice(items) else panic("there are items") }

// The number is next to a power of two, where types end.
fn random_number(edit rng: Rng) -> Integer {
  exponent = pick<Size>(edit rng, [0, 1, 3, 7, 8, 15, 16, 26, 31, 31, 32, 53, 63, 64, 127])
  Integer.from_int(pick(edit rng, [1, -1])).shl(exponent).add_int(rng.below(3) - 1)
}

fn random_input(edit rng: Rng, name: Str, target: Target) -> Input {
  loop {
    type_name = pick(edit rng, target.types.keys())
    range = Range.between(random_number(edit rng), random_number(edit rng)) else continue
    if target.types.get(type_name) is some(found) and found.width.holds(range) {
      return Input { name, range, type_name }
    }
  }
}

// Half of these are near zero, if the range allows that.
fn inside(edit rng: Rng, range: Range) -> Integer {
  small = Integer.from_int(rng.below(9) - 4)
  if rng.chance(0.5) and range.low.compare(small) <= 0 and small.compare(range.high) <= 0 {
    return small
  }

  range.low.add(range.high.sub(range.low).mul(Integer.from_i128(rng.next())).shr(64))
}

// allow(deep-input): `depth` counts down.
fn random_formula(edit rng: Rng, depth: Int) -> Formula {
  claim terminates

  if depth <= 0 or rng.chance(0.1) {
    return if rng.chance(0.3) {
      big_constant(random_number(edit rng))
    } else {
      input(pick(edit rng, names))
    }
  }

  a = random_formula(edit rng, depth - 1)
  b = random_formula(edit rng, depth - 1)
  divisor = if rng.chance(0.5) {
    b
  } else {
    b.abs().add(constant(1)).mul(constant(pick(edit rng, [1, -1])))
  }

  match rng.below(14) {
    0 => a.add(b)
    1 => a.sub(b)
    2 | 3 => a.mul(b)
    4 => a.neg()
    5 => a.abs()
    6 => a.min(b)
    7 => a.max(b)
    8..=10 => a.div(divisor, pick(edit rng, Rounding.all))
    else => a.rem(divisor, pick(edit rng, Rounding.all))
  }
}

// allow(deep-input): `depth` counts down.
fn random_choice(edit rng: Rng, depth: Int) -> Formula {
  claim terminates

  if depth <= 0 { return random_formula(edit rng, rng.below(2)) }
  (a, b) = (random_choice(edit rng, depth - 1), random_choice(edit rng, depth - 1))
  (side, zero) = (random_formula(edit rng, rng.below(2)), constant(0))
  match rng.below(8) {
    0 => choice(side.differs_from(zero), a.div(side, pick(edit rng, Rounding.all)), b)
    1 => choice(side.equals(zero), b, a.rem(side, pick(edit rng, Rounding.all)))
    // The square would often overflow without its guard.
    2 => choice(
      side.greater_than(constant(-200)).and(side.less_than(constant(200))),
      side.mul(side),
      b,
    )
    3 => choice(random_condition(edit rng, side, b), a, side).sub(b)
    4 => choice(random_condition(edit rng, side, a), side, b).neg()
    else => choice(random_condition(edit rng, side, random_formula(edit rng, 0)), a, b)
  }
}

fn random_condition(edit rng: Rng, left: Formula, right: Formula) -> Condition {
  first: Condition = :comparison(pick(edit rng, Relation.all), left, right)
  second: Condition = :comparison(
    pick(edit rng, Relation.all),
    input(pick(edit rng, names)),
    constant(rng.below(5) - 2),
  )
  pick<Condition>(edit rng, [first, first.and(second), second.or(first), first.or(second).not()])
}
