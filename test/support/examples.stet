// Formulas whose answers were worked out by hand.
import big { Integer }
import formulas { Formula, Input, Target, Width, choice, constant, emit, input }
import ./cases { Case }

const x = input("x")
const y = input("y")
const zero = constant(0)
const one = constant(1)
const unused = Input("y", 0, 0)
const any_int = Input("x", Int.min_value(), Int.max_value())

// Each row has x, y and the answer.
fn example(
  target: Target,
  formula: Formula,
  inputs: [Input],
  rows: [[i128; 3]],
  result_type: Str? = none,
) -> Case {
  Case {
    formula,
    emitted: emit(formula, inputs + [Input("z", 0, 0)], target, result_type),
    points: rows.map(row => [row[0], row[1], 0].map(n => Integer.from_i128(n))),
    answers: rows.map(row => row[2]),
  }
}

pub fn all_for(target: Target) -> List<Case> {
  helpers(target) + choices(target) + nearest(target) + nearest_at_ends(target)
}

// These take both ways through the helpers, in the targets that need them.
fn helpers(target: Target) -> List<Case> {
  (ten, inputs) = (constant(10), [Input("x", -1000, 1000), unused])
  [
    example(target, x.abs(), inputs, [[14, 0, 14], [-14, 0, 14]]),
    example(target, x.div(ten, :floor), inputs, [
      [-20, 0, -2],
      [-14, 0, -2],
      [0, 0, 0],
      [14, 0, 1],
      [15, 0, 1],
      [20, 0, 2],
    ]),
    example(target, x.add(constant(5)).div(ten, :floor), inputs, [[20, 0, 2], [-20, 0, -2]]),
    example(target, x.div(ten, :toward_zero), inputs, [
      [-20, 0, -2],
      [-15, 0, -1],
      [-14, 0, -1],
      [0, 0, 0],
      [14, 0, 1],
      [15, 0, 1],
      [20, 0, 2],
    ]),
    example(target, x.div(ten, :nearest), inputs, [
      [14, 0, 1],
      [15, 0, 2],
      [19, 0, 2],
      [25, 0, 3],
      [-15, 0, -2],
      [-19, 0, -2],
      [-20, 0, -2],
    ]),
    example(
      target,
      choice(x.differs_from(zero), constant(7).div(x, :ceiling), zero),
      [Input("x", -9, 9), unused],
      [[2, 0, 4], [-2, 0, -3], [7, 0, 1], [0, 0, 0]],
    ),
  ]
}

fn choices(target: Target) -> List<Case> {
  (int_min, int_max) = (i128(-2_147_483_648), i128(2_147_483_647))
  m = constant(5).mul(x).add(constant(2)).div(constant(153), :floor)
  is_near = x.at_least(constant(-1000)).and(x.at_most(constant(1000)))
  is_small = constant(100).div(x, :floor).less_than(constant(10))
  var all: List<Case> = [
    example(
      target,
      choice(y.equals(zero), zero, x.div(y, :floor)),
      [Input("x", -1000, 1000), Input("y", 0, 50)],
      [[-7, 2, -4], [-7, 0, 0]],
    ),
    example(
      target,
      choice(y.differs_from(zero), x.div(y, :floor), zero),
      [Input("x", int_min, int_max), Input("y", -100, 100)],
      [[int_min, -1, -int_min], [7, -2, -4], [-7, 2, -4], [7, 0, 0]],
    ),
    example(
      target,
      choice(m.less_than(constant(10)), m.add(constant(3)), m.sub(constant(9))),
      [Input("x", 0, 365), unused],
      [[0, 0, 3], [305, 0, 12], [306, 0, 1]],
      type_of(target, :signed(8)),
    ),
    example(
      target,
      choice(is_near, x.mul(x).mul(x), zero),
      [any_int, unused],
      [[-1000, 0, -1_000_000_000], [Int.max_value(), 0, 0]],
    ),
    example(
      target,
      choice(x.equals(zero).or(is_small).not(), one, zero),
      [Input("x", 0, 20), unused],
      [[0, 0, 0], [10, 0, 1], [11, 0, 0]],
    ),
    example(
      target,
      choice(x.less_than(zero), one.div(zero, :floor), x),
      [Input("x", 0, 9), unused],
      [[9, 0, 9]],
    ),
  ]

  // C would turn -1 into an unsigned number, if it were left to compare these by itself.
  if target.types.any((_, described) => described.width == :unsigned(64)) {
    (signed, unsigned) = (type_of(target, :signed(32)), type_of(target, :unsigned(32)))
    all.push(
      example(
        target,
        choice(x.less_than(y), one, zero),
        [Input("x", int_min, int_max, signed), Input("y", 0, 0xffff_ffff, unsigned)],
        [[-1, 1, 1]],
      )
    )
    all.push(
      example(
        target,
        choice(x.less_than(zero).or(x.less_than(y)), one, zero),
        [any_int, Input("y", 0, 0xffff_ffff_ffff_ffff)],
        [[-1, 1, 1], [1, 1, 0], [1, 0xffff_ffff_ffff_ffff, 1]],
      )
    )
  }

  all
}

fn nearest(target: Target) -> List<Case> {
  thousand = Input("x", -1000, 1000)
  by_negative = [Input("x", -100, 100), Input("y", -9, -2)]
  [
    example(
      target,
      x.div(constant(10), :nearest),
      [thousand, unused],
      [[14, 0, 1], [15, 0, 2], [25, 0, 3], [-14, 0, -1], [-15, 0, -2], [-4, 0, 0]],
    ),
    example(
      target,
      x.rem(constant(10), :nearest),
      [thousand, unused],
      [[14, 0, 4], [15, 0, -5], [16, 0, -4], [20, 0, 0], [-15, 0, 5], [-20, 0, 0]],
    ),
    example(
      target,
      x.mul(y).div(constant(10_000), :nearest),
      [Input("x", -1_000_000, 1_000_000), Input("y", 0, 10_000)],
      [[1999, 825, 165], [200, 825, 17], [-200, 825, -17]],
    ),
    example(target, x.div(y, :nearest), by_negative, [
      [7, -2, -4],
      [-7, -2, 4],
      [7, -3, -2],
      [8, -3, -3],
    ]),
    example(target, x.rem(y, :nearest), by_negative, [
      [7, -2, -1],
      [-7, -2, 1],
      [7, -3, 1],
      [8, -3, -1],
    ]),
    example(
      target,
      choice(y.differs_from(zero), x.div(y, :nearest), zero),
      [thousand, Input("y", -50, 50)],
      [[7, 2, 4], [7, -2, -4], [7, 0, 0]],
    ),
    example(
      target,
      x.mul(constant(255)).div(constant(1023), :nearest),
      [Input("x", 0, 1023), unused],
      [[2, 0, 0], [3, 0, 1], [1023, 0, 255]],
    ),
    example(target, constant(-5).div(constant(2), :nearest), [thousand, unused], [[0, 0, -3]]),
  ]
}

// Adding half of the divisor, doubling the remainder or negating the divisor would overflow here.
fn nearest_at_ends(target: Target) -> List<Case> {
  (low, high, half) = (i128(Int.min_value()), i128(Int.max_value()), i128(1) << 62)
  (safe, half_safe) = ((i128(1) << 53) - 1, i128(1) << 52)
  by_positive = [any_int, Input("y", 1, high)]
  by_negative = [any_int, Input("y", low, -2)]
  var all: List<Case> = [
    example(target, x.div(y, :nearest), by_positive, [
      [high, 2, half],
      [low, high, -1],
      [half, high, 1],
      [half - 1, high, 0],
    ]),
    example(target, x.div(y, :nearest), by_negative, [
      [half, low, -1],
      [half - 1, low, 0],
      [-half, low, 1],
      [low, low, 1],
    ]),
    example(target, x.rem(y, :nearest), by_negative, [
      [half, low, -half],
      [half - 1, low, half - 1],
      [-half, low, half],
      [high, low, -1],
    ]),
    example(
      target,
      x.div(y, :nearest),
      [Input("x", -safe, safe), Input("y", 1, safe)],
      [
        [safe, 2, half_safe],
        [-safe, 2, -half_safe],
        [half_safe, safe, 1],
        [half_safe - 1, safe, 0],
      ],
    ),
  ]

  if type_of(target, :unsigned(64)) is not none {
    top = 4 * half - 1
    all.push(
      example(
        target,
        x.div(y, :nearest),
        [Input("x", 0, top), Input("y", 1, top)],
        [[top, 2, 2 * half], [high + 1, top, 1], [high, top, 0]],
      )
    )
  }

  all
}

fn type_of(target: Target, width: Width) -> Text? {
  target.types.keys().first_where(name => target.types[name].width == width)
}
