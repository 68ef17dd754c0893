import ../formulas { Emitted, Formula }
import ../targets
import ../tests/drawn { Span }
import ../tests/toy
import ../tests/trial { every_pair, expect_exact_at }
import ./printer
import ./target { IntType }

fn variable(name: Str, type_name: Str, low: Int, high: Int) -> Typed {
  Typed { code: :variable(name), type_name, range: Range(low, high) }
}

fn constant(value: Int) -> Operand { :constant(Integer.from_int(value)) }

fn shown(target: Target, typed: Typed) -> Text {
  "{printer.print(target, typed.code).expression}: {typed.type_name}"
}

fn product(target: Target, left: Operand, right: Operand) -> Text {
  results = range.of_binary(:arithmetic(:mul), left.range(), right.range()) else panic("no divisor")
  shown(target, arithmetic(target, :mul, left, right, results))
}

test "operands are widened before a product that could overflow, and only then" {
  a: Operand = :typed(variable("a", "i8", -11, 11))
  expect product(toy.strict(), a, :typed(variable("b", "i8", 0, 11))) == "a * b: i8"
  expect product(toy.strict(), a, :typed(variable("b", "i8", 0, 12))) == "i16(a) * i16(b): i16"
}

test "a cast is left out where the target's rules make it" {
  a: Operand = :typed(variable("a", "u4", 0, 15))
  expect product(toy.like_c(), a, :typed(variable("b", "i4", -8, 7))) == "a * b: i8"
  expect product(toy.like_c(), a, :typed(variable("b", "i8", -99, 99))) == "i16(a) * b: i16"
  expect product(toy.like_c(), a, constant(1000)) == "a * 1000i16: i16"
}

test "a negative operand is kept from turning unsigned" {
  a: Operand = :typed(variable("a", "i8", -1, 1))
  expect product(toy.like_c(), a, :typed(variable("b", "u8", 0, 99))) == "a * i8(b): i8"
}

test "a promotion that could lose a value is avoided" {
  var target = toy.like_c()
  target.types["u9"] = IntType { width: :unsigned(9) }
  target.promotions["u9"] = "i8"
  a: Operand = :typed(variable("a", "u9", 0, 500))
  expect product(target, a, :typed(variable("b", "i16", 0, 9))) == "i16(a) * b: i16"
}

test "the type has to hold the operands as well as the result" {
  a: Operand = :typed(variable("a", "u16", 0, 32_768))
  expect product(toy.strict(), a, constant(-1)) fails NoType { needed: Range(-32_768, 32_768) }
}

test "a negation is done in a signed type that holds it" {
  target = toy.strict()
  expect shown(target, negation(target, variable("a", "i8", -127, 127))) == "-a: i8"
  expect shown(target, negation(target, variable("a", "i8", -128, 127))) == "-i16(a): i16"
  expect shown(target, negation(target, variable("a", "u4", 0, 0))) == "-i4(a): i4"
}

test "the lowest value of a type is written without a literal that's too large" {
  target = toy.like_c()
  expect shown(target, settle(target, constant(-127))) == "-127i8: i8"
  expect shown(target, settle(target, constant(-128))) == "(-127i8) - 1i8: i8"
}

fn helpers_of(target: Target, typed: Typed) -> List<Text> {
  printer.print(target, typed.code).helpers.values()
}

test "a magnitude is widened if the lowest value is possible, and left out if none is negative" {
  target = toy.strict()
  widened = magnitude(target, variable("x", "i8", -128, 0))
  expect shown(target, widened) == "abs_i16(i16(x)): i16"
  expect helpers_of(target, widened) == ["i16 abs_i16(i16 a) = (a < 0i16) ? (-a) : a"]
  expect shown(target, magnitude(target, variable("x", "i8", -127, 0))) == "abs_i8(x): i8"
  expect shown(target, magnitude(target, variable("x", "u8", 0, 255))) == "x: u8"
}

test "a helper's arguments have its type, and it's defined once" {
  target = toy.like_c()
  x: Operand = :typed(variable("x", "u8", 0, 255))
  inner = extreme(target, :min, x, :typed(variable("y", "i4", -8, 7)), Range(-8, 7))
  outer = extreme(target, :min, :typed(inner), constant(-1), Range(-8, -1))
  expect shown(target, outer) == "min_i16(min_i16(i16(x), i16(y)), -1i16): i16"
  expect helpers_of(target, outer) == ["i16 min_i16(i16 a, i16 b) = (a < b) ? a : b"]
}

test "a helper's name is one word, and begins with the target's prefix" {
  var target = toy.strict()
  target.types["long long"] = IntType { width: :signed(64), literal: `{x}LL` }
  target.helpers.prefix = "fx_"
  larger = extreme(target, :max, :typed(variable("x", "long long", 0, 9)), constant(1), Range(1, 9))
  expect shown(target, larger) == "fx_max_long_long(x, 1LL): long long"
}

fn divide(target: Target, part: Part, rounding: Rounding, x: Typed, divisor: Int) -> Typed {
  results = range.of_division(part, rounding, x.range, Range(divisor, divisor))
  division(target, part, rounding, :typed(x), constant(divisor), results)
}

test "the target's own division is used wherever it rounds the right way" {
  target = toy.strict()
  natural = variable("x", "i8", 0, 100)
  signed = variable("x", "i8", -100, 100)
  expect shown(target, divide(target, :quotient, :floor, natural, 7)) == "x / 7i8: i8"
  expect shown(target, divide(target, :quotient, :ceiling, natural, -7)) == "x / (-7i8): i8"
  expect shown(target, divide(target, :remainder, :toward_zero, signed, 7)) == "x % 7i8: i8"
}

test "a division is corrected for the dividends that the target rounds another way" {
  target = toy.strict()
  x = variable("x", "i8", -128, 127)
  floor = divide(target, :quotient, :floor, x, 7)
  expect shown(target, floor) == "floor_div_by_pos_i8(x, 7i8): i8"
  expect helpers_of(target, floor) == [
    "i8 floor_div_by_pos_i8(i8 a, i8 b) = ((a < 0i8) && ((a % b) != 0i8)) ? ((a / b) - 1i8) : (a / b)",
  ]

  expect helpers_of(target, divide(target, :remainder, :floor, x, -7)) == [
    "i8 floor_rem_by_neg_i8(i8 a, i8 b) = ((a > 0i8) && ((a % b) != 0i8)) ? ((a % b) + b) : (a % b)",
  ]
}

test "a target's quotient and remainder can round differently, as Dart's do" {
  target = Target { ..toy.strict(), remainder: :euclidean }
  x = variable("x", "i8", -128, 127)
  expect shown(target, divide(target, :remainder, :floor, x, 7)) == "x % 7i8: i8"
  expect shown(target, divide(target, :quotient, :floor, x, 7)) == "floor_div_by_pos_i8(x, 7i8): i8"
}

test "the lowest value is widened before it's divided by -1, even for a remainder" {
  target = toy.strict()
  x = variable("x", "i8", -128, 127)
  expect shown(target, divide(target, :quotient, :toward_zero, x, -1)) == "i16(x) / (-1i16): i16"
  expect shown(target, divide(target, :remainder, :toward_zero, x, -1)) == "i16(x) % (-1i16): i16"
}

test "the nearest gets a helper for each sign that the dividend can have" {
  target = toy.strict()
  expect helpers_of(target, divide(target, :remainder, :nearest, variable("x", "i8", -99, 99), 7))
    == [
      "i8 nearest_rem_of_neg_by_pos_i8(i8 a, i8 b) = ((-(a % b)) < (b + (a % b))) ? (a % b) : ((a % b) + b)",
      "i8 nearest_rem_of_pos_by_pos_i8(i8 a, i8 b) = ((a % b) < (b - (a % b))) ? (a % b) : ((a % b) - b)",
      "i8 nearest_rem_by_pos_i8(i8 a, i8 b) = (a < 0i8) ? nearest_rem_of_neg_by_pos_i8(a, b) : nearest_rem_of_pos_by_pos_i8(a, b)",
    ]

  expect helpers_of(target, divide(target, :quotient, :nearest, variable("x", "u8", 0, 255), 7))
    == [
      "u8 nearest_div_of_pos_by_pos_u8(u8 a, u8 b) = ((a % b) < (b - (a % b))) ? (a / b) : ((a / b) + 1u8)",
    ]
}

fn divide_by_either_sign(target: Target, part: Part, rounding: Rounding, x: Typed) -> Typed {
  y = variable("y", "i4", -8, 7)
  results = range.of_division(part, rounding, x.range, y.range)
  division(target, part, rounding, :typed(x), :typed(y), results)
}

test "a divisor of either sign gets a helper that comes after the ones it calls" {
  x = variable("x", "i4", -7, 7)
  floor = divide_by_either_sign(toy.strict(), :quotient, :floor, x)
  expect printer.print(toy.strict(), floor.code).helpers.keys()
    == ["floor_div_by_neg_i4", "floor_div_by_pos_i4", "floor_div_by_signed_i4"]

  flooring = Target { ..toy.strict(), quotient: :floor }
  expect helpers_of(flooring, divide_by_either_sign(flooring, :quotient, :euclidean, x)).last()
    == "i4 euclid_div_by_signed_i4(i4 a, i4 b) = (b < 0i4) ? euclid_div_by_neg_i4(a, b) : (a / b)"
  expect shown(flooring, divide_by_either_sign(flooring, :quotient, :floor, x)) == "x / y: i4"
}

test "a division by either sign is exact at the ends of a type, however the target rounds" {
  target = Target {
    ..toy.strict(),
    quotient: each(toy.own_roundings),
    remainder: each(toy.own_roundings),
  }

  (part, rounding) = (each(Part.all), each(Rounding.all))
  formula: Formula = :binary(:division(part, rounding), :input("x"), :input("y"))
  for x in [Span(-8, 7), Span(-7, 0), Span(0, 7)] {
    typed = divide_by_either_sign(target, part, rounding, variable("x", "i4", x.low, x.high))
    source = printer.print(target, typed.code)
    emitted = Emitted {
      expression: source.expression,
      helpers: source.helpers,
      type_name: typed.type_name,
      range: typed.range,
      input_types: Map.of_pairs([("x", "i4"), ("y", "i4")]),
    }

    points = every_pair(x, Span(-8, -1)) + every_pair(x, Span(1, 7))
    expect_exact_at(points, formula, emitted, target)
  }
}

test "a comparison's sides meet in a type that holds both, and a choice's branches are given one" {
  (i, u) = (variable("i", "int32_t", -1, 1), variable("u", "uint32_t", 0, 0xffff_ffff))
  is_less = comparison(targets.c(), :less, :typed(i), :typed(u))
  expect shown(targets.c(), choice(targets.c(), is_less, :typed(u), constant(-1)))
    == "(((int64_t)i) < u) ? ((int64_t)u) : (-INT64_C(1)): int64_t"
}

test "a comparison or a choice has no type if none holds both of its parts" {
  u: Operand = :typed(variable("u", "u16", 0, 65_535))
  expect comparison(toy.strict(), :less, u, constant(-1)) fails NoType { needed: Range(-1, 65_535) }
  is_small = comparison(toy.strict(), :less, u, constant(5))
  expect choice(toy.strict(), is_small, constant(-2), u) fails NoType { needed: Range(-2, 65_535) }
}

fn chosen_in(target: Target) -> Text {
  x: Operand = :typed(variable("x", target.types.keys()[0], 0, 9))
  either: Test =
    :junction(:either, comparison(target, :equal, x, x), comparison(target, :at_most, x, x))
  printer.print(target, choice(target, :opposite(either), x, constant(-1)).code).expression
}

test "each language writes a choice in its own way" {
  expect chosen_in(targets.c()) == "(!((x == x) || (x <= x))) ? x : (-1)"
  expect chosen_in(targets.java()) == "(!((x == x) || (x <= x))) ? x : (-1)"
  expect chosen_in(targets.go())
    == "func() int32 \{ if (!((x == x) || (x <= x))) \{ return x }; return (-int32(1)) }()"
  expect chosen_in(targets.rust()) == "if !((x == x) || (x <= x)) \{ x } else \{ -1i32 }"
  expect chosen_in(targets.javascript()) == "(!((x === x) || (x <= x))) ? x : (-1)"
  expect chosen_in(targets.python()) == "x if (not ((x == x) or (x <= x))) else (-1)"
}
