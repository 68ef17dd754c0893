import ./tests/common { refusal }
import ./tests/toy

const x = input("x")
const y = input("y")
const like_c = toy.like_c()

test "a formula prints with the parentheses that its meaning needs" {
  expect "{x.add(y).mul(x.sub(constant(-3)))}" == "(x + y) * (x - (-3))"
  expect "{x.sub(y).sub(x.sub(y.mul(y)))}" == "x - y - (x - y * y)"
  expect "{x.neg().neg().mul(y.abs())}" == "(-(-x)) * abs(y)"
}

test "a division prints with its rounding" {
  expect "{x.add(y).div(constant(2), :floor)}" == "floor_div(x + y, 2)"
  expect "{x.rem(y, :euclidean).min(y.max(x))}" == "min(euclid_rem(x, y), max(y, x))"
}

test "a choice prints as mathematics, with parentheses where it could be misread" {
  (small, same) = (x.less_than(constant(-1)), x.add(y).equals(y))
  simple = choice(small, x, y.neg())
  expect "{simple.add(x)}" == "(if x < -1 then x else -y) + x"
  expect "{choice(simple.at_least(y), simple, simple)}"
    == "if ({simple}) >= y then ({simple}) else {simple}"
  expect "{small.and(same).and(small.or(same).not())}"
    == "x < -1 and x + y == y and not (x < -1 or x + y == y)"
  expect "{small.and(same).or(same.or(small))}"
    == "(x < -1 and x + y == y) or (x + y == y or x < -1)"
}

test "a constant can have any size" {
  expect "{big_constant(Integer.from_int(10).pow(40))}" == "1" + "0".repeat(40)
}

test "it returns the expression, its helpers, its type and its range" {
  inputs = [Input("x", -100, 100), Input("y", 0, 15, "u4")]
  expect emit(x.mul(y).div(constant(8), :floor), inputs, like_c) == Emitted {
    expression: "floor_div_by_pos_i16(i16(x) * y, 8i16)",
    helpers: Map.of_pairs([
      (
        "floor_div_by_pos_i16",
        "i16 floor_div_by_pos_i16(i16 a, i16 b) = ((a < 0i16) && ((a % b) != 0i16)) ? ((a / b) - 1i16) : (a / b)",
      ),
    ]),
    type_name: "i16",
    range: Range(-188, 187),
    input_types: Map.of_pairs([("x", "i8"), ("y", "u4")]),
  }
}

test "the subexpression that's too wide is named, even if the final answer would fit" {
  inputs = [Input("x", 0, 300), Input("y", 0, 300)]
  product = x.add(constant(1)).mul(y)
  whole = constant(7).add(product.div(constant(1000), :floor))
  expect emit(whole, inputs, like_c) fails Problem.too_wide(product, Range(0, 90_300))
  expect refusal(whole, inputs, like_c)
    == "no type is wide enough for (x + 1) * y, which needs 0..=90300"
}

test "an input or a constant that no type holds is named" {
  expect refusal(x.neg(), [Input("x", -1, 40_000)], like_c)
    == "no type is wide enough for x, which needs -1..=40000"
  expect refusal(constant(70_000), [], like_c)
    == "no type is wide enough for 70000, which needs 70000..=70000"
}

test "a division whose divisor may be zero is named" {
  expect refusal(
    x.add(x.rem(y.sub(constant(1)), :floor)),
    [Input("x", 0, 9), Input("y", 1, 9)],
    like_c,
  ) == "floor_rem(x, y - 1) may divide by zero, since its divisor is in 0..=8"
  expect refusal(constant(1).div(constant(0), :floor), [], like_c)
    == "floor_div(1, 0) may divide by zero, since its divisor is in 0..=0"
}

test "constants are worked out first, however large they get" {
  huge = big_constant(Integer.from_int(10).pow(60))
  seven = huge.add(constant(7)).neg().abs().rem(huge, :floor)
  expect emit(x.mul(seven), [Input("x", 0, 9)], like_c).expression == "x * 7i8"
}

test "a square is known not to be negative" {
  inputs = [Input("x", -100, 100), Input("y", -100, 100)]
  gap = x.sub(y)
  expect emit(gap.mul(gap), inputs, like_c) fails Problem.too_wide(
    gap.mul(gap),
    Range(-200, 40_000),
  )
  falloff = emit(constant(99).div(x.mul(x).add(constant(1)), :floor), inputs, like_c)
  expect falloff.expression == "99i16 / (i16(x) * x + 1i16)" and falloff.range == Range(0, 99)
}

test "the result can be given a type that holds it" {
  inputs = [Input("x", 0, 1000)]
  digit = emit(x.rem(constant(10), :floor), inputs, like_c, "u4")
  expect digit.expression == "u4(x % 10i16)" and digit.type_name == "u4"
  expect refusal(x.add(x), inputs, like_c, "u8") == "x + x is in 0..=2000, which doesn't fit in u8"
  expect refusal(x, inputs, like_c, "u9") == "the target has no type named u9"
}

test "each input needs one range, and a type that holds it" {
  expect refusal(x.add(y), [Input("x", 0, 9)], like_c) == "no range was given for y"
  expect refusal(x, [Input("x", 0, 9), Input("x", 0, 9)], like_c) == "two inputs are named x"
  expect refusal(x, [Input("x", -1, 9, "u8")], like_c) == "x is in -1..=9, which doesn't fit in u8"
  expect refusal(x, [Input("x", 0, 9, "int")], like_c) == "the target has no type named int"
}

test "a target with flawed rules is refused" {
  target = Target { ..toy.strict(), mixing: by_rank(["i8", "long"]) }
  expect emit(constant(1), [], target) fails :bad_target(_)
}

test "an input is an identifier or a path" {
  for name in ["x", "_Row2", "self.size.width", "a", "type"] {
    expect refusal(input(name).neg(), [Input(name, 0, 9)], like_c) == "emitted -{name}"
  }

  for name in ["", "a + b", "5", "-x", "x.", "x.5", "f()"] {
    expect refusal(input(name), [Input(name, 0, 9)], like_c)
      == "`{name}` can't be the name of an input"
  }
}

test "an input can't hide a type or a helper" {
  name = each("i16", "i16.x", "abs_i8")
  expect refusal(input(name).abs(), [Input(name, -9, 9)], like_c)
    == "an input named {name} would hide a name that the code uses"
}

fn syntax_flaw(change: fn(edit Target)) -> Text {
  var target = toy.strict()
  change(edit target)
  _ = emit(constant(1), [], target) catch problem {
    return "{problem}".trim_prefix("the target's description is wrong: ")
  }

  "none"
}

test "a target whose syntax would lose code or confuse two helpers is refused" {
  expect syntax_flaw(target => target.cast = `({type})`) == "the template `(\{type})` lacks \{x}"
  expect syntax_flaw(target => target.helpers.both = `{a}`) == "the template `\{a}` lacks \{b}"
  expect syntax_flaw(target => target.types["z"] = IntType { width: :unbounded, quotient: "/" })
    == "the template `/` lacks \{a}"
  expect syntax_flaw(target => target.helpers.prefix = "2 * ") == "a name can't begin with `2 * `"
  expect syntax_flaw(target => {
    for name in ["a b", "a_b"] { target.types[name] = IntType { width: :unbounded } }
  }) == "the helpers for a b and a_b would have the same names"
}

test "a target that has no literals at all is refused" {
  expect syntax_flaw(target => target.types =
      Map.of_pairs([("wide", IntType { width: :unbounded })]))
    == "no type has a `literal`, so no number can be written"
}
