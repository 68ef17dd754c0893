import ./formulas { Emitted, Input, choice, constant, emit, input }

// The cost in cents of some grams, at a price for each kilogram. A refund has negative grams.
fn cost(target: Target) -> Text {
  formula = input("grams").mul(input("price")).div(constant(1000), :floor)
  emit(
    formula,
    [Input("grams", -1_000_000, 1_000_000), Input("price", 0, 50_000)],
    target,
  ).expression
}

test "each language gets its own casts and corrections" {
  expect cost(c()) == "floor_div_by_pos_int64_t(((int64_t)grams) * price, INT64_C(1000))"
  expect cost(java()) == "floor_div_by_pos_long(((long)grams) * price, 1000L)"
  expect cost(go()) == "floor_div_by_pos_int64(int64(grams) * int64(price), int64(1000))"
  expect cost(rust()) == "floor_div_by_pos_i64((grams as i64) * (price as i64), 1000i64)"
  expect cost(javascript()) == "floor_div_by_pos_Number(grams * price, 1000) + 0"
  expect cost(python()) == "(grams * price) // 1000"
}

fn floor_helper(target: Target) -> Text {
  emitted = emit(input("n").div(constant(10), :floor), [Input("n", -1000, 1000)], target)
  emitted.helpers.values().join("\n")
}

// README.md shows such a helper for C.
test "C's helpers rely on its precedence, and Rust's have no parentheses that it warns of" {
  expect floor_helper(c()).ends_with(`{ return a < 0 && (a % b) != 0 ? (a / b) - 1 : a / b; }`)
  expect floor_helper(rust())
    .ends_with(`{ if (a < 0i32) && ((a % b) != 0i32) { (a / b) - 1i32 } else { a / b } }`)
}

test "Java's helpers don't rely on precedence, though they have C's operators" {
  expect floor_helper(java())
    == `static int floor_div_by_pos_int(int a, int b) { return ((a < 0) && ((a % b) != 0)) ? ((a / b) - 1) : (a / b); }`
}

test "C's precedence is still relied on with the caller's own literals" {
  var target = c()
  target.types["int32_t"].literal = `INT32_C({x})`
  expect floor_helper(target)
    == `static inline int32_t floor_div_by_pos_int32_t(int32_t a, int32_t b) { return a < INT32_C(0) && (a % b) != INT32_C(0) ? (a / b) - INT32_C(1) : a / b; }`
}

test "C's precedence isn't relied on once any of a helper's templates is the caller's own" {
  var target = c()
  match each(0..5) {
    0 => target.helpers.definition = "/* mine */ {target.helpers.definition}"
    1 => target.helpers.both = `{a} ? {b} : 0`
    2 => target.helpers.not_equal = `{a} ^ {b}`
    3 => target.types["int32_t"].quotient = `{b} ? {a} / {b} : 0`
    else => target.types["int32_t"].remainder = `{b} ? {a} % {b} : 0`
  }

  expect floor_helper(target).contains("return ((a < 0) ")
  expect floor_helper(target).ends_with("); }")
}

test "Rust's braces aren't relied on if the definition has a slot outside them too" {
  var target = rust()
  target.helpers.definition = target.helpers.definition.replace("if ", `let _ = !{condition}; if `)
  expect floor_helper(target).contains("let _ = !((a < 0i32) && ((a % b) != 0i32));")
}

test "Rust's braces aren't relied on in a choice that has anything around them" {
  sign = choice(input("n").less_than(constant(0)), constant(-1), constant(1))
  inputs = [Input("n", -1000, 1000)]
  var target = rust()
  expect emit(sign, inputs, target).expression == `if n < 0i32 { -1i32 } else { 1i32 }`
  target.choices.choice = `(if {condition} { {then} } else { {otherwise} })`
  expect emit(sign, inputs, target).expression == `(if (n < 0i32) { (-1i32) } else { 1i32 })`
}

test "C multiplies two uint16_t as an int, so they're widened first" {
  inputs = [Input("a", 0, 65_535, "uint16_t"), Input("b", 0, 65_535, "uint16_t")]
  expect emit(input("a").mul(input("b")), inputs, c()).expression == "((uint32_t)a) * b"
}

test "the midpoint of two 64-bit numbers needs a type that only some languages have" {
  sum = input("a").add(input("b"))
  midpoint = sum.div(constant(2), :floor)
  inputs = [Input("a", 0, Int.max_value()), Input("b", 0, Int.max_value())]
  expect emit(midpoint, inputs, c()).expression == "(((uint64_t)a) + b) / UINT64_C(2)"
  expect emit(midpoint, inputs, javascript()).expression == "(a + b) / 2n"
  expect emit(midpoint, inputs, java()) fails :too_wide(_, _)
}

test "JavaScript gets a zero added only where the result might be -0" {
  x = input("x")
  inputs = [Input("x", -9, 9)]
  expect emit(x.rem(constant(2), :toward_zero), inputs, javascript()).expression == "(x % 2) + 0"
  expect emit(x.sub(x.mul(constant(2))), inputs, javascript()).expression == "x - x * 2"
  expect emit(x.neg(), [Input("x", 1, 9)], javascript()).expression == "-x"
  expect emit(x.neg().add(x.neg()), inputs, javascript()).expression == "(-x) + (-x) + 0"
}

test "a constant that's too large for any of C's literals isn't written as one" {
  var target = c()
  target.types["__int128"] = IntType { width: :signed(128) }
  expect emit(input("x").add(constant(1 << 64)), [Input("x", 0, 9)], target).expression
    == "((__int128)x) + ((__int128)INT64_C(4294967296)) * ((__int128)INT64_C(4294967296))"
}

test "an input can't hide a word of a literal, a cast or a division" {
  for (name, target) in [("INT64_C", c()), ("int64", go()), ("Math", javascript())] {
    expect emit(input(name), [Input(name, 0, 9)], target) fails :name_in_use(name)
  }
}

fn larger(target: Target, name: Str = "x") -> Emitted {
  emit(input(name).max(constant(5)), [Input(name, -9, 9)], target)
}

test "a helper's parameter doesn't take the name of a variable in its definition" {
  var target = python()
  target.helpers.definition =
    `def {name}({parameters}): b = {condition}; return {then} if b else {otherwise}`
  expect larger(target).helpers.values()
    == ["def max_int(a_, b_): b = (a_ > b_); return a_ if b else b_"]
}

test "a helper's parameter doesn't hide a type" {
  target = Target {
    ..go(),
    types: Map.of_pairs([("a", IntType { width: :signed(32), literal: `{type}({x})` })]),
  }

  expect emit(input("x").abs(), [Input("x", -9, 9)], target).helpers.values()
    == ["func abs_a(a_ a) a \{ if (a_ < a(0)) \{ return (-a_) }; return a_ }"]
}

test "an input can't hide a word of a helper, if there is one" {
  var target = python()
  target.helpers.definition =
    `def {name}({parameters}): return pick({condition}, {then}, {otherwise})`
  expect larger(target, "pick") fails :name_in_use("pick")
  expect emit(input("pick").neg(), [Input("pick", 0, 9)], target).expression == "-pick"
}

test "a helper can't hide a word of a template" {
  var target = python()
  target.types["int"].literal = `checked({x}, max_{type})`
  expect larger(target) fails :bad_target(
    "the helper max_int would hide a name that the code uses, unless it's given a `prefix`"
  )

  target.helpers.prefix = "fx_"
  expect larger(target).expression == "fx_max_int(x, checked(5, max_int))"
}

// `x * 1000000` would be done in an int, and overflow.
test "a literal that's exact but has another type isn't taken to widen a product" {
  var target = c()
  target.types["int64_t"].literal = `{x}`
  expect emit(
    input("x").mul(constant(1_000_000)),
    [Input("x", -9999, 9999)],
    target,
  ) fails :bad_target("int32_t and int64_t have the same `literal`, which can only have one type")
}

// `((int64_t)a) + b` would overflow, where `((uint64_t)a) + b` is wanted.
test "a cast that always names the same type isn't taken to give another" {
  target = Target { ..c(), cast: `(int64_t){x}` }
  inputs = [Input("a", 0, Int.max_value()), Input("b", 0, Int.max_value())]
  expect emit(input("a").add(input("b")), inputs, target) fails :bad_target(
    "the template `(int64_t)\{x}` lacks \{type}"
  )
}

test "a promoted type may share a literal, and a lone type's cast needn't name it" {
  var promoting = java(), lone = python()
  promoting.types["byte"].literal = `{x}`
  lone.cast = `int({x})`
  for target in [promoting, lone] {
    expect emit(input("x").add(constant(5)), [Input("x", 0, 9)], target).expression == "x + 5"
  }
}

fn with_quotient(template: Str) -> Target {
  var target = python()
  target.types["int"].quotient = template
  target
}

// Python reads `5.` as a float, and Ruby reads `-5.div(x)` as `(-5).div(x)`.
test "a number gets parentheses before a method is called on it" {
  formula = constant(5).div(input("x"), :floor).neg()
  expect emit(formula, [Input("x", 1, 9)], with_quotient(`{a}.__floordiv__({b})`)).expression
    == "-(5).__floordiv__(x)"
}

// Fortran reads `x.div.y * x` as `x.div.(y * x)`.
test "an operator that's written between dots isn't taken for a method" {
  formula = input("x").div(input("y"), :floor).mul(input("x"))
  inputs = [Input("x", 0, 9), Input("y", 1, 9)]
  expect emit(formula, inputs, with_quotient(`{a}.div.{b}`)).expression == "(x.div.y) * x"
}

test "a literal's own digits get no parentheses before a dot" {
  var target = javascript()
  target.types["Number"].literal = `{x}.0`
  expect emit(input("x").add(constant(5)), [Input("x", 0, 9)], target).expression == "x + 5.0"
}

test "a type isn't hidden, even if the templates only have it inside other words" {
  target = Target {
    ..python(),
    types: Map.of_pairs([("a", IntType { width: :unbounded, literal: `{x}{type}` })]),
    cast: `{x}.to_{type}()`,
  }

  expect larger(target, "a") fails :name_in_use("a")
  expect larger(target).helpers.values() == ["def max_a(a_, b_): return a_ if (a_ > b_) else b_"]
}
