import ../tests/toy
import ./printer
import ./target { IntType }

fn variable(name: Str, type_name: Str, low: Int, high: Int) -> Typed {
  Typed { code: :variable(name), type_name, range: Range(low, high) }
}

fn number(value: Int) -> Operand { :constant(Integer.from_int(value)) }

fn shown(target: Target, typed: Typed) -> Text {
  "{printer.expression(target, typed.code).text}: {typed.type_name}"
}

fn product(target: Target, left: Operand, right: Operand) -> Text {
  results = range.of_binary(:arithmetic(:mul), left.range(), right.range()) else panic("no divisor")
  shown(target, arithmetic(target, :mul, left, right, results))
}

test "operands are widened before a product that could overflow, and only then" {
  a: Operand = :typed(variable("a", "i8", -11, 11))
  expect product(toy.strict(), a, :typed(variable("b", "i8", 0, 11))) == "a * b: i8"
  expect product(toy.strict(), a, :typed(variable("b", "i8", 0, 12))) == "i16(a) * i16(b): i16"
}

test "a cast is left out where the target's rules make it" {
  a: Operand = :typed(variable("a", "u4", 0, 15))
  expect product(toy.like_c(), a, :typed(variable("b", "i4", -8, 7))) == "a * b: i8"
  expect product(toy.like_c(), a, :typed(variable("b", "i8", -99, 99))) == "i16(a) * b: i16"
  expect product(toy.like_c(), a, number(1000)) == "a * 1000i16: i16"
}

test "a negative operand is kept from turning unsigned" {
  a: Operand = :typed(variable("a", "i8", -1, 1))
  expect product(toy.like_c(), a, :typed(variable("b", "u8", 0, 99))) == "a * i8(b): i8"
}

test "a promotion that could lose a value is avoided" {
  var target = toy.like_c()
  target.types["u9"] = IntType { width: :unsigned(9) }
  target.promotions["u9"] = "i8"
  a: Operand = :typed(variable("a", "u9", 0, 500))
  expect product(target, a, :typed(variable("b", "i16", 0, 9))) == "i16(a) * b: i16"
}

test "the type has to hold the operands as well as the result" {
  a: Operand = :typed(variable("a", "u16", 0, 32_768))
  expect product(toy.strict(), a, number(-1)) fails NoType { needed: Range(-32_768, 32_768) }
}

test "a negation is done in a signed type that holds it" {
  target = toy.strict()
  expect shown(target, negation(target, variable("a", "i8", -127, 127))) == "-a: i8"
  expect shown(target, negation(target, variable("a", "i8", -128, 127))) == "-i16(a): i16"
  expect shown(target, negation(target, variable("a", "u4", 0, 0))) == "-i4(a): i4"
}

test "the lowest value of a type is written without a literal that's too large" {
  target = toy.like_c()
  expect shown(target, settle(target, number(-127))) == "-127i8: i8"
  expect shown(target, settle(target, number(-128))) == "(-127i8) - 1i8: i8"
}

test "a type that has no literals gets a cast" {
  target = Target { ..toy.strict(), types: Map.of_pairs([("wide", IntType { width: :unbounded })]) }
  expect shown(target, settle(target, number(5))) == "wide(5): wide"
}
