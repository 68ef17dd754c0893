import ../tests/machine { Machine, Value }
import ../tests/toy
import ./printer
import ./target { IntType, Width }

// It has a type named `wide` that has no literals, and another that has them.
fn with_literals_of(width: Width) -> Target {
  Target {
    ..toy.strict(),
    types: Map.of_pairs([
      ("wide", IntType { width: :signed(10) }),
      ("small", IntType { width, literal: `{x}{type}` }),
    ]),
  }
}

fn written(target: Target, value: Int) -> Text {
  printer.print(target, number(target, "wide", Integer.from_int(value))).expression
}

test "a type that has no literals gets a cast of another's" {
  expect written(with_literals_of(:signed(4)), 7) == "wide(7small)"
  expect written(with_literals_of(:unsigned(4)), -15) == "-wide(15small)"
}

test "a number that no literal holds is built from smaller ones" {
  target = with_literals_of(:signed(6))
  expect written(target, 256) == "wide(16small) * wide(16small)"
  expect written(target, 511) == "wide(31small) * wide(16small) + wide(15small)"
}

test "every value of a type can be written, however narrow the literals are" {
  target = with_literals_of(each(:signed(2), :unsigned(2), :magnitude(5), :unbounded))
  for value in -512..512 {
    expect Machine(target, written(target, value)).run()
      == Value { type_name: "wide", number: value }
  }
}
