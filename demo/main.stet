// Writes one formula for three targets, and shows a refusal.
import formulas { Input, IntType, Target, by_rank, constant, emit, input }
import targets

// C for a small microcontroller, where an int has 16 bits.
fn small_c() -> Target {
  Target {
    ..targets.c(),
    types: Map.of_pairs([
      ("int", IntType { width: :signed(16), literal: `{x}` }),
      ("unsigned", IntType { width: :unsigned(16), literal: `{x}U` }),
      ("long", IntType { width: :signed(32), literal: `{x}L` }),
      ("unsigned char", IntType { width: :unsigned(8) }),
    ]),
    promotions: Map.of_pairs([("unsigned char", "int")]),
    mixing: by_rank(["int", "unsigned", "long"]),
  }
}

fn main() {
  // Turns a sensor's reading into tenths of a degree, rounded down.
  tenths = input("reading").sub(constant(500)).mul(input("gain")).div(constant(64), :floor)
  inputs = [Input("reading", 0, 1023), Input("gain", 1, 255)]

  for target in [small_c(), targets.rust(), targets.python()] {
    code = emit(tenths, inputs, target)
    for _, helper in code.helpers { Console.print(helper) }
    Console.print("{code.expression}\n  has the type {code.type_name}, and is in {code.range}\n")
  }

  _ = emit(tenths.mul(constant(10_000_000)).add(constant(1)), inputs, small_c()) catch problem {
    Console.print("{problem}")
  }
}
